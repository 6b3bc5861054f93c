// Entrances that are closed for a while.
import calls { Seen }
import server/backend { Tx }
import ../share/road { Direction, Sides }
import ./access { is_supervisor }
import ./landmarks
import ./meaning { can_join }
import ./state { State }

pub type Hours = Int where 1 <= it <= 168, "Enter a whole number of hours from 1 to 168."

spec fn is_among(side: Direction, sides: Sides) -> Bool {
  sides != (if side is :up { :down } else { :up })
}

// A side that's already closed is given the new time in place of its own.
export mutation close(
  edit db: State,
  edit tx: Tx,
  highway_id: Text,
  landmark_id: Text,
  sides: Sides,
  hours: Hours,
) {
  claim succeeds
    == (is_supervisor(tx.role)
      and (old db).highways.row(highway_id)?.landmark(landmark_id) is some(it)
      and every side: Direction { can_join(it, side) or not is_among(side, sides) })

  claim if succeeds {
    db.keeps_closures(old db, highway_id, but: landmark_id) and every side: Direction {
      until = db.closed_until(highway_id, landmark_id, side)
      if is_among(side, sides) {
        until == tx.now + 1h * hours
      } else {
        until == (old db).closed_until(highway_id, landmark_id, side)
      }
    }
  }

  var highway = access.highway(db, tx.role, highway_id, :supervise)
  landmark = landmarks.find(highway, landmark_id)
  for side in Direction.all {
    if not sides.serves(side) { continue }
    if not landmark.has_entrance(side) {
      fail calls.invalid("{landmark.name} has no entrance toward {highway.route.toward(side)}.")
    }

    highway.closures.close(landmark_id, side, tx.now + 1h * hours)
  }

  db.relist(edit tx, highway_id, highway, deed: "closed the entrance at {landmark.name}")
}

// `seen` is the time that the supervisor saw, so that a late press can't end a newer closure.
export mutation reopen(
  edit db: State,
  edit tx: Tx,
  highway_id: Text,
  landmark_id: Text,
  side: Direction,
  seen: Seen<Moment>,
) {
  spec was = (old db).closed_until(highway_id, landmark_id, side)
  claim if succeeds {
    is_supervisor(tx.role) and (was is none or was == seen.value)
  }

  claim if succeeds {
    db.keeps_closures(old db, highway_id, but: landmark_id) and every it: Direction {
      db.closed_until(highway_id, landmark_id, it)
        == if it == side { none } else { (old db).closed_until(highway_id, landmark_id, it) }
    }
  }

  var highway = access.highway(db, tx.role, highway_id, :supervise)
  until = highway.closures.until(landmark_id, side) else return
  seen.check_unchanged(until)
  landmark = landmarks.find(highway, landmark_id)
  highway.closures.reopen(landmark_id, side)
  db.relist(edit tx, highway_id, highway, deed: "reopened the entrance at {landmark.name}")
}

// This runs when a closure's time is up. It's saved as a change, and isn't left to each reader's
// clock, so that a patrol whose entrance moves is given the news, and open screens follow.
pub fn reopen_due(edit db: State, edit tx: Tx, highway_id: Str) {
  claim every id: Text {
    every side: Direction {
      was = (old db).closed_until(highway_id, id, side)
      db.closed_until(highway_id, id, side)
        == if was is some(until) and until > tx.now { was } else { none }
    }
  }

  var highway = db.highways.get(highway_id) else panic("a row that's due is there")
  highway.closures.up.retain((_, until) => until > tx.now)
  highway.closures.down.retain((_, until) => until > tx.now)
  db.relist(edit tx, highway_id, highway, deed: "reopened an entrance when its time was up")
}
