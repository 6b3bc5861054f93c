// Entrances that are closed for a while.
import calls { Seen }
import server/backend { Tx }
import ../share/road { Direction, Sides }
import ./access
import ./landmarks
import ./state { State }

pub type Hours = Int where 1 <= it <= 168, "Enter a whole number of hours from 1 to 168."

// A side that's already closed is given the new time in place of its own.
export mutation close(
  edit db: State,
  edit tx: Tx,
  highway_id: Text,
  landmark_id: Text,
  sides: Sides,
  hours: Hours,
) {
  var highway = access.highway(db, tx.role, highway_id, :supervise)
  landmark = landmarks.find(highway, landmark_id)
  for side in Direction.all {
    if not sides.serves(side) { continue }
    if not landmark.has_entrance(side) {
      fail calls.invalid("{landmark.name} has no entrance toward {highway.route.toward(side)}.")
    }

    highway.closures.close(landmark_id, side, tx.now + 1h * hours)
  }

  db.relist(edit tx, highway_id, highway, deed: "closed the entrance at {landmark.name}")
}

// `seen` is the time that the supervisor saw, so that a late press can't end a newer closure.
export mutation reopen(
  edit db: State,
  edit tx: Tx,
  highway_id: Text,
  landmark_id: Text,
  side: Direction,
  seen: Seen<Moment>,
) {
  var highway = access.highway(db, tx.role, highway_id, :supervise)
  until = highway.closures.until(landmark_id, side) else return
  seen.check_unchanged(until)
  landmark = landmarks.find(highway, landmark_id)
  highway.closures.reopen(landmark_id, side)
  db.relist(edit tx, highway_id, highway, deed: "reopened the entrance at {landmark.name}")
}

// This runs when a closure's time is up. It's saved as a change, and isn't left to each reader's
// clock, so that a patrol whose entrance moves is given the news, and open screens follow.
pub fn reopen_due(edit db: State, edit tx: Tx, highway_id: Str) {
  var highway = db.highways.get(highway_id) else panic("a row that's due is there")
  highway.closures.up.retain((_, until) => until > tx.now)
  highway.closures.down.retain((_, until) => until > tx.now)
  db.relist(edit tx, highway_id, highway, deed: "reopened an entrance when its time was up")
}
