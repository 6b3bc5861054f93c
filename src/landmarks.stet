// A highway's exits, bridges and service areas, which supervisors list.
import calls { Edit, Seen }
import unicode
import server/backend { Tx }
import ../share/road { Direction, Highway, Landmark, Waypoint }
import ./access
import ./meaning { can_join }
import ./pasting
import ./state { State }
import ./waypoints

export mutation add(edit db: State, edit tx: Tx, highway_id: Text, landmark: Landmark) {
  claim if succeeds { db.keeps_closures(old db, highway_id, but: none) }

  highway = access.highway(db, tx.role, highway_id, :supervise)
  added = Landmark { ..landmark, id: tx.new_id() }
  db.relist(edit tx, highway_id, with_landmark(highway, added))
}

// Adds a spreadsheet's rows, or none of them if one has a mistake. Returns how many there were.
export mutation paste(edit db: State, edit tx: Tx, highway_id: Text, rows: Text) -> Int {
  claim if succeeds { db.keeps_closures(old db, highway_id, but: none) }

  var highway = access.highway(db, tx.role, highway_id, :supervise)
  spec start = highway
  pasted = pasting.read_landmarks(highway.route, rows)
  for landmark in pasted {
    invariant highway.route == start.route and identical(highway.closures, start.closures)

    highway = with_landmark(highway, Landmark { ..landmark, id: tx.new_id() })
  }

  db.relist(edit tx, highway_id, highway)
  pasted.size
}

export mutation change(
  edit db: State,
  edit tx: Tx,
  highway_id: Text,
  id: Text,
  change: Edit<Landmark>,
) -> Landmark {
  // A closure ends just if its side's entrance is taken away.
  claim if succeeds {
    db.keeps_closures(old db, highway_id, but: id) and every side: Direction {
      db.closed_until(highway_id, id, side)
        == if can_join(result, side) { (old db).closed_until(highway_id, id, side) } else { none }
    }
  }

  highway = access.highway(db, tx.role, highway_id, :supervise)
  changed = Landmark { ..change.over(find(highway, id)), id }
  var edited = with_landmark(without_landmark(highway, id), changed)
  for side in Direction.all {
    if not changed.has_entrance(side) { edited.closures.reopen(id, side) }
  }

  db.relist(edit tx, highway_id, edited)
  changed
}

export mutation remove(edit db: State, edit tx: Tx, highway_id: Text, seen: Seen<Landmark>) {
  claim if succeeds { db.keeps_closures(old db, highway_id, but: seen.value.id) }

  highway = access.highway(db, tx.role, highway_id, :supervise)
  id = seen.value.id
  seen.check_unchanged(find(highway, id))
  check_unnamed(db, waypoints.of(highway.landmarks, seen.value))

  var edited = without_landmark(highway, id)
  for side in Direction.all { edited.closures.reopen(id, side) }
  db.relist(edit tx, highway_id, edited)
}

// A clue about a pair needs both of its landmarks, whichever id it was saved with.
fn check_unnamed(db: State, waypoint: Waypoint) {
  for id in waypoint.ids() {
    if db.requests.all_with_key(it => it.landmark, id).keys().first() is some(number) {
      fail calls.invalid("A clue in request {number} names it. Remove it once that's closed.")
    }
  }
}

pub fn find(highway: Highway, id: Str) -> Landmark {
  highway.landmark(id) else fail calls.not_found("That landmark isn't listed on this highway.")
}

fn with_landmark(highway: Highway, landmark: Landmark) -> Highway {
  extent = highway.route.extent
  if not extent.reaches(landmark.km) {
    fail calls.invalid(
      "Km {landmark.km} is off this highway, which runs from km {extent.low} to {extent.high}."
    )
  }

  if highway.landmarks.first_where(other => are_confusable(other, landmark)) is some(namesake) {
    fail calls.invalid("{namesake.name} is already listed on that side, at km {namesake.km}.")
  }

  Highway { ..highway, landmarks: highway.landmarks + [landmark] }
}

fn without_landmark(highway: Highway, id: Str) -> Highway {
  Highway { ..highway, landmarks: highway.landmarks.filter(it => it.id != id) }
}

// A clue goes by a landmark's name, so a driver mustn't pass two that share one.
fn are_confusable(a: Landmark, b: Landmark) -> Bool {
  Direction.all.any(direction => a.sides.serves(direction) and b.sides.serves(direction))
    and unicode.name_key(a.name) == unicode.name_key(b.name)
}
