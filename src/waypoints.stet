// Makes a highway's landmarks into waypoints, by joining each pair. That's done afresh each time,
// so it follows a supervisor's corrections. share/road.stet explains these words.
import unicode
import ../share/road { Direction, Highway, Landmark, Sides, Waypoint }
import ./meaning { are_twins, has_each_once, is_one_waypoint, is_whole }

pub fn of(landmarks: [Landmark], listed: Landmark) -> Waypoint {
  claim result.listed == listed
  claim if landmarks.has(listed) { is_whole(result, landmarks) }

  (sides, name) = twin_key(listed) else return Waypoint { listed }
  twin = landmarks.first_where(it => it.sides == sides and unicode.name_key(it.name) == name)
  Waypoint { listed, twin }
}

// Each waypoint once, lowest kilometer first. A pair goes by its landmark on the driver's side, if
// that's known, so that a clue stays with that one if the other is renamed.
pub fn all(highway: Highway, direction: Direction?) -> List<Waypoint> {
  claim has_each_once(result, highway.landmarks)

  each_with_twin(highway.landmarks)
    .filter(it => it.twin is none or it.listed.sides.serves(direction else :up))
    .sorted_by(it => it.listed.km)
}

// This does what `of` does for each, without a search of the whole highway every time.
fn each_with_twin(landmarks: [Landmark]) -> List<Waypoint> {
  claim result.map(it => it.listed) == landmarks
  claim every it in result { is_whole(it, landmarks) }

  var by_key = Map<(Sides, Text), Landmark>()
  for done, it in landmarks {
    invariant every key, found in by_key {
      landmarks.has(found) and key == (found.sides, unicode.name_key(found.name))
    }

    invariant every other in landmarks[..done] {
      other.sides is :both or by_key.has((other.sides, unicode.name_key(other.name)))
    }

    if it.sides is not :both { by_key[(it.sides, unicode.name_key(it.name))] = it }
  }

  landmarks.map(listed => {
    Waypoint { listed, twin: if twin_key(listed) is some(key) { by_key.get(key) } else { none } }
  })
}

// Whether two ids stand for the same waypoint. It doesn't search for their twins, as `of` would.
pub fn is_same_by_id(highway: Highway, id: Text, other_id: Text) -> Bool {
  claim result == is_one_waypoint(highway, id, other_id)

  if id == other_id { return true }
  (some(one), some(other)) = (highway.landmark(id), highway.landmark(other_id)) else return false
  twin_key(one) == (other.sides, unicode.name_key(other.name))
}

// The side and the name that its twin would have. A landmark that's on both sides has none.
fn twin_key(landmark: Landmark) -> (Sides, Text)? {
  match landmark.sides {
    :both => none
    :up => (Sides.down, unicode.name_key(landmark.name))
    :down => (Sides.up, unicode.name_key(landmark.name))
  }
}
