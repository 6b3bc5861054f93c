// What follows from a stretch: where the patrol should join, and what to ask the caller next.
import ../share/clues { Fact }
import ../share/finding { Briefing }
import ../share/road { Direction, Highway, Landmark, Stretch, progress }
import ./locating { have_place, locate }
import ./request { Request }
import ./meaning {
  could_have_joined, could_have_joined_either, has_one_behind, is_oldest_behind, is_open_on_either,
  worst_case_of_both, is_inside, is_true_at, is_on_side, is_open_question, is_possible, leads_into,
  meters_past, worst_case,
}

// Returns none if the driver's side has no open entrance before the stretch.
pub fn last_entrance(highway: Highway, direction: Direction, stretch: Stretch) -> Landmark? {
  claim (result is none)
    == every it in highway.landmarks { not leads_into(it, highway.closures, direction, stretch) }
  claim if result is some(entrance) {
    highway.landmarks.has(entrance)
      and leads_into(entrance, highway.closures, direction, stretch)
      and every other in highway.landmarks {
        if leads_into(other, highway.closures, direction, stretch) {
          meters_past(other.km, direction, entrance.km.units * 100) >= 0
        }
      }
  }

  start = progress(stretch.start(direction), direction)
  usable = highway.landmarks.filter(it => {
    it.has_entrance(direction)
      and progress(it.km, direction) <= start
      and highway.closures.until(it.id, direction) is none
  })

  usable.max_by(it => progress(it.km, direction))
}

// The landmark that comes nearest to halving the stretch. `unsure_ids` has those that the caller
// couldn't answer for.
pub fn next_question(
  landmarks: [Landmark],
  direction: Direction,
  stretch: Stretch,
  unsure_ids: [Text],
) -> Landmark? {
  claim (result is none) == every it in landmarks {
    unsure_ids.has(it.id) or not is_open_question(it, direction, stretch)
  }

  claim if result is some(chosen) {
    landmarks.has(chosen)
      and is_open_question(chosen, direction, stretch)
      and not unsure_ids.has(chosen.id)
      and every other in landmarks {
        if is_open_question(other, direction, stretch) and not unsure_ids.has(other.id) {
          worst_case(chosen, stretch) <= worst_case(other, stretch)
        }
      }
  }

  inside = landmarks.filter(it => {
    it.sides.serves(direction) and stretch.low < it.km < stretch.high and not unsure_ids.has(it.id)
  })

  inside.min_by(it => max(it.km.units - stretch.low.units, stretch.high.units - it.km.units))
}

// The entrances where the driver could have joined, in driving order.
pub fn ways_in(landmarks: [Landmark], direction: Direction, stretch: Stretch) -> List<Landmark> {
  claim every it: Landmark {
    result.has(it) == (landmarks.has(it) and could_have_joined(it, direction, stretch))
  }

  claim every i in 1..result.size {
    meters_past(result[i - 1].km, direction, result[i].km.units * 100) >= 0
  }

  landmarks
    .filter(it => is_way_in(it, direction, stretch))
    .sorted_by(it => progress(it.km, direction))
}

fn is_way_in(landmark: Landmark, direction: Direction, stretch: Stretch) -> Bool {
  claim result == could_have_joined(landmark, direction, stretch)

  have_place(stretch, direction, [Fact.landmark(landmark, :joined, none)])
}

// The same for a driver who may be on either side, with the lowest kilometer first.
pub fn ways_into_either(landmarks: [Landmark], up: Stretch?, down: Stretch?) -> List<Landmark> {
  claim every it: Landmark {
    result.has(it) == (landmarks.has(it) and could_have_joined_either(it, up, down))
  }

  claim every i in 1..result.size { result[i - 1].km <= result[i].km }

  landmarks
    .filter(
      it => (up is some(stretch) and is_way_in(it, :up, stretch))
        or (down is some(other) and is_way_in(it, :down, other))
    )
    .sorted_by(it => it.km)
}

// The landmark whose worse answer leaves the least to search, on both sides together.
pub fn next_on_either(
  landmarks: [Landmark],
  up: Stretch?,
  down: Stretch?,
  unsure_ids: [Text],
) -> Landmark? {
  claim (result is none)
    == every it in landmarks { unsure_ids.has(it.id) or not is_open_on_either(it, up, down) }

  claim if result is some(chosen) {
    landmarks.has(chosen)
      and is_open_on_either(chosen, up, down)
      and not unsure_ids.has(chosen.id)
      and every other in landmarks {
        if is_open_on_either(other, up, down) and not unsure_ids.has(other.id) {
          worst_case_of_both(chosen, up, down) <= worst_case_of_both(other, up, down)
        }
      }
  }

  total = (up?.length().units else 0) + (down?.length().units else 0)
  inside = landmarks.filter(it => left_by_yes(it, up, down) > 0 and not unsure_ids.has(it.id))
  inside.min_by(it => max(left_by_yes(it, up, down), total - left_by_yes(it, up, down)))
}

// How many tenths of a kilometer lie beyond a landmark, in a stretch that it's inside.
fn left_by_yes(landmark: Landmark, up: Stretch?, down: Stretch?) -> Int {
  km = landmark.km
  var left = 0
  if up is some(it) and landmark.sides.serves(:up) and it.low < km < it.high {
    left += it.high.units - km.units
  }

  if down is some(it) and landmark.sides.serves(:down) and it.low < km < it.high {
    left += km.units - it.low.units
  }

  left
}

// A driver who joined after a landmark also says that they haven't passed it. So the desk asks
// where they joined, and is warned for as long as that's still possible. So does one who is heading
// away from it, so the last two are asked in place of `whether_passed` if the direction isn't sure.
pub type Question =
  | where_joined(entrances: List<Landmark>)
  | whether_passed(landmark: Landmark, may_have_joined_after: Bool)
  | what_passed
  | whether_passed_since(since: Landmark, next: Landmark)

// What to ask the caller next, given the request's briefing.
pub fn suggest(landmarks: [Landmark], saved: Request, briefing: Briefing) -> Question? {
  direction = saved.direction else return suggest_for_either(landmarks, saved, briefing)
  stretch = try briefing.stretch(direction)
  landmark = try next_question(landmarks, direction, stretch, saved.unsure_ids)
  may_have_joined_after = oldest_behind(briefing.facts) is none
  if may_have_joined_after and not saved.is_unsure_where_joined {
    entrances = ways_in(landmarks, direction, stretch)
    if not entrances.is_empty() { return :where_joined(entrances) }
  }

  :whether_passed(landmark, may_have_joined_after)
}

fn suggest_for_either(landmarks: [Landmark], saved: Request, briefing: Briefing) -> Question? {
  if briefing.is_conflict() { return none }
  (up, down) = (briefing.stretch(:up), briefing.stretch(:down))
  if oldest_behind(briefing.facts) is some(since) {
    return :whether_passed_since(since, try next_on_either(landmarks, up, down, saved.unsure_ids))
  }

  if saved.is_unsure_where_joined { return :what_passed }
  entrances = ways_into_either(landmarks, up, down)
  if entrances.is_empty() { :what_passed } else { :where_joined(entrances) }
}

// The landmark from the oldest clue that says they joined at or passed one.
fn oldest_behind(facts: [Fact]) -> Landmark? {
  claim if result is some(it) { is_oldest_behind(it, facts) } else { not has_one_behind(facts) }

  for at, fact in facts {
    invariant not has_one_behind(facts[..at])

    if fact is :landmark(landmark, :joined | :passed, _) | :order(landmark, _, _) {
      return landmark
    }
  }

  none
}

// A patrol can't turn round on a highway, so it must never join beyond the driver.
pub proof fn patrol_never_overshoots(
  extent: Stretch,
  highway: Highway,
  direction: Direction,
  facts: [Fact],
  spot: Int,
) {
  claim if is_possible(extent, direction, facts, spot)
      and locate(extent, direction, facts) is some(stretch)
      and last_entrance(highway, direction, stretch) is some(entrance) {
    is_on_side(entrance, direction) and meters_past(entrance.km, direction, spot) > 0
  }
}

// Either answer to the suggested question fits part of the stretch, and rules out another part.
pub proof fn answers_help(
  landmarks: [Landmark],
  direction: Direction,
  stretch: Stretch,
  unsure_ids: [Text],
  is_yes: Bool,
) {
  claim if next_question(landmarks, direction, stretch, unsure_ids) is some(asked) {
    answer = Fact.landmark(asked, if is_yes { :passed } else { :ahead }, none)
    (any spot: Int {
      is_inside(stretch, spot) and is_true_at(answer, direction, spot)
    })
      and (any spot: Int {
        is_inside(stretch, spot) and not is_true_at(answer, direction, spot)
      })
  }

  // A meter to one side of the landmark fits the answer, and a meter to the other doesn't.
  if next_question(landmarks, direction, stretch, unsure_ids) is some(asked) {
    answer = Fact.landmark(asked, if is_yes { :passed } else { :ahead }, none)
    (below, above) = (asked.km.units * 100 - 1, asked.km.units * 100 + 1)
    prove is_inside(stretch, below) and is_inside(stretch, above)
    prove is_true_at(answer, direction, below) != is_true_at(answer, direction, above)
  }
}
