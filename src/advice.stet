// What follows from a stretch: where the patrol should join, and what to ask the caller next.
import ../share/clues { Fact }
import ../share/finding { Briefing }
import ../share/questions { Question }
import ../share/road { Direction, Highway, Landmark, Stretch, Waypoint, progress }
import ./locating { have_place, locate }
import ./request { Request }
import ./meaning {
  could_have_joined, could_have_joined_either, has_one_behind, is_oldest_behind, is_open_on_either,
  worst_case_of_both, is_inside, is_true_at, is_on_side, is_open_question, is_possible, leads_into,
  comes_before, is_unsure_of, lowest_km, meant, meters_past, worst_case,
}

// Returns none if the driver's side has no open entrance before the stretch.
pub fn last_entrance(highway: Highway, direction: Direction, stretch: Stretch) -> Landmark? {
  claim (result is none)
    == every it in highway.landmarks { not leads_into(it, highway.closures, direction, stretch) }
  claim if result is some(entrance) {
    highway.landmarks.has(entrance)
      and leads_into(entrance, highway.closures, direction, stretch)
      and every other in highway.landmarks {
        if leads_into(other, highway.closures, direction, stretch) {
          meters_past(other.km, direction, entrance.km.units * 100) >= 0
        }
      }
  }

  start = progress(stretch.start(direction), direction)
  usable = highway.landmarks.filter(it => {
    it.has_entrance(direction)
      and progress(it.km, direction) <= start
      and highway.closures.until(it.id, direction) is none
  })

  usable.max_by(it => progress(it.km, direction))
}

// The landmark that comes nearest to halving the stretch. `unsure_ids` has those that the caller
// couldn't answer for.
pub fn next_question(
  landmarks: [Waypoint],
  direction: Direction,
  stretch: Stretch,
  unsure_ids: [Text],
) -> Waypoint? {
  claim (result is none) == every it in landmarks {
    is_unsure_of(it, unsure_ids) or not is_open_question(it, direction, stretch)
  }

  claim if result is some(chosen) {
    landmarks.has(chosen)
      and is_open_question(chosen, direction, stretch)
      and not is_unsure_of(chosen, unsure_ids)
      and every other in landmarks {
        if is_open_question(other, direction, stretch) and not is_unsure_of(other, unsure_ids) {
          worst_case(chosen, direction, stretch) <= worst_case(other, direction, stretch)
        }
      }
  }

  inside = landmarks.filter(it => splits(it, direction, stretch) and not is_among(it, unsure_ids))
  inside.min_by(it => {
    km = it.listing(direction).km
    max(km.units - stretch.low.units, stretch.high.units - km.units)
  })
}

// Whether it's inside this side's stretch.
fn splits(waypoint: Waypoint, side: Direction, shaded: Stretch?) -> Bool {
  shaded is some(it) and waypoint.serves(side) and it.low < waypoint.listing(side).km < it.high
}

fn is_among(waypoint: Waypoint, ids: [Text]) -> Bool {
  claim result == is_unsure_of(waypoint, ids)

  ids.has(waypoint.listed.id) or (waypoint.twin is some(twin) and ids.has(twin.id))
}

// The entrances where the driver could have joined, in driving order.
pub fn ways_in(landmarks: [Waypoint], direction: Direction, stretch: Stretch) -> List<Waypoint> {
  claim every it: Waypoint {
    result.has(it) == (landmarks.has(it) and could_have_joined(it, direction, stretch))
  }

  claim every i in 1..result.size { not comes_before(result[i], result[i - 1], direction) }

  landmarks.filter(it => is_way_in(it, direction, stretch)).sorted_by(it => it.progress(direction))
}

fn is_way_in(landmark: Waypoint, direction: Direction, stretch: Stretch) -> Bool {
  claim result == could_have_joined(landmark, direction, stretch)

  have_place(stretch, direction, [Fact.landmark(landmark, :joined, none)])
}

// The same for a driver who may be on either side, with the lowest kilometer first.
pub fn ways_into_either(landmarks: [Waypoint], up: Stretch?, down: Stretch?) -> List<Waypoint> {
  claim every it: Waypoint {
    result.has(it) == (landmarks.has(it) and could_have_joined_either(it, up, down))
  }

  claim every i in 1..result.size { lowest_km(result[i - 1]) <= lowest_km(result[i]) }

  landmarks
    .filter(
      it => (up is some(stretch) and is_way_in(it, :up, stretch))
        or (down is some(other) and is_way_in(it, :down, other))
    )
    .sorted_by(it => min(it.listing(:up).km.units, it.listing(:down).km.units))
}

// The landmark whose worse answer leaves the least to search, on both sides together.
pub fn next_on_either(
  landmarks: [Waypoint],
  since: Waypoint,
  up: Stretch?,
  down: Stretch?,
  unsure_ids: [Text],
) -> Waypoint? {
  claim (result is none) == every it in landmarks {
    is_unsure_of(it, unsure_ids) or not is_open_on_either(it, up, down)
  }

  claim if result is some(chosen) {
    landmarks.has(chosen)
      and is_open_on_either(chosen, up, down)
      and not is_unsure_of(chosen, unsure_ids)
      and every other in landmarks {
        if is_open_on_either(other, up, down) and not is_unsure_of(other, unsure_ids) {
          worst_case_of_both(since, chosen, up, down) <= worst_case_of_both(since, other, up, down)
        }
      }
  }

  total = (up?.length().units else 0) + (down?.length().units else 0)
  inside = landmarks.filter(it => {
    (splits(it, :up, up) or splits(it, :down, down)) and not is_among(it, unsure_ids)
  })

  inside.min_by(it => {
    left = left_by_yes(since, it, :up, up) + left_by_yes(since, it, :down, down)
    max(left, total - left)
  })
}

// How many tenths of a kilometer of a stretch lie beyond `next`, if that comes after `since`. A
// pair can do so on both sides, and can be inside one stretch and before the other.
fn left_by_yes(since: Waypoint, next: Waypoint, side: Direction, shaded: Stretch?) -> Int {
  stretch = shaded else return 0
  if not next.serves(side) or next.progress(side) <= since.progress(side) { return 0 }

  start = max(next.progress(side), progress(stretch.start(side), side))
  max(progress(stretch.end(side), side) - start, 0)
}

// What to ask the caller next, given the request's briefing.
pub fn suggest(landmarks: [Waypoint], saved: Request, briefing: Briefing) -> Question? {
  direction = saved.direction else return suggest_for_either(landmarks, saved, briefing)
  stretch = try briefing.stretch(direction)
  landmark = try next_question(landmarks, direction, stretch, saved.unsure_ids)
  may_have_joined_after = oldest_behind(briefing.facts) is none
  if may_have_joined_after and not saved.is_unsure_where_joined {
    entrances = ways_in(landmarks, direction, stretch)
    if not entrances.is_empty() { return :where_joined(entrances) }
  }

  :whether_passed(landmark, may_have_joined_after)
}

fn suggest_for_either(landmarks: [Waypoint], saved: Request, briefing: Briefing) -> Question? {
  if briefing.is_conflict() { return none }
  (up, down) = (briefing.stretch(:up), briefing.stretch(:down))
  if oldest_behind(briefing.facts) is some(since) {
    return :whether_passed_since(
      since,
      try next_on_either(landmarks, since, up, down, saved.unsure_ids),
    )
  }

  if saved.is_unsure_where_joined { return :what_passed }
  entrances = ways_into_either(landmarks, up, down)
  if entrances.is_empty() { :what_passed } else { :where_joined(entrances) }
}

// The landmark from the oldest clue that says they joined at or passed one.
fn oldest_behind(facts: [Fact]) -> Waypoint? {
  claim if result is some(it) { is_oldest_behind(it, facts) } else { not has_one_behind(facts) }

  for at, fact in facts {
    invariant not has_one_behind(facts[..at])

    if fact is :landmark(landmark, :joined | :passed, _) | :order(landmark, _, _) {
      return landmark
    }
  }

  none
}

// A patrol can't turn round on a highway, so it must never join beyond the driver.
pub proof fn patrol_never_overshoots(
  extent: Stretch,
  highway: Highway,
  direction: Direction,
  facts: [Fact],
  spot: Int,
) {
  claim if is_possible(extent, direction, facts, spot)
      and locate(extent, direction, facts) is some(stretch)
      and last_entrance(highway, direction, stretch) is some(entrance) {
    is_on_side(entrance, direction) and meters_past(entrance.km, direction, spot) > 0
  }
}

// Either answer to the suggested question fits part of the stretch, and rules out another part.
pub proof fn answers_help(
  landmarks: [Waypoint],
  direction: Direction,
  stretch: Stretch,
  unsure_ids: [Text],
  is_yes: Bool,
) {
  claim if next_question(landmarks, direction, stretch, unsure_ids) is some(asked) {
    answer = Fact.landmark(asked, if is_yes { :passed } else { :ahead }, none)
    (any spot: Int {
      is_inside(stretch, spot) and is_true_at(answer, direction, spot)
    })
      and (any spot: Int {
        is_inside(stretch, spot) and not is_true_at(answer, direction, spot)
      })
  }

  // A meter to one side of the landmark fits the answer, and a meter to the other doesn't.
  if next_question(landmarks, direction, stretch, unsure_ids) is some(asked) {
    answer = Fact.landmark(asked, if is_yes { :passed } else { :ahead }, none)
    level = meant(asked, direction).km.units * 100
    (below, above) = (level - 1, level + 1)
    prove is_inside(stretch, below) and is_inside(stretch, above)
    prove is_true_at(answer, direction, below) != is_true_at(answer, direction, above)
  }
}
