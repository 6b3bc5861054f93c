// What follows from a stretch: where the patrol should join, and what to ask the caller next.
import ../share/clues { Fact }
import ../share/finding { Briefing }
import ../share/questions { Question }
import ../share/road { Direction, Highway, Landmark, Stretch, Waypoint, progress }
import ./locating { have_place, locate }
import ./meaning {
  comes_before, is_inside, is_on_side, is_possible, is_true_at, leads_into, meant, meters_past,
}
import ./question_specs {
  could_have_joined, could_have_joined_either, has_one_behind, is_oldest_behind, is_open_on_either,
  is_open_question, is_unsure_of, lowest_km, worst_case, worst_case_of_both,
}
import ./request { Request }

// ## The entrance

// Returns none if the driver's side has no open entrance before the stretch.
pub fn last_entrance(highway: Highway, direction: Direction, stretch: Stretch) -> Landmark? {
  claim (result is none)
    == every it in highway.landmarks { not leads_into(it, highway.closures, direction, stretch) }
  claim if result is some(entrance) {
    highway.landmarks.has(entrance)
      and leads_into(entrance, highway.closures, direction, stretch)
      and every other in highway.landmarks {
        if leads_into(other, highway.closures, direction, stretch) {
          meters_past(other.km, direction, entrance.km.units * 100) >= 0
        }
      }
  }

  start = progress(stretch.start(direction), direction)
  usable = highway.landmarks.filter(it => {
    it.has_entrance(direction)
      and progress(it.km, direction) <= start
      and highway.closures.until(it.id, direction) is none
  })

  usable.max_by(it => progress(it.km, direction))
}

// A patrol can't turn round on a highway, so it must never join beyond the driver.
pub proof fn patrol_never_overshoots(
  extent: Stretch,
  highway: Highway,
  direction: Direction,
  facts: [Fact],
  spot: Int,
) {
  claim if is_possible(extent, direction, facts, spot)
      and locate(extent, direction, facts) is some(stretch)
      and last_entrance(highway, direction, stretch) is some(entrance) {
    is_on_side(entrance, direction) and meters_past(entrance.km, direction, spot) > 0
  }
}

// ## The question

// What to ask the caller next, given the request's briefing.
pub fn suggest(waypoints: [Waypoint], saved: Request, briefing: Briefing) -> Question? {
  if briefing.is_conflict() { return none }
  behind = oldest_behind(briefing.facts)

  // A chosen direction can ask about a waypoint outright. "Not sure" can only ask about the order
  // of two, so it first needs one that's behind them. With no waypoint left, nothing is asked.
  question: Question = if briefing.direction() is not none {
    :whether_passed(try best_to_ask(waypoints, briefing, none, saved.unsure_ids), behind is none)
  } else if behind is some(since) {
    :whether_passed_since(since, try best_to_ask(waypoints, briefing, behind, saved.unsure_ids))
  } else {
    :what_passed
  }

  // Where they joined comes first, until a clue or the caller's "Not sure" settles that.
  if behind is not none or saved.is_unsure_where_joined { return question }
  entrances = ways_in(waypoints, briefing)
  if entrances.is_empty() { question } else { :where_joined(entrances) }
}

// The waypoint from the oldest clue that says they joined at or passed one.
fn oldest_behind(facts: [Fact]) -> Waypoint? {
  claim if result is some(it) { is_oldest_behind(it, facts) } else { not has_one_behind(facts) }

  for at, fact in facts {
    invariant not has_one_behind(facts[..at])

    if fact is :landmark(waypoint, :joined | :passed, _) | :order(waypoint, _, _) {
      return waypoint
    }
  }

  none
}

// The waypoint whose worse answer leaves the least to search, on both sides together. A chosen
// direction has one stretch and no `since`, so that's the one which comes nearest to halving it.
// `unsure_ids` has those that the caller couldn't answer for.
pub fn best_to_ask(
  waypoints: [Waypoint],
  briefing: Briefing,
  since: Waypoint?,
  unsure_ids: [Text],
) -> Waypoint? {
  spec shaded_up = briefing.stretch(:up)
  spec shaded_down = briefing.stretch(:down)
  claim (result is none) == every it in waypoints {
    is_unsure_of(it, unsure_ids) or not is_open_on_either(it, shaded_up, shaded_down)
  }

  claim if result is some(best) {
    waypoints.has(best)
      and is_open_on_either(best, shaded_up, shaded_down)
      and not is_unsure_of(best, unsure_ids)
  }

  claim if result is some(best) and since is none and briefing.direction() is some(side) {
    briefing.stretch(side) is some(stretch) and every it in waypoints {
      if is_open_question(it, side, stretch) and not is_unsure_of(it, unsure_ids) {
        worst_case(best, side, stretch) <= worst_case(it, side, stretch)
      }
    }
  }

  claim if result is some(best) and since is some(earlier) {
    least = worst_case_of_both(earlier, best, shaded_up, shaded_down)
    every it in waypoints {
      if is_open_on_either(it, shaded_up, shaded_down) and not is_unsure_of(it, unsure_ids) {
        least <= worst_case_of_both(earlier, it, shaded_up, shaded_down)
      }
    }
  }

  (up, down) = (briefing.stretch(:up), briefing.stretch(:down))
  total = (up?.length().units else 0) + (down?.length().units else 0)
  inside = waypoints.filter(it => {
    (splits(it, :up, up) or splits(it, :down, down)) and not is_among(it, unsure_ids)
  })

  inside.min_by(it => {
    left = left_by_yes(since, it, :up, up) + left_by_yes(since, it, :down, down)
    max(left, total - left)
  })
}

// Whether it's inside this side's stretch.
fn splits(waypoint: Waypoint, side: Direction, shaded: Stretch?) -> Bool {
  shaded is some(it) and waypoint.serves(side) and it.low < waypoint.landmark_on(side).km < it.high
}

fn is_among(waypoint: Waypoint, ids: [Text]) -> Bool {
  claim result == is_unsure_of(waypoint, ids)

  ids.has(waypoint.listed.id) or (waypoint.twin is some(twin) and ids.has(twin.id))
}

// How many tenths of a kilometer of a stretch lie beyond `next`, if that comes after any `since`. A
// pair can do so on both sides, and can be inside one stretch and before the other.
fn left_by_yes(since: Waypoint?, next: Waypoint, side: Direction, shaded: Stretch?) -> Int {
  stretch = shaded else return 0
  landmark = next.landmark_on(side)
  at = progress(landmark.km, side)
  if not landmark.sides.serves(side) { return 0 }
  if since is some(earlier) and at <= earlier.progress(side) { return 0 }

  start = max(at, progress(stretch.start(side), side))
  max(progress(stretch.end(side), side) - start, 0)
}

// The entrances where the driver could have joined. They're in driving order if the direction is
// chosen, and otherwise the lowest kilometer is first.
pub fn ways_in(waypoints: [Waypoint], briefing: Briefing) -> List<Waypoint> {
  claim every it: Waypoint {
    result.has(it)
      == (waypoints.has(it)
        and could_have_joined_either(it, briefing.stretch(:up), briefing.stretch(:down)))
  }

  claim if briefing.direction() is some(side) {
    every i in 1..result.size { not comes_before(result[i], result[i - 1], side) }
  } else {
    every i in 1..result.size { lowest_km(result[i - 1]) <= lowest_km(result[i]) }
  }

  (up, down) = (briefing.stretch(:up), briefing.stretch(:down))
  found = waypoints.filter(it => is_way_in(it, :up, up) or is_way_in(it, :down, down))
  if briefing.direction() is some(side) { return found.sorted_by(it => it.progress(side)) }
  found.sorted_by(it => min(it.landmark_on(:up).km.units, it.landmark_on(:down).km.units))
}

fn is_way_in(waypoint: Waypoint, side: Direction, shaded: Stretch?) -> Bool {
  claim result == (shaded is some(it) and could_have_joined(waypoint, side, it))

  shaded is some(stretch) and have_place(stretch, side, [Fact.landmark(waypoint, :joined, none)])
}

// With a chosen direction, either answer fits part of the stretch, and rules out another part.
pub proof fn answers_help(
  waypoints: [Waypoint],
  briefing: Briefing,
  direction: Direction,
  stretch: Stretch,
  unsure_ids: [Text],
  is_yes: Bool,
) {
  require briefing.direction() == direction and briefing.stretch(direction) == stretch
  claim if best_to_ask(waypoints, briefing, none, unsure_ids) is some(asked) {
    answer = Fact.landmark(asked, if is_yes { :passed } else { :ahead }, none)
    (any spot: Int {
      is_inside(stretch, spot) and is_true_at(answer, direction, spot)
    })
      and (any spot: Int {
        is_inside(stretch, spot) and not is_true_at(answer, direction, spot)
      })
  }

  // A meter to one side of the waypoint fits the answer, and a meter to the other doesn't.
  if best_to_ask(waypoints, briefing, none, unsure_ids) is some(asked) {
    answer = Fact.landmark(asked, if is_yes { :passed } else { :ahead }, none)
    level = meant(asked, direction).km.units * 100
    (below, above) = (level - 1, level + 1)
    prove is_inside(stretch, below) and is_inside(stretch, above)
    prove is_true_at(answer, direction, below) != is_true_at(answer, direction, above)
  }
}
