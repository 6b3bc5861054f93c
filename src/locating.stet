// Narrows a highway down to the stretch that fits the clues.
import ../share/clues { Fact, post_reach }
import ../share/finding { Clash }
import ../share/road { Direction, Km, Stretch, Tenths, progress }
import ./meaning {
  are_at_odds, can_agree, fits_each, is_inside, is_one_trip, contradicts_joining,
  is_level_with_next, is_plausible, is_possible, is_real_clash, is_shading, is_true_at, meant,
}

// Returns none if the clues contradict each other.
pub fn locate(extent: Stretch, direction: Direction, facts: [Fact]) -> Stretch? {
  claim is_shading(result, extent, direction, facts)

  // A slip about where they joined never hides the car.
  claim every one in facts {
    every other in facts {
      if one is :landmark(first, :joined, _) and other is :landmark(second, :joined, _) {
        meant(first, direction).id == meant(second, direction).id or result is none
      }
    }
  }

  if facts.any(joining => facts.any(other => is_another_trip(direction, facts, joining, other))) {
    return none
  }

  var low: Tenths = extent.low, high: Tenths = extent.high
  for done, fact in facts {
    invariant extent.low <= low and high <= extent.high
    invariant every spot: Int {
      if low.units * 100 < spot < high.units * 100 {
        fits_each(extent, direction, facts[..done], spot)
      } else if fits_each(extent, direction, facts[..done], spot) {
        low < high
          and spot == (if direction is :up { high } else { low }).units * 100
          and any it in facts[..done] { is_level_with_next(it, direction, spot) }
      }
    }

    (least, most) = limits(extent, direction, fact)
    low = max(low, least)
    high = min(high, most)
  }

  if low < high { Stretch { low, high } } else { none }
}

// Whether the clues can all be true at once.
pub fn have_place(extent: Stretch, direction: Direction, facts: [Fact]) -> Bool {
  claim result == any spot: Int { is_possible(extent, direction, facts, spot) }

  stretch = locate(extent, direction, facts) else return false
  prove is_possible(extent, direction, facts, stretch.low.units * 100 + 1)
  true
}

// Nobody joins at two waypoints, or passes one before the one where they joined.
fn is_another_trip(direction: Direction, facts: [Fact], joining: Fact, other: Fact) -> Bool {
  claim result == contradicts_joining(direction, facts, joining, other)

  :landmark(joined_at, :joined, _) = joining else return false
  way_in = joined_at.landmark_on(direction)
  start = progress(way_in.km, direction)
  match other {
    :landmark(it, :joined, _) => it.landmark_on(direction) != way_in
    :landmark(it, :passed, _) => it.progress(direction) < start
    :order(_, next, true) if next.progress(direction) < start => true
    :order(since, _, _) => since.progress(direction) < start and not facts.any(fact => {
      fact is :landmark(it, :joined, _)
        and it.landmark_on(direction) == since.landmark_on(direction)
    })
    _ => false
  }
}

// The kilometers between which one clue puts the car. They may lie beyond the highway's ends.
fn limits(extent: Stretch, direction: Direction, fact: Fact) -> (Tenths, Tenths) {
  claim every spot: Int {
    (least, most) = (result.0.units * 100, result.1.units * 100)
    if is_inside(extent, spot) and least < spot < most {
      is_true_at(fact, direction, spot)
    } else if is_inside(extent, spot) and is_true_at(fact, direction, spot) {
      least < most
        and spot == (if direction is :up { most } else { least })
        and is_level_with_next(fact, direction, spot)
    }
  }

  match fact {
    :landmark(waypoint, relation, within) => {
      landmark = waypoint.landmark_on(direction)
      km: Tenths = landmark.km
      reach: Tenths = within else 9999.9
      if not landmark.sides.serves(direction) { return (km, km) }
      if relation is :joined and not landmark.has_entrance(direction) { return (km, km) }
      is_higher = (relation is :passed | :joined) == (direction is :up)
      if is_higher { (km, km + reach) } else { (km - reach, km) }
    }
    :post(km) => (Tenths(km) - post_reach, Tenths(km) + post_reach)
    :remark(_) => (extent.low, extent.high)
    :order(earlier, later, has_passed) => {
      (since, next) = (earlier.landmark_on(direction), later.landmark_on(direction))
      (first, second): (Tenths, Tenths) = (since.km, next.km)
      last: Tenths = extent.end(direction)
      is_on_the_way = next.sides.serves(direction)
        and progress(since.km, direction) < progress(next.km, direction)
      if not since.sides.serves(direction) or (has_passed and not is_on_the_way) {
        return (first, first)
      }

      start = if has_passed { second } else { first }
      end = if is_on_the_way and not has_passed { second } else { last }
      if direction is :up { (start, end) } else { (end, start) }
    }
  }
}

// Says which clues to ask about again.
pub fn clashes(extent: Stretch, direction: Direction, facts: [Fact]) -> List<Clash> {
  claim every clash: Clash {
    result.has(clash) == is_real_clash(extent, direction, facts, clash)
  }

  // A call taker is never left with a conflict and nothing to ask about.
  claim result.is_empty() == any spot: Int { is_possible(extent, direction, facts, spot) }

  var found = List<Clash>(), plausible = List<Int>()
  for at, fact in facts {
    invariant every i: Int {
      plausible.has(i) == (0 <= i < at and is_plausible(extent, direction, facts[i]))
    }

    invariant every clash: Clash {
      found.has(clash) == (last_of(clash) < at and is_real_clash(extent, direction, facts, clash))
    }

    if not fit_together(extent, direction, fact, fact) {
      found.push(:alone(at))
      continue
    }

    for done, earlier in plausible {
      invariant every clash: Clash {
        found.has(clash)
          == ((last_of(clash) < at and is_real_clash(extent, direction, facts, clash))
            or (clash is :pair(first, second)
              and second == at
              and plausible[..done].has(first)
              and are_at_odds(extent, direction, facts, facts[first], fact)))
      }

      if not fit_together(extent, direction, facts[earlier], fact)
          or is_another_trip(direction, facts, facts[earlier], fact)
          or is_another_trip(direction, facts, fact, facts[earlier]) {
        found.push(:pair(earlier, at))
      }
    }

    plausible.push(at)
  }

  proof pairs_decide(extent, direction, facts)
  found
}

spec fn last_of(clash: Clash) -> Int {
  match clash {
    :alone(at) | :pair(_, at) => at
  }
}

// Whether some spot fits both.
fn fit_together(extent: Stretch, direction: Direction, first: Fact, second: Fact) -> Bool {
  claim result == can_agree(extent, direction, first, second)

  (one, other) = (limits(extent, direction, first), limits(extent, direction, second))
  low = max(Tenths(extent.low), max(one.0, other.0))
  if low >= min(Tenths(extent.high), min(one.1, other.1)) { return false }
  spec spot = low.units * 100 + 1
  prove is_inside(extent, spot)
    and is_true_at(first, direction, spot)
    and is_true_at(second, direction, spot)
  true
}

// On a line, stretches that overlap two by two all share a spot, so every conflict comes down to
// single clues and pairs. Contradicting where they joined takes just two clues as well.
proof fn pairs_decide(extent: Stretch, direction: Direction, facts: [Fact]) {
  require facts.size <= Size.max_items()
  claim (any spot: Int { is_possible(extent, direction, facts, spot) })
    == every clash: Clash { not is_real_clash(extent, direction, facts, clash) }

  prove every i in 0..facts.size {
    every j in 0..facts.size {
      if contradicts_joining(direction, facts, facts[i], facts[j]) {
        is_real_clash(extent, direction, facts, :alone(i))
          or is_real_clash(extent, direction, facts, :alone(j))
          or is_real_clash(extent, direction, facts, :pair(min(i, j), max(i, j)))
      }
    }
  }

  // Only two clues matter: the one that puts the car highest, and the one that puts it lowest.
  if facts.max_by(it => limits(extent, direction, it).0) is some(highest)
      and facts.min_by(it => limits(extent, direction, it).1) is some(lowest)
      and facts.find(highest) is some(i)
      and facts.find(lowest) is some(j) {
    spot = max(extent.low.units, limits(extent, direction, highest).0.units) * 100 + 1
    prove if can_agree(extent, direction, highest, lowest) {
      fits_each(extent, direction, facts, spot)
    }

    prove can_agree(extent, direction, highest, lowest)
      or is_real_clash(extent, direction, facts, :alone(i))
      or is_real_clash(extent, direction, facts, :alone(j))
      or is_real_clash(extent, direction, facts, :pair(min(i, j), max(i, j)))
  } else {
    prove is_possible(extent, direction, facts, extent.low.units * 100 + 1)
  }
}
