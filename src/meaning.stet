// What the clues mean, for a car that's `spot` meters from kilometer 0. Only claims use these, and
// they share no code with the functions that they judge. Read `is_true_at` first, and then
// `is_shading`. question_specs.stet goes on to what makes a good question.
import unicode
import ../share/clues { Clue, Fact }
import ../share/finding { Clash }
import ../share/road { Closures, Direction, Highway, Km, Landmark, Stretch, Waypoint }

// ## Places and sides

// How many meters the car has driven since `km`. It's negative if that's still ahead.
pub spec fn meters_past(km: Km, direction: Direction, spot: Int) -> Int {
  if direction is :up { spot - km.units * 100 } else { km.units * 100 - spot }
}

pub spec fn is_inside(stretch: Stretch, spot: Int) -> Bool {
  stretch.low.units * 100 < spot < stretch.high.units * 100
}

pub spec fn is_on_side(landmark: Landmark, direction: Direction) -> Bool {
  landmark.sides != (if direction is :up { :down } else { :up })
}

pub spec fn can_join(landmark: Landmark, direction: Direction) -> Bool {
  landmark.entrance is some(sides) and sides != (if direction is :up { :down } else { :up })
}

// ## Pairs, which share/road.stet explains

// The landmark that a driver on this side means by the name.
pub spec fn meant(waypoint: Waypoint, direction: Direction) -> Landmark {
  if waypoint.twin is some(twin) and is_on_side(twin, direction) { twin } else { waypoint.listed }
}

// Whether these two are a pair.
pub spec fn are_twins(one: Landmark, other: Landmark) -> Bool {
  (one.sides, other.sides) is (:up, :down) | (:down, :up)
    and unicode.name_key(one.name) == unicode.name_key(other.name)
}

pub spec fn is_one_waypoint(highway: Highway, id: Text, other_id: Text) -> Bool {
  id == other_id
    or (highway.landmark(id) is some(one)
      and highway.landmark(other_id) is some(other)
      and are_twins(one, other))
}

// Whether it's listed, and has its twin just if that's listed too.
pub spec fn is_whole(waypoint: Waypoint, landmarks: [Landmark]) -> Bool {
  landmarks.has(waypoint.listed)
    and if waypoint.twin is some(twin) {
      landmarks.has(twin) and are_twins(waypoint.listed, twin)
    } else {
      every other in landmarks { not are_twins(waypoint.listed, other) }
    }
}

// Whether these are the landmarks' waypoints, with none left out or given twice.
pub spec fn has_each_once(waypoints: [Waypoint], landmarks: [Landmark]) -> Bool {
  (every it in waypoints { is_whole(it, landmarks) })
    and (every it in landmarks {
      any waypoint in waypoints { waypoint.listed == it or are_twins(waypoint.listed, it) }
    })
    and (every one in waypoints {
      every other in waypoints { not are_twins(one.listed, other.listed) }
    })
    and every landmark: Landmark {
      waypoints.count(it => it.listed == landmark) <= landmarks.count(it => it == landmark)
    }
}

// ## One clue

pub spec fn is_true_at(fact: Fact, direction: Direction, spot: Int) -> Bool {
  match fact {
    :landmark(waypoint, relation, within) => {
      landmark = meant(waypoint, direction)
      past = meters_past(landmark.km, direction, spot)
      gap = if relation is :ahead { -past } else { past }
      is_near = if within is some(limit) { gap < limit.units * 100 } else { true }
      is_way_in = relation is not :joined or can_join(landmark, direction)
      is_on_side(landmark, direction) and is_way_in and gap > 0 and is_near
    }
    :post(km) => -500 < meters_past(km, direction, spot) < 500
    :remark(_) => true
    :order(since, next, has_passed) => {
      is_passed_after = is_passed(since, direction, spot)
        and is_passed(next, direction, spot)
        and comes_before(since, next, direction)
      if has_passed {
        is_passed_after
      } else {
        is_passed(since, direction, spot) and not is_passed_after
      }
    }
  }
}

pub spec fn is_passed(waypoint: Waypoint, direction: Direction, spot: Int) -> Bool {
  landmark = meant(waypoint, direction)
  is_on_side(landmark, direction) and meters_past(landmark.km, direction, spot) > 0
}

pub spec fn comes_before(first: Waypoint, second: Waypoint, direction: Direction) -> Bool {
  meters_past(meant(first, direction).km, direction, meant(second, direction).km.units * 100) > 0
}

// Whether a clue names this waypoint, or for a saved clue, this id.
pub spec fn names<L: Equal>(clue: Clue<L>, it: L) -> Bool {
  match clue {
    :landmark(named, _, _) => named == it
    :order(since, next, _) => since == it or next == it
    _ => false
  }
}

// Whether two clues say the same thing, given which waypoints count as one.
pub spec fn say_the_same<L: Equal>(
  one: Clue<L>,
  other: Clue<L>,
  is_same: fn(L, L) -> Bool,
) -> Bool {
  match one {
    :landmark(named, relation, within) => other is :landmark(it, _, _)
      and other == Clue.landmark(it, relation, within)
      and is_same(named, it)
    :order(since, next, has_passed) => other is :order(first, second, answer)
      and answer == has_passed
      and is_same(since, first)
      and is_same(next, second)
    _ => other == one
  }
}

// ## All the clues together, and the stretch that fits them

// Whether this has every spot where the car could be, and no other. A Stretch is never empty, so
// it's none exactly when there's no such spot. Its ends are ruled out, with one exception: a car
// that's level with a waypoint hasn't passed it, and is then at the very end of the stretch.
pub spec fn is_shading(
  shaded: Stretch?,
  extent: Stretch,
  direction: Direction,
  facts: [Fact],
) -> Bool {
  every spot: Int {
    if shaded is some(stretch) and is_inside(stretch, spot) {
      is_possible(extent, direction, facts, spot)
    } else if is_possible(extent, direction, facts, spot) {
      shaded is some(stretch)
        and spot == (if direction is :up { stretch.high } else { stretch.low }).units * 100
        and any fact in facts { is_level_with_next(fact, direction, spot) }
    }
  }
}

pub spec fn is_level_with_next(fact: Fact, direction: Direction, spot: Int) -> Bool {
  fact is :order(_, next, false) and spot == meant(next, direction).km.units * 100
}

// Whether the car could be there.
pub spec fn is_possible(extent: Stretch, direction: Direction, facts: [Fact], spot: Int) -> Bool {
  is_one_trip(direction, facts) and fits_each(extent, direction, facts, spot)
}

// Whether the spot is on the highway, with every clue true there.
pub spec fn fits_each(extent: Stretch, direction: Direction, facts: [Fact], spot: Int) -> Bool {
  is_inside(extent, spot) and every fact in facts { is_true_at(fact, direction, spot) }
}

// Whether one trip in this direction could have joined and passed all that the clues say.
pub spec fn is_one_trip(direction: Direction, facts: [Fact]) -> Bool {
  every joining in facts {
    every other in facts { not contradicts_joining(direction, facts, joining, other) }
  }
}

// Whether one clue says where they joined, and the other has them joining somewhere else, or
// passing a waypoint before that. "Since X" only says that they passed X if no clue says they
// joined there.
pub spec fn contradicts_joining(
  direction: Direction,
  facts: [Fact],
  joining: Fact,
  other: Fact,
) -> Bool {
  joining is :landmark(way_in, :joined, _) and match other {
    :landmark(waypoint, :joined, _) => meant(waypoint, direction) != meant(way_in, direction)
    :landmark(waypoint, :passed, _) => comes_before(waypoint, way_in, direction)
    :order(since, next, has_passed) => (has_passed and comes_before(next, way_in, direction))
      or (comes_before(since, way_in, direction) and not says_joined_at(direction, facts, since))
    _ => false
  }
}

spec fn says_joined_at(direction: Direction, facts: [Fact], waypoint: Waypoint) -> Bool {
  any fact in facts {
    fact is :landmark(way_in, :joined, _) and meant(way_in, direction) == meant(waypoint, direction)
  }
}

// ## Conflicts

// A clue that's true nowhere is blamed alone, so that it doesn't cast doubt on every other clue.
pub spec fn is_real_clash(
  extent: Stretch,
  direction: Direction,
  facts: [Fact],
  clash: Clash,
) -> Bool {
  match clash {
    :alone(at) => 0 <= at < facts.size and not is_plausible(extent, direction, facts[at])
    :pair(first, second) => 0 <= first < second < facts.size
      and is_plausible(extent, direction, facts[first])
      and is_plausible(extent, direction, facts[second])
      and are_at_odds(extent, direction, facts, facts[first], facts[second])
  }
}

pub spec fn is_plausible(extent: Stretch, direction: Direction, fact: Fact) -> Bool {
  can_agree(extent, direction, fact, fact)
}

pub spec fn are_at_odds(
  extent: Stretch,
  direction: Direction,
  facts: [Fact],
  first: Fact,
  second: Fact,
) -> Bool {
  not can_agree(extent, direction, first, second)
    or contradicts_joining(direction, facts, first, second)
    or contradicts_joining(direction, facts, second, first)
}

// Whether both clues are true at some spot on the highway.
pub spec fn can_agree(extent: Stretch, direction: Direction, first: Fact, second: Fact) -> Bool {
  any spot: Int {
    is_inside(extent, spot)
      and is_true_at(first, direction, spot)
      and is_true_at(second, direction, spot)
  }
}

// ## Closures, and where a patrol enters

// When a landmark's entrance reopens, if it's closed on this side.
pub spec fn closed_until(closures: Closures, id: Text, side: Direction) -> Moment? {
  match side {
    :up => closures.up.get(id)
    :down => closures.down.get(id)
  }
}

// Whether a patrol can join here now, with the whole stretch in front of it.
pub spec fn leads_into(
  landmark: Landmark,
  closures: Closures,
  direction: Direction,
  stretch: Stretch,
) -> Bool {
  can_join(landmark, direction)
    and closed_until(closures, landmark.id, direction) is none
    and (if direction is :up { landmark.km <= stretch.low } else { landmark.km >= stretch.high })
}
