// What the clues mean, for a car that's `spot` meters from kilometer 0. Only claims use these, and
// they share no code with the functions that they judge.
import ../share/clues { Clue, Fact }
import ../share/finding { Clash }
import ../share/road { Closures, Direction, Km, Landmark, Stretch }

// How many meters the car has driven since `km`. It's negative if that's still ahead.
pub spec fn meters_past(km: Km, direction: Direction, spot: Int) -> Int {
  if direction is :up { spot - km.units * 100 } else { km.units * 100 - spot }
}

pub spec fn is_on_side(landmark: Landmark, direction: Direction) -> Bool {
  landmark.sides != (if direction is :up { :down } else { :up })
}

pub spec fn can_join(landmark: Landmark, direction: Direction) -> Bool {
  landmark.entrance is some(sides) and sides != (if direction is :up { :down } else { :up })
}

pub spec fn comes_before(first: Landmark, second: Landmark, direction: Direction) -> Bool {
  meters_past(first.km, direction, second.km.units * 100) > 0
}

pub spec fn is_passed(landmark: Landmark, direction: Direction, spot: Int) -> Bool {
  is_on_side(landmark, direction) and meters_past(landmark.km, direction, spot) > 0
}

pub spec fn is_true_at(fact: Fact, direction: Direction, spot: Int) -> Bool {
  match fact {
    :landmark(landmark, relation, within) => {
      past = meters_past(landmark.km, direction, spot)
      gap = if relation is :ahead { -past } else { past }
      is_near = if within is some(limit) { gap < limit.units * 100 } else { true }
      is_way_in = relation is not :joined or can_join(landmark, direction)
      is_on_side(landmark, direction) and is_way_in and gap > 0 and is_near
    }
    :post(km) => -500 < meters_past(km, direction, spot) < 500
    :remark(_) => true
    :order(since, next, has_passed) => {
      is_passed_after = is_passed(since, direction, spot)
        and is_passed(next, direction, spot)
        and comes_before(since, next, direction)
      if has_passed {
        is_passed_after
      } else {
        is_passed(since, direction, spot) and not is_passed_after
      }
    }
  }
}

// Whether a clue names this landmark, or for a saved clue, this id.
pub spec fn names<L: Equal>(clue: Clue<L>, landmark: L) -> Bool {
  match clue {
    :landmark(named, _, _) => named == landmark
    :order(since, next, _) => since == landmark or next == landmark
    _ => false
  }
}

pub spec fn is_inside(stretch: Stretch, spot: Int) -> Bool {
  stretch.low.units * 100 < spot < stretch.high.units * 100
}

// Whether one clue says where they joined, and the other has them joining somewhere else, or
// passing a landmark before that. "Since X" only says that they passed X if no clue says they
// joined there.
pub spec fn contradicts_joining(
  direction: Direction,
  facts: [Fact],
  joining: Fact,
  other: Fact,
) -> Bool {
  joining is :landmark(way_in, :joined, _) and match other {
    :landmark(landmark, :joined, _) => landmark != way_in
    :landmark(landmark, :passed, _) => comes_before(landmark, way_in, direction)
    :order(since, next, has_passed) => (has_passed and comes_before(next, way_in, direction))
      or (comes_before(since, way_in, direction) and not says_joined_at(facts, since))
    _ => false
  }
}

spec fn says_joined_at(facts: [Fact], landmark: Landmark) -> Bool {
  any fact in facts { fact is :landmark(way_in, :joined, _) and way_in == landmark }
}

// Whether one trip in this direction could have joined and passed all that the clues say.
pub spec fn is_one_trip(direction: Direction, facts: [Fact]) -> Bool {
  every joining in facts {
    every other in facts { not contradicts_joining(direction, facts, joining, other) }
  }
}

// Whether the spot is on the highway, with every clue true there.
pub spec fn fits_each(extent: Stretch, direction: Direction, facts: [Fact], spot: Int) -> Bool {
  is_inside(extent, spot) and every fact in facts { is_true_at(fact, direction, spot) }
}

// Whether the car could be there.
pub spec fn is_possible(extent: Stretch, direction: Direction, facts: [Fact], spot: Int) -> Bool {
  is_one_trip(direction, facts) and fits_each(extent, direction, facts, spot)
}

// Whether this has every spot where the car could be, and no other. A Stretch is never empty, so
// it's none exactly when there's no such spot. Its ends are ruled out, with one exception: a car
// that's level with a landmark hasn't passed it, and is then at the very end of the stretch.
pub spec fn is_shading(
  shaded: Stretch?,
  extent: Stretch,
  direction: Direction,
  facts: [Fact],
) -> Bool {
  every spot: Int {
    if shaded is some(stretch) and is_inside(stretch, spot) {
      is_possible(extent, direction, facts, spot)
    } else if is_possible(extent, direction, facts, spot) {
      shaded is some(stretch)
        and spot == (if direction is :up { stretch.high } else { stretch.low }).units * 100
        and any fact in facts { is_level_with_next(fact, spot) }
    }
  }
}

pub spec fn is_level_with_next(fact: Fact, spot: Int) -> Bool {
  fact is :order(_, next, false) and spot == next.km.units * 100
}

// Whether both clues are true at some spot on the highway.
pub spec fn can_agree(extent: Stretch, direction: Direction, first: Fact, second: Fact) -> Bool {
  any spot: Int {
    is_inside(extent, spot)
      and is_true_at(first, direction, spot)
      and is_true_at(second, direction, spot)
  }
}

pub spec fn is_plausible(extent: Stretch, direction: Direction, fact: Fact) -> Bool {
  can_agree(extent, direction, fact, fact)
}

// A clue that's true nowhere is blamed alone, so that it doesn't cast doubt on every other clue.
pub spec fn is_real_clash(
  extent: Stretch,
  direction: Direction,
  facts: [Fact],
  clash: Clash,
) -> Bool {
  match clash {
    :alone(at) => 0 <= at < facts.size and not is_plausible(extent, direction, facts[at])
    :pair(first, second) => 0 <= first < second < facts.size
      and is_plausible(extent, direction, facts[first])
      and is_plausible(extent, direction, facts[second])
      and are_at_odds(extent, direction, facts, facts[first], facts[second])
  }
}

pub spec fn are_at_odds(
  extent: Stretch,
  direction: Direction,
  facts: [Fact],
  first: Fact,
  second: Fact,
) -> Bool {
  not can_agree(extent, direction, first, second)
    or contradicts_joining(direction, facts, first, second)
    or contradicts_joining(direction, facts, second, first)
}

// When a landmark's entrance reopens, if it's closed on this side.
pub spec fn closed_until(closures: Closures, id: Text, side: Direction) -> Moment? {
  match side {
    :up => closures.up.get(id)
    :down => closures.down.get(id)
  }
}

// Whether a patrol can join here now, with the whole stretch in front of it.
pub spec fn leads_into(
  landmark: Landmark,
  closures: Closures,
  direction: Direction,
  stretch: Stretch,
) -> Bool {
  can_join(landmark, direction)
    and closed_until(closures, landmark.id, direction) is none
    and (if direction is :up { landmark.km <= stretch.low } else { landmark.km >= stretch.high })
}

// Whether the answer to "Have you passed it?" isn't known yet, and the caller could give one.
pub spec fn is_open_question(landmark: Landmark, direction: Direction, stretch: Stretch) -> Bool {
  is_on_side(landmark, direction) and is_inside(stretch, landmark.km.units * 100)
}

// Whether the driver could have joined here, and now be somewhere in the stretch.
pub spec fn could_have_joined(landmark: Landmark, direction: Direction, stretch: Stretch) -> Bool {
  any spot: Int {
    is_inside(stretch, spot) and is_true_at(Fact.landmark(landmark, :joined, none), direction, spot)
  }
}

// Whether a clue says that they joined at or passed a landmark.
pub spec fn has_one_behind(facts: [Fact]) -> Bool {
  any fact in facts { fact is :landmark(_, :joined | :passed, _) | :order(_, _, _) }
}

// Whether a clue has the driver on the highway before this landmark. If none does, they may have
// joined after it, and then they haven't passed it, though it isn't ahead of them.
pub spec fn joined_before(landmark: Landmark, direction: Direction, facts: [Fact]) -> Bool {
  any fact in facts {
    fact is :landmark(earlier, :joined | :passed, _) | :order(earlier, _, _)
      and comes_before(earlier, landmark, direction)
  }
}

// How many tenths of a kilometer are left after the less helpful answer.
pub spec fn worst_case(landmark: Landmark, stretch: Stretch) -> Int {
  max(landmark.km.units - stretch.low.units, stretch.high.units - landmark.km.units)
}

// The same for "Since X, have you passed it?", on both sides together. X is behind both stretches.
// A yes leaves just what's beyond the landmark, on the side where it's an open question, and a no
// leaves all the rest.
pub spec fn worst_case_of_both(landmark: Landmark, up: Stretch?, down: Stretch?) -> Int {
  (after_yes_up, after_no_up) = split_at(landmark, :up, up)
  (after_yes_down, after_no_down) = split_at(landmark, :down, down)
  max(after_yes_up + after_yes_down, after_no_up + after_no_down)
}

spec fn split_at(landmark: Landmark, direction: Direction, shaded: Stretch?) -> (Int, Int) {
  stretch = shaded else return (0, 0)
  (low, km, high) = (stretch.low.units, landmark.km.units, stretch.high.units)
  if not is_open_question(landmark, direction, stretch) { return (0, high - low) }
  if direction is :up { (high - km, km - low) } else { (km - low, high - km) }
}

pub spec fn is_open_on_either(landmark: Landmark, up: Stretch?, down: Stretch?) -> Bool {
  (up is some(stretch) and is_open_question(landmark, :up, stretch))
    or (down is some(other) and is_open_question(landmark, :down, other))
}

pub spec fn could_have_joined_either(landmark: Landmark, up: Stretch?, down: Stretch?) -> Bool {
  (up is some(stretch) and could_have_joined(landmark, :up, stretch))
    or (down is some(other) and could_have_joined(landmark, :down, other))
}

// Whether it's from the oldest clue that says they joined at or passed a landmark.
pub spec fn is_oldest_behind(landmark: Landmark, facts: [Fact]) -> Bool {
  any at in 0..facts.size {
    facts[at] is :landmark(named, :joined | :passed, _) | :order(named, _, _)
      and named == landmark
      and not has_one_behind(facts[..at])
  }
}

// Whether some spot on this side would still fit, if this answer were added to the clues.
pub spec fn still_fits(extent: Stretch, side: Direction, facts: [Fact], answer: Fact) -> Bool {
  any spot: Int { is_possible(extent, side, facts + [answer], spot) }
}

pub spec fn leaves_a_place(extent: Stretch, facts: [Fact], answer: Fact) -> Bool {
  still_fits(extent, :up, facts, answer) or still_fits(extent, :down, facts, answer)
}

// Whether this answer keeps every spot, on either side, from which it would be given truthfully.
pub spec fn loses_no_driver(extent: Stretch, facts: [Fact], answer: Fact) -> Bool {
  every side: Direction {
    every spot: Int {
      if is_possible(extent, side, facts, spot) and is_true_at(answer, side, spot) {
        is_possible(extent, side, facts + [answer], spot)
      }
    }
  }
}

// Wherever the driver is, just one of yes and no is true, and giving it keeps them shaded. Neither
// causes a conflict.
pub spec fn is_safe_to_ask(
  extent: Stretch,
  facts: [Fact],
  since: Landmark,
  next: Landmark,
) -> Bool {
  (yes, no) = (Fact.order(since, next, true), Fact.order(since, next, false))
  (every side: Direction {
    every spot: Int {
      if is_possible(extent, side, facts, spot) {
        is_true_at(yes, side, spot) != is_true_at(no, side, spot)
      }
    }
  })
    and loses_no_driver(extent, facts, yes)
    and loses_no_driver(extent, facts, no)
    and leaves_a_place(extent, facts, yes)
    and leaves_a_place(extent, facts, no)
}

pub spec fn is_safe_to_offer(extent: Stretch, facts: [Fact], entrance: Landmark) -> Bool {
  answer = Fact.landmark(entrance, :joined, none)
  loses_no_driver(extent, facts, answer) and leaves_a_place(extent, facts, answer)
}
