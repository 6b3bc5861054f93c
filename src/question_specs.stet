// What makes a question worth asking, and its answers safe. As in meaning.stet, only claims use
// these, and they share no code with advice.stet, which they judge. `up` and `down` are the two
// sides' stretches.
import ../share/clues { Fact }
import ../share/road { Direction, Stretch, Waypoint }
import ./meaning { comes_before, is_inside, is_on_side, is_possible, is_true_at, meant }

// ## What the clues have settled

// Whether a clue says that they joined at or passed a waypoint.
pub spec fn has_one_behind(facts: [Fact]) -> Bool {
  any fact in facts { fact is :landmark(_, :joined | :passed, _) | :order(_, _, _) }
}

// Whether it's from the oldest clue that says they joined at or passed a waypoint.
pub spec fn is_oldest_behind(waypoint: Waypoint, facts: [Fact]) -> Bool {
  any at in 0..facts.size {
    facts[at] is :landmark(named, :joined | :passed, _) | :order(named, _, _)
      and named == waypoint
      and not has_one_behind(facts[..at])
  }
}

// Whether a clue has the driver on the highway before this waypoint. If none does, they may have
// joined after it, and then they haven't passed it, though it isn't ahead of them.
pub spec fn joined_before(waypoint: Waypoint, direction: Direction, facts: [Fact]) -> Bool {
  any fact in facts {
    fact is :landmark(earlier, :joined | :passed, _) | :order(earlier, _, _)
      and comes_before(earlier, waypoint, direction)
  }
}

// ## "Where did you join the highway?"

// Whether the driver could have joined here, and now be somewhere in the stretch.
pub spec fn could_have_joined(waypoint: Waypoint, direction: Direction, stretch: Stretch) -> Bool {
  any spot: Int {
    is_inside(stretch, spot) and is_true_at(Fact.landmark(waypoint, :joined, none), direction, spot)
  }
}

pub spec fn could_have_joined_either(waypoint: Waypoint, up: Stretch?, down: Stretch?) -> Bool {
  (up is some(stretch) and could_have_joined(waypoint, :up, stretch))
    or (down is some(other) and could_have_joined(waypoint, :down, other))
}

pub spec fn lowest_km(waypoint: Waypoint) -> Int {
  min(meant(waypoint, :up).km.units, meant(waypoint, :down).km.units)
}

// ## Which waypoint to ask about

// Whether the answer to "Have you passed it?" isn't known yet, and the caller could give one.
pub spec fn is_open_question(waypoint: Waypoint, direction: Direction, stretch: Stretch) -> Bool {
  landmark = meant(waypoint, direction)
  is_on_side(landmark, direction) and is_inside(stretch, landmark.km.units * 100)
}

pub spec fn is_open_on_either(waypoint: Waypoint, up: Stretch?, down: Stretch?) -> Bool {
  (up is some(stretch) and is_open_question(waypoint, :up, stretch))
    or (down is some(other) and is_open_question(waypoint, :down, other))
}

// Whether the caller couldn't answer for it, under either of a pair's ids.
pub spec fn is_unsure_of(waypoint: Waypoint, unsure_ids: [Text]) -> Bool {
  any id in unsure_ids { waypoint.listed.id == id or waypoint.twin?.id == id }
}

// How many tenths of a kilometer are left after the less helpful answer.
pub spec fn worst_case(waypoint: Waypoint, direction: Direction, stretch: Stretch) -> Int {
  km = meant(waypoint, direction).km.units
  max(km - stretch.low.units, stretch.high.units - km)
}

// The same for "Since X, have you passed it?", on both sides together. X is behind both stretches.
// A yes leaves just what's beyond the waypoint, on each side where it comes after X, and a no
// leaves all the rest.
pub spec fn worst_case_of_both(
  since: Waypoint,
  next: Waypoint,
  up: Stretch?,
  down: Stretch?,
) -> Int {
  (after_yes_up, after_no_up) = split_at(since, next, :up, up)
  (after_yes_down, after_no_down) = split_at(since, next, :down, down)
  max(after_yes_up + after_yes_down, after_no_up + after_no_down)
}

spec fn split_at(
  since: Waypoint,
  next: Waypoint,
  direction: Direction,
  shaded: Stretch?,
) -> (Int, Int) {
  stretch = shaded else return (0, 0)
  (low, high, landmark) = (stretch.low.units, stretch.high.units, meant(next, direction))
  if not is_on_side(landmark, direction) or not comes_before(since, next, direction) {
    return (0, high - low)
  }

  km = min(max(landmark.km.units, low), high)
  if direction is :up { (high - km, km - low) } else { (km - low, high - km) }
}

// ## Answers that do no harm

// Whether some spot on this side would still fit, if this answer were added to the clues.
pub spec fn still_fits(extent: Stretch, side: Direction, facts: [Fact], answer: Fact) -> Bool {
  any spot: Int { is_possible(extent, side, facts + [answer], spot) }
}

pub spec fn leaves_a_place(extent: Stretch, facts: [Fact], answer: Fact) -> Bool {
  still_fits(extent, :up, facts, answer) or still_fits(extent, :down, facts, answer)
}

// Whether this answer keeps every spot, on either side, from which it would be given truthfully.
pub spec fn loses_no_driver(extent: Stretch, facts: [Fact], answer: Fact) -> Bool {
  every side: Direction {
    every spot: Int {
      if is_possible(extent, side, facts, spot) and is_true_at(answer, side, spot) {
        is_possible(extent, side, facts + [answer], spot)
      }
    }
  }
}

// Wherever the driver is, just one of yes and no is true, and giving it keeps them shaded. Neither
// causes a conflict.
pub spec fn is_safe_to_ask(
  extent: Stretch,
  facts: [Fact],
  since: Waypoint,
  next: Waypoint,
) -> Bool {
  (yes, no) = (Fact.order(since, next, true), Fact.order(since, next, false))
  (every side: Direction {
    every spot: Int {
      if is_possible(extent, side, facts, spot) {
        is_true_at(yes, side, spot) != is_true_at(no, side, spot)
      }
    }
  })
    and loses_no_driver(extent, facts, yes)
    and loses_no_driver(extent, facts, no)
    and leaves_a_place(extent, facts, yes)
    and leaves_a_place(extent, facts, no)
}

pub spec fn is_safe_to_offer(extent: Stretch, facts: [Fact], entrance: Waypoint) -> Bool {
  answer = Fact.landmark(entrance, :joined, none)
  loses_no_driver(extent, facts, answer) and leaves_a_place(extent, facts, answer)
}
