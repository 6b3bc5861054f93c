// Proves that no answer on offer does any harm. In the lemmas, `up`, `down` and `stretch` are the
// stretches that fit the clues.
import ../share/clues { Fact }
import ../share/road { Direction, Stretch, Waypoint }
import ./advice { suggest }
import ./meaning { comes_before, is_one_trip, is_passed, is_possible, is_shading, meant }
import ./question_specs {
  could_have_joined, could_have_joined_either, has_one_behind, is_oldest_behind, is_open_on_either,
  is_open_question, is_safe_to_ask, is_safe_to_offer, joined_before, loses_no_driver, still_fits,
}
import ./request { Request }
import ./requests { Detail }
import ./screen_specs { has_safe_answers_if_chosen, has_safe_answers_if_not_sure, no_means_ahead }

// For a screen whose stretches fit its clues, and whose question is the one that `suggest` gives.
pub proof fn all_are_safe(saved: Request, detail: Detail) {
  spec extent = detail.summary.route.extent
  spec briefing = detail.summary.briefing

  require every side: Direction {
    if briefing.direction() is none or briefing.direction() == side {
      is_shading(briefing.stretch(side), extent, side, briefing.facts)
    }
  }

  require identical(detail.question, suggest(detail.landmarks, saved, briefing))

  claim no_means_ahead(detail)
  claim has_safe_answers_if_chosen(detail)
  claim has_safe_answers_if_not_sure(detail)

  (facts, up, down) = (briefing.facts, briefing.stretch(:up), briefing.stretch(:down))
  if briefing.direction() is some(side) and briefing.stretch(side) is some(stretch) {
    if detail.question is some(:whether_passed(waypoint, _)) {
      yes_and_no_fit(extent, facts, side, stretch, waypoint)
      joined_before_it(extent, facts, side, stretch, waypoint)
    } else if detail.question is some(:where_joined(offered)) {
      prove every it in offered {
        still_fits(extent, side, facts, :landmark(it, :joined, none))
      } by {
        entrance_fits(extent, facts, side, stretch, it)
      }
    }
  } else if detail.question is some(:whether_passed_since(since, next)) {
    since_is_safe(extent, facts, up, down, since, next)
  } else if detail.question is some(:where_joined(offered)) {
    prove every it in offered { is_safe_to_offer(extent, facts, it) } by {
      entrance_is_safe(extent, facts, up, down, it)
    }
  }
}

// ## With a chosen direction

pub proof fn yes_and_no_fit(
  extent: Stretch,
  facts: [Fact],
  side: Direction,
  stretch: Stretch,
  waypoint: Waypoint,
) {
  require is_shading(stretch, extent, side, facts) and is_open_question(waypoint, side, stretch)
  claim still_fits(extent, side, facts, :landmark(waypoint, :passed, none))
  claim still_fits(extent, side, facts, :landmark(waypoint, :ahead, none))

  (level, beyond) = (meant(waypoint, side).km.units * 100, if side is :up { 1 } else { -1 })
  prove is_possible(extent, side, facts, level - beyond)
    and is_possible(extent, side, facts, level + beyond)
  prove is_possible(extent, side, facts + [Fact.landmark(waypoint, :passed, none)], level + beyond)
  prove is_possible(extent, side, facts + [Fact.landmark(waypoint, :ahead, none)], level - beyond)
}

pub proof fn joined_before_it(
  extent: Stretch,
  facts: [Fact],
  side: Direction,
  stretch: Stretch,
  waypoint: Waypoint,
) {
  require is_shading(stretch, extent, side, facts) and is_open_question(waypoint, side, stretch)
  claim if has_one_behind(facts) { joined_before(waypoint, side, facts) }

  prove is_possible(extent, side, facts, meant(waypoint, side).km.units * 100)
}

pub proof fn entrance_fits(
  extent: Stretch,
  facts: [Fact],
  side: Direction,
  stretch: Stretch,
  entrance: Waypoint,
) {
  require is_shading(stretch, extent, side, facts)
  require not has_one_behind(facts) and could_have_joined(entrance, side, stretch)
  claim still_fits(extent, side, facts, :landmark(entrance, :joined, none))

  prove is_one_trip(side, facts + [Fact.landmark(entrance, :joined, none)])
}

// ## With "Not sure"

pub proof fn since_is_safe(
  extent: Stretch,
  facts: [Fact],
  up: Stretch?,
  down: Stretch?,
  since: Waypoint,
  next: Waypoint,
) {
  require is_shading(up, extent, :up, facts) and is_shading(down, extent, :down, facts)
  require is_oldest_behind(since, facts) and is_open_on_either(next, up, down)
  claim is_safe_to_ask(extent, facts, since, next)

  (yes, no) = (Fact.order(since, next, true), Fact.order(since, next, false))
  prove every side: Direction {
    every spot: Int {
      if is_possible(extent, side, facts, spot) { is_passed(since, side, spot) }
    }
  }

  // The waypoint is beyond every place where they joined, or else on the side that a yes rules out.
  side = if up is some(stretch) and is_open_question(next, :up, stretch) {
    Direction.up
  } else {
    Direction.down
  }

  (level, beyond) = (meant(next, side).km.units * 100, if side is :up { 1 } else { -1 })
  prove is_possible(extent, side, facts, level)
  prove is_possible(extent, side, facts, level + beyond)
  prove comes_before(since, next, side)
  prove is_one_trip(side, facts + [yes])
  prove every other: Direction {
    if is_one_trip(other, facts) { is_one_trip(other, facts + [no]) }
  }

  prove loses_no_driver(extent, facts, yes)
  prove loses_no_driver(extent, facts, no)
  prove is_possible(extent, side, facts + [yes], level + beyond)
  prove is_possible(extent, side, facts + [no], level)
}

pub proof fn entrance_is_safe(
  extent: Stretch,
  facts: [Fact],
  up: Stretch?,
  down: Stretch?,
  entrance: Waypoint,
) {
  require is_shading(up, extent, :up, facts) and is_shading(down, extent, :down, facts)
  require not has_one_behind(facts) and could_have_joined_either(entrance, up, down)
  claim is_safe_to_offer(extent, facts, entrance)

  answer = Fact.landmark(entrance, :joined, none)
  prove every side: Direction { is_one_trip(side, facts + [answer]) }
  prove loses_no_driver(extent, facts, answer)
}
