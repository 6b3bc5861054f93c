// What the screens have to be sent, for the rows that are saved. Only claims use these.
import ../share/clues { Fact }
import ../share/finding { Briefing }
import ../share/road { Closures, Direction }
import ./advice { best_to_ask, ways_in }
import ./meaning { has_each_once, is_possible, meant, say_the_same }
import ./question_specs {
  has_one_behind, is_oldest_behind, is_open_on_either, is_safe_to_ask, is_safe_to_offer,
  is_unsure_of, joined_before, still_fits,
}
import ./request { FailedSearch, Request }
import ./requests { Covered, Detail, Standing, Summary }
import ./state { State }

// ## A summary, on the board and on a request's screen

// A summary has the briefing of the request that it names, and the road to draw that on.
pub spec fn has_its_briefing(db: State, summary: Summary) -> Bool {
  db.requests.row(summary.number) is some(saved)
    and db.highways.row(saved.highway_id) is some(highway)
    and summary.route == highway.route
    and identical(summary.briefing, db.briefing_of(saved))
}

// No patrol is sent to an entrance that's closed on that side.
pub spec fn names_no_closed_entrance(db: State, summary: Summary) -> Bool {
  saved = db.requests.row(summary.number) else return false
  saved.status is :closed(_) or every side: Direction {
    if summary.briefing.entrance(side) is some(it) {
      db.closed_until(saved.highway_id, it.id, side) is none
    }
  }
}

// It also says what has broken down, who has the request, and what's left to do about it.
pub spec fn has_its_status(db: State, user_id: Str, summary: Summary) -> Bool {
  saved = db.requests.row(summary.number) else return false
  flags = (summary.is_mine, summary.has_unread, summary.needs_call_back)
  (summary.opened_at, summary.breakdown) == (saved.opened_at, saved.breakdown)
    and (every side: Direction {
      (summary.side_left == side)
        == (saved.status is not :closed(_) and is_left(saved.searches, summary.briefing, side))
    })
    and match saved.status {
      :waiting => summary.standing is :waiting
        and flags == (false, false, is_all_searched(saved.searches, summary.briefing))
      :held(hold) => summary.standing == :held(db.names.row(hold.patrol_id) else "", hold.since)
        and flags == (hold.patrol_id == user_id, db.has_news(saved), false)
      :closed(closing) => summary.standing
          == :closed(closing.outcome, db.names.row(closing.by_id) else "", closing.at)
        and flags == (false, false, false)
    }
}

// ## What has been searched

// Whether the patrol said that it had searched this side. With one stretch that goes without
// saying.
spec fn reports(search: FailedSearch, side: Direction) -> Bool {
  other = if side is :up { Direction.down } else { Direction.up }
  match search.sides {
    some(:both) => true
    some(:up) => side is :up
    some(:down) => side is :down
    none => search.briefing.stretch(other) is none
  }
}

// Whether this search counts. Only the last does, if the direction was chosen then and is now.
spec fn counts(searches: [FailedSearch], at: Int, next: Briefing) -> Bool {
  at == searches.size - 1
    or next.direction() is none
    or searches.last()?.briefing.direction() is none
}

// A patrol has reported searching this side, the caller has said nothing more or less since, and
// another would be sent to the same place.
pub spec fn is_searched(searches: [FailedSearch], next: Briefing, side: Direction) -> Bool {
  next.stretch(side) is not none and any at in 0..searches.size {
    failed = searches[at].briefing
    counts(searches, at, next)
      and reports(searches[at], side)
      and rest_on_same_clues(failed, next)
      and failed.stretch(side) == next.stretch(side)
  }
}

// Each side that has a stretch has been searched. If none has one, the same conflict has been.
pub spec fn is_all_searched(searches: [FailedSearch], next: Briefing) -> Bool {
  if not next.is_conflict() {
    return every side: Direction {
      next.stretch(side) is none or is_searched(searches, next, side)
    }
  }

  any at in 0..searches.size {
    failed = searches[at].briefing
    counts(searches, at, next)
      and failed.is_conflict()
      and failed.direction() == next.direction()
      and rest_on_same_clues(failed, next)
  }
}

pub spec fn is_left(searches: [FailedSearch], next: Briefing, side: Direction) -> Bool {
  next.stretch(side) is not none
    and not is_searched(searches, next, side)
    and is_searched(searches, next, if side is :up { :down } else { :up })
}

// How a landmark is worded, which of a pair was picked, and the order of the clues, give
// nobody more to go on.
pub spec fn rest_on_same_clues(failed: Briefing, next: Briefing) -> Bool {
  (every fact in failed.facts { rests_on(next, fact) })
    and every fact in next.facts { rests_on(failed, fact) }
}

pub spec fn rests_on(briefing: Briefing, clue: Fact) -> Bool {
  any fact in briefing.facts { is_same_clue(fact, clue) }
}

pub spec fn is_same_clue(one: Fact, other: Fact) -> Bool {
  say_the_same(one, other, (a, b) => any side: Direction { meant(a, side).id == meant(b, side).id })
}

// ## The question

// The question is about this highway's waypoints, and is chosen for the stretch that's sent with
// it. Where they joined is asked in place of a waypoint, until a clue or a "Not sure" settles that.
pub spec fn has_its_question(db: State, detail: Detail) -> Bool {
  briefing = detail.summary.briefing
  saved = db.requests.row(detail.summary.number) else return false
  highway = db.highways.row(saved.highway_id) else return false
  if not has_each_once(detail.landmarks, highway.landmarks) { return false }
  if saved.status is not :closed(_) and briefing.direction() != saved.direction { return false }
  direction = briefing.direction() else return has_question_if_not_sure(saved, detail)
  if briefing.stretch(direction) is none { return detail.question is none }
  best = best_to_ask(detail.landmarks, briefing, none, saved.unsure_ids)
  entrances = ways_in(detail.landmarks, briefing)
  is_unsettled = not has_one_behind(briefing.facts)
  asks_where = is_unsettled and not saved.is_unsure_where_joined and not entrances.is_empty()
  match detail.question {
    some(:where_joined(offered)) =>
      best is not none and asks_where and identical(offered, entrances)
    some(:whether_passed(waypoint, is_warned)) =>
      best == waypoint and not asks_where and is_warned == is_unsettled
    some(:what_passed | :whether_passed_since(_, _)) => false
    none => best is none
  }
}

// If the direction isn't sure, no waypoint is suggested until there's one to ask "since".
spec fn has_question_if_not_sure(saved: Request, detail: Detail) -> Bool {
  briefing = detail.summary.briefing
  (up, down) = (briefing.stretch(:up), briefing.stretch(:down))
  if up is none and down is none { return detail.question is none }
  entrances = ways_in(detail.landmarks, briefing)
  is_unsettled = not has_one_behind(briefing.facts)
  asks_where = is_unsettled and not saved.is_unsure_where_joined and not entrances.is_empty()
  match detail.question {
    some(:where_joined(offered)) => asks_where and identical(offered, entrances)
    some(:what_passed) => is_unsettled and not asks_where
    some(:whether_passed_since(since, next)) => is_oldest_behind(since, briefing.facts)
      and best_to_ask(detail.landmarks, briefing, since, saved.unsure_ids) == next
    some(:whether_passed(_, _)) => false
    none => not is_unsettled and every it in detail.landmarks {
      is_unsure_of(it, saved.unsure_ids) or not is_open_on_either(it, up, down)
    }
  }
}

// ## Its answers, which safe_answers.stet proves to be safe

// A no to "Have you passed it?" is saved as "still ahead". So it has to mean that, unless the desk
// is warned that it may not. A closed request takes no answer.
pub spec fn no_means_ahead(detail: Detail) -> Bool {
  briefing = detail.summary.briefing
  if detail.summary.standing is not :closed(_, _, _)
      and detail.question is some(:whether_passed(waypoint, is_warned)) {
    briefing.direction() is some(chosen)
      and (is_warned or joined_before(waypoint, chosen, briefing.facts))
  }
}

// With a chosen direction, no answer on offer causes a conflict.
pub spec fn has_safe_answers_if_chosen(detail: Detail) -> Bool {
  (extent, briefing) = (detail.summary.route.extent, detail.summary.briefing)
  if detail.summary.standing is not :closed(_, _, _) and briefing.direction() is some(side) {
    match detail.question {
      some(:where_joined(offered)) => every it in offered {
        still_fits(extent, side, briefing.facts, :landmark(it, :joined, none))
      }
      some(:whether_passed(it, _)) => still_fits(
        extent,
        side,
        briefing.facts,
        :landmark(it, :passed, none),
      ) and still_fits(extent, side, briefing.facts, :landmark(it, :ahead, none))
      _ => true
    }
  }
}

// While the direction isn't sure, no answer on offer causes a conflict, and a truthful one never
// rules out where the driver really is.
pub spec fn has_safe_answers_if_not_sure(detail: Detail) -> Bool {
  (extent, briefing) = (detail.summary.route.extent, detail.summary.briefing)
  if detail.summary.standing is not :closed(_, _, _) and briefing.direction() is none {
    match detail.question {
      some(:where_joined(offered)) => every it in offered {
        is_safe_to_offer(extent, briefing.facts, it)
      }
      some(:whether_passed_since(since, next)) =>
        is_safe_to_ask(extent, briefing.facts, since, next)
      some(:whether_passed(_, _)) => false
      some(:what_passed) | none => true
    }
  }
}

// ## The rest of a request's screen

// The hint to turn round is given just when that would settle a conflict.
pub spec fn has_its_hint(detail: Detail) -> Bool {
  (extent, briefing) = (detail.summary.route.extent, detail.summary.briefing)
  detail.fits_other_way
    == (briefing.is_conflict() and briefing.direction() is some(chosen) and any spot: Int {
      is_possible(extent, if chosen is :up { :down } else { :up }, briefing.facts, spot)
    })
}

// An open request's list of the road is sent its highway's closures, and a closed one's none.
pub spec fn has_its_closures(db: State, detail: Detail) -> Bool {
  db.requests.row(detail.summary.number) is some(saved)
    and db.highways.row(saved.highway_id) is some(highway)
    and detail.closures == if saved.status is :closed(_) { Closures {} } else { highway.closures }
}

// A stretch is marked as searched in vain just if a patrol has reported that, on a side that's
// shown.
pub spec fn has_its_searches(db: State, detail: Detail) -> Bool {
  db.requests.row(detail.summary.number) is some(saved) and every it: Covered {
    detail.searched.has(it)
      == (detail.summary.briefing.finding(it.side) is not none and any search in saved.searches {
        reports(search, it.side) and search.briefing.stretch(it.side) == it.stretch
      })
  }
}
