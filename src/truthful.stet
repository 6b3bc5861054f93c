// What the screens have to be sent, for the rows that are saved. Only claims use these.
import ../share/clues { SavedClue }
import ../share/finding { Briefing }
import ../share/road { Direction }
import ./advice { next_on_either, next_question, ways_in, ways_into_either }
import ./meaning { has_one_behind, is_oldest_behind, is_possible, joined_before }
import ./request { Request }
import ./requests { Covered, Detail, Standing, Summary }
import ./state { State }

// A summary has the briefing of the request that it names, and the road to draw that on.
pub spec fn has_its_briefing(db: State, summary: Summary) -> Bool {
  db.requests.row(summary.number) is some(saved)
    and db.highways.row(saved.highway_id) is some(highway)
    and summary.route == highway.route
    and identical(summary.briefing, db.briefing_of(saved))
}

// It also says what has broken down, who has the request, and what's left to do about it.
pub spec fn has_its_status(db: State, user_id: Str, summary: Summary) -> Bool {
  saved = db.requests.row(summary.number) else return false
  flags = (summary.is_mine, summary.has_unread, summary.needs_call_back)
  (summary.opened_at, summary.breakdown) == (saved.opened_at, saved.breakdown)
    and match saved.status {
      :waiting => {
        was_searched =
          saved.searches.last() is some(last) and is_same_search(last.briefing, summary.briefing)
        summary.standing is :waiting and flags == (false, false, was_searched)
      }
      :held(hold) => summary.standing == :held(db.names.row(hold.patrol_id) else "", hold.since)
        and flags == (hold.patrol_id == user_id, db.has_news(saved), false)
      :closed(closing) => summary.standing
          == :closed(closing.outcome, db.names.row(closing.by_id) else "", closing.at)
        and flags == (false, false, false)
    }
}

// The caller has said nothing more or less, and a patrol would be sent the same way to the same
// place. How a landmark is worded, and the order of the clues, give nobody more to go on.
pub spec fn is_same_search(failed: Briefing, next: Briefing) -> Bool {
  failed.direction() == next.direction()
    and (every clue: SavedClue { rests_on(failed, clue) == rests_on(next, clue) })
    and every side: Direction {
      failed.stretch(side) == next.stretch(side)
        and failed.entrance(side)?.id == next.entrance(side)?.id
    }
}

spec fn rests_on(briefing: Briefing, clue: SavedClue) -> Bool {
  any fact in briefing.facts { clues.saved(fact) == clue }
}

// The question is about this highway's landmarks, and is chosen for the stretch that's sent with
// it. Where they joined is asked in place of a landmark, until a clue or a "Not sure" settles that.
pub spec fn has_its_question(db: State, detail: Detail) -> Bool {
  briefing = detail.summary.briefing
  saved = db.requests.row(detail.summary.number) else return false
  highway = db.highways.row(saved.highway_id) else return false
  if not is_permutation(detail.landmarks, highway.landmarks) { return false }
  direction = saved.direction else return has_question_for_either(saved, detail)
  stretch = briefing.stretch(direction) else return detail.question is none
  best = next_question(detail.landmarks, direction, stretch, saved.unsure_ids)
  entrances = ways_in(detail.landmarks, direction, stretch)
  is_unsettled = not has_one_behind(briefing.facts)
  asks_where = is_unsettled and not saved.is_unsure_where_joined and not entrances.is_empty()
  match detail.question {
    some(:where_joined(offered)) =>
      best is not none and asks_where and identical(offered, entrances)
    some(:whether_passed(landmark, is_warned)) =>
      best == landmark and not asks_where and is_warned == is_unsettled
    some(:what_passed | :whether_passed_since(_, _)) => false
    none => best is none
  }
}

// If the direction isn't sure, no landmark is suggested until there's one to ask "since".
spec fn has_question_for_either(saved: Request, detail: Detail) -> Bool {
  briefing = detail.summary.briefing
  (up, down) = (briefing.stretch(:up), briefing.stretch(:down))
  if up is none and down is none { return detail.question is none }
  best = next_on_either(detail.landmarks, up, down, saved.unsure_ids)
  entrances = ways_into_either(detail.landmarks, up, down)
  is_unsettled = not has_one_behind(briefing.facts)
  asks_where = is_unsettled and not saved.is_unsure_where_joined and not entrances.is_empty()
  match detail.question {
    some(:where_joined(offered)) => asks_where and identical(offered, entrances)
    some(:what_passed) => is_unsettled and not asks_where
    some(:whether_passed_since(since, next)) =>
      is_oldest_behind(since, briefing.facts) and best == next
    some(:whether_passed(_, _)) => false
    none => not is_unsettled and best is none
  }
}

// A no to "Have you passed it?" is saved as "still ahead". So it has to mean that, unless the desk
// is warned that it may not. A closed request takes no answer.
pub spec fn no_means_ahead(detail: Detail) -> Bool {
  briefing = detail.summary.briefing
  if detail.summary.standing is not :closed(_, _, _)
      and detail.question is some(:whether_passed(landmark, is_warned)) {
    briefing.direction() is some(chosen)
      and (is_warned or joined_before(landmark, chosen, briefing.facts))
  }
}

// The hint to turn round is given just when that would settle a conflict.
pub spec fn has_its_hint(detail: Detail) -> Bool {
  (extent, briefing) = (detail.summary.route.extent, detail.summary.briefing)
  detail.fits_other_way
    == (briefing.is_conflict() and briefing.direction() is some(chosen) and any spot: Int {
      is_possible(extent, if chosen is :up { :down } else { :up }, briefing.facts, spot)
    })
}

// A stretch is marked as searched in vain just if a search of it has failed, on a side that's
// shown.
pub spec fn has_its_searches(db: State, detail: Detail) -> Bool {
  db.requests.row(detail.summary.number) is some(saved) and every it: Covered {
    detail.searched.has(it)
      == (detail.summary.briefing.finding(it.side) is not none
        and any search in saved.searches { search.briefing.stretch(it.side) == it.stretch })
  }
}
