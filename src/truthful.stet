// What the screens have to be sent, for the rows that are saved. Only claims use these.
import ../share/clues { SavedClue }
import ../share/finding { Briefing }
import ../share/road { Stretch }
import ./advice { next_question }
import ./meaning { is_possible, joined_before }
import ./requests { Detail, Standing, Summary }
import ./state { State }

// A summary has the briefing of the request that it names, and the road to draw that on.
pub spec fn has_its_briefing(db: State, summary: Summary) -> Bool {
  db.requests.row(summary.number) is some(saved)
    and db.highways.row(saved.highway_id) is some(highway)
    and summary.route == highway.route
    and identical(summary.briefing, db.briefing_of(saved))
}

// It also says what has broken down, who has the request, and what's left to do about it.
pub spec fn has_its_status(db: State, user_id: Str, summary: Summary) -> Bool {
  saved = db.requests.row(summary.number) else return false
  flags = (summary.is_mine, summary.has_unread, summary.needs_call_back)
  (summary.opened_at, summary.breakdown) == (saved.opened_at, saved.breakdown)
    and match saved.status {
      :waiting => {
        was_searched =
          saved.searches.last() is some(last) and is_same_search(last.briefing, summary.briefing)
        summary.standing is :waiting and flags == (false, false, was_searched)
      }
      :held(hold) => summary.standing == :held(db.names.row(hold.patrol_id) else "", hold.since)
        and flags == (hold.patrol_id == user_id, hold.read != summary.briefing, false)
      :closed(closing) => summary.standing
          == :closed(closing.outcome, db.names.row(closing.by_id) else "", closing.at)
        and flags == (false, false, false)
    }
}

// The caller has said nothing more or less, and a patrol would be sent the same way to the same
// place. How a landmark is worded, and the order of the clues, give nobody more to go on.
pub spec fn is_same_search(failed: Briefing, next: Briefing) -> Bool {
  failed.direction == next.direction
    and (every clue: SavedClue { rests_on(failed, clue) == rests_on(next, clue) })
    and match (failed.finding, next.finding) {
      (:located(searched, entered), :located(stretch, entrance)) =>
        searched == stretch and entered?.id == entrance?.id
      (:conflict(_), :conflict(_)) => true
      _ => false
    }
}

spec fn rests_on(briefing: Briefing, clue: SavedClue) -> Bool {
  any fact in briefing.facts { clues.saved(fact) == clue }
}

// The suggested landmark is one of this highway's, and is chosen for the stretch that's sent with
// it.
pub spec fn has_its_question(db: State, detail: Detail) -> Bool {
  briefing = detail.summary.briefing
  db.requests.row(detail.summary.number) is some(saved)
    and db.highways.row(saved.highway_id) is some(highway)
    and is_permutation(detail.landmarks, highway.landmarks)
    and match briefing.finding {
      :located(stretch, _) => identical(
        detail.question,
        next_question(detail.landmarks, saved.direction, stretch, saved.unsure_ids),
      )
      :conflict(_) => detail.question is none
    }
}

// A no to "Have you passed it?" is saved as "still ahead", so it has to mean that.
pub spec fn no_means_ahead(detail: Detail) -> Bool {
  briefing = detail.summary.briefing
  if detail.question is some(landmark) {
    joined_before(landmark, briefing.direction, briefing.facts)
  }
}

// The hint to turn round is given just when that would settle a conflict.
pub spec fn has_its_hint(detail: Detail) -> Bool {
  (extent, briefing) = (detail.summary.route.extent, detail.summary.briefing)
  detail.fits_other_way
    == (briefing.finding is :conflict(_) and any spot: Int {
      is_possible(extent, if briefing.direction is :up { :down } else { :up }, briefing.facts, spot)
    })
}

// A stretch is marked as searched in vain just if a search of it has failed, on the driver's side.
pub spec fn has_its_searches(db: State, detail: Detail) -> Bool {
  db.requests.row(detail.summary.number) is some(saved) and every stretch: Stretch {
    detail.searched.has(stretch) == any search in saved.searches {
      search.briefing.direction == saved.direction
        and search.briefing.finding is :located(covered, _)
        and covered == stretch
    }
  }
}
