// What the failed searches add up to, for the briefing that stands.
import ../share/clues { Clue, Fact }
import ../share/finding { Briefing }
import ../share/road { Direction }
import ./request { FailedSearch }
import ./screen_specs {
  is_all_searched, is_left, is_same_clue, is_searched, rest_on_same_clues, rests_on,
}

// Whether a patrol could only repeat a search that has failed.
pub fn leave_nothing(searches: [FailedSearch], latest: Briefing) -> Bool {
  claim result == is_all_searched(searches, latest)

  if latest.is_conflict() {
    return counted(searches, latest).any(it => {
      it.briefing.is_conflict()
        and it.briefing.direction() == latest.direction()
        and has_same_clues(it.briefing, latest)
    })
  }

  (latest.stretch(:up) is none or cover(searches, latest, :up))
    and (latest.stretch(:down) is none or cover(searches, latest, :down))
}

// Of two sides, the one that's still to be searched when the other has been.
pub fn side_left(searches: [FailedSearch], latest: Briefing) -> Direction? {
  claim every side: Direction { (result == side) == is_left(searches, latest, side) }

  if not latest.has_two_stretches() { return none }
  match (cover(searches, latest, :up), cover(searches, latest, :down)) {
    (true, false) => :down
    (false, true) => :up
    _ => none
  }
}

fn cover(searches: [FailedSearch], latest: Briefing, side: Direction) -> Bool {
  claim result == is_searched(searches, latest, side)

  stretch = latest.stretch(side) else return false
  counted(searches, latest).any(it => {
    it.covered(side) == stretch and has_same_clues(it.briefing, latest)
  })
}

// With a chosen direction only the last search counts. Without one, it can take several.
fn counted(searches: [FailedSearch], latest: Briefing) -> [FailedSearch] {
  is_chosen = latest.direction() is not none and searches.last()?.briefing.direction() is not none
  if is_chosen { searches[searches.size - 1..] } else { searches }
}

fn has_same_clues(searched: Briefing, latest: Briefing) -> Bool {
  claim result == rest_on_same_clues(searched, latest)

  // The claims about a patrol's notice go by `has_clue`, so only this would notice a slip in it.
  claim every fact in latest.facts { searched.has_clue(fact) == rests_on(searched, fact) }

  latest.facts.all(fact => searched.has_clue(fact))
    and searched.facts.all(fact => latest.has_clue(fact))
}

// Roadworks never make the desk forget a member. Whatever the entrances are, the same clues and
// stretches leave the same to do.
pub proof fn entrances_change_nothing(searches: [FailedSearch], was: Briefing, now: Briefing) {
  require was.direction() == now.direction()
  require every side: Direction { was.stretch(side) == now.stretch(side) }
  require was.facts.size == now.facts.size
  require every i in 0..was.facts.size { by_ids(was.facts[i]) == by_ids(now.facts[i]) }
  claim leave_nothing(searches, was) == leave_nothing(searches, now)
  claim side_left(searches, was) == side_left(searches, now)

  prove every it in searches {
    rest_on_same_clues(it.briefing, was) == rest_on_same_clues(it.briefing, now)
  } by {
    same_ids_same_clues(it.briefing, was, now)
  }

  prove is_searched(searches, was, :up) == is_searched(searches, now, :up)
  prove is_searched(searches, was, :down) == is_searched(searches, now, :down)
}

proof fn same_ids_same_clues(failed: Briefing, was: Briefing, now: Briefing) {
  require was.facts.size == now.facts.size
  require every i in 0..was.facts.size { by_ids(was.facts[i]) == by_ids(now.facts[i]) }
  claim rest_on_same_clues(failed, was) == rest_on_same_clues(failed, now)

  prove every i in 0..was.facts.size {
    every fact in failed.facts {
      is_same_clue(fact, was.facts[i]) == is_same_clue(fact, now.facts[i])
        and is_same_clue(was.facts[i], fact) == is_same_clue(now.facts[i], fact)
    }
  }
}

// A clue, without what's listed about its landmarks, such as their entrances.
spec fn by_ids(fact: Fact) -> Clue<(Text, Text)> {
  clues.recast(fact, it => (copy it.landmark_on(:up).id, copy it.landmark_on(:down).id))
}
