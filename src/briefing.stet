// Works out a briefing from a request and its highway. That is done afresh each time, so it follows
// a change to either.
import ../share/clues { Fact, SavedClue }
import ../share/finding { Briefing, Clash, Finding }
import ../share/road { Direction, Highway, Landmark }
import ./advice { last_entrance }
import ./locating { clashes, locate }
import ./meaning { is_real_clash, is_shading, names }

pub fn brief(highway: Highway, direction: Direction, saved: [SavedClue]) -> Briefing {
  // What `locate` proves is true of what's sent, for the clues and the direction sent with it.
  claim result.direction == direction
  claim is_shading(result.finding.stretch(), highway.route.extent, direction, result.facts)

  claim if result.finding is :located(stretch, entrance) {
    identical(entrance, last_entrance(highway.landmarks, direction, stretch))
  }

  // A conflict blames something, and blames just the clues that really clash.
  claim if result.finding is :conflict(blamed) {
    not blamed.is_empty() and every clash: Clash {
      blamed.has(clash) == is_real_clash(highway.route.extent, direction, result.facts, clash)
    }
  }

  // No saved clue is left out or altered on the way.
  claim result.facts.size == saved.size
  claim every i in 0..saved.size { clues.saved(result.facts[i]) == saved[i] }
  claim every fact in result.facts {
    every it: Landmark {
      if names(fact, it) { highway.landmarks.has(it) }
    }
  }

  extent = highway.route.extent
  facts = saved.map(clue => look_up(highway, clue))
  found: Finding = match locate(extent, direction, facts) {
    some(stretch) => :located(stretch, last_entrance(highway.landmarks, direction, stretch))
    none => :conflict(clashes(extent, direction, facts))
  }

  Briefing { direction, facts, finding: found }
}

pub fn look_up(highway: Highway, clue: SavedClue) -> Fact {
  claim clues.saved(result) == clue
  claim every it: Landmark {
    if names(result, it) { highway.landmarks.has(it) }
  }

  match clue {
    :landmark(id, relation, within) => :landmark(listed(highway, id), relation, within)
    :post(km) => :post(km)
    :remark(text) => :remark(text)
    :order(since_id, next_id, has_passed) =>
      :order(listed(highway, since_id), listed(highway, next_id), has_passed)
  }
}

fn listed(highway: Highway, id: Str) -> Landmark {
  highway.landmark(id) else panic("a landmark stays listed while a clue names it")
}
