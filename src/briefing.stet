// Works out a briefing from a request and its highway. That is done afresh each time, so it follows
// a change to either.
import ../share/clues { Fact, SavedClue }
import ../share/finding { Briefing, Clash, Finding }
import ../share/road { Direction, Highway }
import ./advice { last_entrance }
import ./locating { clashes, locate }
import ./meaning { is_inside, is_possible, is_real_clash }

pub fn brief(highway: Highway, direction: Direction, saved: [SavedClue]) -> Briefing {
  // What `locate` proves is true of what's sent, for the clues and the direction sent with it.
  claim result.direction == direction
  claim every spot: Int {
    (result.finding is :located(stretch, _) and is_inside(stretch, spot))
      == is_possible(highway.route.extent, direction, result.facts, spot)
  }

  claim if result.finding is :located(stretch, entrance) {
    identical(entrance, last_entrance(highway.landmarks, direction, stretch))
  }

  // A conflict blames something, and blames just the clues that really clash.
  claim if result.finding is :conflict(blamed) {
    not blamed.is_empty() and every clash: Clash {
      blamed.has(clash) == is_real_clash(highway.route.extent, direction, result.facts, clash)
    }
  }

  // No saved clue is left out or altered on the way.
  claim result.facts.size == saved.size
  claim every i in 0..saved.size { clues.saved(result.facts[i]) == saved[i] }
  claim every fact in result.facts {
    if fact is :landmark(landmark, _, _) { highway.landmarks.has(landmark) }
  }

  extent = highway.route.extent
  facts = saved.map(clue => look_up(highway, clue))
  found: Finding = match locate(extent, direction, facts) {
    some(stretch) => :located(stretch, last_entrance(highway.landmarks, direction, stretch))
    none => :conflict(clashes(extent, direction, facts))
  }

  Briefing { direction, facts, finding: found }
}

pub fn look_up(highway: Highway, clue: SavedClue) -> Fact {
  claim clues.saved(result) == clue
  claim if result is :landmark(landmark, _, _) { highway.landmarks.has(landmark) }

  match clue {
    :landmark(id, relation, within) => {
      landmark = highway.landmark(id) else panic("a landmark stays listed while a clue names it")
      :landmark(landmark, relation, within)
    }
    :post(km) => :post(km)
    :remark(text) => :remark(text)
  }
}
