// Works out a briefing from a request and its highway. That is done afresh each time, so it follows
// a change to either.
import ../share/clues { Fact, SavedClue }
import ../share/finding { Briefing, Clash, Finding, Findings }
import ../share/road { Direction, Highway, Waypoint }
import ./advice { last_entrance }
import ./locating { clashes, locate }
import ./meaning { is_real_clash, is_shading, is_whole, names }
import ./waypoints

// `direction` is none if the desk isn't sure of it.
pub fn brief(highway: Highway, direction: Direction?, saved: [SavedClue]) -> Briefing {
  // What `locate` proves is true of what's sent, for the clues and the direction sent with it. Only
  // the desk's choice can rule out a side that fits them.
  claim result.direction() == direction
  claim every side: Direction {
    if direction is none or direction == side {
      is_shading(result.stretch(side), highway.route.extent, side, result.facts)
    } else {
      result.finding(side) is none
    }
  }

  claim every side: Direction {
    if result.finding(side) is some(:located(stretch, entrance)) {
      identical(entrance, last_entrance(highway, side, stretch))
    }
  }

  // It's a conflict just if no side fits, and that's explained for each side that it could be.
  claim every side: Direction {
    (result.finding(side) is some(:conflict(_)))
      == (result.is_conflict() and (direction is none or direction == side))
  }

  // A conflict blames something, and blames just the clues that really clash.
  claim every side: Direction {
    if result.finding(side) is some(:conflict(blamed)) {
      not blamed.is_empty() and every clash: Clash {
        blamed.has(clash) == is_real_clash(highway.route.extent, side, result.facts, clash)
      }
    }
  }

  // A direction is worked out just when it's the only one that fits.
  claim if direction is none {
    every side: Direction {
      (result.known_direction() == side)
        == (result.stretch(side) is not none and not result.has_two_stretches())
    }
  }

  // No saved clue is left out or altered on the way.
  claim result.facts.size == saved.size
  claim every i in 0..saved.size { clues.saved(result.facts[i]) == saved[i] }
  claim every fact in result.facts {
    every it: Waypoint {
      if names(fact, it) { is_whole(it, highway.landmarks) }
    }
  }

  facts = saved.map(clue => look_up(highway, clue))
  if direction is some(side) {
    return Briefing { facts, findings: :chosen(side, find(highway, side, facts)) }
  }

  (up, down) = (find(highway, :up, facts), find(highway, :down, facts))
  findings: Findings = match (up, down) {
    (:located(_, _), :conflict(_)) => :worked_out(:up, up)
    (:conflict(_), :located(_, _)) => :worked_out(:down, down)
    _ => :either(up, down)
  }

  Briefing { facts, findings }
}

fn find(highway: Highway, side: Direction, facts: [Fact]) -> Finding {
  extent = highway.route.extent
  match locate(extent, side, facts) {
    some(stretch) => :located(stretch, last_entrance(highway, side, stretch))
    none => :conflict(clashes(extent, side, facts))
  }
}

pub fn look_up(highway: Highway, clue: SavedClue) -> Fact {
  claim clues.saved(result) == clue
  claim every it: Waypoint {
    if names(result, it) { is_whole(it, highway.landmarks) }
  }

  clues.recast(clue, id => {
    listed = highway.landmark(id) else panic("a landmark stays listed while a clue names it")
    waypoints.of(highway.landmarks, listed)
  })
}
