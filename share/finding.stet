// All that a patrol is told about where to look.
import ./clues { Fact, saved }
import ./road { Direction, Landmark, Stretch }

// Clues that can't be true, by their positions in the list.
pub type Clash = alone(Int) | pair(Int, Int)

// A conflict has no stretch and no entrance, so no screen can show a guess.
pub type Finding = located(stretch: Stretch, entrance: Landmark?) | conflict(clashes: List<Clash>)

pub fn Finding.stretch(self) -> Stretch? {
  if self is :located(stretch, _) { stretch } else { none }
}

pub fn Finding.entrance(self) -> Landmark? {
  if self is :located(_, entrance) { entrance } else { none }
}

// Whether the clue at this position is part of a conflict.
pub fn Finding.blames(self, at: Int) -> Bool {
  :conflict(clashes) = self else return false
  clashes.any(clash => match clash {
    :alone(only) => only == at
    :pair(first, second) => first == at or second == at
  })
}

pub data Briefing { direction: Direction, facts: List<Fact>, finding: Finding }

// Whether it has this clue, however its landmark was listed at the time.
pub fn Briefing.has_clue(self, fact: Fact) -> Bool {
  @facts.any(other => saved(other) == saved(fact))
}
