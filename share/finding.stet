// All that a patrol is told about where to look.
import ./clues { Fact }
import ./road { Direction, Landmark, Stretch }

// Clues that can't be true, by their positions in the list.
pub type Clash = alone(Int) | pair(Int, Int)

// A conflict has no stretch and no entrance, so no screen can show a guess.
pub type Finding = located(stretch: Stretch, entrance: Landmark?) | conflict(clashes: List<Clash>)

pub fn Finding.stretch(self) -> Stretch? {
  if self is :located(stretch, _) { stretch } else { none }
}

pub fn Finding.entrance(self) -> Landmark? {
  if self is :located(_, entrance) { entrance } else { none }
}

pub data Briefing { direction: Direction, facts: List<Fact>, finding: Finding }
