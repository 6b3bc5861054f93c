// All that a patrol is told about where to look.
import bytes { Bytes }
import ./clues { Clue, Fact }
import ./road { Direction, Landmark, Sides, Stretch, Waypoint }

// Clues that can't be true, by their positions in the list.
pub type Clash = alone(Int) | pair(Int, Int)

// A conflict has no stretch and no entrance, so no screen can show a guess.
pub type Finding = located(stretch: Stretch, entrance: Landmark?) | conflict(clashes: List<Clash>)

pub fn Finding.stretch(self) -> Stretch? {
  if self is :located(stretch, _) { stretch } else { none }
}

pub fn Finding.entrance(self) -> Landmark? {
  if self is :located(_, entrance) { entrance } else { none }
}

// Whether the clue at this position is part of a conflict.
pub fn Finding.blames(self, at: Int) -> Bool {
  :conflict(clashes) = self else return false
  clashes.any(clash => match clash {
    :alone(only) => only == at
    :pair(first, second) => first == at or second == at
  })
}

// If the desk isn't sure of the direction, each is worked out from the same clues. `either` is for
// clues that don't tell them apart, since both fit or neither does.
pub type Findings =
  | chosen(side: Direction, finding: Finding)
  | worked_out(side: Direction, finding: Finding)
  | either(up: Finding, down: Finding)

pub data Briefing { facts: List<Fact>, findings: Findings }

pub Briefing is Bytes {
  version = 3

  fn upgrade(take old: BriefingV2) -> Briefing {
    facts = old.facts.map(fact => clues.recast(fact, listed => Waypoint { listed }))
    Briefing { facts, findings: old.findings }
  }
}

// A briefing as it was saved when a clue named a landmark, and not a waypoint.
data BriefingV2 { facts: List<Clue<Landmark>>, findings: Findings }

pub BriefingV2 is Bytes {
  version = 2

  fn upgrade(take old: BriefingV1) -> BriefingV2 {
    BriefingV2 { facts: old.facts, findings: :chosen(old.direction, old.finding) }
  }
}

// A briefing as it was saved when every request had a direction.
data BriefingV1 { direction: Direction, facts: List<Clue<Landmark>>, finding: Finding }

pub BriefingV1 is Bytes

// The desk's choice, which is none for "Not sure".
pub fn Briefing.direction(self) -> Direction? {
  if @findings is :chosen(side, _) { side } else { none }
}

pub fn Briefing.known_direction(self) -> Direction? {
  if @findings is :chosen(side, _) | :worked_out(side, _) { side } else { none }
}

// The sides that have a finding.
pub fn Briefing.sides(self) -> List<Direction> {
  if @known_direction() is some(side) { [side] } else { [:up, :down] }
}

pub fn Briefing.finding(self, side: Direction) -> Finding? {
  match @findings {
    :chosen(only, found) | :worked_out(only, found) => if only == side { found } else { none }
    :either(up, down) => if side is :up { up } else { down }
  }
}

pub fn Briefing.stretch(self, side: Direction) -> Stretch? { (try @finding(side)).stretch() }
pub fn Briefing.entrance(self, side: Direction) -> Landmark? { (try @finding(side)).entrance() }
pub fn Briefing.is_conflict(self) -> Bool { @stretch(:up) is none and @stretch(:down) is none }

pub fn Briefing.has_two_stretches(self) -> Bool {
  @stretch(:up) is not none and @stretch(:down) is not none
}

// Whether a failed search may name these sides. It has to if there are two, and each needs a
// stretch.
pub fn Briefing.allows_search(self, sides: Sides?) -> Bool {
  named = sides else return not @has_two_stretches()
  (named is :down or @stretch(:up) is not none) and (named is :up or @stretch(:down) is not none)
}

pub fn Briefing.blames(self, at: Int) -> Bool {
  Direction.all.any(side => @finding(side)?.blames(at) == true)
}

// Whether it has this clue, however its waypoints were listed at the time.
pub fn Briefing.has_clue(self, fact: Fact) -> Bool {
  @facts.any(other => clues.are_alike(other, fact, (a, b) => a.is_same(b)))
}
