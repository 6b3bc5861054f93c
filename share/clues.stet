// What a caller remembers or can see.
import ./road { Direction, Km, Landmark, Tenths, Waypoint }

// `joined` says that they came onto the highway at the waypoint.
pub type Relation = passed | ahead | joined
pub type Distance = Tenths where 0 < it <= 999.9, "Enter a distance from 0.1 to 999.9 km."

pub type Remark = Text
  where not it.is_blank() and it.char_count() <= 300, "Enter up to 300 characters."

// A clue names a waypoint. A saved clue does so by a landmark's id, so that it follows a
// supervisor's corrections, and a `Fact` has the waypoint itself. `within` is the farthest that it
// can be from the driver. `order` says whether they've passed `next` since they were at `since`,
// which can tell their direction.
pub type Clue<L> =
  | landmark(landmark: L, relation: Relation, within: Distance?)
  | post(km: Km)          // a kilometer post that's in sight
  | remark(text: Remark)  // anything else, which the patrol reads and which narrows nothing
  | order(since: L, next: L, has_passed: Bool)

pub type SavedClue = Clue<Text>
pub type Fact = Clue<Waypoint>

// How far away a kilometer post can be, for a driver who can see it.
pub const post_reach: Tenths = 0.5

// The same clue, with something else standing for each of its waypoints.
pub fn recast<A, B>(clue: Clue<A>, replace: fn(A) -> B) -> Clue<B> {
  match clue {
    :landmark(landmark, relation, within) => :landmark(replace(landmark), relation, within)
    :post(km) => :post(km)
    :remark(text) => :remark(text)
    :order(since, next, has_passed) => :order(replace(since), replace(next), has_passed)
  }
}

pub fn saved(fact: Fact) -> SavedClue { recast(fact, it => copy it.listed.id) }

// Whether they say the same thing. `is_same` tells whether they name the same waypoint.
pub fn are_alike<L: Equal>(one: Clue<L>, other: Clue<L>, is_same: fn(L, L) -> Bool) -> Bool {
  match (one, other) {
    (:landmark(a, relation, within), :landmark(b, other_relation, other_within)) =>
      relation == other_relation and within == other_within and is_same(a, b)
    (:order(a, next_a, has_passed), :order(b, next_b, other_has_passed)) =>
      has_passed == other_has_passed and is_same(a, b) and is_same(next_a, next_b)
    _ => one == other
  }
}

// The waypoints that a clue names, in the order of its wording.
pub fn named<L: Copy>(clue: Clue<L>) -> List<L> {
  match clue {
    :landmark(landmark, _, _) => [landmark]
    :order(since, next, _) => [next, since]
    :post(_) | :remark(_) => []
  }
}

// The kilometers of the waypoints that a clue names, on these sides.
pub fn places(fact: Fact, sides: [Direction]) -> Text {
  named(fact)
    .map(it => "km {Set.of(sides.map(side => "{it.landmark_on(side).km}")).keys().join(" or ")}")
    .join(", ")
}

pub fn wording(fact: Fact) -> Text {
  match recast(fact, it => copy it.listed.name) {
    :landmark(name, :passed, none) => "Passed {name}"
    :landmark(name, :passed, some(km)) => "Passed {name}, less than {km} km back"
    :landmark(name, :ahead, none) => "{name} is still ahead"
    :landmark(name, :ahead, some(km)) => "{name} is less than {km} km ahead"
    :landmark(name, :joined, none) => "Joined at {name}"
    :landmark(name, :joined, some(km)) => "Joined at {name}, less than {km} km back"
    :post(km) => "Can see kilometer post {km}"
    :remark(text) => "“{text}”"
    :order(since, next, true) => "Passed {next} after {since}"
    :order(since, next, false) => "Hasn't passed {next} since {since}"
  }
}

const mill = Waypoint { listed: Landmark { name: "Mill", km: 7 } }
const ford = Waypoint { listed: Landmark { name: "Ford", km: 9 } }

test wording {
  :landmark(mill, :passed, none) => "Passed Mill"
  :landmark(mill, :passed, 2.5)  => "Passed Mill, less than 2.5 km back"
  :landmark(mill, :ahead, none)  => "Mill is still ahead"
  :landmark(mill, :ahead, 2.5)   => "Mill is less than 2.5 km ahead"
  :landmark(mill, :joined, none) => "Joined at Mill"
  :landmark(mill, :joined, 2.5)  => "Joined at Mill, less than 2.5 km back"
  :post(12)                      => "Can see kilometer post 12.0"
  :remark("Cows")                => "“Cows”"
  :order(mill, ford, true)       => "Passed Ford after Mill"
  :order(mill, ford, false)      => "Hasn't passed Ford since Mill"
}
