// What a caller remembers or can see.
import ./road { Km, Landmark, Tenths }

// `joined` says that they came onto the highway at the landmark.
pub type Relation = passed | ahead | joined
pub type Distance = Tenths where 0 < it <= 999.9, "Enter a distance from 0.1 to 999.9 km."

pub type Remark = Text
  where not it.is_blank() and it.char_count() <= 300, "Enter up to 300 characters."

// A saved clue has its landmark's id, so that it follows a supervisor's corrections. A `Fact` has
// the landmark itself. `within` is the farthest that the landmark can be from the driver. `order`
// says whether they've passed `next` since they were at `since`, which can tell their direction.
pub type Clue<L> =
  | landmark(landmark: L, relation: Relation, within: Distance?)
  | post(km: Km)          // a kilometer post that's in sight
  | remark(text: Remark)  // anything else, which the patrol reads and which narrows nothing
  | order(since: L, next: L, has_passed: Bool)

pub type SavedClue = Clue<Text>
pub type Fact = Clue<Landmark>

// How far away a kilometer post can be, for a driver who can see it.
pub const post_reach: Tenths = 0.5

pub fn saved(fact: Fact) -> SavedClue {
  match fact {
    :landmark(landmark, relation, within) => :landmark(landmark.id, relation, within)
    :post(km) => :post(km)
    :remark(text) => :remark(text)
    :order(since, next, has_passed) => :order(since.id, next.id, has_passed)
  }
}

// The landmarks that a clue names, in the order of its wording.
pub fn named<L: Copy>(clue: Clue<L>) -> List<L> {
  match clue {
    :landmark(landmark, _, _) => [landmark]
    :order(since, next, _) => [next, since]
    :post(_) | :remark(_) => []
  }
}

// The kilometers of the landmarks that a clue names.
pub fn places(fact: Fact) -> Text { named(fact).map(it => "km {it.km}").join(", ") }

pub fn wording(fact: Fact) -> Text {
  match fact {
    :landmark(landmark, :passed, none) => "Passed {landmark.name}"
    :landmark(landmark, :passed, some(km)) => "Passed {landmark.name}, less than {km} km back"
    :landmark(landmark, :ahead, none) => "{landmark.name} is still ahead"
    :landmark(landmark, :ahead, some(km)) => "{landmark.name} is less than {km} km ahead"
    :landmark(landmark, :joined, none) => "Joined at {landmark.name}"
    :landmark(landmark, :joined, some(km)) => "Joined at {landmark.name}, less than {km} km back"
    :post(km) => "Can see kilometer post {km}"
    :remark(text) => "“{text}”"
    :order(since, next, true) => "Passed {next.name} after {since.name}"
    :order(since, next, false) => "Hasn't passed {next.name} since {since.name}"
  }
}

const mill = Landmark { name: "Mill", km: 7 }
const ford = Landmark { name: "Ford", km: 9 }

test wording {
  :landmark(mill, :passed, none) => "Passed Mill"
  :landmark(mill, :passed, 2.5)  => "Passed Mill, less than 2.5 km back"
  :landmark(mill, :ahead, none)  => "Mill is still ahead"
  :landmark(mill, :ahead, 2.5)   => "Mill is less than 2.5 km ahead"
  :landmark(mill, :joined, none) => "Joined at Mill"
  :landmark(mill, :joined, 2.5)  => "Joined at Mill, less than 2.5 km back"
  :post(12)                      => "Can see kilometer post 12.0"
  :remark("Cows")                => "“Cows”"
  :order(mill, ford, true)       => "Passed Ford after Mill"
  :order(mill, ford, false)      => "Hasn't passed Ford since Mill"
}
