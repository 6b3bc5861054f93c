// What a caller remembers or can see.
import ./road { Km, Landmark, Tenths }

// `joined` says that they came onto the highway at the landmark.
pub type Relation = passed | ahead | joined
pub type Distance = Tenths where 0 < it <= 999.9, "Enter a distance from 0.1 to 999.9 km."

pub type Remark = Text
  where not it.is_blank() and it.char_count() <= 300, "Enter up to 300 characters."

// A saved clue has its landmark's id, so that it follows a supervisor's corrections. A `Fact` has
// the landmark itself. `within` is the farthest that the landmark can be from the driver.
pub type Clue<L> =
  | landmark(landmark: L, relation: Relation, within: Distance?)
  | post(km: Km)          // a kilometer post that's in sight
  | remark(text: Remark)  // anything else, which the patrol reads and which narrows nothing

pub type SavedClue = Clue<Text>
pub type Fact = Clue<Landmark>

// How far away a kilometer post can be, for a driver who can see it.
pub const post_reach: Tenths = 0.5

pub fn saved(fact: Fact) -> SavedClue {
  match fact {
    :landmark(landmark, relation, within) => :landmark(landmark.id, relation, within)
    :post(km) => :post(km)
    :remark(text) => :remark(text)
  }
}

pub fn wording(fact: Fact) -> Text {
  match fact {
    :landmark(landmark, :passed, none) => "Passed {landmark.name}"
    :landmark(landmark, :passed, some(km)) => "Passed {landmark.name}, less than {km} km back"
    :landmark(landmark, :ahead, none) => "{landmark.name} is still ahead"
    :landmark(landmark, :ahead, some(km)) => "{landmark.name} is less than {km} km ahead"
    :landmark(landmark, :joined, none) => "Joined at {landmark.name}"
    :landmark(landmark, :joined, some(km)) => "Joined at {landmark.name}, less than {km} km back"
    :post(km) => "Can see kilometer post {km}"
    :remark(text) => "“{text}”"
  }
}

const mill = Landmark { name: "Mill", km: 7 }

test wording {
  :landmark(mill, :passed, none) => "Passed Mill"
  :landmark(mill, :passed, 2.5)  => "Passed Mill, less than 2.5 km back"
  :landmark(mill, :ahead, none)  => "Mill is still ahead"
  :landmark(mill, :ahead, 2.5)   => "Mill is less than 2.5 km ahead"
  :landmark(mill, :joined, none) => "Joined at Mill"
  :landmark(mill, :joined, 2.5)  => "Joined at Mill, less than 2.5 km back"
  :post(12)                      => "Can see kilometer post 12.0"
  :remark("Cows")                => "“Cows”"
}
