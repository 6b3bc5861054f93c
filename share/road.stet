// A highway, and the places along it.

// A position as the kilometer posts give it, or a distance, to the nearest 100 meters.
pub type Tenths = Decimal(1)
pub type Km = Tenths where 0 <= it <= 9999.9, "Enter a kilometer from 0 to 9999.9."

pub type Name = Text
  where not it.is_blank() and it.char_count() <= 60, "Enter a name of up to 60 characters."

// The kilometer posts count up on one side of a highway, and down on the other.
pub type Direction = up | down

pub fn Direction.opposite(self) -> Direction {
  if self is :up { :down } else { :up }
}

// The sides of a highway that something is on.
pub type Sides = both | up | down

pub table Sides.serves(self, direction: Direction) -> Bool {
  :both | _     => true
  :up   | :up   => true
  :down | :down => true
  _     | _     => false
}

// The road between two positions, whichever way it's driven.
pub data Stretch { low: Km, high: Km }
  where low < high, "The last kilometer has to be higher than the first."

pub fn Stretch.length(self) -> Tenths { @high - @low }
pub fn Stretch.reaches(self, km: Km) -> Bool { @low <= km <= @high }

// The end that a driver comes to first, and the one that they come to last.
pub fn Stretch.start(self, direction: Direction) -> Km {
  if direction is :up { @low } else { @high }
}

pub fn Stretch.end(self, direction: Direction) -> Km {
  if direction is :up { @high } else { @low }
}

// Its kilometers, in the order that they're driven.
pub fn Stretch.span(self, direction: Direction) -> Text {
  "km {@start(direction)} to {@end(direction)}"
}

// A number that grows as one drives, for putting places in the order that they're passed.
pub fn progress(km: Km, direction: Direction) -> Int {
  if direction is :up { km.units } else { -km.units }
}

// Drivers know where they're heading, so each direction is named for the place that it leads to.
pub data Route { name: Name, low_end: Name, high_end: Name, extent: Stretch }

pub fn Route.toward(self, direction: Direction) -> Text {
  if direction is :up { @high_end } else { @low_end }
}

pub type Kind = exit | bridge | service_area
pub type Looks = Text where it.char_count() <= 200, "Describe it in up to 200 characters."

// `entrance` has the sides that a patrol can join here. `looks` is what a driver would remember.
// The server chooses the id.
pub data Landmark {
  key id: Text = "",
  kind: Kind = :exit,
  name: Name,
  km: Km,
  sides: Sides = :both,
  entrance: Sides? = none,
  looks: Looks = "",
}
  where sides is :both or entrance is none or entrance == sides,
    "An entrance has to be on a side that the landmark is on."

pub fn Landmark.has_entrance(self, direction: Direction) -> Bool {
  @entrance is some(sides) and sides.serves(direction)
}

// The code has one word for each of these ideas:
// - A *landmark* is one row of a highway's list, with one id and one kilometer. It's what a
//   supervisor edits, and where a patrol enters.
// - A *pair* is two landmarks that have one name, with one on each side. Each half of it is the
//   other's *twin*. Pairs aren't saved, but worked out from the highway as it's listed now, in
//   src/waypoints.stet.
// - A *waypoint* is what a caller means by a name, which is a landmark or a whole pair. Clues and
//   questions are about waypoints. A call or a saved clue gives one by either landmark's id.
//
// The screens say "landmark" for a waypoint too. So do four names that are saved or sent, and so
// have to stay: `Clue.landmark`, `Question.whether_passed`'s `landmark`, `Asked.landmark` and
// `Detail.landmarks`.
//
// `listed` is the landmark whose id stands for the waypoint. That may be either of a pair, so `==`
// doesn't tell whether two are the same. `Waypoint.is_same` does, and needs no highway, so it
// serves on the page and for an old briefing. `waypoints.is_same_by_id` is for when there are only
// ids, and asks the highway.
pub data Waypoint { listed: Landmark, twin: Landmark? = none }

// The landmark that has this side's kilometer and entrance. With no twin, it may be on the other
// side.
pub fn Waypoint.landmark_on(self, side: Direction) -> read Landmark {
  if @twin is some(twin) and twin.sides.serves(side) { twin } else { @listed }
}

// Every id by which a saved clue may name it.
pub fn Waypoint.ids(self) -> List<Text> {
  if @twin is some(twin) { [@listed.id, twin.id] } else { [@listed.id] }
}

pub fn Waypoint.serves(self, side: Direction) -> Bool { @landmark_on(side).sides.serves(side) }
pub fn Waypoint.progress(self, side: Direction) -> Int { progress(@landmark_on(side).km, side) }

// Whether they share a landmark, whichever each goes by, and however it's worded.
pub fn Waypoint.is_same(self, other: Waypoint) -> Bool {
  @landmark_on(:up).id == other.landmark_on(:up).id
    or @landmark_on(:down).id == other.landmark_on(:down).id
}

// When each closed entrance reopens, by its landmark's id. This is kept apart from the landmarks,
// so that an edit can't undo a closure, and a clue isn't news just because its landmark has closed.
pub data Closures { up: Map<Text, Moment> = Map(), down: Map<Text, Moment> = Map() }

// Returns none if it isn't closed.
pub fn Closures.until(self, id: Str, side: Direction) -> Moment? {
  if side is :up { @up.get(id) } else { @down.get(id) }
}

pub fn Closures.close(edit self, id: Str, side: Direction, until: Moment) {
  if side is :up { @up.set(id, until) } else { @down.set(id, until) }
}

pub fn Closures.reopen(edit self, id: Str, side: Direction) {
  if side is :up { @up.swap_remove(id) } else { @down.swap_remove(id) }
}

pub data Highway { route: Route, landmarks: List<Landmark> = [], closures: Closures = Closures {} }
  where landmarks.all(landmark => route.extent.reaches(landmark.km))

pub fn Highway.landmark(self, id: Str) -> Landmark? {
  @landmarks.first_where(landmark => landmark.id == id)
}
