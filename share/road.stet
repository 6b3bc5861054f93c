// A highway, and the places along it.

// A position as the kilometer posts give it, or a distance, to the nearest 100 meters.
pub type Tenths = Decimal(1)
pub type Km = Tenths where 0 <= it <= 9999.9, "Enter a kilometer from 0 to 9999.9."

pub type Name = Text
  where not it.is_blank() and it.char_count() <= 60, "Enter a name of up to 60 characters."

// The kilometer posts count up on one side of a highway, and down on the other.
pub type Direction = up | down

// The road between two positions, whichever way it's driven.
pub data Stretch { low: Km, high: Km }
  where low < high, "The last kilometer has to be higher than the first."

pub fn Stretch.length(self) -> Tenths { @high - @low }

// Drivers know where they're heading, so each direction is named for the place that it leads to.
pub data Route { name: Name, low_end: Name, high_end: Name, extent: Stretch }

pub fn Route.toward(self, direction: Direction) -> Text {
  if direction is :up { @high_end } else { @low_end }
}

pub data Highway { route: Route }
