// The highway as a list of stops, in the order that the driver passes them.
import ../../share/road { Direction, Km, Landmark, Route, Stretch, progress }

// A stop with no landmark is an end of the highway or of the stretch, which `title` names.
// `is_shaded` is about the road from here to the next stop.
pub data Stop { km: Km, title: Text, landmark: Landmark? = none, is_shaded: Bool = false }

pub fn Stop.id(self) -> Text { @landmark?.id else "{@km}" }

pub fn stops(
  route: Route,
  landmarks: [Landmark],
  direction: Direction,
  stretch: Stretch?,
) -> List<Stop> {
  on_side = landmarks.filter(it => it.sides.serves(direction))
  var found = on_side.map(landmark => Stop { km: landmark.km, title: landmark.name, landmark })
  add_if_missing(edit found, route.extent.start(direction), route.toward(direction.opposite()))
  add_if_missing(edit found, route.extent.end(direction), route.toward(direction))
  if stretch is some(shaded) {
    add_if_missing(edit found, shaded.start(direction), "Start of the stretch")
    add_if_missing(edit found, shaded.end(direction), "End of the stretch")
  }

  found.sort_by(stop => progress(stop.km, direction))
  if stretch is some(shaded) {
    for next in 1..found.size {
      found[next - 1].is_shaded =
        shaded.reaches(found[next - 1].km) and shaded.reaches(found[next].km)
    }
  }

  found
}

fn add_if_missing(edit found: List<Stop>, km: Km, title: Str) {
  if not found.any(stop => stop.km == km) { found.push(Stop { km, title }) }
}

// The positions of the first and last stops that matter: from the entrance, or else from one before
// the stretch, to one after it. With no stretch they all matter.
pub fn nearby(all: [Stop], entrance: Landmark?) -> (Int, Int) {
  first_shaded = all.find_where(stop => stop.is_shaded) else return (0, all.size - 1)
  last_shaded = all.find_last_where(stop => stop.is_shaded) else first_shaded
  way_in = all.find_where(stop => stop.landmark is not none and stop.landmark == entrance)
  (min(way_in else first_shaded, max(first_shaded - 1, 0)), min(last_shaded + 2, all.size - 1))
}
