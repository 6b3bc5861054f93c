// The highway as a list of stops, in the order that the driver passes them.
import ../../share/road { Direction, Km, Landmark, Route, Stretch, progress }

// A stop with no landmark is an end of the highway or of the stretch, which `title` names.
// `is_shaded` is about the road from here to the next stop.
pub data Stop { km: Km, title: Text, landmark: Landmark? = none, is_shaded: Bool = false }

pub fn Stop.id(self) -> Text { @landmark?.id else "{@km}" }

// Whether a spot, in meters from kilometer 0, is between two places.
spec fn is_between(spot: Int, a: Km, b: Km) -> Bool {
  min(a.units, b.units) * 100 < spot < max(a.units, b.units) * 100
}

pub fn stops(
  route: Route,
  landmarks: [Landmark],
  direction: Direction,
  stretch: Stretch?,
) -> List<Stop> {
  claim every i in 1..result.size {
    if direction is :up {
      result[i - 1].km <= result[i].km
    } else {
      result[i - 1].km >= result[i].km
    }
  }

  // The list runs the whole length of the stretch, and the road is shaded there and nowhere else.
  claim if stretch is some(it) {
    (any stop in result { stop.km == it.low }) and (any stop in result { stop.km == it.high })
  } else {
    every stop in result { not stop.is_shaded }
  }

  claim every i in 1..result.size {
    every spot: Int {
      if is_between(spot, result[i - 1].km, result[i].km) {
        result[i - 1].is_shaded == (stretch is some(it) and is_between(spot, it.low, it.high))
      }
    }
  }

  on_side = landmarks.filter(it => it.sides.serves(direction))
  var found = on_side.map(landmark => Stop { km: landmark.km, title: landmark.name, landmark })
  add_if_missing(edit found, route.extent.start(direction), route.toward(direction.opposite()))
  add_if_missing(edit found, route.extent.end(direction), route.toward(direction))
  if stretch is some(shaded) {
    add_if_missing(edit found, shaded.start(direction), "Start of the stretch")
    add_if_missing(edit found, shaded.end(direction), "End of the stretch")
  }

  found.sort_by(stop => progress(stop.km, direction))
  if stretch is some(shaded) {
    for next in 1..found.size {
      found[next - 1].is_shaded =
        shaded.reaches(found[next - 1].km) and shaded.reaches(found[next].km)
    }
  }

  found
}

fn add_if_missing(edit found: List<Stop>, km: Km, title: Str) {
  if not found.any(stop => stop.km == km) { found.push(Stop { km, title }) }
}

// The positions of the first and last stops that matter: from the entrance, or else from one before
// the stretch, to one after it. With no stretch they all matter.
pub fn nearby(all: [Stop], entrance: Landmark?) -> (Int, Int) {
  // The short list hides neither the entrance before the stretch nor any of the shading.
  claim every i in 1..all.size {
    if all[i - 1].is_shaded { result.0 <= i - 1 and i <= result.1 }
  }

  claim if entrance is not none and all.find_where(stop => stop.landmark == entrance) is some(at) {
    result.0 <= at
  }

  first_shaded = all.find_where(stop => stop.is_shaded) else return (0, all.size - 1)
  last_shaded = all.find_last_where(stop => stop.is_shaded) else first_shaded
  way_in = all.find_where(stop => stop.landmark is not none and stop.landmark == entrance)
  (min(way_in else first_shaded, max(first_shaded - 1, 0)), min(last_shaded + 2, all.size - 1))
}
