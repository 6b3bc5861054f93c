// Narrows a highway down to the stretch that fits the clues.
import ../share/clues { Fact, post_reach }
import ../share/finding { Clash }
import ../share/road { Direction, Km, Stretch, Tenths }
import ./meaning { is_inside, is_possible }

// Returns none if the clues contradict each other.
pub fn locate(extent: Stretch, direction: Direction, facts: [Fact]) -> Stretch? {
  // The stretch has every spot where the car could be, and no other. A Stretch is never empty, so
  // there's a conflict exactly when there's no such spot.
  claim every spot: Int {
    (result is some(stretch) and is_inside(stretch, spot))
      == is_possible(extent, direction, facts, spot)
  }

  var low: Tenths = extent.low, high: Tenths = extent.high
  for done, fact in facts {
    invariant extent.low <= low and high <= extent.high
    invariant every spot: Int {
      (low.units * 100 < spot < high.units * 100)
        == is_possible(extent, direction, facts[..done], spot)
    }

    (least, most) = limits(extent, direction, fact)
    low = max(low, least)
    high = min(high, most)
  }

  if low < high { Stretch { low, high } } else { none }
}

// The kilometers between which one clue puts the car. They may lie beyond the highway's ends.
fn limits(extent: Stretch, direction: Direction, fact: Fact) -> (Tenths, Tenths) {
  match fact {
    :landmark(landmark, relation, within) => {
      km: Tenths = landmark.km
      reach: Tenths = within else 9999.9
      if not landmark.sides.serves(direction) { return (km, km) }
      is_higher = (relation is :passed) == (direction is :up)
      if is_higher { (km, km + reach) } else { (km - reach, km) }
    }
    :post(km) => (Tenths(km) - post_reach, Tenths(km) + post_reach)
    :remark(_) => (extent.low, extent.high)
  }
}

// Says which clues to ask about again. On a line, stretches that overlap two by two all share a
// spot, so every conflict comes down to single clues and pairs.
pub fn clashes(extent: Stretch, direction: Direction, facts: [Fact]) -> List<Clash> {
  var found = List<Clash>(), plausible = List<Int>()
  for at, fact in facts {
    if locate(extent, direction, [fact]) is none {
      found.push(:alone(at))
      continue
    }

    for earlier in plausible {
      if locate(extent, direction, [facts[earlier], fact]) is none {
        found.push(:pair(earlier, at))
      }
    }

    plausible.push(at)
  }

  found
}
