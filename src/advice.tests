import ../share/clues { SavedClue }
import ./briefing { brief }
import ./fixtures { a1, maya }

fn entrance(direction: Direction, low: road.Km, high: road.Km) -> Text {
  last_entrance(a1.landmarks, direction, Stretch { low, high })?.id else "none"
}

fn question(
  direction: Direction,
  low: road.Km,
  high: road.Km,
  unsure_ids: List<Text> = [],
) -> Text {
  next_question(a1.landmarks, direction, Stretch { low, high }, unsure_ids)?.id else "none"
}

test "the entrance is the last one before the stretch, in the direction of travel" {
  expect entrance(:up, 24.5, 30) == "exit-2"
  expect entrance(:down, 18, 24.5) == "exit-3"
}

test "an entrance at the very start of the stretch counts, and one inside it doesn't" {
  expect entrance(:up, 18, 30) == "exit-2"
  expect entrance(:up, 17.9, 30) == "exit-1"
  expect entrance(:down, 18, 30.1) == "exit-4"
}

test "an exit that can't be joined on the driver's side is passed over" {
  expect entrance(:up, 36, 48) == "exit-2"
}

test "no entrance is named if they're all too late" {
  expect entrance(:up, 0, 18) == "none"
  expect entrance(:down, 30, 50) == "none"
}

test "the question is about the landmark nearest the middle that the caller could have seen" {
  expect question(:up, 0, 50) == "bridge"
  expect question(:up, 0, 50, ["bridge"]) == "exit-3"
  expect question(:up, 30, 48) == "north"
  expect question(:down, 30, 48) == "none"
}

test "either answer to a question shortens the stretch, and causes no conflict" (
  direction: Direction,
  answers: List<Bool>,
) {
  var facts = List<Fact>(), stretch = a1.route.extent
  for is_yes in answers {
    landmark = next_question(a1.landmarks, direction, stretch, []) else return
    facts.push(:landmark(landmark, if is_yes { :passed } else { :ahead }, none))
    narrower = locate(a1.route.extent, direction, facts) else panic("that's a conflict")
    expect narrower.length() < stretch.length()
    stretch = narrower
  }
}

fn asked(direction: Direction, said: List<SavedClue>, highway: road.Highway = a1) -> Question? {
  saved = Request {
    opened_at: Moment.epoch(),
    breakdown: maya.breakdown,
    highway_id: "a1",
    direction,
    clues: said,
  }

  suggest(highway.landmarks, saved, brief(highway, direction, said))
}

test "where they joined isn't asked with no entrance to offer, or no landmark to ask about" {
  expect asked(:up, [:post(4)]) is some(:where_joined([only])) and only.id == "exit-1"
  expect asked(:up, [:post(20)]) is none

  no_way_in = road.Highway { ..a1, landmarks: a1.landmarks.filter(it => it.entrance is none) }
  expect asked(:up, [], highway: no_way_in) is some(:whether_passed(_, true))
}

// The caller knows only their own trip. `joined` and `car` count tenths of a kilometer as it's
// driven.
test "a caller who answers truthfully is inside the stretch, wherever they joined" {
  direction = each(Direction.up, Direction.down)
  for way_in in a1.landmarks.filter(it => it.has_entrance(direction)) {
    joined = progress(way_in.km, direction)
    for car in joined + 1..progress(a1.route.extent.end(direction), direction) {
      if a1.landmarks.any(it => progress(it.km, direction) == car) { continue }
      var said = List<SavedClue>()
      while asked(direction, said) is some(next) {
        said.push(match next {
          :where_joined(entrances) => {
            expect entrances.has(way_in)
            :landmark(way_in.id, :joined, none)
          }
          :whether_passed(landmark, _) => {
            has_passed = joined <= progress(landmark.km, direction) < car
            :landmark(landmark.id, if has_passed { :passed } else { :ahead }, none)
          }
        })
      }

      stretch = brief(a1, direction, said).stretch(direction) else panic("that's a conflict")
      expect stretch.low.units < car.abs() < stretch.high.units
    }
  }
}
