import ../share/clues { SavedClue }
import ./briefing { brief }
import ./fixtures { a1, maya }
import ./sample { r7 }
import ./waypoints

fn entrance(
  direction: Direction,
  low: road.Km,
  high: road.Km,
  closed: List<(Text, Direction)> = [],
) -> Text {
  var highway = a1
  for (id, side) in closed { highway.closures.close(id, side, Moment.epoch()) }
  last_entrance(highway, direction, Stretch { low, high })?.id else "none"
}

fn question(
  direction: Direction,
  low: road.Km,
  high: road.Km,
  unsure_ids: List<Text> = [],
) -> Text {
  best_in(direction, Stretch { low, high }, unsure_ids)?.listed.id else "none"
}

fn best_in(direction: Direction, stretch: Stretch, unsure_ids: [Text]) -> Waypoint? {
  shaded = Briefing { facts: [], findings: :chosen(direction, :located(stretch, none)) }
  best_to_ask(waypoints.all(a1, direction), shaded, none, unsure_ids)
}

test "the entrance is the last one before the stretch, in the direction of travel" {
  expect entrance(:up, 24.5, 30) == "exit-2"
  expect entrance(:down, 18, 24.5) == "exit-3"
}

test "an entrance at the very start of the stretch counts, and one inside it doesn't" {
  expect entrance(:up, 18, 30) == "exit-2"
  expect entrance(:up, 17.9, 30) == "exit-1"
  expect entrance(:down, 18, 30.1) == "exit-4"
}

test "an exit that can't be joined on the driver's side is passed over" {
  expect entrance(:up, 36, 48) == "exit-2"
}

test "no entrance is named if they're all too late" {
  expect entrance(:up, 0, 18) == "none"
  expect entrance(:down, 30, 50) == "none"
}

test "an entrance is passed over on just the side where it's closed" {
  expect entrance(:up, 24.5, 30, closed: [("exit-2", :up)]) == "exit-1"
  expect entrance(:up, 24.5, 30, closed: [("exit-2", :down)]) == "exit-2"
  expect entrance(:up, 24.5, 30, closed: [("exit-2", :up), ("exit-1", :up)]) == "none"
  expect entrance(:down, 4, 18, closed: [("exit-2", :down)]) == "exit-3"
}

test "the question is about the landmark nearest the middle that the caller could have seen" {
  expect question(:up, 0, 50) == "bridge"
  expect question(:up, 0, 50, ["bridge"]) == "exit-3"
  expect question(:up, 30, 48) == "north"
  expect question(:down, 30, 48) == "none"
}

test "either answer to a question shortens the stretch, and causes no conflict" (
  direction: Direction,
  answers: List<Bool>,
) {
  var facts = List<Fact>(), stretch = a1.route.extent
  for is_yes in answers {
    waypoint = best_in(direction, stretch, []) else return
    facts.push(:landmark(waypoint, if is_yes { :passed } else { :ahead }, none))
    narrower = locate(a1.route.extent, direction, facts) else panic("that's a conflict")
    expect narrower.length() < stretch.length()
    stretch = narrower
  }
}

fn asked(direction: Direction?, said: List<SavedClue>, highway: road.Highway = a1) -> Question? {
  saved = Request {
    opened_at: Moment.epoch(),
    breakdown: maya.breakdown,
    highway_id: "a1",
    direction,
    clues: said,
  }

  suggest(waypoints.all(highway, direction), saved, brief(highway, direction, said))
}

test "where they joined isn't asked with no entrance to offer, or no landmark to ask about" {
  expect asked(:up, [:post(4)]) is some(:where_joined([only])) and only.listed.id == "exit-1"
  expect asked(:up, [:post(20)]) is none

  no_way_in = road.Highway { ..a1, landmarks: a1.landmarks.filter(it => it.entrance is none) }
  expect asked(:up, [], highway: no_way_in) is some(:whether_passed(_, true))
}

// The caller knows only their own trip. `joined` and `car` count tenths of a kilometer as it's
// driven.
test "a caller who answers truthfully is inside the stretch, wherever they joined" {
  direction = each(Direction.up, Direction.down)
  for way_in in a1.landmarks.filter(it => it.has_entrance(direction)) {
    joined = progress(way_in.km, direction)
    for car in joined + 1..progress(a1.route.extent.end(direction), direction) {
      if a1.landmarks.any(it => progress(it.km, direction) == car) { continue }
      var said = List<SavedClue>()
      while asked(direction, said) is some(next) {
        said.push(match next {
          :where_joined(entrances) => {
            expect entrances.has(Waypoint { listed: way_in })
            :landmark(way_in.id, :joined, none)
          }
          :whether_passed(waypoint, _) => {
            has_passed = joined <= progress(waypoint.listed.km, direction) < car
            :landmark(waypoint.listed.id, if has_passed { :passed } else { :ahead }, none)
          }
          :what_passed | :whether_passed_since(_, _) => panic("the direction is chosen")
        })
      }

      stretch = brief(a1, direction, said).stretch(direction) else panic("that's a conflict")
      expect stretch.low.units < car.abs() < stretch.high.units
    }
  }
}

// ## A direction that isn't sure

test "where they joined is asked with no landmark inside a stretch, unless no entrance fits" {
  expect asked(none, [:post(20)]) is some(:where_joined(offered))
    and offered.map(it => it.listed.id) == ["exit-1", "exit-2", "exit-3", "exit-4"]
  expect asked(none, [:landmark("north", :ahead, none)]) is some(:where_joined(offered))
    and offered.map(it => it.listed.id) == ["exit-1", "exit-2"]

  no_way_in = road.Highway { ..a1, landmarks: a1.landmarks.filter(it => it.entrance is none) }
  expect asked(none, [], highway: no_way_in) is some(:what_passed)
}

test "the question is since the oldest clue that has a landmark behind them" {
  said: List<SavedClue> = [
    :landmark("exit-4", :ahead, none), :landmark("exit-2", :passed, none),
    :landmark("exit-1", :joined, none),
  ]
  expect asked(none, said) is some(:whether_passed_since(since, _)) and since.listed.id == "exit-2"
}

test "neither answer causes a conflict, even if two clues say where they joined" {
  said: List<SavedClue> = [:landmark("exit-1", :joined, none), :landmark("exit-1", :joined, 30)]
  some(:whether_passed_since(since, next)) = asked(none, said) else panic("there's a question")
  expect brief(a1, none, said + [:order(since.listed.id, next.listed.id, each(true, false))])
      .stretch(:up)
    is not none
}

test "nothing is asked while two clues have them joining at different landmarks" {
  said: List<SavedClue> = [:landmark("exit-1", :joined, none), :landmark("exit-2", :joined, none)]
  expect asked(each(none, some(Direction.up), some(Direction.down)), said) is none
}

// The kilometers that would be left on both sides after the worse answer, found by giving each.
fn left_by_worse_answer(
  highway: road.Highway,
  said: List<SavedClue>,
  since: Waypoint,
  next: Waypoint,
) -> Int {
  left = [true, false].map(has_passed => {
    briefing = brief(highway, none, said + [:order(since.listed.id, next.listed.id, has_passed)])
    Direction.all.sum(side => briefing.stretch(side)?.length().units else 0)
  })

  max(left[0], left[1])
}

test "no landmark would leave less to search than the one that's asked about" (
  start: u8,
  answers: List<Bool>,
) {
  highway = r7()
  var said: List<SavedClue> = [:landmark(highway.landmarks[Int(start) % 17].id, :passed, none)]
  for has_passed in answers {
    some(:whether_passed_since(since, next)) = asked(none, said, highway: highway) else return
    least =
      waypoints.all(highway, none).map(it => left_by_worse_answer(highway, said, since, it)).min()
    expect left_by_worse_answer(highway, said, since, next) == least
    said.push(:order(since.listed.id, next.listed.id, has_passed))
    expect not brief(highway, none, said).is_conflict()
  }
}

// A pair can be inside one side's stretch and behind the other's, so that a yes keeps all of that.
test "nor would any that's inside a stretch, wherever pairs are listed" (
  kms: [(u8, u8); 4],
  start: u8,
  answers: List<Bool>,
) {
  var highway = r7()
  for at, (up_km, down_km) in kms {
    for (sides, km) in [(road.Sides.up, up_km), (road.Sides.down, down_km)] {
      place = road.Tenths.units(Int(km) % 97 * 10)
      highway.landmarks.push(Landmark {
        id: "{at} {sides.name}",
        name: "Pair {at}",
        km: place,
        sides,
      })
    }
  }

  var said: List<SavedClue> = [:landmark(highway.landmarks[Int(start) % 25].id, :passed, none)]
  for has_passed in answers {
    some(:whether_passed_since(since, next)) = asked(none, said, highway: highway) else return
    latest = brief(highway, none, said)
    inside = waypoints.all(highway, none).filter(it => {
      Direction.all.any(side => splits(it, side, latest.stretch(side)))
    })

    least = inside.map(it => left_by_worse_answer(highway, said, since, it)).min()
    expect left_by_worse_answer(highway, said, since, next) == least
    said.push(:order(since.listed.id, next.listed.id, has_passed))
    expect not brief(highway, none, said).is_conflict()
  }
}

// A trip as the caller knows it. `joined` and `car` count tenths of a kilometer as it's driven.
data Trip { direction: Direction, joined: Int, car: Int }

fn Trip.has_passed(self, landmark: Landmark) -> Bool {
  landmark.sides.serves(@direction) and @joined <= progress(landmark.km, @direction) < @car
}

// Answers each question truthfully after the first clue, and checks the stretch after each.
fn follow(highway: road.Highway, trip: Trip, first: SavedClue) {
  var said: List<SavedClue> = [first]
  loop {
    stretch =
      brief(highway, none, said).stretch(trip.direction) else panic("their side is ruled out")
    (start, end) = (stretch.start(trip.direction), stretch.end(trip.direction))
    expect progress(start, trip.direction) < trip.car <= progress(end, trip.direction)
    question_now = asked(none, said, highway: highway) else return
    :whether_passed_since(since, next) = question_now else panic("a landmark is behind them")
    is_later = progress(next.listed.km, trip.direction) > progress(since.listed.km, trip.direction)
    said.push(:order(since.listed.id, next.listed.id, is_later and trip.has_passed(next.listed)))
  }
}

// The answers only change at a landmark, so the car stops level with each, and just to either side.
test "a truthful caller who doesn't know their direction is always inside their side's stretch" {
  (highway, direction) = (r7(), each(Direction.up, Direction.down))
  some(:where_joined(offered)) =
    asked(none, [], highway: highway) else panic("it's the first question")
  places = highway.landmarks.map(it => progress(it.km, direction))
  last = progress(highway.route.extent.end(direction), direction)
  for way_in in highway.landmarks.filter(it => it.has_entrance(direction)) {
    joined = progress(way_in.km, direction)
    for car in places.flat_map(at => [at - 1, at, at + 1]).filter(at => joined < at < last) {
      trip = Trip { direction, joined, car }
      expect offered.has(Waypoint { listed: way_in })
      follow(highway, trip, :landmark(way_in.id, :joined, none))

      // They may not know where they joined, and only remember the last landmark.
      latest =
        highway.landmarks.filter(it => trip.has_passed(it)).max_by(it => progress(it.km, direction))
      follow(
        highway,
        trip,
        :landmark(latest?.id else panic("they've passed their entrance"), :passed, none),
      )
    }
  }
}
