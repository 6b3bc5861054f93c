// Whole calls through the server, from callers who know only their own trip and never lie.
import calls { Seen }
import server/scenarios
import ../share/road { Direction, Landmark, progress }
import ./fixtures { Shift, start_shift }
import ./highways
import ./interview { Answer, Asked }
import ./main { play }

with scenarios

// `seen` is what they've come by, from where they joined. `car` counts tenths of a kilometer as
// it's driven.
data Trip { direction: Direction, seen: List<Landmark>, car: Int }

// From each entrance to just after each landmark, since the answers only change at one.
fn trips(shift: Shift, direction: Direction) -> List<Trip> {
  listed = shift.cara.send(Server.highways.one(shift.highway_id))
  road = listed.landmarks
    .filter(it => it.sides.serves(direction) and it.km != listed.route.extent.end(direction))
    .sorted_by(it => progress(it.km, direction))
  var found = List<Trip>()
  for first, way_in in road {
    if not way_in.has_entrance(direction) { continue }
    for last in first..road.size {
      car = progress(road[last].km, direction) + 1
      found.push(Trip { direction, seen: road[first..=last], car })
    }
  }

  found
}

// A caller knows a landmark by its name alone.
fn Trip.position_of(self, name: Str) -> Int? { @seen.find_where(it => it.name == name) }

fn yes_if(is_true: Bool) -> Answer {
  if is_true { :passed } else { :not_passed }
}

// Answers until there's nothing left to ask.
fn answer_all(shift: Shift, number: Int, trip: Trip) {
  loop {
    match shift.detail(number).question {
      some(:where_joined(offered)) => {
        chosen = offered.first_where(it => it.name == trip.seen[0].name)
        shift.cara.send(Server.interview.answer_where_joined(number, Seen.of(offered), chosen?.id))
      }
      some(:whether_passed(landmark, _)) => {
        said = yes_if(trip.position_of(landmark.name) is not none)
        shift.cara.send(Server.interview.answer(number, Seen.of(Asked { landmark }), said))
      }
      some(:whether_passed_since(since, next)) => {
        start = trip.position_of(since.name) else panic("they never came by {since.name}")
        said = yes_if(trip.position_of(next.name) is some(at) and at > start)
        asked = Seen.of(Asked { landmark: next, since })
        shift.cara.send(Server.interview.answer(number, asked, said))
      }
      some(:what_passed) | none => return
    }
  }
}

fn is_shaded(shift: Shift, number: Int, trip: Trip) -> Bool {
  side = trip.direction
  shift.detail(number).summary.briefing.stretch(side) is some(it)
    and progress(it.start(side), side) < trip.car < progress(it.end(side), side)
}

test "after a switch to Not sure, a truthful caller is shaded, whatever was guessed before" {
  set_time_limit(120s)
  play(() => {
    shift = start_shift(:r7)
    direction = each(Direction.up, Direction.down)
    guesses = each<List<Direction>>([:up], [:down], [direction.opposite(), direction])
    for trip in trips(shift, direction) {
      number = shift.open(guesses[0])
      for guess in guesses {
        shift.cara.send(Server.interview.set_direction(number, guess))
        answer_all(shift, number, trip)
      }

      shift.cara.send(Server.interview.set_direction(number, none))
      expect is_shaded(shift, number, trip)
      answer_all(shift, number, trip)
      expect is_shaded(shift, number, trip)
    }
  })
}
