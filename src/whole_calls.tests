// Whole calls through the server, from callers who know only their own trip and never lie.
import calls { Seen }
import server/scenarios
import ../share/questions { Asked }
import ../share/road { Direction, Landmark, progress }
import ./fixtures { Shift, start_shift }
import ./highways
import ./interview { Answer }
import ./main { play }

with scenarios

// `seen` is what they've come by, from where they joined. The car is just after the last of those.
data Trip { direction: Direction, way_in: Landmark, seen: List<Landmark> }

// From each entrance to just after each landmark, since the answers only change at one.
fn trips(shift: Shift, direction: Direction) -> List<Trip> {
  listed = shift.cara.send(Server.highways.one(shift.highway_id))
  road = listed.landmarks
    .filter(it => it.sides.serves(direction) and it.km != listed.route.extent.end(direction))
    .sorted_by(it => progress(it.km, direction))
  var found = List<Trip>()
  for way_in in road.filter(it => it.has_entrance(direction)) {
    onward = road.filter(it => progress(it.km, direction) >= progress(way_in.km, direction))
    for last in onward {
      seen = onward.filter(it => progress(it.km, direction) <= progress(last.km, direction))
      found.push(Trip { direction, way_in, seen })
    }
  }

  found
}

// How far along they came by it, if they did. A caller knows a landmark by its name alone.
fn Trip.position_of(self, name: Str) -> Int? {
  progress((try @seen.first_where(it => it.name == name)).km, @direction)
}

fn yes_if(is_true: Bool) -> Answer {
  if is_true { :passed } else { :not_passed }
}

// Answers until there's nothing left to ask.
fn answer_all(shift: Shift, number: Int, trip: Trip) {
  loop {
    match shift.detail(number).question {
      some(:where_joined(offered)) => {
        expect Set.of(offered.map(it => copy it.listed.name)).size == offered.size
        chosen = offered.first_where(it => it.listed.name == trip.way_in.name)
        shift.cara.send(
          Server.interview.answer_where_joined(number, Seen.of(offered), chosen?.listed.id)
        )
      }
      some(:whether_passed(waypoint, _)) => {
        said = yes_if(trip.position_of(waypoint.listed.name) is not none)
        shift.cara.send(
          Server.interview.answer(number, Seen.of(Asked { landmark: waypoint }), said)
        )
      }
      some(:whether_passed_since(since, next)) => {
        start =
          trip.position_of(since.listed.name) else panic("they never came by {since.listed.name}")
        said = yes_if(trip.position_of(next.listed.name) is some(at) and at > start)
        asked = Seen.of(Asked { landmark: next, since })
        shift.cara.send(Server.interview.answer(number, asked, said))
      }
      some(:what_passed) | none => return
    }
  }
}

fn is_shaded(shift: Shift, number: Int, trip: Trip) -> Bool {
  side = trip.direction
  last = progress(trip.seen[trip.seen.size - 1].km, side)
  shift.detail(number).summary.briefing.stretch(side) is some(it)
    and progress(it.start(side), side) <= last < progress(it.end(side), side)
}

test "after a switch to Not sure, a truthful caller is shaded, whatever was guessed before" {
  set_time_limit(120s)
  play(() => {
    shift = start_shift(:r7)
    direction = each(Direction.up, Direction.down)
    guesses = each<List<Direction>>([:up], [:down], [direction.opposite(), direction])
    for trip in trips(shift, direction) {
      number = shift.open(guesses[0])
      for guess in guesses {
        shift.cara.send(Server.interview.set_direction(number, guess))
        answer_all(shift, number, trip)
      }

      shift.cara.send(Server.interview.set_direction(number, none))
      expect is_shaded(shift, number, trip)
      answer_all(shift, number, trip)
      expect is_shaded(shift, number, trip)
    }
  })
}

// A pair's two landmarks, which may be far apart, and may each have an entrance or not.
data Pair { up_km: u8, down_km: u8, joins_up: Bool, joins_down: Bool }

fn Pair.rows(self, name: Str) -> Text {
  [(@up_km, "Highmoor", @joins_up), (@down_km, "Saltmouth", @joins_down)]
    .map(((km, town, joins)) => "{km % 97},exit,{name},{town},{if joins { town } else { "none" }}")
    .join("\n")
}

test "a truthful caller is shaded, wherever a name is listed once for each side" (
  pairs: [Pair; 3],
  direction: Direction,
  guess: Direction?,
  picks: [u16; 4],
) {
  set_time_limit(120s)
  play(() => {
    shift = start_shift(:r7)
    for at, pair in pairs { shift.paste(pair.rows("Pair {at}")) }
    possible = trips(shift, direction)
    for pick in picks {
      (trip, number) = (possible[Int(pick) % possible.size], shift.open(guess))
      answer_all(shift, number, trip)
      if guess != direction.opposite() { expect is_shaded(shift, number, trip) }
      shift.cara.send(Server.interview.set_direction(number, none))
      answer_all(shift, number, trip)
      expect is_shaded(shift, number, trip)
    }
  })
}
