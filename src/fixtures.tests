// The highway that most tests use, and the steps that they share.
import calls { Seen }
import server/scenarios { TestClient }
import ../share/clues { Distance, Fact, Relation, SavedClue }
import ../share/road { Direction, Highway, Landmark, Route, Stretch }
import ./account { signed_in }
import ./briefing
import ./desk { Details }
import ./highways
import ./interview
import ./landmarks
import ./patrol
import ./people { invited }
import ./request { Breakdown, Caller }
import ./requests { Detail, Edition }
import ./sample

// The landmarks are out of order on purpose. Exit 3 can only be joined toward Ash, and the two
// sides have their service areas in different places.
pub const a1 = Highway {
  route: Route {
    name: "A1",
    low_end: "Ash",
    high_end: "Elm",
    extent: Stretch { low: 0, high: 50 },
  },
  landmarks: [
    Landmark { id: "exit-2", name: "Exit 2 Birch", km: 18, entrance: :both },
    Landmark { id: "exit-1", name: "Exit 1 Alder", km: 4, entrance: :both },
    Landmark { id: "exit-4", name: "Exit 4 Dale", km: 48, entrance: :both },
    Landmark { id: "exit-3", name: "Exit 3 Cedar", km: 30, entrance: :down },
    Landmark { id: "bridge", kind: :bridge, name: "Iron Bridge", km: 24.5, looks: "Red arch" },
    Landmark { id: "north", kind: :service_area, name: "North Services", km: 36, sides: :up },
    Landmark { id: "south", kind: :service_area, name: "South Services", km: 12, sides: :down },
  ],
}

// Lists the A1 on the server, and returns its id.
pub fn add_a1(supervisor: TestClient) -> Text {
  id = supervisor.send(Server.highways.add(a1.route))
  for landmark in a1.landmarks { supervisor.send(Server.landmarks.add(id, landmark)) }
  id
}

// A landmark of the first highway as the server has it, with the id that it was given.
pub fn landmark_named(client: TestClient, name: Str) -> Landmark {
  listed = copy client.send(Server.highways.list())[0].landmarks
  listed.first_where(it => it.name == name) else panic("{name} isn't listed")
}

pub const maya = Details {
  caller: Caller { name: "Maya Lind", phone: "555 0134", plate: "KX 4471" },
  breakdown: Breakdown { vehicle: "Blue hatchback", trouble: :flat_tire },
}

// A server that has one highway, with a call taker whose name is cara, and a patrol driver, pat.
pub data Shift { supervisor: TestClient, cara: TestClient, pat: TestClient, highway_id: Text }

// The R7 is the sample highway, which goes up toward Highmoor.
pub type Road = a1 | r7

pub fn start_shift(highway: Road = :a1) -> Shift {
  supervisor = signed_in("admin")
  highway_id = if highway is :a1 {
    add_a1(supervisor)
  } else {
    supervisor.send(Server.sample.load())
  }

  Shift {
    supervisor,
    cara: invited("cara", :call_taker).0,
    pat: invited("pat", :patrol).0,
    highway_id,
  }
}

// Each of these names is listed once for each side of the R7.
pub const fenby_rows = "30.0,exit,Exit 3a Fenby,Highmoor\n30.6,exit,Exit 3a Fenby,Saltmouth"

pub const rest_area_rows = "50,service area,Rest Area,Highmoor\n35,service area,Rest Area,Saltmouth"

pub fn Shift.paste(self, rows: Str) {
  _ = @supervisor.send(Server.landmarks.paste(@highway_id, rows))
}

// Returns the request's number.
pub fn Shift.open(self, direction: Direction? = some(:up), details: Details = maya) -> Int {
  @cara.send(Server.desk.open(@highway_id, details, direction))
}

pub fn Shift.detail(self, number: Int = 1) -> Detail { @cara.send(Server.requests.one(number)) }

pub fn Shift.clue(self, relation: Relation, name: Str) -> SavedClue {
  :landmark(landmark_named(@cara, name).id, relation, none)
}

// Adds a clue to the first request.
pub fn Shift.add_clue(self, relation: Relation, name: Str) {
  @cara.send(Server.interview.add_clue(1, @clue(relation, name)))
}

// The clue "Passed `next` after `since`".
pub fn Shift.passed_after(self, next: Str, since: Str) -> SavedClue {
  :order(landmark_named(@cara, since).id, landmark_named(@cara, next).id, true)
}

// The first request's briefing, as it would be on Pat's screen now.
pub fn Shift.briefing(self) -> Seen<Edition> { Seen.of(@pat.send(Server.requests.one(1)).edition) }

// Opens the first request, between Exit 2 and North Services, and has Pat take it and read it.
pub fn Shift.send_pat(self) {
  number = @open()
  @add_clue(:passed, "Exit 2 Birch")
  @add_clue(:ahead, "North Services")
  @pat.send(Server.patrol.take_request(number))
  @pat.send(Server.patrol.confirm_read(number, @briefing()))
}

// What the server makes of the first request's clues, for each side that's shown.
pub fn Shift.finding(self) -> Text {
  shown = @detail().summary.briefing
  shown.sides()
    .map(side => {
      stretch = shown.stretch(side) else return "conflict"
      "{stretch.low} to {stretch.high} from {shown.entrance(side)?.name else "nowhere"}"
    })
    .join(" or ")
}

// ## Clues about the A1, for tests that need no server

pub fn passed(id: Str, within: Distance? = none) -> Fact {
  briefing.look_up(a1, :landmark(id, :passed, within))
}

pub fn ahead(id: Str, within: Distance? = none) -> Fact {
  briefing.look_up(a1, :landmark(id, :ahead, within))
}

pub fn joined_at(id: Str, within: Distance? = none) -> Fact {
  briefing.look_up(a1, :landmark(id, :joined, within))
}

pub fn in_order(since_id: Str, next_id: Str, has_passed: Bool) -> Fact {
  briefing.look_up(a1, :order(since_id, next_id, has_passed))
}
