// The highways that the tests use, and the steps that they share. Those on the page are in
// page_steps.tests.
import calls { Edit, Seen }
import server/scenarios { TestClient }
import ../share/clues { Relation, SavedClue }
import ../share/road { Direction, Highway, Km, Landmark, Route, Sides, Stretch }
import ./account { signed_in }
import ./desk { Details }
import ./highways
import ./interview
import ./landmarks
import ./patrol
import ./people { invited }
import ./request { Breakdown, Caller }
import ./requests { Detail, Edition }
import ./roadworks { Hours }
import ./sample

// The landmarks are out of order on purpose. Exit 3 can only be joined toward Ash, and the two
// sides have their service areas in different places.
pub const a1 = Highway {
  route: Route {
    name: "A1",
    low_end: "Ash",
    high_end: "Elm",
    extent: Stretch { low: 0, high: 50 },
  },
  landmarks: [
    Landmark { id: "exit-2", name: "Exit 2 Birch", km: 18, entrance: :both },
    Landmark { id: "exit-1", name: "Exit 1 Alder", km: 4, entrance: :both },
    Landmark { id: "exit-4", name: "Exit 4 Dale", km: 48, entrance: :both },
    Landmark { id: "exit-3", name: "Exit 3 Cedar", km: 30, entrance: :down },
    Landmark { id: "bridge", kind: :bridge, name: "Iron Bridge", km: 24.5, looks: "Red arch" },
    Landmark { id: "north", kind: :service_area, name: "North Services", km: 36, sides: :up },
    Landmark { id: "south", kind: :service_area, name: "South Services", km: 12, sides: :down },
  ],
}

// Lists the A1 on the server, and returns its id.
pub fn add_a1(supervisor: TestClient) -> Text {
  id = supervisor.send(Server.highways.add(a1.route))
  for landmark in a1.landmarks { supervisor.send(Server.landmarks.add(id, landmark)) }
  id
}

// A landmark of the first highway as the server has it, with the id that it was given.
pub fn landmark_named(client: TestClient, name: Str) -> Landmark {
  listed = copy client.send(Server.highways.list())[0].landmarks
  listed.first_where(it => it.name == name) else panic("{name} isn't listed")
}

pub const maya = Details {
  caller: Caller { name: "Maya Lind", phone: "555 0134", plate: "KX 4471" },
  breakdown: Breakdown { vehicle: "Blue hatchback", trouble: :flat_tire },
}

// A server that has one highway, with a call taker whose name is cara, and a patrol driver, pat.
pub data Shift { supervisor: TestClient, cara: TestClient, pat: TestClient, highway_id: Text }

// The R7 is the sample highway, which goes up toward Highmoor.
pub type Road = a1 | r7

pub fn start_shift(highway: Road = :a1) -> Shift {
  supervisor = signed_in("admin")
  highway_id = if highway is :a1 {
    add_a1(supervisor)
  } else {
    supervisor.send(Server.sample.load())
  }

  Shift {
    supervisor,
    cara: invited("cara", :call_taker).0,
    pat: invited("pat", :patrol).0,
    highway_id,
  }
}

pub const exit_3 = "Exit 3 Reedham"
pub const exit_5 = "Exit 5 Thornbury"
pub const fenby = "Exit 3a Fenby"

// These list one name for each side of the R7.
pub const fenby_rows = "30.0,exit,{fenby},Highmoor\n30.6,exit,{fenby},Saltmouth"

// A shift on the R7 with one request, whose caller may have given a post or where they joined. The
// rows in `pasted` are listed first.
pub fn call_on_r7(
  direction: Direction?,
  post: Km? = none,
  joined_at: Str? = none,
  pasted: Str? = none,
) -> Shift {
  shift = start_shift(:r7)
  if pasted is some(rows) { shift.paste(rows) }
  _ = shift.open(direction)
  if post is some(km) { shift.give(:post(km)) }
  if joined_at is some(name) { shift.add_clue(:joined, name) }
  shift
}

// A pair's landmarks toward Highmoor and toward Saltmouth.
pub fn Shift.pair(self, name: Str) -> (Landmark, Landmark) {
  named = @cara.send(Server.highways.one(@highway_id)).landmarks.filter(it => it.name == name)
  [up, down] = named.sorted_by(it => it.sides is :down) else panic("{name} isn't a pair")
  (up, down)
}

// ## The supervisor's steps

pub fn Shift.paste(self, rows: Str) {
  _ = @supervisor.send(Server.landmarks.paste(@highway_id, rows))
}

pub fn Shift.correct(self, name: Str, corrected: fn(Landmark) -> Landmark) {
  listed = landmark_named(@cara, name)
  change = Edit.of(listed, corrected(listed))
  _ = @supervisor.send(Server.landmarks.change(@highway_id, listed.id, change))
}

// The landmark stays, and has no entrance for good. That isn't a closure.
pub fn Shift.take_away_entrance(self, name: Str) {
  @correct(name, it => Landmark { ..it, entrance: none })
}

pub fn Shift.close_entrance(self, name: Str, sides: Sides, hours: Hours = 6) {
  id = landmark_named(@cara, name).id
  @supervisor.send(Server.roadworks.close(@highway_id, id, sides, hours))
}

pub fn Shift.reopens_at(self, name: Str, side: Direction) -> Moment? {
  id = landmark_named(@cara, name).id
  @cara.send(Server.highways.one(@highway_id)).closures.until(id, side)
}

pub fn Shift.reopen_as(self, client: TestClient, name: Str, side: Direction) {
  seen = Seen.of(@reopens_at(name, side) else panic("it isn't closed"))
  client.send(Server.roadworks.reopen(@highway_id, landmark_named(client, name).id, side, seen))
}

// ## The call taker's steps, which are for the first request unless they're given a number

// Returns the request's number.
pub fn Shift.open(self, direction: Direction? = some(:up), details: Details = maya) -> Int {
  @cara.send(Server.desk.open(@highway_id, details, direction))
}

pub fn Shift.detail(self, number: Int = 1) -> Detail { @cara.send(Server.requests.one(number)) }

pub fn Shift.clue(self, relation: Relation, name: Str) -> SavedClue {
  :landmark(landmark_named(@cara, name).id, relation, none)
}

// The clue "Passed `next` after `since`".
pub fn Shift.passed_after(self, next: Str, since: Str) -> SavedClue {
  :order(landmark_named(@cara, since).id, landmark_named(@cara, next).id, true)
}

pub fn Shift.give(self, clue: SavedClue) { @cara.send(Server.interview.add_clue(1, clue)) }

pub fn Shift.add_clue(self, relation: Relation, name: Str) { @give(@clue(relation, name)) }

pub fn Shift.withdraw(self, clue: SavedClue) { @cara.send(Server.interview.withdraw_clue(1, clue)) }

pub fn Shift.add_and_withdraw(self, clue: SavedClue) {
  @give(clue)
  @withdraw(clue)
}

pub fn Shift.correct_details(self, corrected: fn(edit Details)) {
  detail = @detail()
  caller = detail.caller else panic("the desk can see every caller")
  earlier = Details { caller, breakdown: detail.summary.breakdown }
  var details = copy earlier
  corrected(edit details)
  _ = @cara.send(Server.desk.correct(1, Edit.of(earlier, details)))
}

// What the server makes of the clues, for each side that's shown.
pub fn Shift.finding(self) -> Text {
  shown = @detail().summary.briefing
  shown.sides()
    .map(side => {
      stretch = shown.stretch(side) else return "conflict"
      "{stretch.low} to {stretch.high} from {shown.entrance(side)?.name else "nowhere"}"
    })
    .join(" or ")
}

// The newest line of the log, with its author.
pub fn Shift.last_line(self) -> Text {
  line = copy @detail().log[0]
  "{line.author} {line.text}"
}

// ## A patrol's steps

// What would be on the patrol's screen now, to mark as read or to report on.
pub fn edition_for(van: TestClient, number: Int = 1) -> Seen<Edition> {
  Seen.of(van.send(Server.requests.one(number)).edition)
}

pub fn take_and_read(van: TestClient, number: Int = 1) {
  van.send(Server.patrol.take_request(number))
  van.send(Server.patrol.confirm_read(number, edition_for(van, number)))
}

pub fn report_failure(van: TestClient, number: Int = 1, sides: Sides? = none) {
  van.send(Server.patrol.report_not_found(number, edition_for(van, number), sides, ""))
}

pub fn search_in_vain(van: TestClient, number: Int = 1, sides: Sides? = none) {
  take_and_read(van, number)
  report_failure(van, number, sides)
}

// Opens a request on the A1, between Exit 2 and North Services, and has Pat take it and read it.
pub fn Shift.send_pat(self) {
  _ = @open()
  @add_clue(:passed, "Exit 2 Birch")
  @add_clue(:ahead, "North Services")
  take_and_read(@pat)
}
