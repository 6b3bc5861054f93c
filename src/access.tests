import calls { Edit, Seen }
import server/access_test { Customer }
import server/scenarios { TestClient, anonymous }
import server/two_worlds
import ../share/clues
import ../share/questions { Asked }
import ../share/road { Route, Waypoint }
import ./account { joined, signed_in }
import ./desk { Details }
import ./fixtures { Shift, a1, maya, start_shift }
import ./main { play }
import ./people { invited }
import ./request { Breakdown, Caller, Plate, Trouble }
import ./patrol
import ./highways
import ./interview
import ./landmarks
import ./requests
import ./roadworks

// The desk works on shared data, so this tests the roles. It finds each export by itself, and fails
// if a role can use one that isn't listed for it below.
test "each role is refused what isn't theirs to do" with scenarios {
  set_time_limit(5m)
  access_test.run(play, set_up_users, [:shared("/*")])
}

// This plays a scene twice, changing only a secret, and fails if any route then sends an outsider
// something different.
test "only a supervisor can tell what someone's email address is" with scenarios {
  set_time_limit(5m)
  two_worlds.run(play, worlds => {
    (admin, (bo, _)) = (signed_in("admin"), invited("bo", :call_taker))
    _ = worlds.secretly_either(
      owner: admin,
      outsiders: [bo, anonymous()],
      () => admin.post_call(Server.people.invite("Ann", "ann@example.com", :patrol)),
      () => admin.post_call(Server.people.invite("Ann", "amy@example.com", :patrol)),
    )

    try_edits([bo, anonymous()], "a1")
  })
}

test "a patrol that doesn't hold a request can't tell who is calling" with scenarios {
  set_time_limit(5m)
  two_worlds.run(play, worlds => {
    (shift, mal) = (start_shift(), joined("mal"))
    other = Details {
      ..maya,
      caller: Caller { name: "Omar Reyes", phone: "555 0987", plate: "TT 90" },
    }

    _ = worlds.secretly_either(
      owner: shift.cara,
      outsiders: [shift.pat, mal, anonymous()],
      () => open_and_correct(shift, maya, other),
      () => open_and_correct(shift, other, maya),
    )

    invited("quin", :patrol).0.send(Server.patrol.take_request(1))
    try_edits([shift.pat, mal, anonymous()], shift.highway_id)
  })
}

test "another patrol can't tell what a plate was corrected to, or whether it was changed back"
    with scenarios {
  set_time_limit(5m)
  two_worlds.run(play, worlds => {
    shift = start_shift()
    number = shift.open()
    invited("quin", :patrol).0.send(Server.patrol.take_request(number))
    mistyped = shift.cara.send(Server.desk.correct(number, Edit.of(maya, with_plate("AB 123"))))
    _ = worlds.secretly_either(
      owner: shift.cara,
      outsiders: [shift.pat, anonymous()],
      () => shift.cara.post_call(Server.desk.correct(number, Edit.of(mistyped, maya))),
      () => shift.cara.post_call(
        Server.desk.correct(number, Edit.of(mistyped, with_plate("XY 987")))
      ),
    )

    try_edits([shift.pat, anonymous()], shift.highway_id)
  })
}

fn with_plate(plate: Plate) -> Details {
  Details { ..maya, caller: Caller { ..maya.caller, plate } }
}

// These are the two mutations that are given a member's details, and so could copy them elsewhere.
fn open_and_correct(shift: Shift, first: Details, corrected: Details) -> scenarios.Reply {
  number = shift.open(details: first)
  shift.cara.post_call(Server.desk.correct(number, Edit.of(first, corrected)))
}

// two_worlds can't make up these calls by itself.
fn try_edits(outsiders: [TestClient], highway_id: Str) {
  asked = Seen.of(Asked { landmark: Waypoint { listed: a1.landmarks[0] } })
  for outsider in outsiders {
    expect outsider.send(Server.desk.correct(1, Edit.of(maya, maya))) fails _
    expect outsider.send(Server.highways.change(highway_id, Edit.of(a1.route, a1.route))) fails _
    expect outsider.send(Server.interview.answer(1, asked, :passed)) fails _
    expect outsider.send(Server.landmarks.paste(highway_id, "3,bridge,Mill")) fails _
    expect outsider.send(Server.roadworks.close(highway_id, "exit-2", :both, 6)) fails _
  }
}

// Each list names what a role may use, so that a route that's added later is refused too.
const for_everyone = "/_calls/account/* /_calls/reset/* /_calls/session /_calls/sign_out"
const for_looking = "{for_everyone} /_calls/highways/list /_calls/highways/one /_calls/requests/* /_calls/history/list"

const for_taking_calls =
  "/_calls/desk/open /_calls/desk/correct /_calls/desk/cancel /_calls/interview/*"

// This is called for each of two sets of users, on one server.
fn set_up_users(name: Str) -> Customer {
  (newcomer, signed_out, supervisor) = (joined(name), joined("old-{name}"), signed_in("admin"))
  expect signed_out.post("/_calls/sign_out", "").status() == 204
  (call_taker, patrol) = (invited("desk-{name}", :call_taker).0, invited("van-{name}", :patrol).0)
  pass_through_a_request(name, supervisor, patrol)
  Customer {
    people: [copy supervisor, copy call_taker, copy patrol, copy newcomer],
    refused: [
      (signed_out, "/_calls/account/me"),
      (newcomer, "/_calls/* except {for_everyone}"),
      (patrol, "/_calls/* except {for_looking} /_calls/patrol/*"),
      (supervisor, "/_calls/patrol/*"),
      (call_taker, "/_calls/* except {for_looking} {for_taking_calls}"),
    ],
  }
}

// The test copies these calls, which it couldn't make up.
fn pass_through_a_request(name: Str, supervisor: TestClient, patrol: TestClient) {
  highway_id = supervisor.send(Server.highways.add(Route { ..a1.route, name: "A1 {name}" }))
  supervisor.send(Server.landmarks.add(highway_id, a1.landmarks[0]))
  _ = supervisor.send(
    Server.landmarks.paste(highway_id, "3,bridge,Mill\n30,bridge,Ford\n40,bridge,Weir")
  )
  number = supervisor.send(Server.desk.open(highway_id, maya, :up))
  listed = supervisor.send(Server.highways.one(highway_id)).landmarks
  supervisor.send(Server.roadworks.close(highway_id, listed[1].id, :both, 6))
  closures = supervisor.send(Server.highways.one(highway_id)).closures
  until = closures.until(listed[1].id, :up) else panic("it has just been closed")
  supervisor.send(Server.roadworks.reopen(highway_id, listed[1].id, :up, Seen.of(until)))
  in_order = clues.SavedClue.order(listed[0].id, listed[1].id, true)
  supervisor.send(Server.interview.add_clue(number, in_order))
  supervisor.send(Server.interview.withdraw_clue(number, in_order))
  supervisor.send(Server.interview.add_clue(number, :landmark(listed[0].id, :passed, none)))
  for said in [interview.Answer.unsure, :passed, :not_passed] {
    some(:whether_passed(waypoint, _)) = supervisor.send(Server.requests.one(number)).question
      else panic("there's a landmark for each answer")
    supervisor.send(Server.interview.answer(number, Seen.of(Asked { landmark: waypoint }), said))
  }

  var details = maya
  for trouble in Trouble.all {
    corrected = Details { ..maya, breakdown: Breakdown { ..maya.breakdown, trouble } }
    details = supervisor.send(Server.desk.correct(number, Edit.of(details, corrected)))
  }

  for is_reported in [true, false] {
    patrol.send(Server.patrol.take_request(number))
    seen = Seen.of(patrol.send(Server.requests.one(number)).edition)
    patrol.send(Server.patrol.confirm_read(number, seen))
    if is_reported {
      patrol.send(Server.patrol.report_not_found(number, seen, none, ""))
    }
  }
}
