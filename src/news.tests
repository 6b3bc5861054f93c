// What a patrol has to read before it can report a failed search.
import calls { Edit, Seen }
import tasks
import test_tabs { css }
import server/scenarios { becomes_true, kill, start, wait }
import ../share/road { Landmark, Route, Sides }
import ./desk { Details }
import ./fixtures {
  Shift, call_on_r7, edition_for, exit_3, exit_5, landmark_named, maya, report_failure, start_shift,
  take_and_read,
}
import ./highways
import ./interview
import ./landmarks
import ./main { play }
import ./page_steps { news_on }
import ./patrol
import ./people { invited }
import ./request { Caller }
import ./requests

with scenarios

const changed_since = "Something has changed. Read the latest news first."
const changed_back = "Something was changed and changed back."
const from_exit_3 = "Search km 23.0 to 40.3, entering at Exit 3 Reedham (km 23.0)."

type News = new_clue | remark | withdrawal | turned_round | landmark_moved | entrance_taken_away

fn bring(shift: Shift, news: News) {
  match news {
    :new_clue => shift.add_clue(:passed, "Exit 1 Alder")  // This leaves the stretch as it was.
    :remark => shift.give(:remark("Behind a hedge"))
    :withdrawal => shift.withdraw(shift.clue(:ahead, "North Services"))
    :turned_round => shift.cara.send(Server.interview.set_direction(1, :down))
    :landmark_moved => shift.correct("North Services", it => Landmark { ..it, km: 38 })
    :entrance_taken_away => shift.take_away_entrance("Exit 2 Birch")
  }
}

// Pat holds a request on the R7, between Exit 3 and Windmill Services, and has read it.
fn pat_on_r7() -> Shift {
  shift = start_shift(:r7)
  _ = shift.open(details: Details { ..maya, caller: Caller { ..maya.caller, plate: "AB 123" } })
  shift.add_clue(:passed, "Exit 3 Reedham")
  shift.add_clue(:ahead, "Windmill Services")
  take_and_read(shift.pat)
  shift
}

// Pat's failed search is refused, and is saved once Pat has read this notice.
fn expect_notice(shift: Shift, lines: List<Text>) {
  expect report_failure(shift.pat) fails e and e.message == changed_since
  tab = shift.pat.open_tab("/requests/1")
  expect news_on(tab) == lines and tab.is_disabled("Couldn't find them")
  tab.click("I've read this")
  wait(1s)
  tab.click("Couldn't find them")
  tab.click("Send report")
  expect shift.detail().log[0].text == "searched km 23.0 to 40.3 and found nobody"
}

// ## A failed search waits for the reading

test "taking a request doesn't count as reading it, and nor does an earlier hold" {
  play(() => {
    shift = start_shift()
    shift.send_pat()
    shift.pat.send(Server.patrol.hand_back(1, ""))
    shift.pat.send(Server.patrol.take_request(1))
    expect report_failure(shift.pat) fails e and e.message == changed_since
  })
}

test "after any news, a failed search is refused until the patrol has read it" {
  play(() => {
    shift = start_shift()
    shift.send_pat()
    stale = edition_for(shift.pat)
    bring(
      shift,
      each(:new_clue, :remark, :withdrawal, :turned_round, :landmark_moved, :entrance_taken_away),
    )
    fresh = edition_for(shift.pat)
    expect shift.detail().summary.has_unread
    for refused in [
      Server.patrol.report_not_found(1, stale, none, ""),
      Server.patrol.report_not_found(1, fresh, none, ""),
      Server.patrol.confirm_read(1, stale),
    ] {
      expect shift.pat.send(refused) fails e and e.message == changed_since
    }

    shift.pat.send(Server.patrol.confirm_read(1, fresh))
    expect shift.pat.send(Server.patrol.report_not_found(1, stale, none, "")) fails e
      and e.message == changed_since
    shift.pat.send(Server.patrol.report_not_found(1, fresh, none, ""))
  })
}

test "a change that doesn't bear on the search needs no reading, and nor does finding the driver" {
  play(() => {
    shift = start_shift()
    shift.send_pat()
    shift.correct("Exit 4 Dale", it => Landmark { ..it, km: 47 })
    expect not shift.detail().summary.has_unread
    bring(shift, :remark)
    shift.pat.send(Server.patrol.finish(1, :fixed, ""))
  })
}

test "if a clue and a failed search race, the search is saved only if it came first" {
  play(() => {
    simulate(only: [], () => {
      shift = start_shift()
      shift.send_pat()
      sends = [
        (shift.cara, Server.interview.add_clue(1, :post(20))),
        (shift.pat, Server.patrol.report_not_found(1, edition_for(shift.pat), none, "")),
      ]
      replies = tasks.map_index(2, i => sends[i].0.post_call(sends[i].1))
      expect shift.detail().log[0].text == "added a clue: Can see kilometer post 20.0"
      expect shift.detail().searched.size == if replies[1].status() == 200 { 1 } else { 0 }
    })
  })
}

test "a clue that comes while the report is being typed stops it" with test_tabs {
  play(() => {
    shift = start_shift()
    shift.send_pat()
    tab = shift.pat.open_tab("/requests/1")
    tab.click("Couldn't find them")
    shift.add_clue(:passed, "Iron Bridge")
    wait(2s)
    tab.click("Send report")
    expect tab.has_text(css("dialog"), changed_since)
    tab.click("Go back")
    tab.click("I've read this")
    wait(1s)
    tab.click("Couldn't find them")
    tab.click("Send report")

    office = shift.cara.open_tab("/")
    expect office.is_visible("Not found: call back")
    office.click("Blue hatchback · Flat tire")
    expect office.attribute(css(".searched"), "style") == "left: 49%; right: 28%;"
  })
}

// ## A reading covers only what was on the screen

test "a press on I've read this doesn't cover a clue that wasn't on the screen" with test_tabs {
  play(() => {
    shift = start_shift()
    shift.send_pat()
    bring(shift, :remark)
    tab = shift.pat.open_tab("/requests/1")
    tab.set_network(:late_request(2s))
    tab.click("I've read this")
    bring(shift, :new_clue)
    tab.set_network(:ok)
    wait(10s)
    expect news_on(tab) == ["New: “Behind a hedge”", "New: Passed Exit 1 Alder"]
    expect tab.is_disabled("Couldn't find them") and shift.detail().summary.has_unread
  })
}

test "a press on I've read this doesn't cover a plate that wasn't on the screen" with test_tabs {
  play(() => {
    shift = pat_on_r7()
    shift.correct_details(it => { it.caller.plate = "XY 987" })
    tab = shift.pat.open_tab("/requests/1")
    tab.set_network(:late_request(2s))
    tab.click("I've read this")
    shift.correct_details(it => { it.caller.plate = "XY 978" })
    tab.set_network(:ok)
    wait(10s)
    expect tab.is_visible("Check which vehicle to look for")
    expect news_on(tab) == ["The plate has been corrected. It's now XY 978."]
    expect tab.is_disabled("Couldn't find them")
  })
}

test "a press that comes late doesn't cover a change that was undone meanwhile" {
  play(() => {
    shift = pat_on_r7()
    bring(shift, :remark)
    stale = edition_for(shift.pat)
    shift.add_and_withdraw(:post(33))
    expect shift.pat.send(Server.patrol.confirm_read(1, stale)) fails e
      and e.message == changed_since
    shift.pat.send(Server.patrol.confirm_read(1, edition_for(shift.pat)))
    expect shift.pat.send(Server.patrol.report_not_found(1, stale, none, "")) fails e
      and e.message == changed_since
  })
}

test "a press from an earlier hold doesn't count as reading" {
  play(() => {
    shift = pat_on_r7()
    stale = edition_for(shift.pat)
    shift.pat.send(Server.patrol.hand_back(1, ""))
    wait(1s)
    shift.pat.send(Server.patrol.take_request(1))
    expect shift.pat.send(Server.patrol.confirm_read(1, stale)) fails e
      and e.message == changed_since
  })
}

// ## What the notice says

test "a patrol is told just what has changed since it last read the clues" with test_tabs {
  play(() => {
    shift = start_shift()
    shift.send_pat()
    (news, expected) = each(
      (News.new_clue, "New: Passed Exit 1 Alder"),
      (News.remark, "New: “Behind a hedge”"),
      (
        News.withdrawal,
        "Withdrawn: North Services is still ahead|Search km 18.0 to 50.0, entering at Exit 2 Birch (km 18.0).",
      ),
      (
        News.turned_round,
        "The driver is on the other side, heading toward Ash.|The clues conflict, so there's no stretch to search.",
      ),
      (
        News.landmark_moved,
        "Corrected: North Services is still ahead (km 38.0)|Search km 18.0 to 38.0, entering at Exit 2 Birch (km 18.0).",
      ),
      (
        News.entrance_taken_away,
        "Corrected: Passed Exit 2 Birch (km 18.0)|Search km 18.0 to 36.0, entering at Exit 1 Alder (km 4.0).",
      ),
    )
    tab = shift.pat.open_tab("/requests/1")
    bring(shift, news)
    expect becomes_true(5s, () => tab.is_visible("The clues have changed"))
    expect news_on(tab).join("|") == expected
    expect tab.title() == "New clues: Request 1"
  })
}

test "a patrol is told that its entrance has moved, even if a clue came too" with test_tabs {
  play(() => {
    shift = start_shift()
    _ = shift.open()
    shift.add_clue(:passed, "Iron Bridge")
    take_and_read(shift.pat)
    shift.correct("Exit 2 Birch", it => Landmark { ..it, km: 8 })
    bring(shift, :remark)
    expect news_on(shift.pat.open_tab("/requests/1"))
      == ["New: “Behind a hedge”", "Search km 24.5 to 50.0, entering at Exit 2 Birch (km 8.0)."]
  })
}

test "a clue about order has to be read, and so does a correction to either of its landmarks"
    with test_tabs {
  play(() => {
    shift = start_shift()
    shift.send_pat()
    shift.give(shift.passed_after("Exit 2 Birch", "Exit 1 Alder"))
    tab = shift.pat.open_tab("/requests/1")
    expect news_on(tab) == ["New: Passed Exit 2 Birch after Exit 1 Alder"]
    tab.click("I've read this")
    shift.correct("Exit 1 Alder", it => Landmark { ..it, km: 5 })
    wait(3s)
    expect news_on(tab) == ["Corrected: Passed Exit 2 Birch after Exit 1 Alder (km 18.0, km 5.0)"]
  })
}

test "a patrol is told that the desk is no longer sure, even if its stretch is the same"
    with test_tabs {
  play(() => {
    shift = call_on_r7(:up, post: 33)
    shift.add_clue(:passed, "Exit 3 Reedham")
    take_and_read(shift.pat)
    shift.cara.send(Server.interview.set_direction(1, none))
    expect news_on(shift.pat.open_tab("/requests/1")) == [
      "The desk is no longer sure which way the driver was heading.",
      "Worked out from the clues: toward Highmoor. Search km 32.5 to 33.5, entering at Exit 3 Reedham (km 23.0).",
    ]
  })
}

fn expect_unread(shift: Shift) {
  for sides in Sides.all {
    expect report_failure(shift.pat, sides: sides) fails e and e.message == changed_since
  }
}

test "either entrance and the desk's choice are news, and a closing keeps both stretches"
    with test_tabs {
  play(() => {
    shift = call_on_r7(none, post: 33)
    take_and_read(shift.pat)
    route = shift.detail().summary.route
    for renamed in [Route { ..route, low_end: "Oak" }, Route { ..route, high_end: "Yew" }] {
      expect shift.supervisor.send(
        Server.highways.change(shift.highway_id, Edit.of(route, renamed))
      ) fails e and e.message.contains("may be heading toward")
    }

    shift.take_away_entrance("Exit 4 Oxley")
    van = shift.pat.open_tab("/requests/1")
    both: List<Text> = [
      "If toward Highmoor: search km 32.5 to 33.5, entering at Exit 3 Reedham (km 23.0).",
      "If toward Saltmouth: search km 33.5 to 32.5, entering at Exit 5 Thornbury (km 46.8).",
    ]
    expect news_on(van) == both
    expect_unread(shift)
    van.click("I've read this")

    shift.cara.send(Server.interview.set_direction(1, :up))
    wait(3s)
    expect news_on(van) == [
      "The desk now says that the driver was heading toward Highmoor.",
      "Search km 32.5 to 33.5, entering at Exit 3 Reedham (km 23.0).",
    ]
    shift.cara.send(Server.interview.set_direction(1, none))
    wait(3s)
    expect news_on(van) == ["Something was changed and changed back."] + both
    expect_unread(shift)

    shift.pat.send(Server.patrol.finish(1, :fixed, ""))
    shift.take_away_entrance("Exit 3 Reedham")
    expect shift.cara.open_tab("/requests/1").texts(css(".figure, .entrance strong"))
      == ["km 32.5 to 33.5", "Exit 3 Reedham", "km 33.5 to 32.5", "Exit 5 Thornbury"]
  })
}

// ## News from the highway

test "an entrance that's listed and removed is news, for just the patrols that it would serve" {
  play(() => {
    shift = start_shift()
    (served, other) = (shift.open(:up), shift.open(:down))
    for (number, van) in [(served, shift.pat), (other, invited("quin", :patrol).0)] {
      take_and_read(van, number)
    }

    gate = Landmark { name: "Gate", km: 0, entrance: :up }
    shift.supervisor.send(Server.landmarks.add(shift.highway_id, gate))
    listed = Seen.of(landmark_named(shift.cara, "Gate"))
    shift.supervisor.send(Server.landmarks.remove(shift.highway_id, listed))
    expect shift.cara.send(Server.requests.board()).map(it => it.has_unread) == [true, false]
    expect shift.detail(other).log[0].text == "read the latest clues"
  })
}

test "listing the other side's half later widens a clue, which is news for the patrol"
    with test_tabs {
  play(() => {
    shift = start_shift(:r7)
    _ = shift.open(none)
    shift.add_clue(:passed, "Pinewood Rest Area")
    take_and_read(shift.pat)
    shift.paste("58,service area,PINEWOOD rest area,Highmoor")
    expect shift.pat.open_tab("/requests/1").texts(css(".news li")) == [
      "Corrected: Passed Pinewood Rest Area (km 58.0 or 57.7)",
      "If toward Highmoor: search km 58.0 to 96.0, entering at {exit_5} (km 46.8).",
      "If toward Saltmouth: search km 57.7 to 0.0, entering at Exit 6 Quarry Road (km 63.2).",
    ]
  })
}

test "a closure is news only if it moves the patrol's entrance, and still is once it's reopened" {
  play(() => {
    shift = call_on_r7(:up, post: 50)
    shift.add_clue(:joined, exit_3)
    take_and_read(shift.pat)
    shift.close_entrance(exit_3, :both)
    shift.close_entrance(exit_5, :down)
    expect not shift.detail().summary.has_unread
    expect shift.finding() == "49.5 to 50.5 from {exit_5}"

    shift.close_entrance(exit_5, :up)
    expect shift.finding() == "49.5 to 50.5 from Exit 2 Airport"
    expect shift.last_line()
      == "Supervisor closed the entrance at {exit_5}, so the patrol has to read again"
    shift.reopen_as(shift.supervisor, exit_5, :up)
    expect shift.last_line()
      == "Supervisor reopened the entrance at {exit_5}, so the patrol has to read again"
    expect report_failure(shift.pat) fails e and e.message == changed_since
  })
}

test "a reopening on time is news for the patrol, even if the server was down then" {
  play(() => {
    shift = call_on_r7(:up, post: 50)
    shift.close_entrance(exit_5, :up, hours: 1)
    take_and_read(shift.pat)
    stale = edition_for(shift.pat)
    is_down = each(false, true)
    if is_down { kill() }
    wait(2h)
    if is_down { start([]) }
    wait(1s)
    expect shift.finding() == "49.5 to 50.5 from {exit_5}" and shift.detail().summary.has_unread
    expect shift.last_line()
      == "The app reopened an entrance when its time was up, so the patrol has to read again"
    expect shift.pat.send(Server.patrol.report_not_found(1, stale, none, "")) fails e
      and e.message == changed_since
  })
}

// ## News that's undone

test "a post that's added and withdrawn has to be read, even after a restart" with test_tabs {
  play(() => {
    shift = pat_on_r7()
    shift.add_and_withdraw(:post(33))
    if each(false, true) {
      kill()
      start([])
    }

    expect_notice(shift, [changed_back, from_exit_3])
  })
}

test "a landmark that's moved and moved back has to be read, if it bore on the search"
    with test_tabs {
  play(() => {
    shift = pat_on_r7()
    shift.correct("Deer Crossing", it => Landmark { ..it, km: 90 })
    expect not shift.detail().summary.has_unread
    shift.correct("Windmill Services", it => Landmark { ..it, km: 30 })
    shift.correct("Windmill Services", it => Landmark { ..it, km: 40.3 })
    expect_notice(shift, [changed_back, from_exit_3])
  })
}

test "a patrol is told that its stretch has moved and moved back, even if a clue came too"
    with test_tabs {
  play(() => {
    shift = pat_on_r7()
    shift.add_and_withdraw(:post(33))
    bring(shift, :remark)
    expect_notice(shift, ["New: “Behind a hedge”", changed_back, from_exit_3])
  })
}

test "every way of undoing news leaves it to be read, and the log says who made it" with test_tabs {
  play(() => {
    shift = pat_on_r7()
    match each("remark", "direction", "looks", "entrance") {
      "remark" => {
        bring(shift, :remark)
        shift.withdraw(:remark("Behind a hedge"))
      }
      "direction" => {
        bring(shift, :turned_round)
        shift.cara.send(Server.interview.set_direction(1, :up))
      }
      "looks" => {
        looks = landmark_named(shift.cara, "Windmill Services").looks
        shift.correct("Windmill Services", it => Landmark { ..it, looks: "No sails" })
        shift.correct("Windmill Services", it => Landmark { ..it, looks })
      }
      else => {
        shift.take_away_entrance("Exit 3 Reedham")
        shift.correct("Exit 3 Reedham", it => Landmark { ..it, entrance: :both })
        expect shift.last_line()
          == "Supervisor corrected the highway, so the patrol has to read again"
      }
    }

    expect_notice(shift, [changed_back, from_exit_3])
  })
}

// ## Corrected details

test "a corrected vehicle has to be read before a failed search, and the log names both"
    with test_tabs {
  play(() => {
    shift = pat_on_r7()
    shift.correct_details(it => { it.breakdown.vehicle = "Red van" })
    expect_notice(shift, ["The vehicle has been corrected. It's now Red van."])
    expect shift.detail().log[2].text == "corrected the vehicle from “Blue hatchback” to “Red van”"
  })
}

test "a corrected plate has to be read, and no patrol is sent either one afterward" with test_tabs {
  play(() => {
    shift = pat_on_r7()
    shift.correct_details(it => { it.caller.plate = "XY 987" })
    expect_notice(shift, ["The plate has been corrected. It's now XY 987."])
    expect shift.detail().log[2].text == "corrected the plate"
    for i, van in [shift.pat, invited("quin", :patrol).0] {
      // This leaves out what Pat was sent as the holder.
      tab = van.open_tab("/", browser: "later-{i}")
      tab.visit("/requests/1")
      expect tab.received_text().contains("corrected the plate")
      expect not tab.received_text().contains("AB 123")
        and not tab.received_text().contains("XY 987")
    }
  })
}

test "correcting any other detail isn't news" {
  play(() => {
    shift = pat_on_r7()
    seen = edition_for(shift.pat)
    shift.correct_details(it => { it.caller.phone = "555 0199" })
    shift.correct_details(it => {
      it.caller.name = "Maja Lind"
      it.breakdown.trouble = :collision
      it.breakdown.is_urgent = true
    })

    expect not shift.detail().summary.has_unread
    expect shift.detail().log[..2].map(it => it.text) == [
      "corrected the member's name, what's wrong and whether they're in danger",
      "corrected the phone",
    ]
    shift.pat.send(Server.patrol.report_not_found(1, seen, none, ""))
  })
}

test "a vehicle or a plate that's changed and changed back has to be read" with test_tabs {
  play(() => {
    shift = pat_on_r7()
    line = if each(true, false) {
      for vehicle in ["Red van", "Red bus", "Blue hatchback"] {
        shift.correct_details(it => { it.breakdown.vehicle = vehicle })
      }

      "The vehicle is Blue hatchback again."
    } else {
      for plate in ["XY 987", "", "AB 123"] {
        shift.correct_details(it => { it.caller.plate = plate })
      }

      "The plate is AB 123 again."
    }

    expect_notice(shift, [line, changed_back, from_exit_3])
  })
}

test "corrections come with the other news, and each is measured from the last reading"
    with test_tabs {
  play(() => {
    shift = pat_on_r7()
    shift.correct_details(it => { it.breakdown.vehicle = "Red van" })
    shift.pat.send(Server.patrol.confirm_read(1, edition_for(shift.pat)))
    shift.correct_details(it => { it.caller.plate = "" })
    bring(shift, :remark)
    shift.correct_details(it => { it.breakdown.vehicle = "Blue hatchback" })
    expect_notice(shift, [
      "The vehicle has been corrected. It's now Blue hatchback.",
      "The plate has been corrected. It's now unknown.",
      "New: “Behind a hedge”",
    ])
  })
}
