import tasks
import test_tabs { css }
import server/scenarios { becomes_true, kill, start, wait }
import ../share/road { Landmark }
import ./desk { Details }
import ./fixtures {
  Shift, edition_for, landmark_named, maya, report_failure, start_shift, take_and_read,
}
import ./interview
import ./landmarks
import ./main { play }
import ./page_steps { news_on }
import ./people { invited }
import ./request { Caller }

with scenarios

test "of four patrols that take a request at the same moment, exactly one gets it" {
  play(() => {
    simulate(only: [], () => {
      shift = start_shift()
      number = shift.open()
      vans = ["quin", "rae", "sol", "tam"].map(name => invited(name, :patrol).0)
      replies = tasks.map_index(4, i => vans[i].post_call(Server.patrol.take_request(number)))
      expect replies.count(reply => reply.status() == 200) == 1
      for i, van in vans {
        expect van.send(Server.requests.one(number)).summary.is_mine == (replies[i].status() == 200)
      }
    })
  })
}

test "a hold lasts through a restart, and nobody else can take it or end it" {
  play(() => {
    shift = start_shift()
    (number, (quin, _)) = (shift.open(), invited("quin", :patrol))
    shift.pat.send(Server.patrol.take_request(number))
    kill()
    start([])
    expect quin.send(Server.patrol.take_request(number)) fails e
      and e.message == "pat has already taken this request."
    ending = each(Server.patrol.finish(number, :fixed, ""), Server.patrol.hand_back(number, ""))
    expect quin.send(ending) fails e and e.message == "You don't hold this request."
    expect shift.cara.send(ending) fails e and e.kind is :forbidden
    shift.pat.send(ending)
  })
}

test "a request is taken once, even if the server crashes or its disk fails" {
  play(() => {
    shift = start_shift()
    taking = Server.patrol.take_request(shift.open())
    _ = simulate(() => shift.pat.post_call(taking))
    shift.pat.send(taking)
    expect shift.detail().log.count(it => it.text == "took the request") == 1
  })
}

test "a patrol holds one request at a time" {
  play(() => {
    shift = start_shift()
    (first, second) = (shift.open(), shift.open())
    shift.pat.send(Server.patrol.take_request(first))
    expect shift.pat.send(Server.patrol.take_request(second)) fails e
      and e.message == "You still hold request 1. Finish it or hand it back first."
    shift.pat.send(Server.patrol.hand_back(first, "Out of spare tires"))
    shift.pat.send(Server.patrol.take_request(second))
    expect shift.detail(first).log[0].text == "handed the request back: “Out of spare tires”"
  })
}

test "a patrol that takes two requests at the same moment gets just one" {
  play(() => {
    shift = start_shift()
    takings = [shift.open(), shift.open()].map(number => Server.patrol.take_request(number))
    replies = simulate(only: [], () => tasks.map_index(2, i => shift.pat.post_call(takings[i])))
    board = shift.pat.send(Server.requests.board())
    expect board.count(it => it.is_mine) == 1
    expect board.map(it => it.is_mine) == replies.map(reply => reply.status() == 200)
  })
}

test "a patrol sees who is calling only while it holds the request" {
  play(() => {
    shift = start_shift()
    looking = Server.requests.one(shift.open())
    expect shift.pat.send(looking).caller is none
    shift.pat.send(Server.patrol.take_request(1))
    expect shift.pat.send(looking).caller == maya.caller
    expect invited("quin", :patrol).0.send(looking).caller is none
    shift.pat.send(each(Server.patrol.finish(1, :towed, ""), Server.patrol.hand_back(1, "")))
    expect shift.pat.send(looking).caller is none
  })
}

test "a closed request takes no changes, and keeps its stretch when its landmark is removed" {
  play(() => {
    shift = start_shift()
    number = shift.open()
    shift.add_clue(:passed, "Iron Bridge")
    shift.pat.send(Server.patrol.take_request(number))
    shift.pat.send(Server.patrol.finish(number, :fixed, ""))
    expect shift.cara.send(Server.interview.add_clue(number, :post(3))) fails e
      and e.message == "This request has been closed, so it can't be changed."
    expect shift.pat.send(Server.patrol.take_request(number)) fails e and e.kind is :invalid

    bridge = landmark_named(shift.cara, "Iron Bridge")
    shift.supervisor.send(Server.landmarks.remove(shift.highway_id, Seen.of(bridge)))
    expect shift.finding() == "24.5 to 50.0 from Exit 2 Birch"
    expect shift.cara.send(Server.requests.board()).is_empty()
  })
}

test "a call taker can't cancel without knowing that a patrol has set off" {
  play(() => {
    shift = start_shift()
    number = shift.open()
    shift.pat.send(Server.patrol.take_request(number))
    expect shift.cara.send(
      Server.desk.cancel(number, Seen.of(requests.Standing.waiting), "")
    ) fails e and e.code == "changed_elsewhere"
    shift.cara.send(Server.desk.cancel(number, Seen.of(shift.detail().summary.standing), ""))
    expect shift.pat.send(Server.patrol.finish(number, :fixed, "")) fails e
      and e.message == "This request has been canceled, so it can't be changed."
  })
}

test "a supervisor can't take a request off a patrol that they don't know has it" {
  play(() => {
    shift = start_shift()
    shift.send_pat()
    stale = Seen.of(shift.detail().summary.standing)
    shift.pat.send(Server.patrol.hand_back(1, ""))
    invited("quin", :patrol).0.send(Server.patrol.take_request(1))
    expect shift.supervisor.send(Server.desk.release(1, stale)) fails e
      and e.code == "changed_elsewhere"
    expect shift.detail().summary.standing is :held("quin", _)
  })
}

test "a request is freed if a supervisor releases it, or its patrol is disabled or moved" {
  play(() => {
    shift = start_shift()
    (number, (quin, quin_id)) = (shift.open(), invited("quin", :patrol))
    quin.send(Server.patrol.take_request(number))
    freeing = each(
      Server.desk.release(number, Seen.of(shift.detail().summary.standing)),
      Server.people.set_disabled(quin_id, true),
      Server.people.set_role(quin_id, :call_taker),
    )
    expect shift.cara.send(freeing) fails e and e.kind is :forbidden
    shift.supervisor.send(freeing)
    expect shift.detail().log[0].text == "took the request off quin"
    shift.pat.send(Server.patrol.take_request(number))
  })
}

test "a patrol that's moved or disabled just as it takes a request isn't left holding it" {
  play(() => {
    shift = start_shift()
    (number, (quin, quin_id)) = (shift.open(), invited("quin", :patrol))
    moving = each(
      Server.people.set_role(quin_id, :call_taker),
      Server.people.set_role(quin_id, :newcomer),
      Server.people.set_disabled(quin_id, true),
    )
    sends = [(shift.supervisor, moving), (quin, Server.patrol.take_request(number))]
    replies = simulate(only: [], () => tasks.map_index(2, i => sends[i].0.post_call(sends[i].1)))
    expect replies[0].status() == 200
    expect shift.detail().summary.standing is :waiting
  })
}

// ## Failed searches

test "a failed search puts the request back, for a call back until there's a new clue" {
  play(() => {
    shift = start_shift()
    shift.send_pat()
    shift.pat.send(Server.patrol.report_not_found(1, edition_for(shift.pat), none, "Thick fog"))
    detail = shift.detail()
    expect detail.summary.standing is :waiting and detail.summary.needs_call_back
    expect detail.log[0].text == "searched km 18.0 to 36.0 and found nobody: “Thick fog”"
    expect shift.finding() == "18.0 to 36.0 from Exit 2 Birch"
    shift.add_clue(:passed, "Iron Bridge")
    expect not shift.detail().summary.needs_call_back

    // The other side hasn't been searched.
    expect shift.detail().searched.size == 1
    shift.cara.send(Server.interview.set_direction(1, :down))
    expect shift.detail().searched.is_empty()
  })
}

test "taking a request doesn't count as reading it, and nor does an earlier hold" {
  play(() => {
    shift = start_shift()
    shift.send_pat()
    shift.pat.send(Server.patrol.hand_back(1, ""))
    shift.pat.send(Server.patrol.take_request(1))
    expect report_failure(shift.pat) fails e and e.message == changed_since
  })
}

type News = new_clue | remark | withdrawal | turned_round | landmark_moved | entrance_taken_away

fn bring(shift: Shift, news: News) {
  match news {
    :new_clue => shift.add_clue(:passed, "Exit 1 Alder")  // This leaves the stretch as it was.
    :remark => shift.give(:remark("Behind a hedge"))
    :withdrawal => shift.withdraw(shift.clue(:ahead, "North Services"))
    :turned_round => shift.cara.send(Server.interview.set_direction(1, :down))
    :landmark_moved => shift.correct("North Services", it => Landmark { ..it, km: 38 })
    :entrance_taken_away => shift.take_away_entrance("Exit 2 Birch")
  }
}

test "after any news, a failed search is refused until the patrol has read it" {
  play(() => {
    shift = start_shift()
    shift.send_pat()
    stale = edition_for(shift.pat)
    bring(
      shift,
      each(:new_clue, :remark, :withdrawal, :turned_round, :landmark_moved, :entrance_taken_away),
    )
    fresh = edition_for(shift.pat)
    expect shift.detail().summary.has_unread
    for refused in [
      Server.patrol.report_not_found(1, stale, none, ""),
      Server.patrol.report_not_found(1, fresh, none, ""),
      Server.patrol.confirm_read(1, stale),
    ] {
      expect shift.pat.send(refused) fails e and e.message == changed_since
    }

    shift.pat.send(Server.patrol.confirm_read(1, fresh))
    expect shift.pat.send(Server.patrol.report_not_found(1, stale, none, "")) fails e
      and e.message == changed_since
    shift.pat.send(Server.patrol.report_not_found(1, fresh, none, ""))
  })
}

test "a change that's undone leaves the mark for a call back" {
  play(() => {
    shift = start_shift()
    shift.send_pat()
    report_failure(shift.pat)
    shift.add_and_withdraw(:post(20))
    expect shift.detail().summary.needs_call_back
  })
}

test "the mark for a call back stays when a landmark is reworded, or a clue is given again" {
  play(() => {
    shift = start_shift()
    shift.send_pat()
    report_failure(shift.pat)
    if each(true, false) {
      shift.correct("Exit 2 Birch", it => Landmark { ..it, looks: "Water tower" })
    } else {
      shift.withdraw(shift.clue(:passed, "Exit 2 Birch"))
      shift.add_clue(:passed, "Exit 2 Birch")
    }

    expect shift.detail().summary.needs_call_back
  })
}

test "a change that doesn't bear on the search needs no reading, and nor does finding the driver" {
  play(() => {
    shift = start_shift()
    shift.send_pat()
    shift.correct("Exit 4 Dale", it => Landmark { ..it, km: 47 })
    expect not shift.detail().summary.has_unread
    bring(shift, :remark)
    shift.pat.send(Server.patrol.finish(1, :fixed, ""))
  })
}

test "if a clue and a failed search race, the search is saved only if it came first" {
  play(() => {
    simulate(only: [], () => {
      shift = start_shift()
      shift.send_pat()
      sends = [
        (shift.cara, Server.interview.add_clue(1, :post(20))),
        (shift.pat, Server.patrol.report_not_found(1, edition_for(shift.pat), none, "")),
      ]
      replies = tasks.map_index(2, i => sends[i].0.post_call(sends[i].1))
      expect shift.detail().log[0].text == "added a clue: Can see kilometer post 20.0"
      expect shift.detail().searched.size == if replies[1].status() == 200 { 1 } else { 0 }
    })
  })
}

// ## Through the page

test "a patrol takes a request from the board, reads it and records the outcome" with test_tabs {
  play(() => {
    shift = start_shift()
    _ = shift.open()
    shift.add_clue(:passed, "Iron Bridge")
    tab = shift.pat.open_tab("/")
    tab.click("Blue hatchback · Flat tire")
    expect not tab.received_text().contains("555 0134")
    expect not tab.is_visible("Add clue") and not tab.is_visible("Cancel request")
    tab.click("Take this request")
    expect tab.is_visible("Maya Lind") and tab.is_disabled("Couldn't find them")
    expect news_on(tab)
      == ["Passed Iron Bridge", "Search km 24.5 to 50.0, entering at Exit 2 Birch (km 18.0)."]
    wait(1s)
    tab.click("I've read this")
    expect news_on(tab).is_empty() and tab.is_enabled("Couldn't find them")

    tab.click("Towed")
    tab.type("Note", "No spare")
    tab.set_network(each(:ok, :lost_reply(1)))
    tab.click("Send report")
    expect becomes_true(45s, () => tab.is_visible("You're free. Open a request to take it."))
    expect not tab.screen().contains("You no longer hold")
    expect shift.detail().summary.standing is :closed(:towed, "pat", _)
    expect shift.detail().log[0].text == "found the driver and towed them: “No spare”"
  })
}

test "of two patrols that both see a request as free, the second is told who has it"
    with test_tabs {
  play(() => {
    shift = start_shift()
    address = "/requests/{shift.open()}"
    (pat, quin) = (shift.pat.open_tab(address), invited("quin", :patrol).0.open_tab(address))
    quin.set_network(:late_request(2s))
    quin.click("Take this request")
    pat.click("Take this request")
    expect becomes_true(10s, () => quin.is_visible("pat has already taken this request."))
    expect pat.is_visible("You have it") and not quin.is_visible("Towed")
  })
}

test "a patrol is told just what has changed since it last read the clues" with test_tabs {
  play(() => {
    shift = start_shift()
    shift.send_pat()
    (news, expected) = each(
      (News.new_clue, "New: Passed Exit 1 Alder"),
      (News.remark, "New: “Behind a hedge”"),
      (
        News.withdrawal,
        "Withdrawn: North Services is still ahead|Search km 18.0 to 50.0, entering at Exit 2 Birch (km 18.0).",
      ),
      (
        News.turned_round,
        "The driver is on the other side, heading toward Ash.|The clues conflict, so there's no stretch to search.",
      ),
      (
        News.landmark_moved,
        "Corrected: North Services is still ahead (km 38.0)|Search km 18.0 to 38.0, entering at Exit 2 Birch (km 18.0).",
      ),
      (
        News.entrance_taken_away,
        "Corrected: Passed Exit 2 Birch (km 18.0)|Search km 18.0 to 36.0, entering at Exit 1 Alder (km 4.0).",
      ),
    )
    tab = shift.pat.open_tab("/requests/1")
    bring(shift, news)
    expect becomes_true(5s, () => tab.is_visible("The clues have changed"))
    expect news_on(tab).join("|") == expected
    expect tab.title() == "New clues: Request 1"
  })
}

test "a patrol is told that its entrance has moved, even if a clue came too" with test_tabs {
  play(() => {
    shift = start_shift()
    _ = shift.open()
    shift.add_clue(:passed, "Iron Bridge")
    take_and_read(shift.pat)
    shift.correct("Exit 2 Birch", it => Landmark { ..it, km: 8 })
    bring(shift, :remark)
    expect news_on(shift.pat.open_tab("/requests/1"))
      == ["New: “Behind a hedge”", "Search km 24.5 to 50.0, entering at Exit 2 Birch (km 8.0)."]
  })
}

test "a clue about order has to be read, and so does a correction to either of its landmarks"
    with test_tabs {
  play(() => {
    shift = start_shift()
    shift.send_pat()
    shift.give(shift.passed_after("Exit 2 Birch", "Exit 1 Alder"))
    tab = shift.pat.open_tab("/requests/1")
    expect news_on(tab) == ["New: Passed Exit 2 Birch after Exit 1 Alder"]
    tab.click("I've read this")
    shift.correct("Exit 1 Alder", it => Landmark { ..it, km: 5 })
    wait(3s)
    expect news_on(tab) == ["Corrected: Passed Exit 2 Birch after Exit 1 Alder (km 18.0, km 5.0)"]
  })
}

test "a press on I've read this doesn't cover a clue that wasn't on the screen" with test_tabs {
  play(() => {
    shift = start_shift()
    shift.send_pat()
    bring(shift, :remark)
    tab = shift.pat.open_tab("/requests/1")
    tab.set_network(:late_request(2s))
    tab.click("I've read this")
    bring(shift, :new_clue)
    tab.set_network(:ok)
    wait(10s)
    expect news_on(tab) == ["New: “Behind a hedge”", "New: Passed Exit 1 Alder"]
    expect tab.is_disabled("Couldn't find them") and shift.detail().summary.has_unread
  })
}

test "a clue that comes while the report is being typed stops it" with test_tabs {
  play(() => {
    shift = start_shift()
    shift.send_pat()
    tab = shift.pat.open_tab("/requests/1")
    tab.click("Couldn't find them")
    shift.add_clue(:passed, "Iron Bridge")
    wait(2s)
    tab.click("Send report")
    expect tab.has_text(css("dialog"), changed_since)
    tab.click("Go back")
    tab.click("I've read this")
    wait(1s)
    tab.click("Couldn't find them")
    tab.click("Send report")

    office = shift.cara.open_tab("/")
    expect office.is_visible("Not found: call back")
    office.click("Blue hatchback · Flat tire")
    expect office.attribute(css(".searched"), "style") == "left: 49%; right: 28%;"
  })
}

test "the desk sees who has each request, and a patrol sees that its own is canceled"
    with test_tabs {
  play(() => {
    shift = start_shift()
    shift.send_pat()
    _ = shift.open()
    shift.add_clue(:passed, "Iron Bridge")
    (office, van) = (shift.cara.open_tab("/"), shift.pat.open_tab("/requests/1"))
    expect office.texts(css(".count")) == ["1", "1"]
    expect office.texts(css("[aria-label='Patrol on the way'] .badge"))
      == ["pat has it", "Clues not read yet"]

    office.visit("/requests/1")
    expect not office.is_visible("Take it off pat")
    office.click("Cancel request")
    office.click("Cancel it")
    expect becomes_true(
      5s,
      () => van.is_visible("cara canceled this request. No patrol is needed."),
    )
    expect not van.is_visible("Towed") and not office.is_visible("Add clue")
  })
}

test "a supervisor takes a request off a patrol, who is told on whichever screen they're on"
    with test_tabs {
  play(() => {
    shift = start_shift()
    shift.send_pat()
    tab = shift.supervisor.open_tab("/requests/1")
    van = shift.pat.open_tab("/highways")
    tab.click("Take it off pat")
    tab.click("Take it off them")
    wait(1m)
    expect van.is_visible("You no longer hold request 1. Its log says why.")
    expect shift.detail().summary.standing is :waiting
    van.click("Open it")
    expect van.address() == "/requests/1"
  })
}

test "a patrol that takes a request again is no longer told that it has lost it" with test_tabs {
  play(() => {
    shift = start_shift()
    shift.send_pat()
    van = shift.pat.open_tab("/requests/1")
    shift.supervisor.send(Server.desk.release(1, Seen.of(shift.detail().summary.standing)))
    wait(1m)
    expect van.screen().contains("You no longer hold request 1.")
    van.click("Take this request")
    wait(1s)
    expect van.is_visible("You have it") and not van.screen().contains("You no longer hold")
  })
}

test "a patrol's board has its own request apart from the others" with test_tabs {
  play(() => {
    shift = start_shift()
    shift.send_pat()
    _ = (shift.open(), shift.open())
    expect shift.pat.open_tab("/").texts(css(".count")) == ["1", "2", "0"]
    expect invited("quin", :patrol).0.open_tab("/").texts(css(".count")) == ["0", "2", "1"]
  })
}

// ## News that's undone

// Pat holds a request on the R7, between Exit 3 and Windmill Services, and has read it.
fn pat_on_r7() -> Shift {
  shift = start_shift(:r7)
  _ = shift.open(details: Details { ..maya, caller: Caller { ..maya.caller, plate: "AB 123" } })
  shift.add_clue(:passed, "Exit 3 Reedham")
  shift.add_clue(:ahead, "Windmill Services")
  take_and_read(shift.pat)
  shift
}

const changed_back = "Something was changed and changed back."
const from_exit_3 = "Search km 23.0 to 40.3, entering at Exit 3 Reedham (km 23.0)."

// Pat's failed search is refused, and is saved once Pat has read this notice.
fn expect_notice(shift: Shift, lines: List<Text>) {
  expect report_failure(shift.pat) fails e and e.message == changed_since
  tab = shift.pat.open_tab("/requests/1")
  expect news_on(tab) == lines and tab.is_disabled("Couldn't find them")
  tab.click("I've read this")
  wait(1s)
  tab.click("Couldn't find them")
  tab.click("Send report")
  expect shift.detail().log[0].text == "searched km 23.0 to 40.3 and found nobody"
}

test "a post that's added and withdrawn has to be read, even after a restart" with test_tabs {
  play(() => {
    shift = pat_on_r7()
    shift.add_and_withdraw(:post(33))
    if each(false, true) {
      kill()
      start([])
    }

    expect_notice(shift, [changed_back, from_exit_3])
  })
}

test "a landmark that's moved and moved back has to be read, if it bore on the search"
    with test_tabs {
  play(() => {
    shift = pat_on_r7()
    shift.correct("Deer Crossing", it => Landmark { ..it, km: 90 })
    expect not shift.detail().summary.has_unread
    shift.correct("Windmill Services", it => Landmark { ..it, km: 30 })
    shift.correct("Windmill Services", it => Landmark { ..it, km: 40.3 })
    expect_notice(shift, [changed_back, from_exit_3])
  })
}

test "a patrol is told that its stretch has moved and moved back, even if a clue came too"
    with test_tabs {
  play(() => {
    shift = pat_on_r7()
    shift.add_and_withdraw(:post(33))
    bring(shift, :remark)
    expect_notice(shift, ["New: “Behind a hedge”", changed_back, from_exit_3])
  })
}

test "every way of undoing news leaves it to be read, and the log says who made it" with test_tabs {
  play(() => {
    shift = pat_on_r7()
    match each("remark", "direction", "looks", "entrance") {
      "remark" => {
        bring(shift, :remark)
        shift.withdraw(:remark("Behind a hedge"))
      }
      "direction" => {
        bring(shift, :turned_round)
        shift.cara.send(Server.interview.set_direction(1, :up))
      }
      "looks" => {
        looks = landmark_named(shift.cara, "Windmill Services").looks
        shift.correct("Windmill Services", it => Landmark { ..it, looks: "No sails" })
        shift.correct("Windmill Services", it => Landmark { ..it, looks })
      }
      else => {
        shift.take_away_entrance("Exit 3 Reedham")
        shift.correct("Exit 3 Reedham", it => Landmark { ..it, entrance: :both })
        expect shift.last_line()
          == "Supervisor corrected the highway, so the patrol has to read again"
      }
    }

    expect_notice(shift, [changed_back, from_exit_3])
  })
}

test "an entrance that's listed and removed is news, for just the patrols that it would serve" {
  play(() => {
    shift = start_shift()
    (served, other) = (shift.open(:up), shift.open(:down))
    for (number, van) in [(served, shift.pat), (other, invited("quin", :patrol).0)] {
      take_and_read(van, number)
    }

    gate = Landmark { name: "Gate", km: 0, entrance: :up }
    shift.supervisor.send(Server.landmarks.add(shift.highway_id, gate))
    listed = Seen.of(landmark_named(shift.cara, "Gate"))
    shift.supervisor.send(Server.landmarks.remove(shift.highway_id, listed))
    expect shift.cara.send(Server.requests.board()).map(it => it.has_unread) == [true, false]
    expect shift.detail(other).log[0].text == "read the latest clues"
  })
}

test "a press that comes late doesn't cover a change that was undone meanwhile" {
  play(() => {
    shift = pat_on_r7()
    bring(shift, :remark)
    stale = edition_for(shift.pat)
    shift.add_and_withdraw(:post(33))
    expect shift.pat.send(Server.patrol.confirm_read(1, stale)) fails e
      and e.message == changed_since
    shift.pat.send(Server.patrol.confirm_read(1, edition_for(shift.pat)))
    expect shift.pat.send(Server.patrol.report_not_found(1, stale, none, "")) fails e
      and e.message == changed_since
  })
}

test "a press from an earlier hold doesn't count as reading" {
  play(() => {
    shift = pat_on_r7()
    stale = edition_for(shift.pat)
    shift.pat.send(Server.patrol.hand_back(1, ""))
    wait(1s)
    shift.pat.send(Server.patrol.take_request(1))
    expect shift.pat.send(Server.patrol.confirm_read(1, stale)) fails e
      and e.message == changed_since
  })
}

// ## Corrected details

test "a corrected vehicle has to be read before a failed search, and the log names both"
    with test_tabs {
  play(() => {
    shift = pat_on_r7()
    shift.correct_details(it => { it.breakdown.vehicle = "Red van" })
    expect_notice(shift, ["The vehicle has been corrected. It's now Red van."])
    expect shift.detail().log[2].text == "corrected the vehicle from “Blue hatchback” to “Red van”"
  })
}

test "a corrected plate has to be read, and no patrol is sent either one afterward" with test_tabs {
  play(() => {
    shift = pat_on_r7()
    shift.correct_details(it => { it.caller.plate = "XY 987" })
    expect_notice(shift, ["The plate has been corrected. It's now XY 987."])
    expect shift.detail().log[2].text == "corrected the plate"
    for i, van in [shift.pat, invited("quin", :patrol).0] {
      // This leaves out what Pat was sent as the holder.
      tab = van.open_tab("/", browser: "later-{i}")
      tab.visit("/requests/1")
      expect tab.received_text().contains("corrected the plate")
      expect not tab.received_text().contains("AB 123")
        and not tab.received_text().contains("XY 987")
    }
  })
}

test "correcting any other detail isn't news" {
  play(() => {
    shift = pat_on_r7()
    seen = edition_for(shift.pat)
    shift.correct_details(it => { it.caller.phone = "555 0199" })
    shift.correct_details(it => {
      it.caller.name = "Maja Lind"
      it.breakdown.trouble = :collision
      it.breakdown.is_urgent = true
    })

    expect not shift.detail().summary.has_unread
    expect shift.detail().log[..2].map(it => it.text) == [
      "corrected the member's name, what's wrong and whether they're in danger",
      "corrected the phone",
    ]
    shift.pat.send(Server.patrol.report_not_found(1, seen, none, ""))
  })
}

test "a vehicle or a plate that's changed and changed back has to be read" with test_tabs {
  play(() => {
    shift = pat_on_r7()
    line = if each(true, false) {
      for vehicle in ["Red van", "Red bus", "Blue hatchback"] {
        shift.correct_details(it => { it.breakdown.vehicle = vehicle })
      }

      "The vehicle is Blue hatchback again."
    } else {
      for plate in ["XY 987", "", "AB 123"] {
        shift.correct_details(it => { it.caller.plate = plate })
      }

      "The plate is AB 123 again."
    }

    expect_notice(shift, [line, changed_back, from_exit_3])
  })
}

test "corrections come with the other news, and each is measured from the last reading"
    with test_tabs {
  play(() => {
    shift = pat_on_r7()
    shift.correct_details(it => { it.breakdown.vehicle = "Red van" })
    shift.pat.send(Server.patrol.confirm_read(1, edition_for(shift.pat)))
    shift.correct_details(it => { it.caller.plate = "" })
    bring(shift, :remark)
    shift.correct_details(it => { it.breakdown.vehicle = "Blue hatchback" })
    expect_notice(shift, [
      "The vehicle has been corrected. It's now Blue hatchback.",
      "The plate has been corrected. It's now unknown.",
      "New: “Behind a hedge”",
    ])
  })
}

test "a press on I've read this doesn't cover a plate that wasn't on the screen" with test_tabs {
  play(() => {
    shift = pat_on_r7()
    shift.correct_details(it => { it.caller.plate = "XY 987" })
    tab = shift.pat.open_tab("/requests/1")
    tab.set_network(:late_request(2s))
    tab.click("I've read this")
    shift.correct_details(it => { it.caller.plate = "XY 978" })
    tab.set_network(:ok)
    wait(10s)
    expect tab.is_visible("Check which vehicle to look for")
    expect news_on(tab) == ["The plate has been corrected. It's now XY 978."]
    expect tab.is_disabled("Couldn't find them")
  })
}

test "a corrected vehicle leaves the mark for a call back" {
  play(() => {
    shift = pat_on_r7()
    report_failure(shift.pat)
    shift.correct_details(it => { it.breakdown.vehicle = "Red van" })
    expect shift.detail().summary.needs_call_back
  })
}
