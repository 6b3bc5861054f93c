// Taking a request, holding it and letting it go. news.tests and searches.tests have the rest of a
// patrol's work.
import tasks
import test_tabs { css }
import server/scenarios { becomes_true, kill, start, wait }
import ./desk
import ./fixtures { landmark_named, maya, start_shift }
import ./interview
import ./landmarks
import ./main { play }
import ./page_steps { news_on }
import ./people { invited }

with scenarios

test "of four patrols that take a request at the same moment, exactly one gets it" {
  play(() => {
    simulate(only: [], () => {
      shift = start_shift()
      number = shift.open()
      vans = ["quin", "rae", "sol", "tam"].map(name => invited(name, :patrol).0)
      replies = tasks.map_index(4, i => vans[i].post_call(Server.patrol.take_request(number)))
      expect replies.count(reply => reply.status() == 200) == 1
      for i, van in vans {
        expect van.send(Server.requests.one(number)).summary.is_mine == (replies[i].status() == 200)
      }
    })
  })
}

test "a hold lasts through a restart, and nobody else can take it or end it" {
  play(() => {
    shift = start_shift()
    (number, (quin, _)) = (shift.open(), invited("quin", :patrol))
    shift.pat.send(Server.patrol.take_request(number))
    kill()
    start([])
    expect quin.send(Server.patrol.take_request(number)) fails e
      and e.message == "pat has already taken this request."
    ending = each(Server.patrol.finish(number, :fixed, ""), Server.patrol.hand_back(number, ""))
    expect quin.send(ending) fails e and e.message == "You don't hold this request."
    expect shift.cara.send(ending) fails e and e.kind is :forbidden
    shift.pat.send(ending)
  })
}

test "a request is taken once, even if the server crashes or its disk fails" {
  play(() => {
    shift = start_shift()
    taking = Server.patrol.take_request(shift.open())
    _ = simulate(() => shift.pat.post_call(taking))
    shift.pat.send(taking)
    expect shift.detail().log.count(it => it.text == "took the request") == 1
  })
}

test "a patrol holds one request at a time" {
  play(() => {
    shift = start_shift()
    (first, second) = (shift.open(), shift.open())
    shift.pat.send(Server.patrol.take_request(first))
    expect shift.pat.send(Server.patrol.take_request(second)) fails e
      and e.message == "You still hold request 1. Finish it or hand it back first."
    shift.pat.send(Server.patrol.hand_back(first, "Out of spare tires"))
    shift.pat.send(Server.patrol.take_request(second))
    expect shift.detail(first).log[0].text == "handed the request back: “Out of spare tires”"
  })
}

test "a patrol that takes two requests at the same moment gets just one" {
  play(() => {
    shift = start_shift()
    takings = [shift.open(), shift.open()].map(number => Server.patrol.take_request(number))
    replies = simulate(only: [], () => tasks.map_index(2, i => shift.pat.post_call(takings[i])))
    board = shift.pat.send(Server.requests.board())
    expect board.count(it => it.is_mine) == 1
    expect board.map(it => it.is_mine) == replies.map(reply => reply.status() == 200)
  })
}

test "a patrol sees who is calling only while it holds the request" {
  play(() => {
    shift = start_shift()
    looking = Server.requests.one(shift.open())
    expect shift.pat.send(looking).caller is none
    shift.pat.send(Server.patrol.take_request(1))
    expect shift.pat.send(looking).caller == maya.caller
    expect invited("quin", :patrol).0.send(looking).caller is none
    shift.pat.send(each(Server.patrol.finish(1, :towed, ""), Server.patrol.hand_back(1, "")))
    expect shift.pat.send(looking).caller is none
  })
}

test "a closed request takes no changes, and keeps its stretch when its landmark is removed" {
  play(() => {
    shift = start_shift()
    number = shift.open()
    shift.add_clue(:passed, "Iron Bridge")
    shift.pat.send(Server.patrol.take_request(number))
    shift.pat.send(Server.patrol.finish(number, :fixed, ""))
    expect shift.cara.send(Server.interview.add_clue(number, :post(3))) fails e
      and e.message == "This request has been closed, so it can't be changed."
    expect shift.pat.send(Server.patrol.take_request(number)) fails e and e.kind is :invalid

    bridge = landmark_named(shift.cara, "Iron Bridge")
    shift.supervisor.send(Server.landmarks.remove(shift.highway_id, Seen.of(bridge)))
    expect shift.finding() == "24.5 to 50.0 from Exit 2 Birch"
    expect shift.cara.send(Server.requests.board()).is_empty()
  })
}

test "a call taker can't cancel without knowing that a patrol has set off" {
  play(() => {
    shift = start_shift()
    number = shift.open()
    shift.pat.send(Server.patrol.take_request(number))
    expect shift.cara.send(
      Server.desk.cancel(number, Seen.of(requests.Standing.waiting), "")
    ) fails e and e.code == "changed_elsewhere"
    shift.cara.send(Server.desk.cancel(number, Seen.of(shift.detail().summary.standing), ""))
    expect shift.pat.send(Server.patrol.finish(number, :fixed, "")) fails e
      and e.message == "This request has been canceled, so it can't be changed."
  })
}

test "a supervisor can't take a request off a patrol that they don't know has it" {
  play(() => {
    shift = start_shift()
    shift.send_pat()
    stale = Seen.of(shift.detail().summary.standing)
    shift.pat.send(Server.patrol.hand_back(1, ""))
    invited("quin", :patrol).0.send(Server.patrol.take_request(1))
    expect shift.supervisor.send(Server.desk.release(1, stale)) fails e
      and e.code == "changed_elsewhere"
    expect shift.detail().summary.standing is :held("quin", _)
  })
}

test "a request is freed if a supervisor releases it, or its patrol is disabled or moved" {
  play(() => {
    shift = start_shift()
    (number, (quin, quin_id)) = (shift.open(), invited("quin", :patrol))
    quin.send(Server.patrol.take_request(number))
    freeing = each(
      Server.desk.release(number, Seen.of(shift.detail().summary.standing)),
      Server.people.set_disabled(quin_id, true),
      Server.people.set_role(quin_id, :call_taker),
    )
    expect shift.cara.send(freeing) fails e and e.kind is :forbidden
    shift.supervisor.send(freeing)
    expect shift.detail().log[0].text == "took the request off quin"
    shift.pat.send(Server.patrol.take_request(number))
  })
}

test "a patrol that's moved or disabled just as it takes a request isn't left holding it" {
  play(() => {
    shift = start_shift()
    (number, (quin, quin_id)) = (shift.open(), invited("quin", :patrol))
    moving = each(
      Server.people.set_role(quin_id, :call_taker),
      Server.people.set_role(quin_id, :newcomer),
      Server.people.set_disabled(quin_id, true),
    )
    sends = [(shift.supervisor, moving), (quin, Server.patrol.take_request(number))]
    replies = simulate(only: [], () => tasks.map_index(2, i => sends[i].0.post_call(sends[i].1)))
    expect replies[0].status() == 200
    expect shift.detail().summary.standing is :waiting
  })
}

// ## Through the page

test "a patrol takes a request from the board, reads it and records the outcome" with test_tabs {
  play(() => {
    shift = start_shift()
    _ = shift.open()
    shift.add_clue(:passed, "Iron Bridge")
    tab = shift.pat.open_tab("/")
    tab.click("Blue hatchback · Flat tire")
    expect not tab.received_text().contains("555 0134")
    expect not tab.is_visible("Add clue") and not tab.is_visible("Cancel request")
    tab.click("Take this request")
    expect tab.is_visible("Maya Lind") and tab.is_disabled("Couldn't find them")
    expect news_on(tab)
      == ["Passed Iron Bridge", "Search km 24.5 to 50.0, entering at Exit 2 Birch (km 18.0)."]
    wait(1s)
    tab.click("I've read this")
    expect news_on(tab).is_empty() and tab.is_enabled("Couldn't find them")

    tab.click("Towed")
    tab.type("Note", "No spare")
    tab.set_network(each(:ok, :lost_reply(1)))
    tab.click("Send report")
    expect becomes_true(45s, () => tab.is_visible("You're free. Open a request to take it."))
    expect not tab.screen().contains("You no longer hold")
    expect shift.detail().summary.standing is :closed(:towed, "pat", _)
    expect shift.detail().log[0].text == "found the driver and towed them: “No spare”"
  })
}

test "of two patrols that both see a request as free, the second is told who has it"
    with test_tabs {
  play(() => {
    shift = start_shift()
    address = "/requests/{shift.open()}"
    (pat, quin) = (shift.pat.open_tab(address), invited("quin", :patrol).0.open_tab(address))
    quin.set_network(:late_request(2s))
    quin.click("Take this request")
    pat.click("Take this request")
    expect becomes_true(10s, () => quin.is_visible("pat has already taken this request."))
    expect pat.is_visible("You have it") and not quin.is_visible("Towed")
  })
}

test "the desk sees who has each request, and a patrol sees that its own is canceled"
    with test_tabs {
  play(() => {
    shift = start_shift()
    shift.send_pat()
    _ = shift.open()
    shift.add_clue(:passed, "Iron Bridge")
    (office, van) = (shift.cara.open_tab("/"), shift.pat.open_tab("/requests/1"))
    expect office.texts(css(".count")) == ["1", "1"]
    expect office.texts(css("[aria-label='Patrol on the way'] .badge"))
      == ["pat has it", "Clues not read yet"]

    office.visit("/requests/1")
    expect not office.is_visible("Take it off pat")
    office.click("Cancel request")
    office.click("Cancel it")
    expect becomes_true(
      5s,
      () => van.is_visible("cara canceled this request. No patrol is needed."),
    )
    expect not van.is_visible("Towed") and not office.is_visible("Add clue")
  })
}

test "a supervisor takes a request off a patrol, who is told on whichever screen they're on"
    with test_tabs {
  play(() => {
    shift = start_shift()
    shift.send_pat()
    tab = shift.supervisor.open_tab("/requests/1")
    van = shift.pat.open_tab("/highways")
    tab.click("Take it off pat")
    tab.click("Take it off them")
    wait(1m)
    expect van.is_visible("You no longer hold request 1. Its log says why.")
    expect shift.detail().summary.standing is :waiting
    van.click("Open it")
    expect van.address() == "/requests/1"
  })
}

test "a patrol that takes a request again is no longer told that it has lost it" with test_tabs {
  play(() => {
    shift = start_shift()
    shift.send_pat()
    van = shift.pat.open_tab("/requests/1")
    shift.supervisor.send(Server.desk.release(1, Seen.of(shift.detail().summary.standing)))
    wait(1m)
    expect van.screen().contains("You no longer hold request 1.")
    van.click("Take this request")
    wait(1s)
    expect van.is_visible("You have it") and not van.screen().contains("You no longer hold")
  })
}

test "a patrol's board has its own request apart from the others" with test_tabs {
  play(() => {
    shift = start_shift()
    shift.send_pat()
    _ = (shift.open(), shift.open())
    expect shift.pat.open_tab("/").texts(css(".count")) == ["1", "2", "0"]
    expect invited("quin", :patrol).0.open_tab("/").texts(css(".count")) == ["0", "2", "1"]
  })
}
