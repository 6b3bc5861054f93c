import calls { Edit, Seen }
import tasks
import server/scenarios { kill, start }
import ../share/road { Landmark }
import ./desk
import ./fixtures { Shift, landmark_named, maya, start_shift }
import ./interview
import ./landmarks
import ./main { play }
import ./people { invited }
import ./requests

with scenarios

test "of four patrols that take a request at the same moment, exactly one gets it" {
  play(() => {
    simulate(only: [], () => {
      shift = start_shift()
      number = shift.open()
      vans = ["quin", "rae", "sol", "tam"].map(name => invited(name, :patrol).0)
      replies = tasks.map_index(4, i => vans[i].post_call(Server.patrol.take_request(number)))
      expect replies.count(reply => reply.status() == 200) == 1
      for i, van in vans {
        expect van.send(Server.requests.one(number)).summary.is_mine == (replies[i].status() == 200)
      }
    })
  })
}

test "a hold lasts through a restart, and nobody else can take it or end it" {
  play(() => {
    shift = start_shift()
    (number, (quin, _)) = (shift.open(), invited("quin", :patrol))
    shift.pat.send(Server.patrol.take_request(number))
    kill()
    start([])
    expect quin.send(Server.patrol.take_request(number)) fails e
      and e.message == "pat has already taken this request."
    ending = each(Server.patrol.finish(number, :fixed, ""), Server.patrol.hand_back(number, ""))
    expect quin.send(ending) fails e and e.message == "You don't hold this request."
    expect shift.cara.send(ending) fails e and e.kind is :forbidden
    shift.pat.send(ending)
  })
}

test "a request is taken once, even if the server crashes or its disk fails" {
  play(() => {
    shift = start_shift()
    taking = Server.patrol.take_request(shift.open())
    _ = simulate(() => shift.pat.post_call(taking))
    shift.pat.send(taking)
    expect shift.detail().log.count(it => it.text == "took the request") == 1
  })
}

test "a patrol holds one request at a time" {
  play(() => {
    shift = start_shift()
    (first, second) = (shift.open(), shift.open())
    shift.pat.send(Server.patrol.take_request(first))
    expect shift.pat.send(Server.patrol.take_request(second)) fails e
      and e.message == "You still hold request 1. Finish it or hand it back first."
    shift.pat.send(Server.patrol.hand_back(first, "Out of spare tires"))
    shift.pat.send(Server.patrol.take_request(second))
    expect shift.detail(first).log[0].text == "handed the request back: “Out of spare tires”"
  })
}

test "a patrol sees who is calling only while it holds the request" {
  play(() => {
    shift = start_shift()
    looking = Server.requests.one(shift.open())
    expect shift.pat.send(looking).caller is none
    shift.pat.send(Server.patrol.take_request(1))
    expect shift.pat.send(looking).caller == maya.caller
    expect invited("quin", :patrol).0.send(looking).caller is none
    shift.pat.send(each(Server.patrol.finish(1, :towed, ""), Server.patrol.hand_back(1, "")))
    expect shift.pat.send(looking).caller is none
  })
}

test "a closed request takes no changes, and keeps its stretch when its landmark is removed" {
  play(() => {
    shift = start_shift()
    number = shift.open()
    shift.add_clue(:passed, "Iron Bridge")
    shift.pat.send(Server.patrol.take_request(number))
    shift.pat.send(Server.patrol.finish(number, :fixed, ""))
    expect shift.cara.send(Server.interview.add_clue(number, :post(3))) fails e
      and e.message == "This request has been closed, so it can't be changed."
    expect shift.pat.send(Server.patrol.take_request(number)) fails e and e.kind is :invalid

    bridge = landmark_named(shift.cara, "Iron Bridge")
    shift.supervisor.send(Server.landmarks.remove(shift.highway_id, Seen.of(bridge)))
    expect shift.finding() == "24.5 to 50.0 from Exit 2 Birch"
    expect shift.cara.send(Server.requests.board()).is_empty()
  })
}

test "a call taker can't cancel without knowing that a patrol has set off" {
  play(() => {
    shift = start_shift()
    number = shift.open()
    shift.pat.send(Server.patrol.take_request(number))
    expect shift.cara.send(
      Server.desk.cancel(number, Seen.of(requests.Standing.waiting), "")
    ) fails e and e.code == "changed_elsewhere"
    shift.cara.send(Server.desk.cancel(number, Seen.of(shift.detail().summary.standing), ""))
    expect shift.pat.send(Server.patrol.finish(number, :fixed, "")) fails e
      and e.message == "This request has been canceled, so it can't be changed."
  })
}

test "a request is freed if a supervisor releases it, or its patrol is disabled or moved" {
  play(() => {
    shift = start_shift()
    (number, (quin, quin_id)) = (shift.open(), invited("quin", :patrol))
    quin.send(Server.patrol.take_request(number))
    freeing = each(
      Server.desk.release(number, Seen.of(shift.detail().summary.standing)),
      Server.people.set_disabled(quin_id, true),
      Server.people.set_role(quin_id, :call_taker),
    )
    expect shift.cara.send(freeing) fails e and e.kind is :forbidden
    shift.supervisor.send(freeing)
    expect shift.detail().log[0].text == "took the request off quin"
    shift.pat.send(Server.patrol.take_request(number))
  })
}

// ## Failed searches

test "a failed search puts the request back, for a call back until there's a new clue" {
  play(() => {
    shift = start_shift()
    shift.send_pat()
    shift.pat.send(Server.patrol.report_not_found(1, shift.briefing(), "Thick fog"))
    detail = shift.detail()
    expect detail.summary.standing is :waiting and detail.summary.needs_call_back
    expect detail.log[0].text == "searched km 18.0 to 36.0 and found nobody: “Thick fog”"
    expect shift.finding() == "18.0 to 36.0 from Exit 2 Birch"
    shift.add_clue(:passed, "Iron Bridge")
    expect not shift.detail().summary.needs_call_back
  })
}

test "taking a request doesn't count as reading it, and nor does an earlier hold" {
  play(() => {
    shift = start_shift()
    shift.send_pat()
    shift.pat.send(Server.patrol.hand_back(1, ""))
    shift.pat.send(Server.patrol.take_request(1))
    expect shift.pat.send(Server.patrol.report_not_found(1, shift.briefing(), "")) fails e
      and e.message == changed_since
  })
}

type News = new_clue | remark | withdrawal | turned_round | landmark_moved | entrance_closed

fn bring(shift: Shift, news: News) {
  match news {
    :new_clue => shift.add_clue(:passed, "Exit 1 Alder")  // This leaves the stretch as it was.
    :remark => shift.cara.send(Server.interview.add_clue(1, :remark("Behind a hedge")))
    :withdrawal =>
      shift.cara.send(Server.interview.withdraw_clue(1, shift.clue(:ahead, "North Services")))
    :turned_round => shift.cara.send(Server.interview.set_direction(1, :down))
    :landmark_moved => correct(shift, "North Services", it => Landmark { ..it, km: 38 })
    :entrance_closed => correct(shift, "Exit 2 Birch", it => Landmark { ..it, entrance: none })
  }
}

fn correct(shift: Shift, name: Str, corrected: fn(Landmark) -> Landmark) {
  listed = landmark_named(shift.cara, name)
  change = Edit.of(listed, corrected(listed))
  _ = shift.supervisor.send(Server.landmarks.change(shift.highway_id, listed.id, change))
}

test "after any news, a failed search is refused until the patrol has read it" {
  play(() => {
    shift = start_shift()
    shift.send_pat()
    stale = shift.briefing()
    bring(
      shift,
      each(:new_clue, :remark, :withdrawal, :turned_round, :landmark_moved, :entrance_closed),
    )
    fresh = shift.briefing()
    expect shift.detail().summary.has_unread
    for refused in [
      Server.patrol.report_not_found(1, stale, ""),
      Server.patrol.report_not_found(1, fresh, ""),
      Server.patrol.confirm_read(1, stale),
    ] {
      expect shift.pat.send(refused) fails e and e.message == changed_since
    }

    shift.pat.send(Server.patrol.confirm_read(1, fresh))
    expect shift.pat.send(Server.patrol.report_not_found(1, stale, "")) fails e
      and e.message == changed_since
    shift.pat.send(Server.patrol.report_not_found(1, fresh, ""))
  })
}

test "a change that doesn't bear on the search needs no reading, and nor does finding the driver" {
  play(() => {
    shift = start_shift()
    shift.send_pat()
    correct(shift, "Exit 4 Dale", it => Landmark { ..it, km: 47 })
    expect not shift.detail().summary.has_unread
    bring(shift, :remark)
    shift.pat.send(Server.patrol.finish(1, :fixed, ""))
  })
}

test "if a clue and a failed search race, the search is saved only if it came first" {
  play(() => {
    simulate(only: [], () => {
      shift = start_shift()
      shift.send_pat()
      sends = [
        (shift.cara, Server.interview.add_clue(1, :post(20))),
        (shift.pat, Server.patrol.report_not_found(1, shift.briefing(), "")),
      ]
      _ = tasks.map_index(2, i => sends[i].0.post_call(sends[i].1))
      expect shift.detail().log[0].text == "added a clue: Can see kilometer post 20.0"
    })
  })
}
