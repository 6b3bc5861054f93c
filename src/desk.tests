import calls { Seen }
import test_tabs { css }
import server/scenarios { anonymous, kill, start }
import ./fixtures { maya, start_shift }
import ./highways
import ./main { play }
import ./requests

with scenarios

test "the board has urgent requests first, and then the oldest" {
  play(() => {
    shift = start_shift()
    urgent = Details { ..maya, breakdown: Breakdown { ..maya.breakdown, is_urgent: true } }
    expect [shift.open(), shift.open(details: urgent), shift.open()] == [1, 2, 3]
    expect shift.pat.send(Server.requests.board()).map(it => it.number) == [2, 1, 3]
  })
}

test "each request has its own log" {
  play(() => {
    shift = start_shift()
    _ = (shift.open(), shift.open(), shift.open())
    shift.supervisor.send(
      Server.desk.cancel(2, Seen.of(requests.Standing.waiting), "A friend came")
    )
    expect shift.detail(2).log.map(it => "{it.author} {it.text}")
      == ["Supervisor canceled the request: “A friend came”", "cara opened the request"]
    expect shift.detail(each(1, 3)).log.map(it => it.text) == ["opened the request"]
  })
}

test "a request is opened once, even if it's sent again after the server is killed" {
  play(() => {
    shift = start_shift()
    same_call = shift.cara.with_header("idempotency-key", "first-call")
    opening = Server.desk.open(shift.highway_id, maya, :up)
    expect same_call.send(opening) == 1
    kill()
    start([])
    expect same_call.send(opening) == 1
    expect shift.cara.send(Server.requests.board()).size == 1
    expect shift.detail().caller == maya.caller
  })
}

test "only the desk opens a request, and only on a listed highway" {
  play(() => {
    shift = start_shift()
    opening = Server.desk.open(shift.highway_id, maya, :up)
    expect shift.pat.send(opening) fails e
      and e.message == "Only a call taker or a supervisor can do that."
    expect anonymous().send(opening) fails e and e.kind is :signed_out
    expect shift.cara.send(Server.desk.open("a9", maya, :up)) fails e and e.kind is :not_found
  })
}

test "a highway that has had a request can't be removed" {
  play(() => {
    shift = start_shift()
    _ = shift.open()
    seen = Seen.of(shift.supervisor.send(Server.highways.one(shift.highway_id)))
    expect shift.supervisor.send(Server.highways.remove(seen)) fails e
      and e.message == "This highway has had requests, so it has to stay listed."
  })
}

test "a correction doesn't overwrite one that was made meanwhile" {
  play(() => {
    shift = start_shift()
    number = shift.open()
    renamed = Details { ..maya, caller: Caller { ..maya.caller, name: "Maja Lind" } }
    _ = shift.cara.send(Server.desk.correct(number, Edit.of(maya, renamed)))
    expect shift.supervisor.send(Server.desk.correct(number, Edit.of(maya, maya))) fails e
      and e.code == "changed_elsewhere"
    expect shift.detail().caller?.name == "Maja Lind"
  })
}

test "a call taker corrects the member's details" with test_tabs {
  play(() => {
    shift = start_shift()
    tab = shift.cara.open_tab("/requests/{shift.open()}")
    tab.click("Edit details")
    tab.type("Phone", "+1 (555) 0199")
    tab.click("In danger, such as in a live lane")
    tab.click("Save details")
    expect tab.attribute("+1 (555) 0199", "href") == "tel:+15550199"
    expect tab.is_visible("In danger") and tab.is_visible("KX 4471")
  })
}

test "a phone with an extension is shown as it was typed, and isn't dialed as one number"
    with test_tabs {
  play(() => {
    shift = start_shift()
    caller = Caller { ..maya.caller, phone: "555 0134 ext 12" }
    tab = shift.cara.open_tab("/requests/{shift.open(details: Details { ..maya, caller })}")
    expect tab.has_text(css(".member"), "555 0134 ext 12")
    expect tab.count(css(".member a")) == 0
  })
}
