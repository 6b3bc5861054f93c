// Closing and reopening entrances. news.tests and searches.tests have what that means for a patrol.
import calls { Edit }
import tasks
import test_tabs { BrowserTab, css }
import server/scenarios { kill, start, wait }
import ../share/road { Km, Landmark, Route }
import ./fixtures { Shift, call_on_r7, exit_3, exit_5, landmark_named, start_shift, take_and_read }
import ./highways
import ./interview
import ./main { play }
import ./patrol

with scenarios

const summit = "Summit Services"

// Returns the new request's number.
fn open_at_post(shift: Shift, km: Km, direction: Direction? = some(:up)) -> Int {
  number = shift.open(direction)
  shift.cara.send(Server.interview.add_clue(number, :post(km)))
  number
}

// Each closed side, with the hour and minute in UTC that it reopens.
fn closed_sides(shift: Shift) -> List<Text> {
  listed = shift.cara.send(Server.highways.one(shift.highway_id))
  listed.landmarks.flat_map(landmark => Direction.all.filter_map(side => {
    until = "{try listed.closures.until(landmark.id, side)}"
    some("{landmark.name} {side.name} {until[11..16]}")
  }))
}

test "each side enters at its own last open entrance, if it has one" {
  play(() => {
    shift = call_on_r7(none, post: 80)
    expect shift.finding() == "79.5 to 80.5 from {summit} or 79.5 to 80.5 from Exit 8 Highmoor"
    shift.close_entrance(summit, :both)
    expect shift.finding()
      == "79.5 to 80.5 from Exit 6 Quarry Road or 79.5 to 80.5 from Exit 8 Highmoor"
    shift.close_entrance("Exit 8 Highmoor", :down)
    expect shift.finding() == "79.5 to 80.5 from Exit 6 Quarry Road or 79.5 to 80.5 from nowhere"
    shift.reopen_as(shift.supervisor, summit, :up)
    expect shift.finding() == "79.5 to 80.5 from {summit} or 79.5 to 80.5 from nowhere"
    expect closed_sides(shift) == ["{summit} down 15:00", "Exit 8 Highmoor down 15:00"]
  })
}

test "a side that has no entrance can't be closed, and nor is the other closed with it" {
  play(() => {
    shift = start_shift(:r7)
    for (name, sides, town) in [
      ("Exit 4 Oxley", Sides.up, "Highmoor"),
      ("Exit 4 Oxley", Sides.both, "Highmoor"),
      ("Exit 7 Coldwell", Sides.both, "Saltmouth"),
      ("Canal Aqueduct", Sides.up, "Highmoor"),
      ("Canal Aqueduct", Sides.down, "Saltmouth"),
    ] {
      expect shift.close_entrance(name, sides) fails e
        and e.message == "{name} has no entrance toward {town}."
    }

    expect closed_sides(shift).is_empty()
  })
}

test "the server takes only a whole number of hours from 1 to 168" {
  play(() => {
    shift = start_shift(:r7)
    id = landmark_named(shift.cara, exit_5).id
    call = shift.supervisor.new_call(Server.roadworks.close(shift.highway_id, id, :up, 168))
    for hours in ["0", "1.5", "169", "-1", "168"] {
      expect closed_sides(shift).is_empty()
      body = call.body.replace(":168", ":{hours}")
      status = shift.supervisor.post("/_calls/roadworks/close", body).status()
      expect status == if hours == "168" { 200 } else { 400 }
    }

    expect "{shift.reopens_at(exit_5, :up) else panic("it's closed")}".starts_with(
      "2027-03-08T09:00"
    )
  })
}

test "a call taker or a patrol driver can neither close an entrance nor reopen one" {
  play(() => {
    shift = start_shift(:r7)
    shift.close_entrance(exit_5, :up)
    client = each(shift.cara, shift.pat)
    closing = Server.roadworks.close(shift.highway_id, landmark_named(client, exit_3).id, :up, 6)
    expect client.send(closing) fails e and e.kind is :forbidden
    expect shift.reopen_as(client, exit_5, :up) fails e and e.kind is :forbidden
    expect closed_sides(shift) == ["{exit_5} up 15:00"]
  })
}

test "a closure outlasts every edit that leaves its side's entrance" {
  play(() => {
    shift = start_shift(:r7)
    (admin, id) = (shift.supervisor, shift.highway_id)
    shift.close_entrance(exit_5, :both)
    route = admin.send(Server.highways.one(id)).route
    _ = admin.send(Server.highways.change(id, Edit.of(route, Route { ..route, name: "R8" })))
    admin.send(Server.landmarks.add(id, Landmark { name: "Gate", km: 1 }))
    _ = admin.send(Server.landmarks.paste(id, "3,bridge,Mill"))
    admin.send(Server.landmarks.remove(id, Seen.of(landmark_named(admin, "Gate"))))
    shift.take_away_entrance(exit_3)
    shift.correct(exit_5, it => Landmark { ..it, km: 47 })
    expect closed_sides(shift) == ["{exit_5} up 15:00", "{exit_5} down 15:00"]

    shift.correct(exit_5, it => Landmark { ..it, entrance: :down })
    shift.correct(exit_5, it => Landmark { ..it, entrance: :both })
    expect closed_sides(shift) == ["{exit_5} down 15:00"]

    admin.send(Server.landmarks.remove(id, Seen.of(landmark_named(admin, exit_5))))
    expect admin.send(Server.highways.one(id)).closures == road.Closures {}
  })
}

test "an edit that began before a closure is saved, and doesn't undo it" {
  play(() => {
    shift = start_shift(:r7)
    listed = landmark_named(shift.cara, exit_5)
    shift.close_entrance(exit_5, :up)
    change = Edit.of(listed, Landmark { ..listed, name: "Exit 5" })
    _ = shift.supervisor.send(Server.landmarks.change(shift.highway_id, listed.id, change))
    expect closed_sides(shift) == ["Exit 5 up 15:00"]
  })
}

test "if a reopening and a longer closure race, the entrance ends up closed" {
  play(() => {
    simulate(only: [], () => {
      shift = start_shift(:r7)
      shift.close_entrance(exit_5, :up)
      id = landmark_named(shift.cara, exit_5).id
      seen = Seen.of(shift.reopens_at(exit_5, :up) else panic("it's closed"))
      reopening = Server.roadworks.reopen(shift.highway_id, id, :up, seen)
      sends = [reopening, Server.roadworks.close(shift.highway_id, id, :up, 8)]
      _ = tasks.map_index(2, i => shift.supervisor.post_call(sends[i]))
      expect shift.supervisor.send(reopening) fails e and e.code == "changed_elsewhere"
      expect closed_sides(shift) == ["{exit_5} up 17:00"]
    })
  })
}

test "a closed entrance is still offered as the place where they joined" {
  play(() => {
    shift = start_shift(:r7)
    _ = shift.open(each(some(Direction.up), none))
    asked = shift.detail().question
    shift.close_entrance(exit_5, :both)
    expect shift.detail().question == asked
    expect asked is some(:where_joined(offered)) and offered.any(it => it.listed.name == exit_5)
  })
}

// ## When the time is up

test "each side has its own time, which closing it again replaces" {
  play(() => {
    shift = start_shift(:r7)
    shift.close_entrance(exit_5, :both)
    wait(1h)
    shift.close_entrance(exit_5, :up, hours: 1)
    shift.correct(exit_5, it => Landmark { ..it, name: "Exit 5" })
    wait(59m)
    expect closed_sides(shift) == ["Exit 5 up 11:00", "Exit 5 down 15:00"]
    wait(2m)
    expect closed_sides(shift) == ["Exit 5 down 15:00"]
    wait(59m)
    shift.take_away_entrance("Exit 5")
    shift.correct("Exit 5", it => Landmark { ..it, entrance: :both })
    expect closed_sides(shift).is_empty()
  })
}

test "a closure that's made longer isn't ended at its first time" {
  play(() => {
    shift = start_shift(:r7)
    shift.close_entrance(exit_5, :both, hours: 1)
    wait(30m)
    shift.close_entrance(exit_5, :down, hours: 1)
    wait(59m)
    expect closed_sides(shift) == ["{exit_5} down 10:30"]
    wait(2m)
    expect closed_sides(shift).is_empty()
  })
}

test "an entrance reopens once, even if the server crashes or its disk fails" {
  play(() => {
    shift = call_on_r7(:up, post: 50)
    shift.close_entrance(exit_5, :up, hours: 1)
    take_and_read(shift.pat)
    wait(1h - 2s)
    simulate(() => wait(4s))
    wait(2m)
    expect closed_sides(shift).is_empty()
    expect shift.detail().log.count(it => it.author == "The app") == 1
  })
}

// ## The highway's page

// A browser may put a narrow space before AM or PM.
fn closures_on(tab: BrowserTab) -> List<Text> {
  tab.texts(css(".closures span, .closures small")).map(it => it.replace("\u{202f}", " "))
}

test "a supervisor closes an entrance for a whole number of hours, and reopens a side"
    with test_tabs {
  play(() => {
    shift = start_shift(:r7)
    tab = shift.supervisor.open_tab("/highways/{shift.highway_id}")
    expect not tab.is_visible("Closed entrances")
    tab.click("Close the entrance at {exit_5}")
    for hours in ["0", "1.5", "169", ""] {
      tab.type("Hours", hours)
      tab.click("Close entrance")
      expect tab.is_visible("Close entrance") and closed_sides(shift).is_empty()
    }

    tab.type("Hours", "168")
    tab.click("Close entrance")
    next_week = "Closed until Mar 8, 2027, 9:00 AM"
    expect closures_on(tab)
      == ["{exit_5} toward Highmoor", next_week, "{exit_5} toward Saltmouth", next_week]

    wait(1s)
    tab.click("Close the entrance at {exit_5}")
    tab.type(css("dialog select"), "down")
    tab.type("Hours", "2")
    tab.click("Close entrance")
    wait(1s)
    tab.click("Reopen {exit_5} toward Highmoor")
    expect closures_on(tab) == ["{exit_5} toward Saltmouth", "Closed until Mar 1, 2027, 11:00 AM"]
  })
}

test "only a side that has an entrance is offered for closing" with test_tabs {
  play(() => {
    shift = start_shift(:r7)
    tab = shift.supervisor.open_tab("/highways/{shift.highway_id}")
    expect not tab.is_visible("Close the entrance at Canal Aqueduct")
    tab.click("Close the entrance at Exit 4 Oxley")
    expect tab.count(css("dialog option")) == 1
    tab.type("Hours", "6")
    tab.click("Close entrance")
    expect closed_sides(shift) == ["Exit 4 Oxley down 15:00"]
  })
}

test "on a phone, a landmark's buttons don't overlap" with test_tabs {
  play(() => {
    shift = start_shift(:r7)
    tab = shift.supervisor.open_tab("/highways/{shift.highway_id}")
    tab.resize(360, 800)
    boxes =
      ["Close the entrance at", "Edit", "Remove"].map(verb => tab.bounding_box("{verb} {exit_5}"))
    expect not boxes[0].overlaps(boxes[1]) and not boxes[1].overlaps(boxes[2])
  })
}

test "a highway that has a closure can be removed" with test_tabs {
  play(() => {
    shift = start_shift(:r7)
    shift.close_entrance(exit_5, :both, hours: 1)
    tab = shift.supervisor.open_tab("/highways/{shift.highway_id}")
    tab.click("Remove highway")
    tab.click("Remove")
    wait(2h)
    expect shift.cara.send(Server.highways.list()).is_empty()
  })
}

test "a closure outlasts a restart, and everyone sees it until its time is up" with test_tabs {
  play(() => {
    shift = start_shift(:r7)
    shift.close_entrance(exit_5, :up)
    kill()
    start([])
    wait(5h + 59m)
    tab = each(shift.cara, shift.pat).open_tab("/highways/{shift.highway_id}")
    expect closures_on(tab) == ["{exit_5} toward Highmoor", "Closed until Mar 1, 2027, 3:00 PM"]
    expect not tab.is_visible("Reopen {exit_5} toward Highmoor")
    expect not tab.is_visible("Close the entrance at {exit_3}")
    expect shift.detail(open_at_post(shift, 50)).summary.briefing.entrance(:up)?.name == exit_3

    wait(2m)
    expect closures_on(tab).is_empty() and not tab.is_visible("Closed entrances")
    expect shift.detail(open_at_post(shift, 50)).summary.briefing.entrance(:up)?.name == exit_5
  })
}

// ## A request's screens

fn marked_on(tab: BrowserTab) -> List<Text> {
  tab.texts(css(".road li:has(.badge.warning) .title"))
}

test "the board and the request pass over a closed entrance, which is marked on its side"
    with test_tabs {
  play(() => {
    shift = call_on_r7(:up, post: 50)
    other = open_at_post(shift, 44, :down)
    (board, tab) = (shift.pat.open_tab("/"), shift.cara.open_tab("/requests/1"))
    expect tab.texts(css(".figure, .entrance strong")) == ["km 49.5 to 50.5", exit_5]

    shift.close_entrance(exit_5, :up)
    wait(1s)
    expect board.texts(css(".where > *")) == [
      "km 49.5 to 50.5 · 1.0 km to search", "Enter at {exit_3}",
      "km 44.5 to 43.5 · 1.0 km to search", "Enter at {exit_5}",
    ]
    expect tab.texts(css(".figure, .entrance strong")) == ["km 49.5 to 50.5", exit_3]
    expect tab.has_text(css(".entrance"), "Start looking after 26.5 km.")
    expect marked_on(tab) == [exit_5] and tab.is_visible("Entrance closed")

    tab.visit("/requests/{other}")
    expect tab.texts(css(".entrance strong")) == [exit_5] and marked_on(tab).is_empty()
  })
}

test "with no open entrance, the stretch is still shown, and the patrol is told" with test_tabs {
  play(() => {
    shift = call_on_r7(none, post: 80)
    take_and_read(shift.pat)
    shift.close_entrance(summit, :both)
    shift.close_entrance("Exit 8 Highmoor", :down)
    tab = shift.pat.open_tab("/requests/1")
    expect tab.texts(css(".figure, .entrance strong"))
      == ["km 79.5 to 80.5", "Exit 6 Quarry Road", "km 80.5 to 79.5", "No open entrance before it"]
    expect tab.texts(css(".news li")) == [
      "If toward Highmoor: search km 79.5 to 80.5, entering at Exit 6 Quarry Road (km 63.2).",
      "If toward Saltmouth: search km 80.5 to 79.5, which has no open entrance before it.",
    ]

    tab.visit("/")
    expect tab.texts(css(".where .aside"))
      == ["Enter at Exit 6 Quarry Road", "No open entrance before it"]
  })
}

test "a closed request keeps the entrance that it closed with, and marks none" with test_tabs {
  play(() => {
    shift = call_on_r7(:up, post: 50)
    take_and_read(shift.pat)
    shift.pat.send(Server.patrol.finish(1, :fixed, ""))
    shift.close_entrance(exit_5, :up)
    tab = shift.cara.open_tab("/requests/1")
    expect tab.texts(css(".entrance strong")) == [exit_5] and marked_on(tab).is_empty()
  })
}
