import test_tabs { BrowserTab, css }
import server/scenarios
import ./account { signed_in }
import ./fixtures { a1, add_a1, start_shift }
import ./main { play }
import ./patrol

fn fill_in_highway(tab: BrowserTab, name: Str, first_km: Str, last_km: Str) {
  tab.type("Name", name)
  tab.type("First kilometer", first_km)
  tab.type("Town at that end", "Ash")
  tab.type("Last kilometer", last_km)
  tab.type("Town at the far end", "Elm")
  tab.click("Save highway")
}

test "a supervisor lists a highway, and is told of their mistakes" with scenarios, test_tabs {
  play(() => {
    tab = signed_in("admin").open_tab("/highways")
    tab.click("Add a highway")
    fill_in_highway(tab, "A1", "80", "20")
    expect tab.has_text(css("dialog"), "The last kilometer has to be higher than the first.")
    fill_in_highway(tab, "A1", "20", "80.5")

    tab.visit("/highways")
    expect tab.texts(css(".highway h2")) == ["Ash – Elm"]
    expect tab.has_text(css(".highway"), "km 20.0 to 80.5")

    tab.click("Add a highway")
    fill_in_highway(tab, " a1", "0", "5")
    expect tab.is_visible("A1 is already listed.")
  })
}

test "a correction can't give a highway another's name, or its two directions the same one"
    with scenarios {
  play(() => {
    admin = signed_in("admin")
    a2 = Route { ..a1.route, name: "A2" }
    (_, id) = (add_a1(admin), admin.send(Server.highways.add(a2)))
    (wrong, message) = each(
      (Route { ..a2, name: "a1" }, "A1 is already listed."),
      (Route { ..a2, high_end: "ash " }, "The two directions need different names."),
    )
    expect admin.send(Server.highways.change(id, Edit.of(a2, wrong))) fails e
      and e.message == message
  })
}

test "a highway's towns can't be swapped while a patrol is on its way toward one" with scenarios {
  play(() => {
    shift = start_shift()
    shift.send_pat()
    swapped = Route { ..a1.route, low_end: "Elm", high_end: "Ash" }
    swapping = Server.highways.change(shift.highway_id, Edit.of(a1.route, swapped))
    expect shift.supervisor.send(swapping) fails e
      and e.message == "Request 1 is heading toward Elm. Change that town once it's closed."
    shift.pat.send(Server.patrol.finish(1, :fixed, ""))
    expect shift.supervisor.send(swapping) == swapped
  })
}

test "neither town can be renamed while a request's direction isn't sure" with scenarios {
  play(() => {
    shift = start_shift()
    number = shift.open(none)

    // This holds even if the clues fit only one way, since they can be withdrawn.
    if each(false, true) { shift.add_clue(:passed, "North Services") }
    (renamed, town) = each(
      (Route { ..a1.route, low_end: "Oak" }, "Ash"),
      (Route { ..a1.route, high_end: "Yew" }, "Elm"),
    )
    renaming = Server.highways.change(shift.highway_id, Edit.of(a1.route, renamed))
    expect shift.supervisor.send(renaming) fails e
      and e.message == "Request 1 may be heading toward {town}. Change that town once it's closed."
    shift.pat.send(Server.patrol.take_request(number))
    shift.pat.send(Server.patrol.finish(number, :fixed, ""))
    expect shift.supervisor.send(renaming) == renamed
  })
}

test "all else about a highway can be corrected while a request is open" with scenarios {
  play(() => {
    shift = start_shift()
    a2 = Route { ..a1.route, name: "A2" }
    (a2_id, _) = (shift.supervisor.send(Server.highways.add(a2)), shift.open(:down))
    longer = Route {
      ..a1.route,
      name: "M1",
      high_end: "Yew",
      extent: road.Stretch { low: 0, high: 70 },
    }

    (id, was, now) =
      each((shift.highway_id, a1.route, longer), (a2_id, a2, Route { ..a2, low_end: "Oak" }))
    expect shift.supervisor.send(Server.highways.change(id, Edit.of(was, now))) == now
  })
}

test "a highway can't be shortened past one of its landmarks" with scenarios, test_tabs {
  play(() => {
    admin = signed_in("admin")
    tab = admin.open_tab("/highways/{add_a1(admin)}")
    tab.click("Edit highway")
    fill_in_highway(tab, "A1", "0", "47.9")
    expect tab.is_visible("That would leave out Exit 4 Dale, at km 48.0.")
    fill_in_highway(tab, "A1", "0", "48")
    expect tab.is_visible("km 0.0 to 48.0 · 7 landmarks")
  })
}

test "a supervisor removes a highway, once they've confirmed it" with scenarios, test_tabs {
  play(() => {
    admin = signed_in("admin")
    tab = admin.open_tab("/highways/{add_a1(admin)}")
    tab.click("Remove highway")
    tab.click("Remove")
    expect tab.address() == "/highways" and tab.is_visible("No highways are listed yet.")
  })
}
