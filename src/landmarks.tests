import test_tabs { css }
import server/scenarios { wait }
import ./account { signed_in }
import ./fixtures { add_a1, landmark_named, start_shift }
import ./highways
import ./interview
import ./main { play }
import ./patrol
import ./people { invited }

with scenarios

test "a highway's landmarks are shown in order, with their sides and entrances" with test_tabs {
  play(() => {
    id = add_a1(signed_in("admin"))
    tab = invited("ann", :call_taker).0.open_tab("/highways/{id}")
    expect tab.texts(css("td.km")) == ["4.0", "12.0", "18.0", "24.5", "30.0", "36.0", "48.0"]
    both = "Both ways"
    expect tab.texts(css("td.sides")) == [both, "Toward Ash", both, both, both, "Toward Elm", both]
    expect tab.texts(css("td.entrance")) == [both, "None", both, "None", "Toward Ash", "None", both]
    expect not tab.is_visible("Add a landmark") and not tab.is_visible("Edit Iron Bridge")
  })
}

test "a supervisor adds, corrects and removes a landmark" with test_tabs {
  play(() => {
    admin = signed_in("admin")
    tab = admin.open_tab("/highways/{add_a1(admin)}")
    tab.click("Add a landmark")
    tab.type(css("dialog select.kind"), "bridge")
    tab.type("Name", "Mill Viaduct")
    tab.type("Kilometer", "50.1")
    tab.click("Save landmark")
    expect tab.is_visible("Km 50.1 is off this highway, which runs from km 0.0 to 50.0.")
    tab.type("Kilometer", "41")
    tab.click("Save landmark")
    added = landmark_named(admin, "Mill Viaduct")
    expect (added.kind, added.km, added.sides, added.entrance) == (:bridge, 41, :both, none)

    tab.click("Done")
    tab.click("Edit Mill Viaduct")
    tab.type("Kilometer", "42.5")
    tab.click("Save landmark")
    expect landmark_named(admin, "Mill Viaduct") == Landmark { ..added, km: 42.5 }

    tab.click("Remove Mill Viaduct")
    tab.click("Remove")
    expect tab.count(css("td.km")) == 7
  })
}

test "correcting an exit's direction doesn't give it an entrance" with test_tabs {
  play(() => {
    admin = signed_in("admin")
    id = add_a1(admin)
    admin.send(Server.landmarks.add(id, Landmark { name: "Mill Road", km: 41, entrance: none }))
    tab = admin.open_tab("/highways/{id}")
    tab.click("Edit Mill Road")
    tab.type("Direction", "up")
    tab.click("Save landmark")
    saved = landmark_named(admin, "Mill Road")
    expect (saved.sides, saved.entrance) == (:up, none)
  })
}

test "an entrance that was saved or chosen stays, whichever other field is changed" with test_tabs {
  play(() => {
    admin = signed_in("admin")
    id = add_a1(admin)
    tab = admin.open_tab("/highways/{id}")
    entrance: road.Sides? = each(none, some(road.Sides.up))
    if each(true, false) {
      admin.send(Server.landmarks.add(id, Landmark { name: "Mill", km: 41, entrance }))
      tab.reload()
      tab.click("Edit Mill")
    } else {
      tab.click("Add a landmark")
      tab.type("Name", "Mill")
      tab.type("Entrance for patrols", entrance?.name else "")
    }

    for (field, typed) in [
      ("Kind", "bridge"), ("Direction", "up"), ("Kind", "exit"), ("Kilometer", "42"),
    ] {
      tab.type(field, typed)
      expect tab.value("Entrance for patrols") == (entrance?.name else "")
    }

    tab.click("Save landmark")
    expect landmark_named(admin, "Mill").entrance == entrance
  })
}

test "a supervisor is told if a landmark's new direction leaves out its entrance" with test_tabs {
  play(() => {
    admin = signed_in("admin")
    tab = admin.open_tab("/highways/{add_a1(admin)}")
    tab.click("Edit Exit 3 Cedar")
    tab.type("Direction", "up")
    tab.click("Save landmark")
    expect tab.has_text(css("dialog"), "An entrance has to be on a side that the landmark is on.")
  })
}

test "each new landmark is given the usual entrance until one is chosen" with test_tabs {
  play(() => {
    admin = signed_in("admin")
    tab = admin.open_tab("/highways/{add_a1(admin)}")
    tab.click("Add a landmark")
    for name in ["Mill", "Ford"] {
      tab.type("Direction", "down")
      expect tab.value("Entrance for patrols") == "down"
      tab.type("Name", name)
      tab.type("Kilometer", "41")
      tab.type("Entrance for patrols", "")
      tab.click("Save landmark")
      wait(1s)
    }
  })
}

test "pasted rows are all added, or none are" with test_tabs {
  play(() => {
    admin = signed_in("admin")
    tab = admin.open_tab("/highways/{add_a1(admin)}")
    tab.click("Paste a list")
    tab.type("Rows", "41,bridge,Mill Viaduct\n44,bridge,Iron Bridge")
    tab.click("Add them")
    expect tab.is_visible("Iron Bridge is already listed on that side, at km 24.5.")
    expect admin.send(Server.highways.list())[0].landmarks.size == 7
    tab.type("Rows", "41,bridge,Mill Viaduct\n44,bridge,Stone Bridge")
    tab.click("Add them")
    expect tab.is_visible("Added 2 landmarks.")
    expect tab.texts(css("td.km"))[5..] == ["36.0", "41.0", "44.0", "48.0"]
  })
}

test "two landmarks can share a name only if they're on opposite sides" {
  play(() => {
    admin = signed_in("admin")
    id = add_a1(admin)
    namesake = Landmark { name: "north services", km: 35, sides: each(:up, :both) }
    expect admin.send(Server.landmarks.add(id, namesake)) fails e
      and e.message == "North Services is already listed on that side, at km 36.0."
    admin.send(Server.landmarks.add(id, Landmark { ..namesake, sides: :down }))
  })
}

test "a correction can't give a landmark another's name, or move it off the highway" {
  play(() => {
    admin = signed_in("admin")
    (id, bridge) = (add_a1(admin), landmark_named(admin, "Iron Bridge"))
    (wrong, message) = each(
      (
        Landmark { ..bridge, name: "EXIT 2 birch" },
        "Exit 2 Birch is already listed on that side, at km 18.0.",
      ),
      (
        Landmark { ..bridge, km: 50.1 },
        "Km 50.1 is off this highway, which runs from km 0.0 to 50.0.",
      ),
    )
    expect admin.send(Server.landmarks.change(id, bridge.id, Edit.of(bridge, wrong))) fails e
      and e.message == message
  })
}

test "the server gives each landmark its own id, whatever it's sent" {
  play(() => {
    admin = signed_in("admin")
    (id, bridge) = (add_a1(admin), landmark_named(admin, "Iron Bridge"))
    admin.send(Server.landmarks.add(id, Landmark { ..bridge, name: "Tin Bridge" }))
    _ = admin.send(Server.landmarks.paste(id, "41,bridge,Mill Viaduct\n44,bridge,Stone Bridge"))
    _ = admin.send(Server.landmarks.change(id, bridge.id, Edit.of(bridge, Landmark {
      ..bridge,
      id: "other",
    })))

    expect landmark_named(admin, "Iron Bridge") == bridge
    expect Set.of(admin.send(Server.highways.one(id)).landmarks.map(it => copy it.id)).size == 10
  })
}

test "a landmark isn't changed or removed from a screen that's out of date" {
  play(() => {
    admin = signed_in("admin")
    (id, bridge) = (add_a1(admin), landmark_named(admin, "Iron Bridge"))
    moving = Server.landmarks.change(id, bridge.id, Edit.of(bridge, Landmark { ..bridge, km: 25 }))
    _ = admin.send(moving)
    expect admin.send(moving) fails e and e.code == "changed_elsewhere"
    expect admin.send(Server.landmarks.remove(id, Seen.of(bridge))) fails e
      and e.code == "changed_elsewhere"
  })
}

// ## While an open request's clue names it

test "a stretch follows a landmark that's corrected, which can't be removed meanwhile" {
  play(() => {
    shift = start_shift()
    _ = shift.open()
    shift.add_clue(:passed, "Iron Bridge")
    if each(false, true) { shift.pat.send(Server.patrol.take_request(1)) }
    bridge = landmark_named(shift.cara, "Iron Bridge")
    change = Edit.of(bridge, Landmark { ..bridge, km: 17 })
    moved = shift.supervisor.send(Server.landmarks.change(shift.highway_id, bridge.id, change))
    expect shift.finding() == "17.0 to 50.0 from Exit 1 Alder"
    expect shift.supervisor.send(Server.landmarks.remove(shift.highway_id, Seen.of(moved))) fails e
      and e.message == "A clue in request 1 names it. Remove it once that's closed."
  })
}

test "an order names two different landmarks that are listed, and neither can then be removed" {
  play(() => {
    shift = start_shift()
    number = shift.open()
    (birch, bridge) =
      (landmark_named(shift.cara, "Exit 2 Birch"), landmark_named(shift.cara, "Iron Bridge"))
    has_passed = each(true, false)
    expect shift.cara.send(
      Server.interview.add_clue(number, :order(birch.id, birch.id, has_passed))
    ) fails e and e.message == "Choose two different landmarks."
    for (since_id, next_id) in [(birch.id, "tower"), ("tower", birch.id)] {
      expect shift.cara.send(
        Server.interview.add_clue(number, :order(since_id, next_id, has_passed))
      ) fails e and e.kind is :not_found
    }

    shift.cara.send(Server.interview.add_clue(number, :order(birch.id, bridge.id, has_passed)))
    for named in [birch, bridge] {
      expect shift.supervisor.send(
        Server.landmarks.remove(shift.highway_id, Seen.of(named))
      ) fails e and e.message == "A clue in request 1 names it. Remove it once that's closed."
    }
  })
}
