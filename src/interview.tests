import calls { Edit }
import tasks
import test_tabs { css }
import server/scenarios { becomes_true, kill, start, wait }
import ../share/road { Landmark }
import ./desk
import ./fixtures { a1, exit_5, landmark_named, start_shift, take_and_read }
import ./highways
import ./main { play }
import ./page_steps {
  finding_on, no, not_sure, not_yet, offers_on, press, question_on, sides_on, where_joined,
  worked_out, yes,
}
import ./patrol

with scenarios

test "each clue narrows the stretch, and withdrawing one widens it again" {
  play(() => {
    shift = start_shift()
    number = shift.open()
    expect shift.finding() == "0.0 to 50.0 from nowhere"
    shift.add_clue(:passed, "Iron Bridge")
    shift.add_clue(:ahead, "North Services")
    expect shift.finding() == "24.5 to 36.0 from Exit 2 Birch"
    shift.cara.send(Server.interview.withdraw_clue(number, shift.clue(:passed, "Iron Bridge")))
    expect shift.finding() == "0.0 to 36.0 from nowhere"
    expect shift.detail().log.map(it => "{it.author} {it.text}") == [
      "cara withdrew a clue: Passed Iron Bridge",
      "cara added a clue: North Services is still ahead",
      "cara added a clue: Passed Iron Bridge",
      "cara opened the request",
    ]
  })
}

test "a conflict has no question, and says whether the other direction would fit" {
  play(() => {
    shift = start_shift()
    number = shift.open()
    shift.add_clue(:passed, "Exit 3 Cedar")
    expect not shift.detail().fits_other_way
    shift.add_clue(:ahead, "Exit 2 Birch")
    expect shift.finding() == "conflict" and shift.detail().question is none
    expect shift.detail().fits_other_way

    shift.cara.send(Server.interview.set_direction(number, :down))
    expect shift.finding() == "18.0 to 30.0 from Exit 3 Cedar"
    shift.add_clue(:ahead, "Exit 3 Cedar")
    expect shift.finding() == "conflict" and not shift.detail().fits_other_way
  })
}

test "two call takers who add clues at the same moment lose neither, and repeat neither" {
  play(() => {
    simulate(only: [], () => {
      shift = start_shift()
      number = shift.open()
      (first, second) = (shift.clue(:passed, "Exit 2 Birch"), shift.clue(:ahead, "Iron Bridge"))
      sends = [(shift.cara, first), (shift.supervisor, first), (shift.supervisor, second)]
      replies =
        tasks.map_index(3, i => sends[i].0.post_call(Server.interview.add_clue(number, sends[i].1)))
      expect replies.count(reply => reply.status() == 200) == 2
      expect shift.finding() == "18.0 to 24.5 from Exit 2 Birch"
    })
  })
}

test "a clue can't name another highway's landmark, or come from a patrol" {
  play(() => {
    shift = start_shift()
    a2 = shift.supervisor.send(Server.highways.add(road.Route { ..a1.route, name: "A2" }))
    number = shift.cara.send(Server.desk.open(a2, fixtures.maya, :up))
    adding = Server.interview.add_clue(number, shift.clue(:passed, "Iron Bridge"))
    expect shift.cara.send(adding) fails e
      and e.message == "That landmark isn't listed on this highway."
    expect shift.pat.send(Server.interview.add_clue(number, :post(3))) fails e
      and e.kind is :forbidden
  })
}

test "a request has room for 40 clues" {
  play(() => {
    shift = start_shift()
    number = shift.open()
    for count in 1..=40 {
      shift.cara.send(Server.interview.add_clue(number, :remark("Cow {count}")))
    }

    expect shift.cara.send(Server.interview.add_clue(number, :post(3))) fails e
      and e.message == "A request can have 40 clues. Withdraw one first."
  })
}

test "a stretch follows a landmark that's corrected, which can't be removed meanwhile" {
  play(() => {
    shift = start_shift()
    _ = shift.open()
    shift.add_clue(:passed, "Iron Bridge")
    if each(false, true) { shift.pat.send(Server.patrol.take_request(1)) }
    bridge = landmark_named(shift.cara, "Iron Bridge")
    change = Edit.of(bridge, Landmark { ..bridge, km: 17 })
    moved = shift.supervisor.send(Server.landmarks.change(shift.highway_id, bridge.id, change))
    expect shift.finding() == "17.0 to 50.0 from Exit 1 Alder"
    expect shift.supervisor.send(Server.landmarks.remove(shift.highway_id, Seen.of(moved))) fails e
      and e.message == "A clue in request 1 names it. Remove it once that's closed."
  })
}

// ## Through the page

test "a call taker narrows the stretch by the suggested questions" with test_tabs {
  play(() => {
    shift = start_shift()
    tab = shift.cara.open_tab("/requests/{shift.open()}")
    tab.click("Not sure, or none of these")
    wait(1s)
    expect tab.is_visible("No open entrance before it") and tab.is_visible("Red arch")
    expect tab.is_visible("“Have you passed Iron Bridge?”")
    tab.click("Yes, passed it")
    expect tab.is_visible("“Have you passed North Services?”")
    wait(1s)
    tab.click("Not sure")
    expect tab.is_visible("“Have you passed Exit 3 Cedar?”")
    wait(1s)
    tab.click(not_yet)
    expect finding_on(tab) == [
      "km 24.5 to 30.0",
      "5.5 km to search",
      "Patrol enters at km 18.0",
      "Exit 2 Birch",
      "Toward Elm. Start looking after 6.5 km.",
    ]
    expect tab.is_visible("“Can you see a kilometer post?”")
    expect tab.texts(css(".clue")) == ["Passed Iron Bridge", "Exit 3 Cedar is still ahead"]
  })
}

test "a double click doesn't answer the next question too" with test_tabs {
  play(() => {
    shift = start_shift()
    tab = shift.cara.open_tab("/requests/{shift.open()}")
    tab.double_click("Exit 1 Alder")
    wait(1s)
    tab.double_click("Yes, passed it")
    expect tab.texts(css(".clue")) == ["Joined at Exit 1 Alder", "Passed Iron Bridge"]
  })
}

test "an answer isn't recorded for a question that came while the caller was thinking"
    with test_tabs {
  play(() => {
    shift = start_shift()
    tab = shift.cara.open_tab("/requests/{shift.open()}")
    tab.click("Not sure, or none of these")
    expect tab.is_visible("“Have you passed Iron Bridge?”")
    shift.supervisor.send(Server.interview.add_clue(1, shift.clue(:passed, "Exit 2 Birch")))
    wait(3s)
    expect tab.is_visible("“Have you passed North Services?”")

    (button, logged) = each(
      ("Yes, passed it", "added a clue: Passed North Services"),
      (not_yet, "added a clue: North Services is still ahead"),
      ("Not sure", "asked about North Services, and the caller wasn't sure"),
    )
    tab.click(button)
    expect shift.detail().log[0].text == "added a clue: Passed Exit 2 Birch"
    expect tab.screen().contains("this has changed")

    wait(1s)
    tab.click(button)
    expect shift.detail().log[0].text == logged
  })
}

test "a landmark is found by its looks, and a post or a remark is added" with test_tabs {
  play(() => {
    shift = start_shift()
    tab = shift.cara.open_tab("/requests/{shift.open(:down)}")
    tab.type("Which landmark?", "red")
    tab.press("enter")
    tab.click("Still ahead")
    tab.type("At most how many km away?", "3")
    tab.click("Add clue")
    expect finding_on(tab)[..2] == ["km 27.5 to 24.5", "3.0 km to search"]
    expect finding_on(tab)[3..] == ["Exit 3 Cedar", "Toward Ash. Start looking after 2.5 km."]

    tab.click("Kilometer post")
    tab.type("Number on the post", "27.4")
    tab.set_network(:lost_reply(1))
    tab.click("Add clue")
    wait(45s)
    tab.click("Other")
    tab.type("What else can they see?", "A red barn")
    tab.click("Add clue")
    expect finding_on(tab)[0] == "km 27.5 to 26.9"
    expect tab.texts(css(".clue"))
      == ["Iron Bridge is less than 3.0 km ahead", "Can see kilometer post 27.4", "“A red barn”"]
  })
}

test "a conflict names its clues and shows no position, until it's settled" with test_tabs {
  play(() => {
    shift = start_shift()
    number = shift.open()
    shift.add_clue(:passed, "Exit 3 Cedar")
    shift.add_clue(:ahead, "Exit 2 Birch")
    shift.add_clue(:ahead, "South Services")
    shift.cara.send(Server.interview.add_clue(number, :remark("Cows")))
    tab = shift.cara.open_tab("/requests/{number}")
    expect finding_on(tab) == ["The clues conflict"]
    expect tab.count(css(".shade, .way-in, .question")) == 0
    expect tab.count(css(".clues .badge", text: "In conflict")) == 3
    expect tab.texts(css(".clues li:not(:has(.badge)) .clue")) == ["“Cows”"]
    expect tab.texts(css(".conflict li")) == [
      "“Passed Exit 3 Cedar” and “Exit 2 Birch is still ahead” can't both be true.",
      "South Services is only on the side toward Ash.",
    ]
    expect tab.has_text(css(".conflict"), "would all fit if the driver were heading toward Ash")

    tab.click("Switch to Ash")
    expect finding_on(tab)[0] == "km 30.0 to 18.0"
    expect finding_on(tab)[4] == "Toward Ash. Start looking at once."
    tab.click("Withdraw: Exit 2 Birch is still ahead")
    expect finding_on(tab)[0] == "km 30.0 to 12.0"
  })
}

test "the road is listed as it's driven, and shaded only where the driver can be" with test_tabs {
  play(() => {
    shift = start_shift()
    number = shift.open(:down)
    tab = shift.cara.open_tab("/requests/{number}")
    tab.click("Passed: Iron Bridge")
    wait(1s)
    tab.click("Ahead: South Services")
    expect tab.texts(css(".road .km")) == ["30.0", "24.5", "18.0", "12.0", "4.0"]
    expect tab.texts(css(".shaded-after .title")) == ["Iron Bridge", "Exit 2 Birch"]
    expect tab.texts(css(".shaded-before .title")) == ["Exit 2 Birch", "South Services"]
    expect tab.texts(css("li:has(.joins) .title")) == ["Exit 3 Cedar"]

    shift.cara.send(Server.interview.add_clue(number, :post(24.3)))
    expect becomes_true(5s, () => tab.texts(css(".shaded-before .km")) == ["23.8"])
    wait(1s)
    tab.click("Passed: Iron Bridge")
    expect tab.texts(css(".shaded-after .km")) == ["24.8", "24.5"]

    tab.click("Show it all")
    expect tab.texts(css(".road .km"))
      == ["50.0", "48.0", "30.0", "24.8", "24.5", "23.8", "18.0", "12.0", "4.0", "0.0"]
  })
}

test "the drawing marks the landmarks on the driver's side, to scale" with test_tabs {
  play(() => {
    shift = start_shift()
    tab = shift.cara.open_tab("/requests/{shift.open(:down)}")
    expect tab.count(css(".marks > span")) == 6
    expect tab.attribute(css("[data-tip='South Services, km 12.0']"), "style") == "left: 76%;"
  })
}

// ## Where they joined

test "a caller who joined at Exit 6, and is at km 72.5, is found by truthful answers"
    with test_tabs {
  play(() => {
    shift = start_shift(:r7)
    tab = shift.cara.open_tab("/requests/{shift.open()}")
    loop {
      tab.click(match tab.texts(css(".question h2"))[0] {
        "“Can you see a kilometer post?”" => break
        "“Where did you join the highway?”" => "Exit 6 Quarry Road"
        "“Have you passed Blackwater Viaduct?”" => "Yes, passed it"
        else => not_yet
      })

      wait(1s)
    }

    expect shift.finding() == "70.9 to 77.4 from Exit 6 Quarry Road"
  })
}

test "the clue form gives where they joined, which conflicts if that side has no entrance"
    with test_tabs {
  play(() => {
    shift = start_shift(:r7)
    tab = shift.cara.open_tab("/requests/{shift.open()}")
    tab.type("Which landmark?", "coldwell")
    tab.press("enter")
    tab.click("Joined there")
    tab.click("Add clue")
    expect tab.texts(css(".clue")) == ["Joined at Exit 7 Coldwell"]
    expect finding_on(tab)[0] == "km 83.0 to 96.0"
    expect shift.detail().log[0].text == "added a clue: Joined at Exit 7 Coldwell"

    tab.click("Switch to Saltmouth")
    expect finding_on(tab) == ["The clues conflict"]
  })
}

test "the desk first asks where they joined, and goes on from there" with test_tabs {
  play(() => {
    shift = start_shift(:r7)
    tab = shift.cara.open_tab("/requests/{shift.open()}")
    expect question_on(tab) == [where_joined]
    expect offers_on(tab) == "Exit 1, Exit 2, Exit 3, Exit 5, Exit 6, Summit Services, Exit 7"
    tab.click("Exit 6 Quarry Road")
    expect tab.texts(css(".clue")) == ["Joined at Exit 6 Quarry Road"]
    expect finding_on(tab)[0] == "km 63.2 to 96.0"
    expect question_on(tab) == ["“Have you passed Summit Services?”"]
  })
}

test "the entrances come in driving order, and none would cause a conflict" with test_tabs {
  play(() => {
    shift = start_shift(:r7)
    tab = shift.cara.open_tab("/requests/{shift.open()}")
    tab.click("Ahead: Windmill Services")
    expect offers_on(tab) == "Exit 1, Exit 2, Exit 3"
    tab.visit("/requests/{shift.open(:down)}")
    expect offers_on(tab) == "Exit 8, Summit Services, Exit 6, Exit 5, Exit 4, Exit 3, Exit 2"
  })
}

test "if they aren't sure where they joined, the desk is warned until they've passed a landmark"
    with test_tabs {
  play(() => {
    shift = start_shift(:r7)
    tab = shift.cara.open_tab("/requests/{shift.open()}")
    tab.click("Not sure, or none of these")
    expect shift.detail().log[0].text == "asked where they joined, and the caller wasn't sure"
    expect tab.texts(css(".clue")).is_empty() and finding_on(tab)[0] == "km 0.0 to 96.0"
    warned: List<Text> = [
      "“Have you passed Exit 5 Thornbury?”",
      "Someone who joined after Exit 5 Thornbury will also say no.",
    ]
    expect question_on(tab) == warned
    tab.click("Passed: Exit 3 Reedham")
    expect question_on(tab) == ["“Have you passed Exit 6 Quarry Road?”"]
    wait(1s)
    tab.click("Withdraw: Passed Exit 3 Reedham")
    expect question_on(tab) == warned
  })
}

test "an entrance that the other side lacks is blamed alone, and withdrawing it asks again"
    with test_tabs {
  play(() => {
    shift = start_shift(:r7)
    tab = shift.cara.open_tab("/requests/{shift.open()}")
    tab.click("Exit 7 Coldwell")
    expect finding_on(tab)[0] == "km 83.0 to 96.0"
    wait(1s)
    tab.click("Switch to Saltmouth")
    expect tab.texts(css(".conflict li"))
      == ["“Joined at Exit 7 Coldwell” can't be true, since it has no entrance toward Saltmouth."]
    expect tab.has_text(
      css(".conflict"),
      "would all fit if the driver were heading toward Highmoor",
    )
    expect question_on(tab).is_empty()
    tab.click("Withdraw: Joined at Exit 7 Coldwell")
    expect question_on(tab) == [where_joined]
  })
}

test "an entrance isn't saved if someone else's clue has just ruled it out" with test_tabs {
  play(() => {
    shift = start_shift(:r7)
    tab = shift.cara.open_tab("/requests/{shift.open()}")
    tab.set_network(:late_request(2s))
    tab.click("Exit 6 Quarry Road")
    shift.supervisor.send(Server.interview.add_clue(1, shift.clue(:ahead, "Windmill Services")))
    tab.set_network(:ok)
    wait(10s)
    expect tab.texts(css(".clue")) == ["Windmill Services is still ahead"]
    expect tab.screen().contains("changed")
  })
}

test "a press is stopped once if someone else's clue has changed the entrances on offer"
    with test_tabs {
  play(() => {
    shift = start_shift(:r7)
    tab = shift.cara.open_tab("/requests/{shift.open()}")
    shift.supervisor.send(Server.interview.add_clue(1, shift.clue(:ahead, "Windmill Services")))
    wait(3s)
    tab.click("Exit 2 Airport")
    expect tab.screen().contains("this has changed") and tab.count(css(".clue")) == 1
    wait(1s)
    tab.click("Exit 2 Airport")
    expect finding_on(tab)[0] == "km 11.4 to 40.3"
  })
}

test "of two answers at the same moment one is saved, and only an offered entrance is" {
  play(() => {
    shift = start_shift()
    number = shift.open()
    some(:where_joined(entrances)) = shift.detail().question else panic("it's the first question")
    offered = Seen.of(entrances)
    bridge_id = landmark_named(shift.cara, "Iron Bridge").id
    expect shift.cara.send(Server.interview.answer_where_joined(number, offered, bridge_id)) fails e
      and e.message == "That entrance wasn't offered."

    takers = [shift.cara, shift.supervisor]
    replies = simulate(only: [], () => tasks.map_index(2, i => {
      takers[i].post_call(
        Server.interview.answer_where_joined(number, offered, entrances[i].listed.id)
      )
    }))

    expect replies.count(reply => reply.status() == 200) == 1
    expect shift.detail().summary.briefing.facts.size == 1
  })
}

// ## Clues about order

test "the clue form gives an order, which narrows a chosen direction and conflicts in the other"
    with test_tabs {
  play(() => {
    shift = start_shift()
    tab = shift.cara.open_tab("/requests/{shift.open()}")
    tab.click("Order")
    tab.type("First they passed", "birch")
    tab.press("enter")
    tab.type("And after that", "red")
    tab.press("enter")
    tab.click("Add clue")
    expect tab.texts(css(".clue, .clues small"))
      == ["Passed Iron Bridge after Exit 2 Birch", "km 24.5, km 18.0"]
    expect finding_on(tab)[0] == "km 24.5 to 50.0"
    expect question_on(tab) == ["“Have you passed North Services?”"]

    tab.click("Switch to Ash")
    expect tab.texts(css(".conflict li")) == [
      "“Passed Iron Bridge after Exit 2 Birch” can't be true, since Exit 2 Birch doesn't come first toward Ash.",
    ]
    tab.click("Withdraw: Passed Iron Bridge after Exit 2 Birch")
    expect finding_on(tab)[0] == "km 50.0 to 0.0"
  })
}

test "an order names two different landmarks that are listed, and neither can then be removed" {
  play(() => {
    shift = start_shift()
    number = shift.open()
    (birch, bridge) =
      (landmark_named(shift.cara, "Exit 2 Birch"), landmark_named(shift.cara, "Iron Bridge"))
    has_passed = each(true, false)
    expect shift.cara.send(
      Server.interview.add_clue(number, :order(birch.id, birch.id, has_passed))
    ) fails e and e.message == "Choose two different landmarks."
    for (since_id, next_id) in [(birch.id, "tower"), ("tower", birch.id)] {
      expect shift.cara.send(
        Server.interview.add_clue(number, :order(since_id, next_id, has_passed))
      ) fails e and e.kind is :not_found
    }

    shift.cara.send(Server.interview.add_clue(number, :order(birch.id, bridge.id, has_passed)))
    for named in [birch, bridge] {
      expect shift.supervisor.send(
        Server.landmarks.remove(shift.highway_id, Seen.of(named))
      ) fails e and e.message == "A clue in request 1 names it. Remove it once that's closed."
    }
  })
}

test "passing a landmark before the one where they joined is a conflict" with test_tabs {
  play(() => {
    shift = start_shift(:r7)
    number = shift.open()
    shift.add_clue(:joined, "Exit 6 Quarry Road")
    shift.add_clue(:passed, "Exit 5 Thornbury")
    tab = shift.cara.open_tab("/requests/{number}")
    expect tab.texts(css(".conflict li"))
      == ["“Joined at Exit 6 Quarry Road” and “Passed Exit 5 Thornbury” can't both be true."]
    expect tab.has_text(
      css(".conflict"),
      "would all fit if the driver were heading toward Saltmouth",
    )
  })
}

// ## A direction that isn't sure

test "passing a landmark after joining tells the direction, and choosing the other is a conflict"
    with test_tabs {
  play(() => {
    shift = start_shift(:r7)
    number = shift.open(none)
    shift.add_clue(:joined, "Exit 6 Quarry Road")
    shift.add_clue(:passed, "Exit 5 Thornbury")
    tab = shift.cara.open_tab("/requests/{number}")
    only_down: List<Text> = [worked_out, "km 46.8 to 0.0", "Exit 5 Thornbury"]
    expect sides_on(tab) == only_down and tab.has_text(css(".finding h2"), "Toward Saltmouth")

    tab.click("Choose Highmoor")
    expect sides_on(tab) == [
      "The clues conflict",
      "“Joined at Exit 6 Quarry Road” and “Passed Exit 5 Thornbury” can't both be true.",
    ]
    expect tab.has_text(
      css(".conflict"),
      "would all fit if the driver were heading toward Saltmouth",
    )

    wait(1s)
    tab.click("Switch to “Not sure”")
    expect sides_on(tab) == only_down
    expect shift.detail().log[..2].map(it => it.text)
      == ["changed the direction: not sure", "changed the direction: toward Highmoor"]
  })
}

test "if neither direction fits, the conflict is explained for each" with test_tabs {
  play(() => {
    shift = start_shift(:r7)
    number = shift.open(none)
    shift.add_clue(:passed, "Marsh Lane Services")
    shift.add_clue(:passed, "Pinewood Rest Area")
    tab = shift.cara.open_tab("/requests/{number}")
    expect sides_on(tab) == [
      "Toward Highmoor",
      "The clues conflict",
      "Pinewood Rest Area is only on the side toward Saltmouth.",
      "Toward Saltmouth",
      "The clues conflict",
      "Marsh Lane Services is only on the side toward Highmoor.",
    ]
    expect tab.count(css(".shade, .way-in, .shaded-after, .question")) == 0
    expect tab.count(css(".clues .badge", text: "In conflict")) == 2
    expect not tab.screen().contains("would all fit")
  })
}

test "joining at two landmarks is a conflict in each direction, until one is withdrawn"
    with test_tabs {
  play(() => {
    shift = start_shift(:r7)
    number = shift.open()
    shift.add_clue(:joined, "Exit 3 Reedham")
    shift.add_clue(:joined, "Exit 6 Quarry Road")
    tab = shift.cara.open_tab("/requests/{number}")
    conflict: List<Text> = [
      "The clues conflict",
      "“Joined at Exit 3 Reedham” and “Joined at Exit 6 Quarry Road” can't both be true.",
    ]
    expect sides_on(tab) == conflict and not tab.screen().contains("would all fit")

    tab.click("Switch to “Not sure”")
    expect sides_on(tab) == ["Toward Highmoor"] + conflict + ["Toward Saltmouth"] + conflict

    wait(1s)
    tab.click("Withdraw: Joined at Exit 6 Quarry Road")
    expect sides_on(tab) == [
      "Toward Highmoor", "km 23.0 to 96.0", "Exit 3 Reedham",
      "Toward Saltmouth", "km 23.0 to 0.0", "Exit 3 Reedham",
    ]
  })
}

test "each side has its own drawing and list, and a clue isn't blamed while either side fits"
    with test_tabs {
  play(() => {
    shift = start_shift()
    number = shift.open(none)
    shift.cara.send(Server.interview.add_clue(number, :post(20)))
    tab = shift.cara.open_tab("/requests/{number}")
    expect tab.attribute(css(".side:first-child .shade"), "style") == "left: 39%; right: 59%;"
    expect tab.attribute(css(".side:last-child .shade"), "style") == "left: 59%; right: 39%;"
    expect tab.texts(css(".shaded-after .km")) == ["19.5", "20.5"]
    expect tab.texts(css("li:has(.joins) .title")) == ["Exit 2 Birch", "Exit 3 Cedar"]

    shift.add_clue(:passed, "Iron Bridge")
    wait(3s)
    expect tab.texts(css(".shaded-after .km")) == ["20.5"] and tab.count(css(".shade")) == 1
    expect tab.count(css(".clues .badge")) == 0
  })
}

test "the desk asks where they joined on either side, which can tell the direction" with test_tabs {
  play(() => {
    shift = start_shift(:r7)
    tab = shift.cara.open_tab("/requests/{shift.open(none)}")
    expect sides_on(tab) == [
      "Toward Highmoor", "km 0.0 to 96.0", "Exit 1 Saltmouth Docks",
      "Toward Saltmouth", "km 96.0 to 0.0", "Exit 8 Highmoor",
    ]
    expect question_on(tab) == [where_joined]
    expect offers_on(tab)
      == "Exit 1, Exit 2, Exit 3, Exit 4, Exit 5, Exit 6, Summit Services, Exit 7, Exit 8"
    press(tab, "Exit 4 Oxley")
    expect sides_on(tab) == [worked_out, "km 34.5 to 0.0", "Exit 4 Oxley"]
    expect question_on(tab) == ["“Since Exit 4 Oxley, have you passed Exit 3 Reedham?”"]
    press(tab, "Not sure")
    expect question_on(tab) == ["“Since Exit 4 Oxley, have you passed Exit 2 Airport?”"]
    expect tab.texts(css(".clue")) == ["Joined at Exit 4 Oxley"]
  })
}

test "answers narrow both sides, and withdrawing one brings a side back" with test_tabs {
  play(() => {
    shift = start_shift(:r7)
    tab = shift.cara.open_tab("/requests/{shift.open(none)}")
    exit_6 = "Exit 6 Quarry Road"
    press(tab, exit_6)
    expect sides_on(tab) == [
      "Toward Highmoor",
      "km 63.2 to 96.0",
      exit_6,
      "Toward Saltmouth",
      "km 63.2 to 0.0",
      exit_6,
    ]
    expect question_on(tab) == ["“Since {exit_6}, have you passed Exit 5 Thornbury?”"]
    press(tab, no)
    both: List<Text> = [
      "Toward Highmoor",
      "km 63.2 to 96.0",
      exit_6,
      "Toward Saltmouth",
      "km 63.2 to 46.8",
      exit_6,
    ]
    expect sides_on(tab) == both
    expect question_on(tab) == ["“Since {exit_6}, have you passed Blackwater Viaduct?”"]
    press(tab, yes)
    expect sides_on(tab) == [worked_out, "km 70.9 to 96.0", exit_6]
    expect question_on(tab) == ["“Since {exit_6}, have you passed Exit 7 Coldwell?”"]
    press(tab, "Withdraw: Passed Blackwater Viaduct after {exit_6}")
    expect sides_on(tab) == both
    expect tab.texts(css(".clue"))
      == ["Joined at {exit_6}", "Hasn't passed Exit 5 Thornbury since {exit_6}"]
  })
}

test "a caller who isn't sure where they joined is asked what they remember passing"
    with test_tabs {
  play(() => {
    shift = start_shift(:r7)
    tab = shift.cara.open_tab("/requests/{shift.open(none)}")
    press(tab, "Not sure, or none of these")
    expect question_on(tab) == ["“What do you remember passing?”"]
      and tab.count(css(".question button")) == 0
    tab.type("Which landmark?", "windmill")
    tab.press("enter")
    tab.click("Already passed")
    press(tab, "Add clue")
    expect sides_on(tab) == [
      "Toward Highmoor", "km 40.3 to 96.0", "Exit 3 Reedham",
      "Toward Saltmouth", "km 40.3 to 0.0", "Exit 5 Thornbury",
    ]

    tab.click("Order")
    tab.type("First they passed", "windmill")
    tab.press("enter")
    tab.type("And after that", "canal")
    tab.press("enter")
    press(tab, "Add clue")
    only_down: List<Text> = [worked_out, "km 28.6 to 0.0", "Exit 4 Oxley"]
    expect sides_on(tab) == only_down
    press(tab, "Withdraw: Passed Windmill Services")
    expect sides_on(tab) == only_down
    expect question_on(tab) == ["“Since Windmill Services, have you passed Exit 2 Airport?”"]
    for name in ["Windmill Services", "Canal Aqueduct"] {
      named = Seen.of(landmark_named(shift.cara, name))
      expect shift.supervisor.send(Server.landmarks.remove(shift.highway_id, named)) fails e
        and e.message == "A clue in request 1 names it. Remove it once that's closed."
    }

    press(tab, "Choose Highmoor")
    expect sides_on(tab) == [
      "The clues conflict",
      "“Passed Canal Aqueduct after Windmill Services” can't be true, since Windmill Services doesn't come first toward Highmoor.",
    ]
    expect tab.has_text(
      css(".conflict"),
      "would all fit if the driver were heading toward Saltmouth",
    )
  })
}

test "a caller who joined at Exit 6, and is at km 65, ends with two stretches" with test_tabs {
  play(() => {
    shift = start_shift(:r7)
    tab = shift.cara.open_tab("/requests/{shift.open(none)}")
    press(tab, "Exit 6 Quarry Road")
    while tab.is_visible(no) { press(tab, no) }
    expect tab.texts(css(".figure")) == ["km 63.2 to 70.9", "km 63.2 to 57.7"]
    expect question_on(tab) == ["“Can you see a kilometer post?”"]
  })
}

test "a press is stopped once if someone else's choice of direction has changed the question"
    with test_tabs {
  play(() => {
    shift = start_shift(:r7)
    (first, second) = each<(Direction?, Direction?)>((some(:up), none), (none, some(:up)))
    number = shift.open(first)
    shift.add_clue(:joined, "Exit 7 Coldwell")
    tab = shift.cara.open_tab("/requests/{number}")
    shift.supervisor.send(Server.interview.set_direction(number, second))
    wait(3s)
    press(tab, yes)
    expect tab.screen().contains("this has changed") and tab.count(css(".clue")) == 1
    press(tab, yes)
    expect tab.texts(css(".clue"))[1]
      == if second is none {
        "Passed Deer Crossing after Exit 7 Coldwell"
      } else {
        "Passed Deer Crossing"
      }
  })
}

test "a no that comes late isn't saved as still ahead, once the direction isn't sure" {
  play(() => {
    shift = start_shift(:r7)
    number = shift.open()
    if each(true, false) { shift.add_clue(:joined, "Exit 6 Quarry Road") }
    asked = Seen.of(Asked {
      landmark: Waypoint { listed: landmark_named(shift.cara, "Exit 5 Thornbury") },
    })

    shift.supervisor.send(Server.interview.set_direction(number, none))
    expect shift.cara.send(Server.interview.answer(number, asked, :not_passed)) fails _
    expect shift.detail().log[0].text == "changed the direction: not sure"
  })
}

test "of a yes and a no at the same moment one is saved, so they cause no conflict" {
  play(() => {
    shift = start_shift(:r7)
    number = shift.open(none)
    shift.add_clue(:joined, "Exit 6 Quarry Road")
    some(:whether_passed_since(since, next)) =
      shift.detail().question else panic("it's the next question")
    asked = Seen.of(Asked { landmark: next, since })
    sends = [(shift.cara, Answer.passed), (shift.supervisor, Answer.not_passed)]
    replies = simulate(only: [], () => tasks.map_index(2, i => {
      sends[i].0.post_call(Server.interview.answer(number, asked, sends[i].1))
    }))

    expect replies.count(reply => reply.status() == 200) == 1
    expect not shift.detail().summary.briefing.is_conflict()
  })
}

// ## A wrong guess at the direction

const both_from_exit_5: List<Text> = [
  "Toward Highmoor", "km 46.8 to 96.0", exit_5,
  "Toward Saltmouth", "km 46.8 to 0.0", exit_5,
]

test "a no is withdrawn by a switch of direction, even after a restart" with test_tabs {
  play(() => {
    shift = start_shift(:r7)
    tab = shift.cara.open_tab("/requests/{shift.open()}")
    press(tab, exit_5)
    press(tab, not_yet)
    expect finding_on(tab)[0] == "km 46.8 to 70.9"
    kill()
    start([])
    tab.reload()

    if each(true, false) {
      press(tab, not_sure)
      expect sides_on(tab) == both_from_exit_5
      expect question_on(tab) == ["“Since {exit_5}, have you passed Red Kite Footbridge?”"]
    } else {
      press(tab, "Switch to Saltmouth")
      expect sides_on(tab) == ["km 46.8 to 0.0", exit_5]
    }

    expect tab.texts(css(".log p"))[0] == "cara withdrew a clue: Blackwater Viaduct is still ahead"
  })
}

test "a switch keeps a still ahead that was given another way, even if it was once a no"
    with test_tabs {
  play(() => {
    shift = start_shift(:r7)
    tab = shift.cara.open_tab("/requests/{shift.open()}")
    press(tab, exit_5)
    if each(false, true) {
      press(tab, not_yet)
      press(tab, "Withdraw: Blackwater Viaduct is still ahead")
    }

    if each(true, false) {
      tab.type("Which landmark?", "blackwater")
      tab.press("enter")
      tab.click("Still ahead")
      press(tab, "Add clue")
    } else {
      press(tab, "Ahead: Blackwater Viaduct")
    }

    press(tab, not_sure)
    expect sides_on(tab) == [worked_out, "km 46.8 to 70.9", exit_5]
  })
}

test "a switch withdraws only the no, and the patrol is told" with test_tabs {
  play(() => {
    shift = start_shift(:r7)
    tab = shift.cara.open_tab("/requests/{shift.open()}")
    for button in [exit_5, yes, not_yet] { press(tab, button) }
    expect finding_on(tab)[0] == "km 70.9 to 83.0"
    take_and_read(shift.pat)

    wait(2s)
    press(tab, not_sure)
    expect tab.texts(css(".clue")) == ["Joined at {exit_5}", "Passed Blackwater Viaduct"]
    expect sides_on(tab) == [worked_out, "km 70.9 to 96.0", "Exit 6 Quarry Road"]
    expect shift.pat.open_tab("/requests/1").texts(css(".news li")) == [
      "The desk is no longer sure which way the driver was heading.",
      "Withdrawn: Exit 7 Coldwell is still ahead",
      "Worked out from the clues: toward Highmoor. Search km 70.9 to 96.0, entering at Exit 6 Quarry Road (km 63.2).",
    ]
  })
}

test "the log names each no that's withdrawn, and choosing the same direction withdraws none"
    with test_tabs {
  play(() => {
    shift = start_shift(:r7)
    tab = shift.cara.open_tab("/requests/{shift.open()}")
    for button in [exit_5, not_yet, not_yet] { press(tab, button) }
    shift.supervisor.send(Server.interview.set_direction(1, :up))
    expect shift.finding() == "46.8 to 63.2 from {exit_5}"
    shift.supervisor.send(Server.interview.set_direction(1, none))
    expect shift.detail().log[..3].map(it => "{it.author} {it.text}") == [
      "Supervisor withdrew a clue: Exit 6 Quarry Road is still ahead",
      "Supervisor withdrew a clue: Blackwater Viaduct is still ahead",
      "Supervisor changed the direction: not sure",
    ]
  })
}
