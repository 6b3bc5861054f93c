// What the desk is told to ask, and what each answer saves.
import calls { Seen }
import tasks
import test_tabs { css }
import server/scenarios { wait }
import ../share/clues { Relation }
import ../share/questions { Asked }
import ../share/road { Direction, Waypoint }
import ./fixtures { call_on_r7, exit_5, landmark_named, start_shift }
import ./interview { Answer }
import ./landmarks
import ./main { play }
import ./page_steps {
  add_by_form, finding_on, no, not_sure, not_yet, offers_on, press, question_on, sides_on,
  where_joined, worked_out, yes,
}

with scenarios

// ## With a chosen direction

test "the desk first asks where they joined, and goes on from there" with test_tabs {
  play(() => {
    shift = start_shift(:r7)
    tab = shift.cara.open_tab("/requests/{shift.open()}")
    expect question_on(tab) == [where_joined]
    expect offers_on(tab) == "Exit 1, Exit 2, Exit 3, Exit 5, Exit 6, Summit Services, Exit 7"
    tab.click("Exit 6 Quarry Road")
    expect tab.texts(css(".clue")) == ["Joined at Exit 6 Quarry Road"]
    expect finding_on(tab)[0] == "km 63.2 to 96.0"
    expect question_on(tab) == ["“Have you passed Summit Services?”"]
  })
}

test "the entrances come in driving order, and none would cause a conflict" with test_tabs {
  play(() => {
    shift = start_shift(:r7)
    tab = shift.cara.open_tab("/requests/{shift.open()}")
    tab.click("Ahead: Windmill Services")
    expect offers_on(tab) == "Exit 1, Exit 2, Exit 3"
    tab.visit("/requests/{shift.open(:down)}")
    expect offers_on(tab) == "Exit 8, Summit Services, Exit 6, Exit 5, Exit 4, Exit 3, Exit 2"
  })
}

test "if they aren't sure where they joined, the desk is warned until they've passed a landmark"
    with test_tabs {
  play(() => {
    shift = start_shift(:r7)
    tab = shift.cara.open_tab("/requests/{shift.open()}")
    tab.click("Not sure, or none of these")
    expect shift.detail().log[0].text == "asked where they joined, and the caller wasn't sure"
    expect tab.texts(css(".clue")).is_empty() and finding_on(tab)[0] == "km 0.0 to 96.0"
    warned: List<Text> = [
      "“Have you passed Exit 5 Thornbury?”",
      "Someone who joined after Exit 5 Thornbury will also say no.",
    ]
    expect question_on(tab) == warned
    tab.click("Passed: Exit 3 Reedham")
    expect question_on(tab) == ["“Have you passed Exit 6 Quarry Road?”"]
    wait(1s)
    tab.click("Withdraw: Passed Exit 3 Reedham")
    expect question_on(tab) == warned
  })
}

test "a call taker narrows the stretch by the suggested questions" with test_tabs {
  play(() => {
    shift = start_shift()
    tab = shift.cara.open_tab("/requests/{shift.open()}")
    tab.click("Not sure, or none of these")
    wait(1s)
    expect tab.is_visible("No open entrance before it") and tab.is_visible("Red arch")
    expect tab.is_visible("“Have you passed Iron Bridge?”")
    tab.click("Yes, passed it")
    expect tab.is_visible("“Have you passed North Services?”")
    wait(1s)
    tab.click("Not sure")
    expect tab.is_visible("“Have you passed Exit 3 Cedar?”")
    wait(1s)
    tab.click(not_yet)
    expect finding_on(tab) == [
      "km 24.5 to 30.0",
      "5.5 km to search",
      "Patrol enters at km 18.0",
      "Exit 2 Birch",
      "Toward Elm. Start looking after 6.5 km.",
    ]
    expect tab.is_visible("“Can you see a kilometer post?”")
    expect tab.texts(css(".clue")) == ["Passed Iron Bridge", "Exit 3 Cedar is still ahead"]
  })
}

test "a caller who joined at Exit 6, and is at km 72.5, is found by truthful answers"
    with test_tabs {
  play(() => {
    shift = start_shift(:r7)
    tab = shift.cara.open_tab("/requests/{shift.open()}")
    loop {
      tab.click(match tab.texts(css(".question h2"))[0] {
        "“Can you see a kilometer post?”" => break
        "“Where did you join the highway?”" => "Exit 6 Quarry Road"
        "“Have you passed Blackwater Viaduct?”" => "Yes, passed it"
        else => not_yet
      })

      wait(1s)
    }

    expect shift.finding() == "70.9 to 77.4 from Exit 6 Quarry Road"
  })
}

// ## With "Not sure"

test "the desk asks where they joined on either side, which can tell the direction" with test_tabs {
  play(() => {
    shift = start_shift(:r7)
    tab = shift.cara.open_tab("/requests/{shift.open(none)}")
    expect sides_on(tab) == [
      "Toward Highmoor", "km 0.0 to 96.0", "Exit 1 Saltmouth Docks",
      "Toward Saltmouth", "km 96.0 to 0.0", "Exit 8 Highmoor",
    ]
    expect question_on(tab) == [where_joined]
    expect offers_on(tab)
      == "Exit 1, Exit 2, Exit 3, Exit 4, Exit 5, Exit 6, Summit Services, Exit 7, Exit 8"
    press(tab, "Exit 4 Oxley")
    expect sides_on(tab) == [worked_out, "km 34.5 to 0.0", "Exit 4 Oxley"]
    expect question_on(tab) == ["“Since Exit 4 Oxley, have you passed Exit 3 Reedham?”"]
    press(tab, "Not sure")
    expect question_on(tab) == ["“Since Exit 4 Oxley, have you passed Exit 2 Airport?”"]
    expect tab.texts(css(".clue")) == ["Joined at Exit 4 Oxley"]
  })
}

test "answers narrow both sides, and withdrawing one brings a side back" with test_tabs {
  play(() => {
    shift = start_shift(:r7)
    tab = shift.cara.open_tab("/requests/{shift.open(none)}")
    exit_6 = "Exit 6 Quarry Road"
    press(tab, exit_6)
    expect sides_on(tab) == [
      "Toward Highmoor",
      "km 63.2 to 96.0",
      exit_6,
      "Toward Saltmouth",
      "km 63.2 to 0.0",
      exit_6,
    ]
    expect question_on(tab) == ["“Since {exit_6}, have you passed Exit 5 Thornbury?”"]
    press(tab, no)
    both: List<Text> = [
      "Toward Highmoor",
      "km 63.2 to 96.0",
      exit_6,
      "Toward Saltmouth",
      "km 63.2 to 46.8",
      exit_6,
    ]
    expect sides_on(tab) == both
    expect question_on(tab) == ["“Since {exit_6}, have you passed Blackwater Viaduct?”"]
    press(tab, yes)
    expect sides_on(tab) == [worked_out, "km 70.9 to 96.0", exit_6]
    expect question_on(tab) == ["“Since {exit_6}, have you passed Exit 7 Coldwell?”"]
    press(tab, "Withdraw: Passed Blackwater Viaduct after {exit_6}")
    expect sides_on(tab) == both
    expect tab.texts(css(".clue"))
      == ["Joined at {exit_6}", "Hasn't passed Exit 5 Thornbury since {exit_6}"]
  })
}

test "a caller who isn't sure where they joined is asked what they remember passing"
    with test_tabs {
  play(() => {
    shift = start_shift(:r7)
    tab = shift.cara.open_tab("/requests/{shift.open(none)}")
    press(tab, "Not sure, or none of these")
    expect question_on(tab) == ["“What do you remember passing?”"]
      and tab.count(css(".question button")) == 0
    add_by_form(tab, "windmill", "Already passed")
    expect sides_on(tab) == [
      "Toward Highmoor", "km 40.3 to 96.0", "Exit 3 Reedham",
      "Toward Saltmouth", "km 40.3 to 0.0", "Exit 5 Thornbury",
    ]

    tab.click("Order")
    tab.type("First they passed", "windmill")
    tab.press("enter")
    tab.type("And after that", "canal")
    tab.press("enter")
    press(tab, "Add clue")
    only_down: List<Text> = [worked_out, "km 28.6 to 0.0", "Exit 4 Oxley"]
    expect sides_on(tab) == only_down
    press(tab, "Withdraw: Passed Windmill Services")
    expect sides_on(tab) == only_down
    expect question_on(tab) == ["“Since Windmill Services, have you passed Exit 2 Airport?”"]
    for name in ["Windmill Services", "Canal Aqueduct"] {
      named = Seen.of(landmark_named(shift.cara, name))
      expect shift.supervisor.send(Server.landmarks.remove(shift.highway_id, named)) fails e
        and e.message == "A clue in request 1 names it. Remove it once that's closed."
    }

    press(tab, "Choose Highmoor")
    expect sides_on(tab) == [
      "The clues conflict",
      "“Passed Canal Aqueduct after Windmill Services” can't be true, since Windmill Services doesn't come first toward Highmoor.",
    ]
    expect tab.has_text(
      css(".conflict"),
      "would all fit if the driver were heading toward Saltmouth",
    )
  })
}

test "a caller who joined at Exit 6, and is at km 65, ends with two stretches" with test_tabs {
  play(() => {
    shift = start_shift(:r7)
    tab = shift.cara.open_tab("/requests/{shift.open(none)}")
    press(tab, "Exit 6 Quarry Road")
    while tab.is_visible(no) { press(tab, no) }
    expect tab.texts(css(".figure")) == ["km 63.2 to 70.9", "km 63.2 to 57.7"]
    expect question_on(tab) == ["“Can you see a kilometer post?”"]
  })
}

// ## With any choice of direction

const red_kite = "Red Kite Footbridge"

// Either arch would leave 3.3 km at worst. The higher one is listed first, and is the first that a
// driver toward Saltmouth comes to.
test "of two landmarks that tie, the lower is asked about" with test_tabs {
  play(() => {
    (direction, first, second) = each(
      (Direction.up, (Relation.joined, exit_5), (Relation.ahead, red_kite)),
      (Direction.down, (Relation.passed, red_kite), (Relation.ahead, exit_5)),
    )
    shift = call_on_r7(direction, pasted: "50.1,bridge,Upper Arch\n48.8,bridge,Lower Arch")
    for (relation, name) in [first, second] { shift.add_clue(relation, name) }
    tab = shift.cara.open_tab("/requests/1")
    expect question_on(tab) == ["“Have you passed Lower Arch?”"]
    if direction is :up { return }

    press(tab, not_sure)
    expect question_on(tab) == ["“Since {red_kite}, have you passed Lower Arch?”"]
    press(tab, "Not sure")
    expect question_on(tab) == ["“Since {red_kite}, have you passed Upper Arch?”"]
  })
}

test "at 40 clues a no is refused and leaves no trace, and Not sure is still accepted"
    with test_tabs {
  play(() => {
    shift = call_on_r7(:up, joined_at: exit_5)
    for count in 1..=39 { shift.give(:remark("Cow {count}")) }
    tab = shift.cara.open_tab("/requests/1")
    expect question_on(tab) == ["“Have you passed Blackwater Viaduct?”"]
    press(tab, not_yet)
    expect tab.is_visible("A request can have 40 clues. Withdraw one first.")

    press(tab, "Withdraw: “Cow 1”")
    add_by_form(tab, "blackwater", "Still ahead")
    expect tab.count(css(".clue")) == 40
    expect question_on(tab) == ["“Have you passed Exit 6 Quarry Road?”"]
    press(tab, "Not sure")
    expect question_on(tab) == ["“Have you passed {red_kite}?”"]
    press(tab, not_sure)
    expect sides_on(tab) == [worked_out, "km 46.8 to 70.9", exit_5]
  })
}

// ## The server refuses an answer to a question that doesn't stand

test "of two answers at the same moment one is saved, and only an offered entrance is" {
  play(() => {
    shift = start_shift()
    number = shift.open()
    some(:where_joined(entrances)) = shift.detail().question else panic("it's the first question")
    offered = Seen.of(entrances)
    bridge_id = landmark_named(shift.cara, "Iron Bridge").id
    expect shift.cara.send(Server.interview.answer_where_joined(number, offered, bridge_id)) fails e
      and e.message == "That entrance wasn't offered."

    takers = [shift.cara, shift.supervisor]
    replies = simulate(only: [], () => tasks.map_index(2, i => {
      takers[i].post_call(
        Server.interview.answer_where_joined(number, offered, entrances[i].listed.id)
      )
    }))

    expect replies.count(reply => reply.status() == 200) == 1
    expect shift.detail().summary.briefing.facts.size == 1
  })
}

test "of a yes and a no at the same moment one is saved, so they cause no conflict" {
  play(() => {
    shift = start_shift(:r7)
    number = shift.open(none)
    shift.add_clue(:joined, "Exit 6 Quarry Road")
    some(:whether_passed_since(since, next)) =
      shift.detail().question else panic("it's the next question")
    asked = Seen.of(Asked { landmark: next, since })
    sends = [(shift.cara, Answer.passed), (shift.supervisor, Answer.not_passed)]
    replies = simulate(only: [], () => tasks.map_index(2, i => {
      sends[i].0.post_call(Server.interview.answer(number, asked, sends[i].1))
    }))

    expect replies.count(reply => reply.status() == 200) == 1
    expect not shift.detail().summary.briefing.is_conflict()
  })
}

test "a no that comes late isn't saved as still ahead, once the direction isn't sure" {
  play(() => {
    shift = start_shift(:r7)
    number = shift.open()
    if each(true, false) { shift.add_clue(:joined, "Exit 6 Quarry Road") }
    asked = Seen.of(Asked {
      landmark: Waypoint { listed: landmark_named(shift.cara, "Exit 5 Thornbury") },
    })

    shift.supervisor.send(Server.interview.set_direction(number, none))
    expect shift.cara.send(Server.interview.answer(number, asked, :not_passed)) fails _
    expect shift.detail().log[0].text == "changed the direction: not sure"
  })
}
