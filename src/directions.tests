// Working out the direction, and switching it.
import test_tabs { css }
import server/scenarios { kill, start, wait }
import ./fixtures { call_on_r7, exit_5, start_shift, take_and_read }
import ./interview
import ./main { play }
import ./page_steps {
  add_by_form, finding_on, not_sure, not_yet, press, question_on, sides_on, worked_out, yes,
}

with scenarios

test "passing a landmark after joining tells the direction, and choosing the other is a conflict"
    with test_tabs {
  play(() => {
    shift = start_shift(:r7)
    number = shift.open(none)
    shift.add_clue(:joined, "Exit 6 Quarry Road")
    shift.add_clue(:passed, "Exit 5 Thornbury")
    tab = shift.cara.open_tab("/requests/{number}")
    only_down: List<Text> = [worked_out, "km 46.8 to 0.0", "Exit 5 Thornbury"]
    expect sides_on(tab) == only_down and tab.has_text(css(".finding h2"), "Toward Saltmouth")

    tab.click("Choose Highmoor")
    expect sides_on(tab) == [
      "The clues conflict",
      "“Joined at Exit 6 Quarry Road” and “Passed Exit 5 Thornbury” can't both be true.",
    ]
    expect tab.has_text(
      css(".conflict"),
      "would all fit if the driver were heading toward Saltmouth",
    )

    wait(1s)
    tab.click("Switch to “Not sure”")
    expect sides_on(tab) == only_down
    expect shift.detail().log[..2].map(it => it.text)
      == ["changed the direction: not sure", "changed the direction: toward Highmoor"]
  })
}

// ## A switch withdraws each "No, not yet"

const both_from_exit_5: List<Text> = [
  "Toward Highmoor", "km 46.8 to 96.0", exit_5,
  "Toward Saltmouth", "km 46.8 to 0.0", exit_5,
]

test "a no is withdrawn by a switch of direction, even after a restart" with test_tabs {
  play(() => {
    shift = start_shift(:r7)
    tab = shift.cara.open_tab("/requests/{shift.open()}")
    press(tab, exit_5)
    press(tab, not_yet)
    expect finding_on(tab)[0] == "km 46.8 to 70.9"
    kill()
    start([])
    tab.reload()

    if each(true, false) {
      press(tab, not_sure)
      expect sides_on(tab) == both_from_exit_5
      expect question_on(tab) == ["“Since {exit_5}, have you passed Red Kite Footbridge?”"]
    } else {
      press(tab, "Switch to Saltmouth")
      expect sides_on(tab) == ["km 46.8 to 0.0", exit_5]
    }

    expect tab.texts(css(".log p"))[0] == "cara withdrew a clue: Blackwater Viaduct is still ahead"
  })
}

test "a switch keeps a still ahead that was given another way, even if it was once a no"
    with test_tabs {
  play(() => {
    shift = start_shift(:r7)
    tab = shift.cara.open_tab("/requests/{shift.open()}")
    press(tab, exit_5)
    if each(false, true) {
      press(tab, not_yet)
      press(tab, "Withdraw: Blackwater Viaduct is still ahead")
    }

    if each(true, false) {
      add_by_form(tab, "blackwater", "Still ahead")
    } else {
      press(tab, "Ahead: Blackwater Viaduct")
    }

    press(tab, not_sure)
    expect sides_on(tab) == [worked_out, "km 46.8 to 70.9", exit_5]
  })
}

test "a switch withdraws only the no, and the patrol is told" with test_tabs {
  play(() => {
    shift = start_shift(:r7)
    tab = shift.cara.open_tab("/requests/{shift.open()}")
    for button in [exit_5, yes, not_yet] { press(tab, button) }
    expect finding_on(tab)[0] == "km 70.9 to 83.0"
    take_and_read(shift.pat)

    wait(2s)
    press(tab, not_sure)
    expect tab.texts(css(".clue")) == ["Joined at {exit_5}", "Passed Blackwater Viaduct"]
    expect sides_on(tab) == [worked_out, "km 70.9 to 96.0", "Exit 6 Quarry Road"]
    expect shift.pat.open_tab("/requests/1").texts(css(".news li")) == [
      "The desk is no longer sure which way the driver was heading.",
      "Withdrawn: Exit 7 Coldwell is still ahead",
      "Worked out from the clues: toward Highmoor. Search km 70.9 to 96.0, entering at Exit 6 Quarry Road (km 63.2).",
    ]
  })
}

test "the log names each no that's withdrawn, and choosing the same direction withdraws none"
    with test_tabs {
  play(() => {
    shift = start_shift(:r7)
    tab = shift.cara.open_tab("/requests/{shift.open()}")
    for button in [exit_5, not_yet, not_yet] { press(tab, button) }
    shift.supervisor.send(Server.interview.set_direction(1, :up))
    expect shift.finding() == "46.8 to 63.2 from {exit_5}"
    shift.supervisor.send(Server.interview.set_direction(1, none))
    expect shift.detail().log[..3].map(it => "{it.author} {it.text}") == [
      "Supervisor withdrew a clue: Exit 6 Quarry Road is still ahead",
      "Supervisor withdrew a clue: Blackwater Viaduct is still ahead",
      "Supervisor changed the direction: not sure",
    ]
  })
}

test "the hint to switch counts the no that a switch would withdraw" with test_tabs {
  play(() => {
    tab = call_on_r7(:up).cara.open_tab("/requests/1")
    for button in [exit_5, not_yet] { press(tab, button) }
    add_by_form(tab, "windmill", "Already passed")
    expect finding_on(tab) == ["The clues conflict"] and not tab.screen().contains("would all fit")

    press(tab, "Switch to Saltmouth")
    expect sides_on(tab) == ["km 40.3 to 0.0", exit_5]
    press(tab, "Switch to Highmoor")
    expect tab.texts(css(".clue")) == ["Joined at {exit_5}", "Passed Windmill Services"]
    expect tab.has_text(
      css(".conflict"),
      "would all fit if the driver were heading toward Saltmouth",
    )
  })
}
