// Clues that can't all be true.
import test_tabs { css }
import server/scenarios { wait }
import ./fixtures { start_shift }
import ./interview
import ./main { play }
import ./page_steps { finding_on, question_on, sides_on, where_joined }

with scenarios

// ## With a chosen direction

test "a conflict has no question, and says whether the other direction would fit" {
  play(() => {
    shift = start_shift()
    number = shift.open()
    shift.add_clue(:passed, "Exit 3 Cedar")
    expect not shift.detail().fits_other_way
    shift.add_clue(:ahead, "Exit 2 Birch")
    expect shift.finding() == "conflict" and shift.detail().question is none
    expect shift.detail().fits_other_way

    shift.cara.send(Server.interview.set_direction(number, :down))
    expect shift.finding() == "18.0 to 30.0 from Exit 3 Cedar"
    shift.add_clue(:ahead, "Exit 3 Cedar")
    expect shift.finding() == "conflict" and not shift.detail().fits_other_way
  })
}

test "a conflict names its clues and shows no position, until it's settled" with test_tabs {
  play(() => {
    shift = start_shift()
    number = shift.open()
    shift.add_clue(:passed, "Exit 3 Cedar")
    shift.add_clue(:ahead, "Exit 2 Birch")
    shift.add_clue(:ahead, "South Services")
    shift.cara.send(Server.interview.add_clue(number, :remark("Cows")))
    tab = shift.cara.open_tab("/requests/{number}")
    expect finding_on(tab) == ["The clues conflict"]
    expect tab.count(css(".shade, .way-in, .question")) == 0
    expect tab.count(css(".clues .badge", text: "In conflict")) == 3
    expect tab.texts(css(".clues li:not(:has(.badge)) .clue")) == ["“Cows”"]
    expect tab.texts(css(".conflict li")) == [
      "“Passed Exit 3 Cedar” and “Exit 2 Birch is still ahead” can't both be true.",
      "South Services is only on the side toward Ash.",
    ]
    expect tab.has_text(css(".conflict"), "would all fit if the driver were heading toward Ash")

    tab.click("Switch to Ash")
    expect finding_on(tab)[0] == "km 30.0 to 18.0"
    expect finding_on(tab)[4] == "Toward Ash. Start looking at once."
    tab.click("Withdraw: Exit 2 Birch is still ahead")
    expect finding_on(tab)[0] == "km 30.0 to 12.0"
  })
}

test "an entrance that the other side lacks is blamed alone, and withdrawing it asks again"
    with test_tabs {
  play(() => {
    shift = start_shift(:r7)
    tab = shift.cara.open_tab("/requests/{shift.open()}")
    tab.click("Exit 7 Coldwell")
    expect finding_on(tab)[0] == "km 83.0 to 96.0"
    wait(1s)
    tab.click("Switch to Saltmouth")
    expect tab.texts(css(".conflict li"))
      == ["“Joined at Exit 7 Coldwell” can't be true, since it has no entrance toward Saltmouth."]
    expect tab.has_text(
      css(".conflict"),
      "would all fit if the driver were heading toward Highmoor",
    )
    expect question_on(tab).is_empty()
    tab.click("Withdraw: Joined at Exit 7 Coldwell")
    expect question_on(tab) == [where_joined]
  })
}

test "passing a landmark before the one where they joined is a conflict" with test_tabs {
  play(() => {
    shift = start_shift(:r7)
    number = shift.open()
    shift.add_clue(:joined, "Exit 6 Quarry Road")
    shift.add_clue(:passed, "Exit 5 Thornbury")
    tab = shift.cara.open_tab("/requests/{number}")
    expect tab.texts(css(".conflict li"))
      == ["“Joined at Exit 6 Quarry Road” and “Passed Exit 5 Thornbury” can't both be true."]
    expect tab.has_text(
      css(".conflict"),
      "would all fit if the driver were heading toward Saltmouth",
    )
  })
}

// ## With "Not sure"

test "if neither direction fits, the conflict is explained for each" with test_tabs {
  play(() => {
    shift = start_shift(:r7)
    number = shift.open(none)
    shift.add_clue(:passed, "Marsh Lane Services")
    shift.add_clue(:passed, "Pinewood Rest Area")
    tab = shift.cara.open_tab("/requests/{number}")
    expect sides_on(tab) == [
      "Toward Highmoor",
      "The clues conflict",
      "Pinewood Rest Area is only on the side toward Saltmouth.",
      "Toward Saltmouth",
      "The clues conflict",
      "Marsh Lane Services is only on the side toward Highmoor.",
    ]
    expect tab.count(css(".shade, .way-in, .shaded-after, .question")) == 0
    expect tab.count(css(".clues .badge", text: "In conflict")) == 2
    expect not tab.screen().contains("would all fit")
  })
}

test "joining at two landmarks is a conflict in each direction, until one is withdrawn"
    with test_tabs {
  play(() => {
    shift = start_shift(:r7)
    number = shift.open()
    shift.add_clue(:joined, "Exit 3 Reedham")
    shift.add_clue(:joined, "Exit 6 Quarry Road")
    tab = shift.cara.open_tab("/requests/{number}")
    conflict: List<Text> = [
      "The clues conflict",
      "“Joined at Exit 3 Reedham” and “Joined at Exit 6 Quarry Road” can't both be true.",
    ]
    expect sides_on(tab) == conflict and not tab.screen().contains("would all fit")

    tab.click("Switch to “Not sure”")
    expect sides_on(tab) == ["Toward Highmoor"] + conflict + ["Toward Saltmouth"] + conflict

    wait(1s)
    tab.click("Withdraw: Joined at Exit 6 Quarry Road")
    expect sides_on(tab) == [
      "Toward Highmoor", "km 23.0 to 96.0", "Exit 3 Reedham",
      "Toward Saltmouth", "km 23.0 to 0.0", "Exit 3 Reedham",
    ]
  })
}
