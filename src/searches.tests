// What failed searches add up to: the side that's left, and the mark for a call back.
import test_tabs { BrowserTab, css }
import server/scenarios { kill, start, wait }
import ../share/road { Landmark, Sides }
import ./fixtures {
  Shift, call_on_r7, edition_for, exit_3, exit_5, fenby, fenby_rows, report_failure, search_in_vain,
  start_shift, take_and_read,
}
import ./interview
import ./main { play }
import ./page_steps { news_on }
import ./patrol
import ./people { invited }

with scenarios

fn outlook(shift: Shift) -> Text {
  summary = shift.detail().summary
  match (summary.needs_call_back, summary.side_left) {
    (true, none) => "call back"
    (false, some(side)) => "{side.name} is left"
    (false, none) => "unsearched"
    (true, some(_)) => panic("a call back waits for both sides")
  }
}

fn report_on(tab: BrowserTab, choice: Str) {
  tab.click("Couldn't find them")
  tab.click(choice)
  tab.click("Send report")
}

// ## What a search covers

test "a failed search puts the request back, for a call back until there's a new clue" {
  play(() => {
    shift = start_shift()
    shift.send_pat()
    shift.pat.send(Server.patrol.report_not_found(1, edition_for(shift.pat), none, "Thick fog"))
    detail = shift.detail()
    expect detail.summary.standing is :waiting and detail.summary.needs_call_back
    expect detail.log[0].text == "searched km 18.0 to 36.0 and found nobody: “Thick fog”"
    expect shift.finding() == "18.0 to 36.0 from Exit 2 Birch"
    shift.add_clue(:passed, "Iron Bridge")
    expect not shift.detail().summary.needs_call_back

    // The other side hasn't been searched.
    expect shift.detail().searched.size == 1
    shift.cara.send(Server.interview.set_direction(1, :down))
    expect shift.detail().searched.is_empty()
  })
}

test "the mark for a call back waits until two patrols have searched a side each" with test_tabs {
  play(() => {
    shift = call_on_r7(none, post: 33)
    van = shift.pat.open_tab("/requests/1")
    van.click("Take this request")
    expect news_on(van) == [
      "Can see kilometer post 33.0",
      "If toward Highmoor: search km 32.5 to 33.5, entering at Exit 3 Reedham (km 23.0).",
      "If toward Saltmouth: search km 33.5 to 32.5, entering at Exit 4 Oxley (km 34.5).",
    ]
    wait(1s)
    van.click("I've read this")
    expect report_failure(shift.pat) fails e and e.message == "Say which side you searched."
    van.click("Couldn't find them")
    van.click("Send report")
    expect shift.detail().summary.standing is :held(_, _)
    van.click("Toward Highmoor, km 32.5 to 33.5")
    van.click("Send report")
    expect shift.detail().log[0].text == "searched km 32.5 to 33.5 toward Highmoor and found nobody"

    kill()
    start([])
    office = shift.cara.open_tab("/")
    expect office.texts(css("[aria-label='Waiting for a patrol'] .badge"))
      == ["Left to search: toward Saltmouth"]
    other = invited("quin", :patrol).0.open_tab("/requests/1")
    other.click("Take this request")
    expect other.has_text(css("p.alert"), "The side toward Saltmouth is left.")
    expect other.count(css(".searched")) == 1
      and other.count(css(".side:first-child .searched")) == 1
    wait(1s)
    other.click("I've read this")
    report_on(other, "Toward Saltmouth, km 33.5 to 32.5")
    wait(3s)
    expect office.texts(css(".request .badge")) == ["Not found: call back"]
  })
}

test "one report of both sides brings the mark at once" with test_tabs {
  play(() => {
    shift = call_on_r7(none, post: 33)
    take_and_read(shift.pat)
    report_on(shift.pat.open_tab("/requests/1"), "Both sides")
    expect outlook(shift) == "call back" and shift.detail().searched.size == 2
    expect shift.detail().log[0].text
      == "searched km 32.5 to 33.5 toward Highmoor and km 33.5 to 32.5 toward Saltmouth and found nobody"
  })
}

test "with one side worked out, a search needn't name it, and can't name the other" with test_tabs {
  play(() => {
    shift = call_on_r7(none, post: 33)
    shift.add_clue(:passed, "Exit 4 Oxley")
    shift.pat.send(Server.patrol.take_request(1))
    van = shift.pat.open_tab("/requests/1")
    expect news_on(van)[2..] == [
      "Worked out from the clues: toward Saltmouth. Search km 33.5 to 32.5, entering at Exit 4 Oxley (km 34.5).",
    ]
    van.click("I've read this")
    for sides in [Sides.up, Sides.both] {
      expect report_failure(shift.pat, sides: sides) fails e
        and e.message == "That side has no stretch to search."
    }

    van.click("Couldn't find them")
    van.click("Send report")
    expect outlook(shift) == "call back"
    shift.withdraw(shift.clue(:passed, "Exit 4 Oxley"))
    expect outlook(shift) == "unsearched" and shift.detail().searched.map(it => it.side) == [:down]
  })
}

test "a search on a conflict brings the mark, and marks neither side" {
  play(() => {
    shift = call_on_r7(each(none, some(Direction.up)), post: 33)
    shift.give(:post(60))
    expect outlook(shift) == "unsearched"
    search_in_vain(shift.pat)
    expect outlook(shift) == "call back" and shift.detail().searched.is_empty()
    expect shift.detail().log[0].text == "searched and found nobody"
  })
}

test "the labels under a searched side's drawing are each on one line, and apart" with test_tabs {
  play(() => {
    shift = call_on_r7(each(some(Direction.up), none), post: 33)
    search_in_vain(shift.pat, sides: :up)
    tab = shift.cara.open_tab("/requests/1")
    labels = css(".strip:has(.searches) .ends > span")
    expect tab.texts(labels) == ["Saltmouth · km 0.0", "Searched in vain", "km 96.0 · Highmoor →"]
    for width in [320, 360, 800, 1280] {
      tab.resize(width, 800)
      [first, middle, last] = tab.bounding_boxes(labels) else panic("there are three")

      // A line of this text is about 17 pixels high.
      expect [first, middle, last].all(it => it.height < 25.0)
      expect not (first.overlaps(middle) or middle.overlaps(last) or first.overlaps(last))
      expect not tab.overflows_horizontally(css(".strip:has(.searches) .ends"))
    }
  })
}

// ## When the clues or the direction change

test "a side stays searched while the clues and its stretch stand, whatever its entrance" {
  play(() => {
    shift = call_on_r7(none, post: 33)
    search_in_vain(shift.pat, sides: :up)
    search_in_vain(shift.pat, sides: :up)
    expect outlook(shift) == "down is left"
    shift.give(:remark("Cows"))
    expect outlook(shift) == "unsearched"
    search_in_vain(shift.pat, sides: :down)
    expect outlook(shift) == "up is left"
    shift.withdraw(:remark("Cows"))
    expect outlook(shift) == "down is left"
    search_in_vain(shift.pat, sides: :down)
    expect outlook(shift) == "call back"
    shift.take_away_entrance("Exit 4 Oxley")
    expect outlook(shift) == "call back"
    shift.add_clue(:ahead, "Exit 4 Oxley")
    search_in_vain(shift.pat)
    expect outlook(shift) == "call back"
    shift.correct("Exit 4 Oxley", it => Landmark { ..it, km: 33.4 })
    expect outlook(shift) == "unsearched"
  })
}

test "a change that's undone leaves the mark for a call back" {
  play(() => {
    shift = start_shift()
    shift.send_pat()
    report_failure(shift.pat)
    shift.add_and_withdraw(:post(20))
    expect shift.detail().summary.needs_call_back
  })
}

test "the mark for a call back stays when a landmark is reworded, or a clue is given again" {
  play(() => {
    shift = start_shift()
    shift.send_pat()
    report_failure(shift.pat)
    if each(true, false) {
      shift.correct("Exit 2 Birch", it => Landmark { ..it, looks: "Water tower" })
    } else {
      shift.withdraw(shift.clue(:passed, "Exit 2 Birch"))
      shift.add_clue(:passed, "Exit 2 Birch")
    }

    expect shift.detail().summary.needs_call_back
  })
}

test "a searched side stays searched if its clue is given again by a pair's other half" {
  play(() => {
    shift = call_on_r7(:down, pasted: fenby_rows)
    (up, down) = shift.pair(fenby)
    shift.give(:landmark(up.id, :passed, none))
    search_in_vain(shift.pat)
    shift.withdraw(:landmark(up.id, :passed, none))
    expect not shift.detail().summary.needs_call_back
    shift.give(:landmark(down.id, :passed, none))
    expect shift.detail().summary.needs_call_back
  })
}

test "a corrected vehicle leaves the mark for a call back" {
  play(() => {
    shift = call_on_r7(:up)
    shift.add_clue(:passed, exit_3)
    shift.add_clue(:ahead, "Windmill Services")
    search_in_vain(shift.pat)
    shift.correct_details(it => { it.breakdown.vehicle = "Red van" })
    expect shift.detail().summary.needs_call_back
  })
}

test "choosing a side that nobody searched doesn't bring the mark, or show a search" {
  play(() => {
    shift = call_on_r7(none, post: 33)
    search_in_vain(shift.pat, sides: :up)
    shift.cara.send(Server.interview.set_direction(1, :down))
    expect outlook(shift) == "unsearched" and shift.detail().searched.is_empty()
    shift.cara.send(Server.interview.set_direction(1, :up))
    expect outlook(shift) == "call back"
  })
}

test "a search in a chosen direction leaves the other side, once the desk isn't sure" {
  play(() => {
    shift = call_on_r7(:down, post: 33)
    search_in_vain(shift.pat)
    shift.cara.send(Server.interview.set_direction(1, none))
    expect outlook(shift) == "up is left"
    shift.cara.send(Server.interview.set_direction(1, :up))
    search_in_vain(shift.pat)

    // With a chosen direction, only the last search counts.
    shift.cara.send(Server.interview.set_direction(1, :down))
    expect outlook(shift) == "unsearched"
  })
}

// ## When an entrance closes or reopens

test "the mark for a call back stays while the entrance that was used is closed" {
  play(() => {
    shift = call_on_r7(:up, post: 50)
    search_in_vain(shift.pat)
    shift.close_entrance(exit_5, :up)
    expect shift.detail().summary.needs_call_back
    shift.reopen_as(shift.supervisor, exit_5, :up)
    expect shift.detail().summary.needs_call_back
  })
}

test "the mark stays when a nearer entrance reopens, and goes with a new clue" with test_tabs {
  play(() => {
    shift = call_on_r7(:up, post: 50)
    shift.close_entrance(exit_5, :up, hours: 1)
    take_and_read(shift.pat)
    expect shift.finding() == "49.5 to 50.5 from {exit_3}"
    report_failure(shift.pat)
    wait(2h)
    expect shift.finding() == "49.5 to 50.5 from {exit_5}"
    tab = shift.cara.open_tab(each("/", "/requests/1"))
    expect tab.is_visible("Not found: call back")
    shift.give(:remark("Cows"))
    wait(1s)
    expect not tab.is_visible("Not found: call back")
  })
}

test "the side that's left is still left when the searched side's entrance closes" with test_tabs {
  play(() => {
    shift = call_on_r7(none, post: 33)
    search_in_vain(shift.pat, sides: :up)
    shift.close_entrance(exit_3, :up)
    tab = shift.cara.open_tab("/requests/1")
    expect tab.texts(css(".entrance strong")) == ["Exit 2 Airport", "Exit 4 Oxley"]
    expect tab.is_visible("Left to search: toward Saltmouth")
    search_in_vain(shift.pat, sides: :down)
    wait(1s)
    expect tab.is_visible("Not found: call back")
  })
}
