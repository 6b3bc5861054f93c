// Searching for a driver who may be on either side.
import calls { Edit }
import test_tabs { BrowserTab, css }
import server/scenarios { kill, start, wait }
import ../share/road { Landmark, Route, Sides }
import ./fixtures { Shift, call_on_r7, report_failure, search_in_vain, take_and_read }
import ./highways
import ./interview
import ./main { play }
import ./page_steps { news_on }
import ./patrol
import ./people { invited }

with scenarios

fn outlook(shift: Shift) -> Text {
  summary = shift.detail().summary
  match (summary.needs_call_back, summary.side_left) {
    (true, none) => "call back"
    (false, some(side)) => "{side.name} is left"
    (false, none) => "unsearched"
    (true, some(_)) => panic("a call back waits for both sides")
  }
}

fn report_on(tab: BrowserTab, choice: Str) {
  tab.click("Couldn't find them")
  tab.click(choice)
  tab.click("Send report")
}

const toward_highmoor =
  "If toward Highmoor: search km 32.5 to 33.5, entering at Exit 3 Reedham (km 23.0)."

test "the mark for a call back waits until two patrols have searched a side each" with test_tabs {
  play(() => {
    shift = call_on_r7(none, post: 33)
    van = shift.pat.open_tab("/requests/1")
    van.click("Take this request")
    expect news_on(van) == [
      "Can see kilometer post 33.0",
      toward_highmoor,
      "If toward Saltmouth: search km 33.5 to 32.5, entering at Exit 4 Oxley (km 34.5).",
    ]
    wait(1s)
    van.click("I've read this")
    expect report_failure(shift.pat) fails e and e.message == "Say which side you searched."
    van.click("Couldn't find them")
    van.click("Send report")
    expect shift.detail().summary.standing is :held(_, _)
    van.click("Toward Highmoor, km 32.5 to 33.5")
    van.click("Send report")
    expect shift.detail().log[0].text == "searched km 32.5 to 33.5 toward Highmoor and found nobody"

    kill()
    start([])
    office = shift.cara.open_tab("/")
    expect office.texts(css("[aria-label='Waiting for a patrol'] .badge"))
      == ["Left to search: toward Saltmouth"]
    other = invited("quin", :patrol).0.open_tab("/requests/1")
    other.click("Take this request")
    expect other.has_text(css("p.alert"), "The side toward Saltmouth is left.")
    expect other.count(css(".searched")) == 1
      and other.count(css(".side:first-child .searched")) == 1
    wait(1s)
    other.click("I've read this")
    report_on(other, "Toward Saltmouth, km 33.5 to 32.5")
    wait(3s)
    expect office.texts(css(".request .badge")) == ["Not found: call back"]
  })
}

test "one report of both sides brings the mark at once" with test_tabs {
  play(() => {
    shift = call_on_r7(none, post: 33)
    take_and_read(shift.pat)
    report_on(shift.pat.open_tab("/requests/1"), "Both sides")
    expect outlook(shift) == "call back" and shift.detail().searched.size == 2
    expect shift.detail().log[0].text
      == "searched km 32.5 to 33.5 toward Highmoor and km 33.5 to 32.5 toward Saltmouth and found nobody"
  })
}

test "the labels under a searched side's drawing are each on one line, and apart" with test_tabs {
  play(() => {
    shift = call_on_r7(each(some(Direction.up), none), post: 33)
    search_in_vain(shift.pat, sides: :up)
    tab = shift.cara.open_tab("/requests/1")
    labels = css(".strip:has(.searches) .ends > span")
    expect tab.texts(labels) == ["Saltmouth · km 0.0", "Searched in vain", "km 96.0 · Highmoor →"]
    for width in [320, 360, 800, 1280] {
      tab.resize(width, 800)
      [first, middle, last] = tab.bounding_boxes(labels) else panic("there are three")

      // A line of this text is about 17 pixels high.
      expect [first, middle, last].all(it => it.height < 25.0)
      expect not (first.overlaps(middle) or middle.overlaps(last) or first.overlaps(last))
      expect not tab.overflows_horizontally(css(".strip:has(.searches) .ends"))
    }
  })
}

test "a side stays searched while the clues and its stretch stand, whatever its entrance" {
  play(() => {
    shift = call_on_r7(none, post: 33)
    search_in_vain(shift.pat, sides: :up)
    search_in_vain(shift.pat, sides: :up)
    expect outlook(shift) == "down is left"
    shift.give(:remark("Cows"))
    expect outlook(shift) == "unsearched"
    search_in_vain(shift.pat, sides: :down)
    expect outlook(shift) == "up is left"
    shift.withdraw(:remark("Cows"))
    expect outlook(shift) == "down is left"
    search_in_vain(shift.pat, sides: :down)
    expect outlook(shift) == "call back"
    shift.take_away_entrance("Exit 4 Oxley")
    expect outlook(shift) == "call back"
    shift.add_clue(:ahead, "Exit 4 Oxley")
    search_in_vain(shift.pat)
    expect outlook(shift) == "call back"
    shift.correct("Exit 4 Oxley", it => Landmark { ..it, km: 33.4 })
    expect outlook(shift) == "unsearched"
  })
}

test "choosing a side that nobody searched doesn't bring the mark, or show a search" {
  play(() => {
    shift = call_on_r7(none, post: 33)
    search_in_vain(shift.pat, sides: :up)
    shift.cara.send(Server.interview.set_direction(1, :down))
    expect outlook(shift) == "unsearched" and shift.detail().searched.is_empty()
    shift.cara.send(Server.interview.set_direction(1, :up))
    expect outlook(shift) == "call back"
  })
}

test "a search in a chosen direction leaves the other side, once the desk isn't sure" {
  play(() => {
    shift = call_on_r7(:down, post: 33)
    search_in_vain(shift.pat)
    shift.cara.send(Server.interview.set_direction(1, none))
    expect outlook(shift) == "up is left"
    shift.cara.send(Server.interview.set_direction(1, :up))
    search_in_vain(shift.pat)

    // With a chosen direction, only the last search counts.
    shift.cara.send(Server.interview.set_direction(1, :down))
    expect outlook(shift) == "unsearched"
  })
}

test "with one side worked out, a search needn't name it, and can't name the other" with test_tabs {
  play(() => {
    shift = call_on_r7(none, post: 33)
    shift.add_clue(:passed, "Exit 4 Oxley")
    shift.pat.send(Server.patrol.take_request(1))
    van = shift.pat.open_tab("/requests/1")
    expect news_on(van)[2..] == [
      "Worked out from the clues: toward Saltmouth. Search km 33.5 to 32.5, entering at Exit 4 Oxley (km 34.5).",
    ]
    van.click("I've read this")
    for sides in [Sides.up, Sides.both] {
      expect report_failure(shift.pat, sides: sides) fails e
        and e.message == "That side has no stretch to search."
    }

    van.click("Couldn't find them")
    van.click("Send report")
    expect outlook(shift) == "call back"
    shift.withdraw(shift.clue(:passed, "Exit 4 Oxley"))
    expect outlook(shift) == "unsearched" and shift.detail().searched.map(it => it.side) == [:down]
  })
}

test "a search on a conflict brings the mark, and marks neither side" {
  play(() => {
    shift = call_on_r7(each(none, some(Direction.up)), post: 33)
    shift.give(:post(60))
    expect outlook(shift) == "unsearched"
    search_in_vain(shift.pat)
    expect outlook(shift) == "call back" and shift.detail().searched.is_empty()
    expect shift.detail().log[0].text == "searched and found nobody"
  })
}

test "either entrance and the desk's choice are news, and a closing keeps both stretches"
    with test_tabs {
  play(() => {
    shift = call_on_r7(none, post: 33)
    take_and_read(shift.pat)
    route = shift.detail().summary.route
    for renamed in [Route { ..route, low_end: "Oak" }, Route { ..route, high_end: "Yew" }] {
      expect shift.supervisor.send(
        Server.highways.change(shift.highway_id, Edit.of(route, renamed))
      ) fails e and e.message.contains("may be heading toward")
    }

    shift.take_away_entrance("Exit 4 Oxley")
    van = shift.pat.open_tab("/requests/1")
    both: List<Text> = [
      toward_highmoor,
      "If toward Saltmouth: search km 33.5 to 32.5, entering at Exit 5 Thornbury (km 46.8).",
    ]
    expect news_on(van) == both
    expect_unread(shift)
    van.click("I've read this")

    shift.cara.send(Server.interview.set_direction(1, :up))
    wait(3s)
    expect news_on(van) == [
      "The desk now says that the driver was heading toward Highmoor.",
      "Search km 32.5 to 33.5, entering at Exit 3 Reedham (km 23.0).",
    ]
    shift.cara.send(Server.interview.set_direction(1, none))
    wait(3s)
    expect news_on(van) == ["Something was changed and changed back."] + both
    expect_unread(shift)

    shift.pat.send(Server.patrol.finish(1, :fixed, ""))
    shift.take_away_entrance("Exit 3 Reedham")
    expect shift.cara.open_tab("/requests/1").texts(css(".figure, .entrance strong"))
      == ["km 32.5 to 33.5", "Exit 3 Reedham", "km 33.5 to 32.5", "Exit 5 Thornbury"]
  })
}

fn expect_unread(shift: Shift) {
  for sides in Sides.all {
    expect report_failure(shift.pat, sides: sides) fails e
      and e.message == "Something has changed. Read the latest news first."
  }
}

test "a patrol is told that the desk is no longer sure, even if its stretch is the same"
    with test_tabs {
  play(() => {
    shift = call_on_r7(:up, post: 33)
    shift.add_clue(:passed, "Exit 3 Reedham")
    take_and_read(shift.pat)
    shift.cara.send(Server.interview.set_direction(1, none))
    expect news_on(shift.pat.open_tab("/requests/1")) == [
      "The desk is no longer sure which way the driver was heading.",
      "Worked out from the clues: toward Highmoor. Search km 32.5 to 33.5, entering at Exit 3 Reedham (km 23.0).",
    ]
  })
}
