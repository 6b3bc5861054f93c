// Searching for a driver who may be on either side.
import calls { Edit, Seen }
import test_tabs { BrowserTab, css }
import server/scenarios { TestClient, kill, start, wait }
import ../share/road { Landmark, Route, Sides }
import ./fixtures { Shift, landmark_named, start_shift }
import ./highways
import ./interview
import ./landmarks
import ./main { play }
import ./patrol
import ./people { invited }

with scenarios

// The first request is on the R7, by kilometer post 33.
fn at_post_33(direction: Direction? = none) -> Shift {
  shift = start_shift(:r7)
  shift.cara.send(Server.interview.add_clue(shift.open(direction), :post(33)))
  shift
}

fn take_and_read(shift: Shift, van: TestClient) {
  van.send(Server.patrol.take_request(1))
  van.send(Server.patrol.confirm_read(1, shift.briefing()))
}

fn search(shift: Shift, sides: Sides?) {
  take_and_read(shift, shift.pat)
  shift.pat.send(Server.patrol.report_not_found(1, shift.briefing(), sides, ""))
}

fn outlook(shift: Shift) -> Text {
  summary = shift.detail().summary
  match (summary.needs_call_back, summary.side_left) {
    (true, none) => "call back"
    (false, some(side)) => "{side.name} is left"
    (false, none) => "unsearched"
    (true, some(_)) => panic("a call back waits for both sides")
  }
}

fn take_away_entrance(shift: Shift, name: Str) {
  listed = landmark_named(shift.cara, name)
  change = Edit.of(listed, Landmark { ..listed, entrance: none })
  _ = shift.supervisor.send(Server.landmarks.change(shift.highway_id, listed.id, change))
}

fn report_on(tab: BrowserTab, choice: Str) {
  tab.click("Couldn't find them")
  tab.click(choice)
  tab.click("Send report")
}

fn news_on(tab: BrowserTab) -> List<Text> { tab.texts(css(".news li")) }

const toward_highmoor =
  "If toward Highmoor: search km 32.5 to 33.5, entering at Exit 3 Reedham (km 23.0)."

test "the mark for a call back waits until two patrols have searched a side each" with test_tabs {
  play(() => {
    shift = at_post_33()
    van = shift.pat.open_tab("/requests/1")
    van.click("Take this request")
    expect news_on(van) == [
      "Can see kilometer post 33.0",
      toward_highmoor,
      "If toward Saltmouth: search km 33.5 to 32.5, entering at Exit 4 Oxley (km 34.5).",
    ]
    wait(1s)
    van.click("I've read this")
    expect shift.pat.send(Server.patrol.report_not_found(1, shift.briefing(), none, "")) fails e
      and e.message == "Say which side you searched."
    van.click("Couldn't find them")
    van.click("Send report")
    expect shift.detail().summary.standing is :held(_, _)
    van.click("Toward Highmoor, km 32.5 to 33.5")
    van.click("Send report")
    expect shift.detail().log[0].text == "searched km 32.5 to 33.5 toward Highmoor and found nobody"

    kill()
    start([])
    office = shift.cara.open_tab("/")
    expect office.texts(css("[aria-label='Waiting for a patrol'] .badge"))
      == ["Left to search: toward Saltmouth"]
    other = invited("quin", :patrol).0.open_tab("/requests/1")
    other.click("Take this request")
    expect other.has_text(css("p.alert"), "The side toward Saltmouth is left.")
    expect other.count(css(".searched")) == 1
      and other.count(css(".side:first-child .searched")) == 1
    wait(1s)
    other.click("I've read this")
    report_on(other, "Toward Saltmouth, km 33.5 to 32.5")
    wait(3s)
    expect office.texts(css(".request .badge")) == ["Not found: call back"]
  })
}

test "one report of both sides brings the mark at once" with test_tabs {
  play(() => {
    shift = at_post_33()
    take_and_read(shift, shift.pat)
    report_on(shift.pat.open_tab("/requests/1"), "Both sides")
    expect outlook(shift) == "call back" and shift.detail().searched.size == 2
    expect shift.detail().log[0].text
      == "searched km 32.5 to 33.5 toward Highmoor and km 33.5 to 32.5 toward Saltmouth and found nobody"
  })
}

test "the labels under a searched side's drawing are each on one line, and apart" with test_tabs {
  play(() => {
    shift = at_post_33(each(some(Direction.up), none))
    search(shift, :up)
    tab = shift.cara.open_tab("/requests/1")
    labels = css(".strip:has(.searches) .ends > span")
    expect tab.texts(labels) == ["Saltmouth · km 0.0", "Searched in vain", "km 96.0 · Highmoor →"]
    for width in [320, 360, 800, 1280] {
      tab.resize(width, 800)
      [first, middle, last] = tab.bounding_boxes(labels) else panic("there are three")

      // A line of this text is about 17 pixels high.
      expect [first, middle, last].all(it => it.height < 25.0)
      expect not (first.overlaps(middle) or middle.overlaps(last) or first.overlaps(last))
      expect not tab.overflows_horizontally(css(".strip:has(.searches) .ends"))
    }
  })
}

test "a side stays searched while the clues and its stretch stand, whatever its entrance" {
  play(() => {
    shift = at_post_33()
    search(shift, :up)
    search(shift, :up)
    expect outlook(shift) == "down is left"
    shift.cara.send(Server.interview.add_clue(1, :remark("Cows")))
    expect outlook(shift) == "unsearched"
    search(shift, :down)
    expect outlook(shift) == "up is left"
    shift.cara.send(Server.interview.withdraw_clue(1, :remark("Cows")))
    expect outlook(shift) == "down is left"
    search(shift, :down)
    expect outlook(shift) == "call back"
    take_away_entrance(shift, "Exit 4 Oxley")
    expect outlook(shift) == "call back"
    listed = landmark_named(shift.cara, "Exit 4 Oxley")
    shift.add_clue(:ahead, listed.name)
    search(shift, none)
    expect outlook(shift) == "call back"
    moving = Edit.of(listed, Landmark { ..listed, km: 33.4 })
    _ = shift.supervisor.send(Server.landmarks.change(shift.highway_id, listed.id, moving))
    expect outlook(shift) == "unsearched"
  })
}

test "choosing a side that nobody searched doesn't bring the mark, or show a search" {
  play(() => {
    shift = at_post_33()
    search(shift, :up)
    shift.cara.send(Server.interview.set_direction(1, :down))
    expect outlook(shift) == "unsearched" and shift.detail().searched.is_empty()
    shift.cara.send(Server.interview.set_direction(1, :up))
    expect outlook(shift) == "call back"
  })
}

test "a search in a chosen direction leaves the other side, once the desk isn't sure" {
  play(() => {
    shift = at_post_33(some(:down))
    search(shift, none)
    shift.cara.send(Server.interview.set_direction(1, none))
    expect outlook(shift) == "up is left"
    shift.cara.send(Server.interview.set_direction(1, :up))
    search(shift, none)

    // With a chosen direction, only the last search counts.
    shift.cara.send(Server.interview.set_direction(1, :down))
    expect outlook(shift) == "unsearched"
  })
}

test "with one side worked out, a search needn't name it, and can't name the other" with test_tabs {
  play(() => {
    shift = at_post_33()
    shift.add_clue(:passed, "Exit 4 Oxley")
    shift.pat.send(Server.patrol.take_request(1))
    van = shift.pat.open_tab("/requests/1")
    expect news_on(van)[2..] == [
      "Worked out from the clues: toward Saltmouth. Search km 33.5 to 32.5, entering at Exit 4 Oxley (km 34.5).",
    ]
    van.click("I've read this")
    for sides in [Sides.up, Sides.both] {
      expect shift.pat.send(Server.patrol.report_not_found(1, shift.briefing(), sides, "")) fails e
        and e.message == "That side has no stretch to search."
    }

    van.click("Couldn't find them")
    van.click("Send report")
    expect outlook(shift) == "call back"
    shift.cara.send(Server.interview.withdraw_clue(1, shift.clue(:passed, "Exit 4 Oxley")))
    expect outlook(shift) == "unsearched" and shift.detail().searched.map(it => it.side) == [:down]
  })
}

test "a search on a conflict brings the mark, and marks neither side" {
  play(() => {
    shift = at_post_33(each(none, some(Direction.up)))
    shift.cara.send(Server.interview.add_clue(1, :post(60)))
    expect outlook(shift) == "unsearched"
    search(shift, none)
    expect outlook(shift) == "call back" and shift.detail().searched.is_empty()
    expect shift.detail().log[0].text == "searched and found nobody"
  })
}

test "either entrance and the desk's choice are news, and a closing keeps both stretches"
    with test_tabs {
  play(() => {
    shift = at_post_33()
    take_and_read(shift, shift.pat)
    route = shift.detail().summary.route
    for renamed in [Route { ..route, low_end: "Oak" }, Route { ..route, high_end: "Yew" }] {
      expect shift.supervisor.send(
        Server.highways.change(shift.highway_id, Edit.of(route, renamed))
      ) fails e and e.message.contains("may be heading toward")
    }

    take_away_entrance(shift, "Exit 4 Oxley")
    van = shift.pat.open_tab("/requests/1")
    both: List<Text> = [
      toward_highmoor,
      "If toward Saltmouth: search km 33.5 to 32.5, entering at Exit 5 Thornbury (km 46.8).",
    ]
    expect news_on(van) == both
    expect_unread(shift)
    van.click("I've read this")

    shift.cara.send(Server.interview.set_direction(1, :up))
    wait(3s)
    expect news_on(van) == [
      "The desk now says that the driver was heading toward Highmoor.",
      "Search km 32.5 to 33.5, entering at Exit 3 Reedham (km 23.0).",
    ]
    shift.cara.send(Server.interview.set_direction(1, none))
    wait(3s)
    expect news_on(van) == ["Something was changed and changed back."] + both
    expect_unread(shift)

    shift.pat.send(Server.patrol.finish(1, :fixed, ""))
    take_away_entrance(shift, "Exit 3 Reedham")
    expect shift.cara.open_tab("/requests/1").texts(css(".figure, .entrance strong"))
      == ["km 32.5 to 33.5", "Exit 3 Reedham", "km 33.5 to 32.5", "Exit 5 Thornbury"]
  })
}

fn expect_unread(shift: Shift) {
  for sides in Sides.all {
    expect shift.pat.send(Server.patrol.report_not_found(1, shift.briefing(), sides, "")) fails e
      and e.message == "Something has changed. Read the latest news first."
  }
}

test "a patrol is told that the desk is no longer sure, even if its stretch is the same"
    with test_tabs {
  play(() => {
    shift = at_post_33(some(:up))
    shift.add_clue(:passed, "Exit 3 Reedham")
    take_and_read(shift, shift.pat)
    shift.cara.send(Server.interview.set_direction(1, none))
    expect news_on(shift.pat.open_tab("/requests/1")) == [
      "The desk is no longer sure which way the driver was heading.",
      "Worked out from the clues: toward Highmoor. Search km 32.5 to 33.5, entering at Exit 3 Reedham (km 23.0).",
    ]
  })
}
