// A name that's listed once for each side.
import calls { Edit, Seen }
import test_tabs { BrowserTab, css }
import server/scenarios { wait }
import ../share/road { Direction, Landmark }
import ./fixtures {
  Shift, call_on_r7, exit_3, exit_5, fenby, fenby_rows, landmark_named, start_shift,
}
import ./landmarks
import ./main { play }
import ./page_steps { not_sure, offers_on, press, question_on, sides_on, worked_out }
import ./roadworks

with scenarios

// Each side's stretch, and the kilometer where a patrol enters.
fn stretches_on(tab: BrowserTab) -> List<Text> {
  tab.texts(css(".figure, .entrance > span:first-child"))
}

test "a pair of entrances is offered once, and each side has its own kilometer" with test_tabs {
  play(() => {
    shift = start_shift(:r7)
    shift.paste(fenby_rows)
    direction = each(none, some(Direction.up), some(Direction.down))
    tab = shift.cara.open_tab("/requests/{shift.open(direction)}")
    expect tab.count(css(".question button", text: fenby)) == 1
    press(tab, css(".question button", text: fenby))
    if direction is not none { press(tab, not_sure) }
    up: List<Text> = ["km 30.0 to 96.0", "Patrol enters at km 30.0"]
    down: List<Text> = ["km 30.6 to 0.0", "Patrol enters at km 30.6"]
    expect stretches_on(tab) == up + down
    press(tab, "Choose Saltmouth")
    expect stretches_on(tab) == down
    press(tab, "Switch to Highmoor")
    expect stretches_on(tab) == up
  })
}

test "passing a pair fits both sides, so it isn't taken for the best question" with test_tabs {
  play(() => {
    shift = start_shift(:r7)
    shift.paste("50,service area,Rest Area,Highmoor\n35,service area,Rest Area,Saltmouth")
    tab = shift.cara.open_tab("/requests/{shift.open(none)}")
    press(tab, exit_5)
    expect question_on(tab) == ["“Since {exit_5}, have you passed Red Kite Footbridge?”"]

    tab.click("Order")
    tab.type("First they passed", "thornbury")
    tab.press("enter")
    tab.type("And after that", "rest area")
    expect tab.texts(test_tabs.role(:option))
      == ["Rest Area", "Pinewood Rest Area (Toward Saltmouth only) · Picnic tables, and no fuel"]
    tab.press("enter")
    press(tab, "Add clue")
    expect tab.texts(css(".clue"))[1] == "Passed Rest Area after {exit_5}"
    expect sides_on(tab) == [
      "Toward Highmoor", "km 50.0 to 96.0", exit_5,
      "Toward Saltmouth", "km 35.0 to 0.0", exit_5,
    ]
  })
}

test "a clue about one of a pair is a clue about its twin" {
  play(() => {
    shift = call_on_r7(none, pasted: fenby_rows)
    (up, down) = shift.pair(fenby)
    (one, other) = each((up, down), (down, up))
    shift.give(:landmark(one.id, :joined, none))
    expect shift.give(:landmark(other.id, :joined, none)) fails e
      and e.message == "That clue is already recorded."
    expect shift.give(:order(one.id, other.id, true)) fails e
      and e.message == "Choose two different landmarks."
    expect shift.supervisor.send(Server.landmarks.remove(shift.highway_id, Seen.of(other))) fails e
      and e.message == "A clue in request 1 names it. Remove it once that's closed."

    shift.give(:landmark(other.id, :joined, 2))
    expect shift.finding() == "30.0 to 32.0 from {fenby} or 28.6 to 30.6 from {fenby}"
  })
}

test "a side where a pair has no entrance is ruled out by joining there, and says so"
    with test_tabs {
  play(() => {
    shift = start_shift(:r7)
    shift.paste("30.0,exit,{fenby},Highmoor,none\n30.6,exit,{fenby},Saltmouth")
    tab = shift.cara.open_tab("/requests/{shift.open(none)}")
    press(tab, fenby)
    expect sides_on(tab) == [worked_out, "km 30.6 to 0.0", fenby]
    press(tab, "Choose Highmoor")
    expect tab.texts(css(".conflict li"))
      == ["“Joined at {fenby}” can't be true, since it has no entrance toward Highmoor."]
  })
}

test "a pair's buttons on the two sides give and withdraw one clue" with test_tabs {
  play(() => {
    tab = call_on_r7(none, pasted: fenby_rows).cara.open_tab("/requests/1")
    beside = "[aria-label='Passed: {fenby}']"
    press(tab, css(".card:first-child .road {beside}"))
    expect tab.count(css("{beside}[aria-pressed=true]")) == 2
    expect tab.texts(css(".clue, .clues small")) == ["Passed {fenby}", "km 30.0 or 30.6"]
    expect tab.texts(css(".road li:has({beside}) .km")) == ["30.0", "30.6"]
    press(tab, "Choose Saltmouth")
    expect tab.texts(css(".clues small")) == ["km 30.6"]
    press(tab, "Passed: {fenby}")
    expect tab.count(css(".clue")) == 0
  })
}

test "a pair is asked about by each side's looks, and not again if the caller isn't sure"
    with test_tabs {
  play(() => {
    shift = start_shift(:r7)
    shift.paste("49,bridge,Arch,Highmoor,,Stone\n48,bridge,Arch,Saltmouth,,Steel")
    tab = shift.cara.open_tab("/requests/{shift.open()}")
    press(tab, "Not sure, or none of these")
    expect tab.texts(css(".question h2, .question .muted")) == ["“Have you passed Arch?”", "Stone"]
    tab.type("Which landmark?", "steel")
    expect tab.texts(test_tabs.role(:option))
      == ["Arch · Stone / Steel", "Red Kite Footbridge · Red steel arch"]
    tab.press("escape")
    press(tab, "Not sure")
    press(tab, "Switch to Saltmouth")
    expect question_on(tab)[0] == "“Have you passed {exit_5}?”"
  })
}

// `Shift.correct` goes by a name, so it can't tell a pair's halves apart.
fn rename(shift: Shift, was: Landmark, name: Str) {
  change = Edit.of(was, Landmark { ..was, name })
  _ = shift.supervisor.send(Server.landmarks.change(shift.highway_id, was.id, change))
}

test "an answer in a chosen direction stays with that side's landmark, if either is renamed"
    with test_tabs {
  play(() => {
    shift = call_on_r7(:down, pasted: fenby_rows)
    press(shift.cara.open_tab("/requests/1"), fenby)
    (up, down) = shift.pair(fenby)
    rename(shift, each(up, down), "Exit 3b Fenby")
    expect shift.detail().summary.briefing.stretch(:down) == road.Stretch { low: 0, high: 30.6 }
  })
}

test "with Not sure, renaming one half leaves only the other's side, until it's renamed back"
    with test_tabs {
  play(() => {
    shift = call_on_r7(none, pasted: fenby_rows)
    tab = shift.cara.open_tab("/requests/1")
    press(tab, fenby)
    rename(shift, shift.pair(fenby).1, "Exit 3b Fenby")
    wait(2s)
    expect sides_on(tab) == [worked_out, "km 30.0 to 96.0", fenby]
    rename(shift, landmark_named(shift.cara, "Exit 3b Fenby"), fenby)
    wait(2s)
    expect tab.texts(css(".figure")) == ["km 30.0 to 96.0", "km 30.6 to 0.0"]
  })
}

test "closing one half leaves the other open, and the pair is still offered once" with test_tabs {
  play(() => {
    shift = call_on_r7(none, pasted: fenby_rows)
    tab = shift.cara.open_tab("/requests/1")
    press(tab, fenby)
    shift.supervisor.send(Server.roadworks.close(shift.highway_id, shift.pair(fenby).0.id, :up, 6))
    wait(2s)
    expect sides_on(tab) == [
      "Toward Highmoor", "km 30.0 to 96.0", exit_3,
      "Toward Saltmouth", "km 30.6 to 0.0", fenby,
    ]

    tab.visit("/requests/{shift.open(none)}")
    expect offers_on(tab)
      == "Exit 1, Exit 2, Exit 3, Exit 3a, Exit 4, Exit 5, Exit 6, Summit Services, Exit 7, Exit 8"
  })
}
