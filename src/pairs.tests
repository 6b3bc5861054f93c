// A name that's listed once for each side.
import test_tabs { BrowserTab, css }
import server/scenarios
import ../share/road
import ./fixtures { fenby_rows, rest_area_rows, start_shift }
import ./interview { exit_5, not_sure, press, question_on, sides_on }
import ./main { play }

with scenarios

const fenby = "Exit 3a Fenby"

// Each side's stretch, and the kilometer where a patrol enters.
fn stretches_on(tab: BrowserTab) -> List<Text> {
  tab.texts(css(".figure, .entrance > span:first-child"))
}

test "a pair of entrances is offered once, and each side has its own kilometer" with test_tabs {
  play(() => {
    shift = start_shift(:r7)
    shift.paste(fenby_rows)
    direction = each(none, some(road.Direction.up), some(road.Direction.down))
    tab = shift.cara.open_tab("/requests/{shift.open(direction)}")
    expect tab.count(css(".question button", text: fenby)) == 1
    press(tab, css(".question button", text: fenby))
    if direction is not none { press(tab, not_sure) }
    up: List<Text> = ["km 30.0 to 96.0", "Patrol enters at km 30.0"]
    down: List<Text> = ["km 30.6 to 0.0", "Patrol enters at km 30.6"]
    expect stretches_on(tab) == up + down
    press(tab, "Choose Saltmouth")
    expect stretches_on(tab) == down
    press(tab, "Switch to Highmoor")
    expect stretches_on(tab) == up
  })
}

test "passing a pair fits both sides, so it isn't taken for the best question" with test_tabs {
  play(() => {
    shift = start_shift(:r7)
    shift.paste(rest_area_rows)
    tab = shift.cara.open_tab("/requests/{shift.open(none)}")
    press(tab, exit_5)
    expect question_on(tab) == ["“Since {exit_5}, have you passed Red Kite Footbridge?”"]

    tab.click("Order")
    tab.type("First they passed", "thornbury")
    tab.press("enter")
    tab.type("And after that", "rest area")
    expect tab.texts(test_tabs.role(:option))
      == ["Rest Area", "Pinewood Rest Area (Toward Saltmouth only) · Picnic tables, and no fuel"]
    tab.press("enter")
    press(tab, "Add clue")
    expect tab.texts(css(".clue"))[1] == "Passed Rest Area after {exit_5}"
    expect sides_on(tab) == [
      "Toward Highmoor", "km 50.0 to 96.0", exit_5,
      "Toward Saltmouth", "km 35.0 to 0.0", exit_5,
    ]
  })
}
