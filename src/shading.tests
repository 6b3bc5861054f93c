// How a request's screen shades the stretch, on the drawing and in the list of the road.
import test_tabs { css }
import server/scenarios { becomes_true, wait }
import ./fixtures { start_shift }
import ./interview
import ./main { play }

with scenarios

test "the road is listed as it's driven, and shaded only where the driver can be" with test_tabs {
  play(() => {
    shift = start_shift()
    number = shift.open(:down)
    tab = shift.cara.open_tab("/requests/{number}")
    tab.click("Passed: Iron Bridge")
    wait(1s)
    tab.click("Ahead: South Services")
    expect tab.texts(css(".road .km")) == ["30.0", "24.5", "18.0", "12.0", "4.0"]
    expect tab.texts(css(".shaded-after .title")) == ["Iron Bridge", "Exit 2 Birch"]
    expect tab.texts(css(".shaded-before .title")) == ["Exit 2 Birch", "South Services"]
    expect tab.texts(css("li:has(.joins) .title")) == ["Exit 3 Cedar"]

    shift.cara.send(Server.interview.add_clue(number, :post(24.3)))
    expect becomes_true(5s, () => tab.texts(css(".shaded-before .km")) == ["23.8"])
    wait(1s)
    tab.click("Passed: Iron Bridge")
    expect tab.texts(css(".shaded-after .km")) == ["24.8", "24.5"]

    tab.click("Show it all")
    expect tab.texts(css(".road .km"))
      == ["50.0", "48.0", "30.0", "24.8", "24.5", "23.8", "18.0", "12.0", "4.0", "0.0"]
  })
}

test "the drawing marks the landmarks on the driver's side, to scale" with test_tabs {
  play(() => {
    shift = start_shift()
    tab = shift.cara.open_tab("/requests/{shift.open(:down)}")
    expect tab.count(css(".marks > span")) == 6
    expect tab.attribute(css("[data-tip='South Services, km 12.0']"), "style") == "left: 76%;"
  })
}

test "each side has its own drawing and list, and a clue isn't blamed while either side fits"
    with test_tabs {
  play(() => {
    shift = start_shift()
    number = shift.open(none)
    shift.cara.send(Server.interview.add_clue(number, :post(20)))
    tab = shift.cara.open_tab("/requests/{number}")
    expect tab.attribute(css(".side:first-child .shade"), "style") == "left: 39%; right: 59%;"
    expect tab.attribute(css(".side:last-child .shade"), "style") == "left: 59%; right: 39%;"
    expect tab.texts(css(".shaded-after .km")) == ["19.5", "20.5"]
    expect tab.texts(css("li:has(.joins) .title")) == ["Exit 2 Birch", "Exit 3 Cedar"]

    shift.add_clue(:passed, "Iron Bridge")
    wait(3s)
    expect tab.texts(css(".shaded-after .km")) == ["20.5"] and tab.count(css(".shade")) == 1
    expect tab.count(css(".clues .badge")) == 0
  })
}
