// The board, as the page shows it.
import test_tabs { css }
import server/scenarios { becomes_true }
import ./fixtures { start_shift }
import ./main { play }

with scenarios

test "a call taker opens a request, and has to choose its direction" with test_tabs {
  play(() => {
    shift = start_shift()
    tab = shift.cara.open_tab("/")
    expect tab.is_visible("Nobody is waiting.")
    tab.click("New request")
    tab.type("Member's name", "Maya Lind")
    tab.type("Phone", "none")
    tab.type("Vehicle", "Blue hatchback")
    tab.type("What's wrong", "flat_tire")
    tab.click("Open the request")
    expect tab.is_visible("Enter a number that the patrol can call.")
    tab.type("Phone", "555 0134")
    tab.click("Open the request")
    expect tab.address() == "/requests/new"

    tab.click("Toward Ash")
    tab.click("Open the request")
    expect tab.address() == "/requests/1"
    expect shift.detail().summary.briefing.direction() is some(:down)
    expect shift.detail().caller?.phone == "555 0134"
  })
}

test "a card shades its stretch from left to right as it's driven, and not a conflict"
    with test_tabs {
  play(() => {
    shift = start_shift()
    _ = shift.open(:down)
    shift.add_clue(:passed, "Iron Bridge")
    shift.add_clue(:ahead, "South Services")
    tab = shift.pat.open_tab("/")
    expect not tab.is_visible("New request") and not tab.has_text(css(".request"), "Maya Lind")
    expect shift.cara.open_tab("/").has_text(css(".request"), "Maya Lind")
    expect tab.texts(css(".where > *"))
      == ["km 24.5 to 12.0 · 12.5 km to search", "Enter at Exit 3 Cedar"]
    expect tab.attribute(css(".shade"), "style") == "left: 51%; right: 24%;"
    expect tab.attribute(css(".way-in"), "style") == "left: 40%;"

    shift.add_clue(:passed, "Exit 1 Alder")
    expect becomes_true(5s, () => tab.is_visible("The clues conflict"))
    expect tab.count(css(".shade, .way-in")) == 0
  })
}
