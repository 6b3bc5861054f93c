// The board, as the page shows it.
import test_tabs { css }
import server/scenarios { becomes_true, wait }
import ../share/road
import ./fixtures { start_shift }
import ./main { play }

with scenarios

test "a call taker opens a request, and has to choose its direction" with test_tabs {
  play(() => {
    shift = start_shift()
    tab = shift.cara.open_tab("/")
    expect tab.is_visible("Nobody is waiting.")
    tab.click("New request")
    tab.type("Member's name", "Maya Lind")
    tab.type("Phone", "none")
    tab.type("Vehicle", "Blue hatchback")
    tab.type("What's wrong", "flat_tire")
    tab.click("Open the request")
    expect tab.is_visible("Enter a number that the patrol can call.")
    tab.type("Phone", "555 0134")
    tab.click("Open the request")
    expect tab.address() == "/requests/new"

    (label, direction) = each(("Toward Ash", some(road.Direction.down)), ("Not sure", none))
    tab.click(label)
    tab.click("Open the request")
    expect tab.address() == "/requests/1"
    expect shift.detail().summary.briefing.direction() == direction
    expect shift.detail().caller?.phone == "555 0134"
  })
}

test "a card shades its stretch from left to right as it's driven, and not a conflict"
    with test_tabs {
  play(() => {
    shift = start_shift()
    _ = shift.open(:down)
    shift.add_clue(:passed, "Iron Bridge")
    shift.add_clue(:ahead, "South Services")
    tab = shift.pat.open_tab("/")
    expect not tab.is_visible("New request") and not tab.has_text(css(".request"), "Maya Lind")
    expect shift.cara.open_tab("/").has_text(css(".request"), "Maya Lind")
    expect tab.texts(css(".where > *"))
      == ["km 24.5 to 12.0 · 12.5 km to search", "Enter at Exit 3 Cedar"]
    expect tab.attribute(css(".shade"), "style") == "left: 51%; right: 24%;"
    expect tab.attribute(css(".way-in"), "style") == "left: 40%;"

    shift.add_clue(:passed, "Exit 1 Alder")
    expect becomes_true(5s, () => tab.is_visible("The clues conflict"))
    expect tab.count(css(".shade, .way-in")) == 0
  })
}

test "a card has both sides until the clues tell them apart" with test_tabs {
  play(() => {
    shift = start_shift()
    _ = shift.open(none)
    shift.add_clue(:passed, "Iron Bridge")
    tab = shift.pat.open_tab("/")
    shown = css(".request :is(.badge, h4, .where > *)")
    expect tab.has_text(css(".request"), "Direction not sure")
    expect tab.texts(shown) == [
      "Toward Elm", "km 24.5 to 50.0 · 25.5 km to search", "Enter at Exit 2 Birch",
      "Toward Ash", "km 24.5 to 0.0 · 24.5 km to search", "Enter at Exit 3 Cedar",
    ]

    shift.add_clue(:ahead, "South Services")
    wait(3s)
    expect tab.has_text(css(".heading"), "Toward Ash")
    expect tab.texts(shown) == [
      "Worked out from the clues",
      "km 24.5 to 12.0 · 12.5 km to search",
      "Enter at Exit 3 Cedar",
    ]

    shift.add_clue(:ahead, "North Services")
    wait(3s)
    expect tab.is_visible("The clues conflict") and tab.count(css(".shade, .way-in")) == 0
  })
}
