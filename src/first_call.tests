// The example in README.md, step by step.
import test_tabs { css, open_tab }
import server/scenarios
import ./account { sign_in_by_form }
import ./fixtures { exit_5 }
import ./main { play }
import ./page_steps { not_yet, press, question_on, sides_on, where_joined, yes }

test "a first call goes from signing in to a stretch and its entrance" with scenarios, test_tabs {
  play(() => {
    tab = open_tab("/")
    sign_in_by_form(tab, "admin", "a-password")
    for button in ["Highways", "Load a sample highway", "Requests", "New request"] {
      press(tab, button)
    }

    tab.type("Member's name", "Maya Lind")
    tab.type("Phone", "555 0134")
    tab.type("Vehicle", "Blue hatchback")
    tab.type("What's wrong", "flat_tire")
    tab.click("Toward Highmoor")
    press(tab, "Open the request")

    for (question, answer, stretch) in [
      (where_joined, exit_5, "km 46.8 to 96.0"),
      ("“Have you passed Blackwater Viaduct?”", not_yet, "km 46.8 to 70.9"),
      ("“Have you passed Exit 6 Quarry Road?”", yes, "km 63.2 to 70.9"),
    ] {
      expect question_on(tab) == [question]
      press(tab, answer)
      expect tab.texts(css(".figure")) == [stretch]
    }

    expect sides_on(tab) == ["km 63.2 to 70.9", "Exit 6 Quarry Road"]
  })
}
