// What the tests press and read on a request's screen.
import test_tabs { BrowserTab, css }
import server/scenarios { wait }

pub const where_joined = "“Where did you join the highway?”"
pub const worked_out = "Worked out from the clues"
pub const yes = "Yes, passed it"
pub const no = "No, haven't passed it"
pub const not_yet = "No, not yet"
pub const not_sure = "Switch to “Not sure”"

// Presses a button, and waits until the next press wouldn't be taken for a double click.
pub fn press(tab: BrowserTab, button: Str) {
  tab.click(button)
  wait(1s)
}

// Gives a clue about the first landmark that fits what's typed. `relation` is a choice's label.
pub fn add_by_form(tab: BrowserTab, typed: Str, relation: Str) {
  tab.type("Which landmark?", typed)
  tab.press("enter")
  tab.click(relation)
  press(tab, "Add clue")
}

// The stretch, its length and the three lines of the entrance's sign.
pub fn finding_on(tab: BrowserTab) -> List<Text> {
  tab.texts(css(".figure, .length mark, .entrance > *"))
}

// Each side's town, its stretch and its entrance, or else why its clues conflict.
pub fn sides_on(tab: BrowserTab) -> List<Text> {
  tab.texts(css(".side h3, .finding .badge, .figure, .entrance strong, .conflict li"))
}

pub fn question_on(tab: BrowserTab) -> List<Text> {
  tab.texts(css(".question h2, .question .warning"))
}

// The first two words of each entrance that's offered.
pub fn offers_on(tab: BrowserTab) -> Text {
  names = tab.texts(css(".question button:not(.ghost)"))
  names.map(name => name.split(' ').list()[..2].join(" ")).join(", ")
}

pub fn news_on(tab: BrowserTab) -> List<Text> { tab.texts(css(".news li")) }
