// A call taker's press, when a colleague is working on the same request.
import test_tabs { BrowserTab, css }
import server/scenarios { wait }
import ../share/clues { Relation }
import ../share/road { Direction }
import ./fixtures { Shift, start_shift }
import ./interview { exit_5, press, question_on, yes }
import ./main { play }

with scenarios

const exit_3 = "Exit 3 Reedham"
const not_yet = "No, not yet"

// The R7 with one request, and where they joined.
fn joined_at(name: Str, direction: Direction? = some(:up)) -> Shift {
  shift = start_shift(:r7)
  _ = shift.open(direction)
  shift.add_clue(:joined, name)
  shift
}

fn colleague_adds(shift: Shift, relation: Relation, name: Str) {
  shift.supervisor.send(Server.interview.add_clue(1, shift.clue(relation, name)))
}

fn colleague_withdraws(shift: Shift, relation: Relation, name: Str) {
  shift.supervisor.send(Server.interview.withdraw_clue(1, shift.clue(relation, name)))
}

fn saved_clues(shift: Shift) -> List<Text> {
  shift.detail().summary.briefing.facts.map(clues.wording)
}

fn is_told(tab: BrowserTab) -> Bool {
  tab.texts(css("[role=alert]")).any(it => it.contains("changed"))
}

// ## An answer

test "an answer is stopped once, after a colleague has corrected where they joined" with test_tabs {
  play(() => {
    shift = joined_at(exit_5)
    tab = shift.cara.open_tab("/requests/1")
    expect question_on(tab) == ["“Have you passed Blackwater Viaduct?”"]
    colleague_withdraws(shift, :joined, exit_5)
    wait(2s)
    colleague_adds(shift, :joined, exit_3)
    wait(2s)
    tab.click(not_yet)
    expect saved_clues(shift) == ["Joined at {exit_3}"] and is_told(tab)
    expect tab.texts(css(".figure")) == ["km 23.0 to 96.0"]

    wait(2s)
    tab.click(not_yet)
    expect saved_clues(shift) == ["Joined at {exit_3}", "Exit 6 Quarry Road is still ahead"]
    expect not is_told(tab)
  })
}

test "so it is if a conflict was shown in between" with test_tabs {
  play(() => {
    shift = joined_at(exit_5, none)
    tab = shift.cara.open_tab("/requests/1")
    colleague_adds(shift, :joined, "Exit 2 Airport")
    wait(2s)
    colleague_withdraws(shift, :joined, exit_5)
    wait(2s)
    tab.click(yes)
    expect saved_clues(shift) == ["Joined at Exit 2 Airport"] and is_told(tab)
  })
}

test "it isn't stopped if the call taker made both changes on their own screen" with test_tabs {
  play(() => {
    shift = joined_at(exit_5)
    tab = shift.cara.open_tab("/requests/1")
    for button in ["Withdraw: Joined at {exit_5}", exit_3, not_yet] { press(tab, button) }
    expect saved_clues(shift) == ["Joined at {exit_3}", "Exit 6 Quarry Road is still ahead"]
  })
}

test "an answer is stopped once if the page hadn't yet heard of the new question" with test_tabs {
  play(() => {
    shift = joined_at(exit_5)
    tab = shift.cara.open_tab("/requests/1")
    tab.set_network(:late_request(2s))
    tab.click(not_yet)
    shift.supervisor.send(Server.interview.set_direction(1, :down))
    wait(5s)
    expect saved_clues(shift) == ["Joined at {exit_5}"] and is_told(tab)
    tab.click(not_yet)
    expect saved_clues(shift) == ["Joined at {exit_5}", "{exit_3} is still ahead"]
  })
}
