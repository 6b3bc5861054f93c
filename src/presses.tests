// A call taker's press, when a colleague is working on the same request.
import test_tabs { BoundingBox, BrowserTab, css }
import server/scenarios { TestClient, wait }
import ../share/clues { Relation }
import ../share/road { Direction }
import ./fixtures { Shift, call_on_r7, exit_3, exit_5, start_shift }
import ./interview
import ./main { play }
import ./page_steps { finding_on, not_yet, press, question_on, sides_on, worked_out, yes }
import ./patrol

with scenarios

fn colleague_adds(shift: Shift, relation: Relation, name: Str) {
  shift.supervisor.send(Server.interview.add_clue(1, shift.clue(relation, name)))
}

fn colleague_withdraws(shift: Shift, relation: Relation, name: Str) {
  shift.supervisor.send(Server.interview.withdraw_clue(1, shift.clue(relation, name)))
}

fn saved_clues(shift: Shift) -> List<Text> {
  shift.detail().summary.briefing.facts.map(clues.wording)
}

fn is_told(tab: BrowserTab) -> Bool {
  tab.texts(css("[role=alert]")).any(it => it.contains("changed"))
}

// ## An answer is stopped once a colleague has brought another question

test "an answer isn't recorded for a question that came while the caller was thinking"
    with test_tabs {
  play(() => {
    shift = start_shift()
    tab = shift.cara.open_tab("/requests/{shift.open()}")
    tab.click("Not sure, or none of these")
    expect tab.is_visible("“Have you passed Iron Bridge?”")
    shift.supervisor.send(Server.interview.add_clue(1, shift.clue(:passed, "Exit 2 Birch")))
    wait(3s)
    expect tab.is_visible("“Have you passed North Services?”")

    (button, logged) = each(
      ("Yes, passed it", "added a clue: Passed North Services"),
      (not_yet, "added a clue: North Services is still ahead"),
      ("Not sure", "asked about North Services, and the caller wasn't sure"),
    )
    tab.click(button)
    expect shift.detail().log[0].text == "added a clue: Passed Exit 2 Birch"
    expect tab.screen().contains("this has changed")

    wait(1s)
    tab.click(button)
    expect shift.detail().log[0].text == logged
  })
}

test "a press is stopped once if someone else's clue has changed the entrances on offer"
    with test_tabs {
  play(() => {
    shift = start_shift(:r7)
    tab = shift.cara.open_tab("/requests/{shift.open()}")
    shift.supervisor.send(Server.interview.add_clue(1, shift.clue(:ahead, "Windmill Services")))
    wait(3s)
    tab.click("Exit 2 Airport")
    expect tab.screen().contains("this has changed") and tab.count(css(".clue")) == 1
    wait(1s)
    tab.click("Exit 2 Airport")
    expect finding_on(tab)[0] == "km 11.4 to 40.3"
  })
}

test "a press is stopped once if someone else's choice of direction has changed the question"
    with test_tabs {
  play(() => {
    shift = start_shift(:r7)
    (first, second) = each<(Direction?, Direction?)>((some(:up), none), (none, some(:up)))
    number = shift.open(first)
    shift.add_clue(:joined, "Exit 7 Coldwell")
    tab = shift.cara.open_tab("/requests/{number}")
    shift.supervisor.send(Server.interview.set_direction(number, second))
    wait(3s)
    press(tab, yes)
    expect tab.screen().contains("this has changed") and tab.count(css(".clue")) == 1
    press(tab, yes)
    expect tab.texts(css(".clue"))[1]
      == if second is none {
        "Passed Deer Crossing after Exit 7 Coldwell"
      } else {
        "Passed Deer Crossing"
      }
  })
}

test "an answer is stopped once, after a colleague has corrected where they joined" with test_tabs {
  play(() => {
    shift = call_on_r7(:up, joined_at: exit_5)
    tab = shift.cara.open_tab("/requests/1")
    expect question_on(tab) == ["“Have you passed Blackwater Viaduct?”"]
    colleague_withdraws(shift, :joined, exit_5)
    wait(2s)
    colleague_adds(shift, :joined, exit_3)
    wait(2s)
    tab.click(not_yet)
    expect saved_clues(shift) == ["Joined at {exit_3}"] and is_told(tab)
    expect tab.texts(css(".figure")) == ["km 23.0 to 96.0"]

    wait(2s)
    tab.click(not_yet)
    expect saved_clues(shift) == ["Joined at {exit_3}", "Exit 6 Quarry Road is still ahead"]
    expect not is_told(tab)
  })
}

test "so it is if a conflict was shown in between" with test_tabs {
  play(() => {
    shift = call_on_r7(none, joined_at: exit_5)
    tab = shift.cara.open_tab("/requests/1")
    colleague_adds(shift, :joined, "Exit 2 Airport")
    wait(2s)
    colleague_withdraws(shift, :joined, exit_5)
    wait(2s)
    tab.click(yes)
    expect saved_clues(shift) == ["Joined at Exit 2 Airport"] and is_told(tab)
  })
}

test "it isn't stopped if the call taker made both changes on their own screen" with test_tabs {
  play(() => {
    shift = call_on_r7(:up, joined_at: exit_5)
    tab = shift.cara.open_tab("/requests/1")
    for button in ["Withdraw: Joined at {exit_5}", exit_3, not_yet] { press(tab, button) }
    expect saved_clues(shift) == ["Joined at {exit_3}", "Exit 6 Quarry Road is still ahead"]
  })
}

test "an answer is stopped once if the page hadn't yet heard of the new question" with test_tabs {
  play(() => {
    shift = call_on_r7(:up, joined_at: exit_5)
    tab = shift.cara.open_tab("/requests/1")
    tab.set_network(:late_request(2s))
    tab.click(not_yet)
    shift.supervisor.send(Server.interview.set_direction(1, :down))
    wait(5s)
    expect saved_clues(shift) == ["Joined at {exit_5}"] and is_told(tab)
    tab.click(not_yet)
    expect saved_clues(shift) == ["Joined at {exit_5}", "{exit_3} is still ahead"]
  })
}

test "an entrance isn't saved if someone else's clue has just ruled it out" with test_tabs {
  play(() => {
    shift = start_shift(:r7)
    tab = shift.cara.open_tab("/requests/{shift.open()}")
    tab.set_network(:late_request(2s))
    tab.click("Exit 6 Quarry Road")
    shift.supervisor.send(Server.interview.add_clue(1, shift.clue(:ahead, "Windmill Services")))
    tab.set_network(:ok)
    wait(10s)
    expect tab.texts(css(".clue")) == ["Windmill Services is still ahead"]
    expect tab.screen().contains("changed")
  })
}

test "an answer is stopped if a colleague's change came with one of the call taker's own"
    with test_tabs {
  play(() => {
    shift = call_on_r7(:up, joined_at: exit_5)
    tab = shift.cara.open_tab("/requests/1")
    tab.click("Other")
    tab.type("What else can they see?", "Cows")
    tab.set_network(:late_reply(2s))
    tab.click("Add clue")
    if each(true, false) {
      colleague_adds(shift, :passed, "Exit 6 Quarry Road")
    } else {
      shift.paste("71.4,bridge,Mill Bridge")
    }

    wait(5s)
    given = saved_clues(shift)
    tab.click(not_yet)
    expect saved_clues(shift) == given and is_told(tab)
  })
}

test "a double click doesn't answer the next question too" with test_tabs {
  play(() => {
    shift = start_shift()
    tab = shift.cara.open_tab("/requests/{shift.open()}")
    tab.double_click("Exit 1 Alder")
    wait(1s)
    tab.double_click("Yes, passed it")
    expect tab.texts(css(".clue")) == ["Joined at Exit 1 Alder", "Passed Iron Bridge"]
  })
}

test "neither a change of one's own nor a double click gets an answer past the stop"
    with test_tabs {
  play(() => {
    shift = call_on_r7(:up, joined_at: exit_5)
    tab = shift.cara.open_tab("/requests/1")
    colleague_adds(shift, :passed, "Exit 6 Quarry Road")
    wait(2s)
    press(tab, "Ahead: Exit 8 Highmoor")
    tab.double_click(not_yet)
    expect saved_clues(shift).size == 3 and is_told(tab)
  })
}

type Change = join | pass | withdraw_oldest | withdraw_newest | turn | doubt | post | remark

// One that's refused, as a repeated clue is, changes nothing.
fn make(shift: Shift, client: TestClient, number: Int, change: Change) {
  given = shift.detail(number).summary.briefing.facts.map(clues.saved)
  _ = client.post_call(match change {
    :join => Server.interview.add_clue(number, shift.clue(:joined, exit_3))
    :pass => Server.interview.add_clue(number, shift.clue(:passed, "Exit 6 Quarry Road"))
    :withdraw_oldest => Server.interview.withdraw_clue(number, given.first() else return)
    :withdraw_newest => Server.interview.withdraw_clue(number, given.last() else return)
    :turn => Server.interview.set_direction(number, :down)
    :doubt => Server.interview.set_direction(number, none)
    :post => Server.interview.add_clue(number, :post(70.9))
    :remark => Server.interview.add_clue(number, :remark("Cows"))
  })
}

// The question as it would be read out, and its answers.
fn read_out(tab: BrowserTab) -> List<Text> { tab.texts(css(".question h2, .question button")) }

// The call taker's own account counts as a colleague when it's used on another screen.
test "after any two changes by others, an answer is stopped just if another question has come"
    with test_tabs {
  set_time_limit(120s)
  play(() => {
    shift = start_shift(:r7)
    (first, tab) = (each(Change.all), shift.cara.open_tab("/"))
    for second in Change.all {
      number = shift.open()
      shift.cara.send(Server.interview.add_clue(number, shift.clue(:joined, exit_5)))
      tab.visit("/requests/{number}")
      asked = read_out(tab)
      var has_changed = false
      for (client, change) in [(shift.supervisor, first), (shift.cara, second)] {
        make(shift, client, number, change)
        wait(2s)
        has_changed = has_changed or read_out(tab) != asked
      }

      answer = read_out(tab).get(1) else continue
      logged = shift.detail(number).log.size
      press(tab, answer)
      if has_changed {
        expect is_told(tab) and shift.detail(number).log.size == logged
        press(tab, answer)
      }

      expect not is_told(tab) and shift.detail(number).log.size == logged + 1
    }
  })
}

// ## A press is stopped for a second after its part of the screen has changed

// The middle of a button, from the page's top left corner.
fn aim_at(tab: BrowserTab, button: Str) -> (F64, F64) {
  box = tab.bounding_box(button)
  (box.x + box.width / 2.0, box.y + box.height / 2.0)
}

fn click_at(tab: BrowserTab, spot: (F64, F64)) {
  tab.point_at(css("html"), spot.0, spot.1)
  tab.pointer_down()
  tab.pointer_up()
}

// The window is so tall that nothing has to be scrolled to.
fn open_wide(shift: Shift) -> BrowserTab {
  tab = shift.cara.open_tab("/requests/1")
  tab.resize(1280, 3000)
  tab
}

test "a press in the road's list is stopped just after a colleague's clue has moved it"
    with test_tabs {
  play(() => {
    shift = call_on_r7(:up, joined_at: exit_3)
    tab = open_wide(shift)
    spot = aim_at(tab, "Passed: Canal Aqueduct")
    tab.point_at(css("html"), spot.0 - 120.0, spot.1)
    colleague_adds(shift, :passed, "Canal Aqueduct")
    delay = each(200ms, 500ms, 950ms)
    wait(delay)
    click_at(tab, spot)
    expect tab.texts(css(".figure")) == ["km 28.6 to 96.0"] and is_told(tab)

    wait(3s - delay)
    tab.click("Passed: Exit 4 Oxley")
    expect tab.texts(css(".figure")) == ["km 34.5 to 96.0"]
  })
}

test "if two people press the same button a moment apart, the second doesn't withdraw the clue"
    with test_tabs {
  play(() => {
    shift = call_on_r7(:up, joined_at: exit_3)
    tab = open_wide(shift)
    colleague_adds(shift, :ahead, "Windmill Services")
    wait(200ms)
    tab.click("Ahead: Windmill Services")
    expect tab.texts(css(".figure")) == ["km 23.0 to 40.3"] and is_told(tab)
  })
}

test "a press on Withdraw isn't taken for the clue that has just moved into its place"
    with test_tabs {
  play(() => {
    shift = call_on_r7(:up, joined_at: exit_3)
    for text in ["Cows", "Sheep"] { shift.give(:remark(text)) }
    tab = open_wide(shift)
    spot = aim_at(tab, "Withdraw: “Cows”")
    tab.point_at(css("html"), spot.0 - 120.0, spot.1)
    shift.supervisor.send(Server.interview.withdraw_clue(1, :remark("Cows")))
    wait(500ms)
    click_at(tab, spot)
    expect saved_clues(shift) == ["Joined at {exit_3}", "“Sheep”"] and is_told(tab)
  })
}

test "a press is stopped just after a colleague's clue has ruled out the other side"
    with test_tabs {
  play(() => {
    shift = call_on_r7(none, joined_at: exit_5)
    tab = open_wide(shift)
    colleague_adds(shift, :ahead, "Canal Aqueduct")
    wait(800ms)
    tab.click("Passed: Windmill Services")
    expect sides_on(tab) == [worked_out, "km 46.8 to 28.6", exit_5] and is_told(tab)
    wait(2s)
    tab.click("Passed: Windmill Services")
    expect tab.texts(css(".figure")) == ["km 40.3 to 28.6"]
  })
}

test "a closure stops a press in the road's list, and not the next answer to the same question"
    with test_tabs {
  play(() => {
    shift = call_on_r7(:up, joined_at: exit_3)
    tab = open_wide(shift)
    shift.close_entrance(exit_3, :up)
    wait(800ms)
    tab.click("Passed: Canal Aqueduct")
    expect saved_clues(shift) == ["Joined at {exit_3}"] and is_told(tab)
    expect question_on(tab) == ["“Have you passed Exit 6 Quarry Road?”"]
    wait(2s)
    tab.click(not_yet)
    expect sides_on(tab) == ["km 23.0 to 63.2", "Exit 2 Airport"]
  })
}

test "a correction or a release that moves the list stops no press on the screen that made it"
    with test_tabs {
  play(() => {
    (shift, is_release) = (call_on_r7(:up, joined_at: exit_5), each(false, true))
    if is_release { shift.pat.send(Server.patrol.take_request(1)) }
    tab = (if is_release { shift.supervisor } else { shift.cara }).open_tab("/requests/1")
    tab.resize(390, 3000)
    button = "Passed: Red Kite Footbridge"
    spot = aim_at(tab, button)
    if is_release {
      tab.click("Take it off pat")
      tab.click("Take it off them")
    } else {
      tab.click("Edit details")
      tab.type("Vehicle", "Dark blue hatchback with a roof box and a bike rack")
      tab.click("Save details")
    }

    wait(800ms)
    expect aim_at(tab, button) != spot
    tab.click(button)
    expect tab.texts(css(".figure")) == ["km 52.1 to 96.0"] and not is_told(tab)
  })
}

// Each part of the screen whose buttons give or withdraw a clue.
const parts = [".road", ".clues", ".question", ".directions"]

// What a part shows, and where its buttons are.
fn look_at(tab: BrowserTab, part: Str) -> (List<Text>, Int, List<BoundingBox>) {
  (
    tab.texts(css(part)),
    tab.count(css("{part} [aria-pressed=true]")),
    tab.bounding_boxes(css("{part} button")),
  )
}

// The wait is longer than the time for which Stet drops a click by itself.
test "a press is stopped just if a colleague's change has altered or moved its part of the screen"
    with test_tabs {
  set_time_limit(120s)
  play(() => {
    shift = start_shift(:r7)
    (part, tab) = (each(parts), shift.cara.open_tab("/"))
    tab.resize(each(1280, 390), 3000)
    for change in [Change.pass, :turn, :post, :remark] {
      number = shift.open()
      shift.cara.send(Server.interview.add_clue(number, shift.clue(:joined, exit_5)))
      tab.visit("/requests/{number}")
      before = look_at(tab, part)
      make(shift, shift.supervisor, number, change)
      wait(800ms)
      after = look_at(tab, part)
      box = after.2.first() else continue
      logged = shift.detail(number).log.size
      click_at(tab, (box.x + 5.0, box.y + 5.0))
      expect is_told(tab) == (after != before)
      expect shift.detail(number).log.size == logged + if after != before { 0 } else { 1 }
    }
  })
}

// A browser may scroll so that what's in sight stays put, and then the press is still the one
// meant.
test "on a phone that's scrolled to the road's list, a press is stopped just if the list has moved"
    with test_tabs {
  play(() => {
    shift = call_on_r7(:up, joined_at: exit_3)
    tab = shift.cara.open_tab("/requests/1")
    tab.resize(390, each(500, 1400))
    button = "Passed: Exit 4 Oxley"
    tab.hover(button)
    spot = aim_at(tab, button)
    make(shift, shift.supervisor, 1, :remark)
    wait(800ms)
    has_moved = aim_at(tab, button) != spot
    tab.click(button)
    expect is_told(tab) == has_moved
    expect saved_clues(shift).has("Passed Exit 4 Oxley") == not has_moved
  })
}
