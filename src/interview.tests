// Giving and withdrawing clues. conflicts.tests, questions.tests and directions.tests have the rest
// of an interview.
import tasks
import test_tabs { css }
import server/scenarios { wait }
import ./desk
import ./fixtures { a1, start_shift }
import ./highways
import ./main { play }
import ./page_steps { finding_on, question_on }

with scenarios

test "each clue narrows the stretch, and withdrawing one widens it again" {
  play(() => {
    shift = start_shift()
    number = shift.open()
    expect shift.finding() == "0.0 to 50.0 from nowhere"
    shift.add_clue(:passed, "Iron Bridge")
    shift.add_clue(:ahead, "North Services")
    expect shift.finding() == "24.5 to 36.0 from Exit 2 Birch"
    shift.cara.send(Server.interview.withdraw_clue(number, shift.clue(:passed, "Iron Bridge")))
    expect shift.finding() == "0.0 to 36.0 from nowhere"
    expect shift.detail().log.map(it => "{it.author} {it.text}") == [
      "cara withdrew a clue: Passed Iron Bridge",
      "cara added a clue: North Services is still ahead",
      "cara added a clue: Passed Iron Bridge",
      "cara opened the request",
    ]
  })
}

test "two call takers who add clues at the same moment lose neither, and repeat neither" {
  play(() => {
    simulate(only: [], () => {
      shift = start_shift()
      number = shift.open()
      (first, second) = (shift.clue(:passed, "Exit 2 Birch"), shift.clue(:ahead, "Iron Bridge"))
      sends = [(shift.cara, first), (shift.supervisor, first), (shift.supervisor, second)]
      replies =
        tasks.map_index(3, i => sends[i].0.post_call(Server.interview.add_clue(number, sends[i].1)))
      expect replies.count(reply => reply.status() == 200) == 2
      expect shift.finding() == "18.0 to 24.5 from Exit 2 Birch"
    })
  })
}

test "a clue can't name another highway's landmark, or come from a patrol" {
  play(() => {
    shift = start_shift()
    a2 = shift.supervisor.send(Server.highways.add(road.Route { ..a1.route, name: "A2" }))
    number = shift.cara.send(Server.desk.open(a2, fixtures.maya, :up))
    adding = Server.interview.add_clue(number, shift.clue(:passed, "Iron Bridge"))
    expect shift.cara.send(adding) fails e
      and e.message == "That landmark isn't listed on this highway."
    expect shift.pat.send(Server.interview.add_clue(number, :post(3))) fails e
      and e.kind is :forbidden
  })
}

test "a request has room for 40 clues" {
  play(() => {
    shift = start_shift()
    number = shift.open()
    for count in 1..=40 {
      shift.cara.send(Server.interview.add_clue(number, :remark("Cow {count}")))
    }

    expect shift.cara.send(Server.interview.add_clue(number, :post(3))) fails e
      and e.message == "A request can have 40 clues. Withdraw one first."
  })
}

// ## The clue form

test "a landmark is found by its looks, and a post or a remark is added" with test_tabs {
  play(() => {
    shift = start_shift()
    tab = shift.cara.open_tab("/requests/{shift.open(:down)}")
    tab.type("Which landmark?", "red")
    tab.press("enter")
    tab.click("Still ahead")
    tab.type("At most how many km away?", "3")
    tab.click("Add clue")
    expect finding_on(tab)[..2] == ["km 27.5 to 24.5", "3.0 km to search"]
    expect finding_on(tab)[3..] == ["Exit 3 Cedar", "Toward Ash. Start looking after 2.5 km."]

    tab.click("Kilometer post")
    tab.type("Number on the post", "27.4")
    tab.set_network(:lost_reply(1))
    tab.click("Add clue")
    wait(45s)
    tab.click("Other")
    tab.type("What else can they see?", "A red barn")
    tab.click("Add clue")
    expect finding_on(tab)[0] == "km 27.5 to 26.9"
    expect tab.texts(css(".clue"))
      == ["Iron Bridge is less than 3.0 km ahead", "Can see kilometer post 27.4", "“A red barn”"]
  })
}

test "the clue form gives where they joined, which conflicts if that side has no entrance"
    with test_tabs {
  play(() => {
    shift = start_shift(:r7)
    tab = shift.cara.open_tab("/requests/{shift.open()}")
    tab.type("Which landmark?", "coldwell")
    tab.press("enter")
    tab.click("Joined there")
    tab.click("Add clue")
    expect tab.texts(css(".clue")) == ["Joined at Exit 7 Coldwell"]
    expect finding_on(tab)[0] == "km 83.0 to 96.0"
    expect shift.detail().log[0].text == "added a clue: Joined at Exit 7 Coldwell"

    tab.click("Switch to Saltmouth")
    expect finding_on(tab) == ["The clues conflict"]
  })
}

test "the clue form gives an order, which narrows a chosen direction and conflicts in the other"
    with test_tabs {
  play(() => {
    shift = start_shift()
    tab = shift.cara.open_tab("/requests/{shift.open()}")
    tab.click("Order")
    tab.type("First they passed", "birch")
    tab.press("enter")
    tab.type("And after that", "red")
    tab.press("enter")
    tab.click("Add clue")
    expect tab.texts(css(".clue, .clues small"))
      == ["Passed Iron Bridge after Exit 2 Birch", "km 24.5, km 18.0"]
    expect finding_on(tab)[0] == "km 24.5 to 50.0"
    expect question_on(tab) == ["“Have you passed North Services?”"]

    tab.click("Switch to Ash")
    expect tab.texts(css(".conflict li")) == [
      "“Passed Iron Bridge after Exit 2 Birch” can't be true, since Exit 2 Birch doesn't come first toward Ash.",
    ]
    tab.click("Withdraw: Passed Iron Bridge after Exit 2 Birch")
    expect finding_on(tab)[0] == "km 50.0 to 0.0"
  })
}
