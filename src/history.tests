import calls { Seen }
import test_tabs { css }
import server/scenarios { TestClient, wait }
import ./briefing { brief }
import ./desk
import ./fixtures { a1, maya, report_failure, search_in_vain, start_shift }
import ./interview
import ./main { play }
import ./patrol
import ./people { invited }
import ./requests

test "the history lists closed requests, and its figures follow the search"
    with scenarios, test_tabs {
  play(() => {
    shift = start_shift()
    tab = shift.cara.open_tab("/history")
    expect tab.texts(css(".stats dd")) == ["0", "–", "0", "0"]
    tab.close()

    // Request 2 is fixed after 10 minutes, and 1 is towed after 40, with a failed search. Then 3 is
    // canceled, and 4 stays open.
    shift.send_pat()
    _ = (shift.open(:down), shift.open(), shift.open())
    report_failure(shift.pat)
    for step in [(2, 10m, patrol.Help.fixed), (1, 30m, patrol.Help.towed)] {
      (number, delay, help) = step
      wait(delay)
      shift.pat.send(Server.patrol.take_request(number))
      shift.pat.send(Server.patrol.finish(number, help, ""))
    }

    wait(5m)
    shift.cara.send(Server.desk.cancel(3, Seen.of(requests.Standing.waiting), ""))

    later = shift.cara.open_tab("/history")
    expect later.texts(css("td .badge")) == ["Canceled", "Towed", "Fixed"]
    expect later.texts(css("tbody td:nth-child(7)")) == ["45", "40", "10"]
    expect later.texts(css(".stats dd")) == ["2", "25 min", "1", "1"]
    later.visit("/history?sort=number")
    expect later.texts(css("td .badge")) == ["Towed", "Fixed", "Canceled"]
    later.visit("/history?search=toward+ash")
    expect later.texts(css(".stats dd")) == ["1", "10 min", "0", "0"]
    later.click("Blue hatchback")
    expect later.address() == "/requests/2" and later.is_visible("Fixed by pat")
  })
}

fn help_after(delay: Duration, van: TestClient, number: Int) {
  van.send(Server.patrol.take_request(number))
  wait(delay)
  van.send(Server.patrol.finish(number, :fixed, ""))
}

// Each order of these three requests is different, and the median isn't the middle one to close.
test "the history counts every failed search, and names the patrol that finished" with scenarios {
  play(() => {
    (shift, (quin, _)) = (start_shift(), invited("quin", :patrol))
    _ = (shift.open(), shift.open())
    search_in_vain(quin, 1)
    search_in_vain(shift.pat, 1)
    help_after(20m + 50s, shift.pat, 2)
    help_after(30m, quin, 1)
    search_in_vain(quin, shift.open())
    help_after(7m, shift.pat, 3)

    History { page, totals } = shift.cara.send(Server.history.list(Query {}))
    expect page.rows.map(it => (it.number, copy it.by, it.minutes, it.failed_searches))
      == [(3, "pat", 7, 1), (1, "quin", 50, 2), (2, "pat", 20, 0)]
    expect totals == Totals { helped: 3, canceled: 0, failed_searches: 3, typical_minutes: 20 }

    (sort, numbers) =
      each(("number", [1, 2, 3]), ("minutes", [3, 2, 1]), ("failed_searches", [2, 3, 1]))
    sorted = shift.cara.send(Server.history.list(Query { sort }))
    expect sorted.page.rows.map(it => it.number) == numbers

    // The figures are for every page.
    expect shift.cara.send(Server.history.list(Query { page_size: 1 })).totals == totals
  })
}

test "a request's minutes are whole ones, and turn at the minute exactly" {
  (taken, minutes) = each((1m - 1ms, 0), (1m, 1), (24h - 1ms, 1439), (24h, 1440))
  opened = Request {
    opened_at: Moment.epoch(),
    breakdown: maya.breakdown,
    highway_id: "a1",
    direction: :up,
  }

  closing = request.Closing {
    outcome: :fixed,
    at: opened.opened_at + taken,
    by_id: "pat",
    briefing: brief(a1, :up, []),
  }

  var db = State {}
  db.highways.insert("a1", a1)
  expect row(db, 1, Request { ..opened, status: :closed(closing) }).minutes == minutes
}

test "the history names a direction only if it was chosen or worked out" with scenarios {
  play(() => {
    shift = start_shift()
    _ = (shift.open(none), shift.open(none), shift.open(none), shift.open(:down))
    shift.add_clue(:passed, "North Services")
    shift.cara.send(Server.interview.add_clue(3, :post(60)))
    for number in 1..=4 { help_after(1m, shift.pat, number) }
    expect shift.cara.send(Server.history.list(Query { sort: "number" })).page.rows
        .map(it => it.place)
      == [
        "A1 toward Elm, worked out from the clues",
        "A1, direction not known",
        "A1, direction not known",
        "A1 toward Ash",
      ]
  })
}
