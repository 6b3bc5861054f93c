import calls { Seen }
import test_tabs { css }
import server/scenarios { wait }
import ./desk
import ./fixtures { start_shift }
import ./main { play }
import ./patrol
import ./requests

test "the history lists closed requests, and its figures follow the search"
    with scenarios, test_tabs {
  play(() => {
    shift = start_shift()
    tab = shift.cara.open_tab("/history")
    expect tab.texts(css(".stats dd")) == ["0", "–", "0", "0"]
    tab.close()

    // Request 2 is fixed after 10 minutes, and 1 is towed after 40, with a failed search. Then 3 is
    // canceled, and 4 stays open.
    shift.send_pat()
    _ = (shift.open(:down), shift.open(), shift.open())
    shift.pat.send(Server.patrol.report_not_found(1, shift.briefing(), ""))
    for step in [(2, 10m, patrol.Help.fixed), (1, 30m, patrol.Help.towed)] {
      (number, delay, help) = step
      wait(delay)
      shift.pat.send(Server.patrol.take_request(number))
      shift.pat.send(Server.patrol.finish(number, help, ""))
    }

    wait(5m)
    shift.cara.send(Server.desk.cancel(3, Seen.of(requests.Standing.waiting), ""))

    later = shift.cara.open_tab("/history")
    expect later.texts(css("td .badge")) == ["Canceled", "Towed", "Fixed"]
    expect later.texts(css("tbody td:nth-child(7)")) == ["45", "40", "10"]
    expect later.texts(css(".stats dd")) == ["2", "25 min", "1", "1"]
    later.visit("/history?sort=number")
    expect later.texts(css("td .badge")) == ["Towed", "Fixed", "Canceled"]
    later.visit("/history?search=toward+ash")
    expect later.texts(css(".stats dd")) == ["1", "10 min", "0", "0"]
    later.click("Blue hatchback")
    expect later.address() == "/requests/2" and later.is_visible("Fixed by pat")
  })
}
