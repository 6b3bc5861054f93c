// What the patrol that holds a request reads and reports.
import calls { Seen }
import icons { Icon }
import router
import widgets/toasts
import ../../src/patrol
import ../../src/request { Note }
import ../../src/requests { Detail }
import ./hold_watch
import ./news { news }
import ./note_dialog { NoteDialog }

pub view Unread(detail: Detail) {
  live summary = detail.summary

  // If more news comes while this is showing, the next press is stopped, so that it's noticed.
  live decision = calls.deciding_on(detail.edition)

  <div class="card notice" role="alert">
    <h2 class="titled">
      <Icon name={icons.bell_ring}/>
      if detail.read_by_patrol is none {
        "Read this before you set off"
      } else if detail.changes.vehicle is not none or detail.changes.plate is not none {
        "Check which vehicle to look for"
      } else {
        "The clues have changed"
      }
    </h2>
    <ul class="news">
      for i, line in news(@summary.route, detail.read_by_patrol, @summary.briefing, detail.changes)
          key i {
        <li>{line}</li>
      }
    </ul>
    <button
      class="primary big"
      on.click={await Server.patrol.confirm_read(@summary.number, @decision.seen)}
    >
      "I've read this"
    </button>
  </div>
}

table Report | button: Str             | question: Str {
  fixed      | "Fixed at the roadside" | "Close this request as fixed?"
  towed      | "Towed"                 | "Close this request as towed?"
  not_found  | "Couldn't find them"    | "Report a failed search? The desk will call the member again."
  hand_back  | "Hand it back"          | "Hand this request back, for another patrol to take?"
}

fn file(report: Report, detail: Detail, note: Note) {
  number = detail.summary.number
  match report {
    :fixed => await Server.patrol.finish(number, :fixed, note)
    :towed => await Server.patrol.finish(number, :towed, note)
    // allow(unchecked-edit): the server also wants this very briefing to have been marked as read.
    :not_found => await Server.patrol.report_not_found(number, Seen.of(detail.edition), note)
    :hand_back => await Server.patrol.hand_back(number, note)
  }
}

pub view ReportButtons(detail: Detail) {
  live has_unread = detail.summary.has_unread
  var chosen: Report? = none

  fn send(report: Report, note: Note) {
    number = detail.summary.number
    hold_watch.set_reporting(number)
    await file(report, detail, note) catch refusal {
      hold_watch.set_reporting(none)
      fail refusal
    }

    toasts.show("Your report on request {number} is saved.", kind: :success)
    router.push("/")
  }

  <div class="card stack">
    <h2>"What came of it?"</h2>
    <div class="reports">
      for report in Report.all {
        <button
          class="big"
          disabled={report is :not_found and @has_unread}
          on.click={@chosen = report}
        >
          {report.button}
        </button>
      }
    </div>
    if @has_unread {
      <p class="muted">"You can report a failed search once you've read the latest clues."</p>
    }
  </div>
  if @chosen is some(report) {
    <NoteDialog
      question={report.question}
      accept="Send report"
      on.send={await send(report, value)}
      on.close={@chosen = none}
    />
  }
}
