// What the patrol that holds a request reads and reports.
import calls { Seen }
import icons { Icon }
import router
import widgets/toasts
import ../../share/road { Direction, Sides }
import ../../src/patrol
import ../../src/request { Note }
import ../../src/requests { Detail }
import ./hold_watch
import ./news { news }
import ./note_dialog { NoteDialog }

pub view Unread(detail: Detail) {
  live summary = detail.summary

  // If more news comes while this is showing, the next press is stopped, so that it's noticed.
  live decision = calls.deciding_on(detail.edition)

  <div class="card notice" role="alert">
    <h2 class="titled">
      <Icon name={icons.bell_ring}/>
      if detail.read_by_patrol is none {
        "Read this before you set off"
      } else if detail.changes.vehicle is not none or detail.changes.plate is not none {
        "Check which vehicle to look for"
      } else {
        "The clues have changed"
      }
    </h2>
    <ul class="news">
      for i, line in news(@summary.route, detail.read_by_patrol, @summary.briefing, detail.changes)
          key i {
        <li>{line}</li>
      }
    </ul>
    <button
      class="primary big"
      on.click={await Server.patrol.confirm_read(@summary.number, @decision.seen)}
    >
      "I've read this"
    </button>
  </div>
}

table Report | button: Str             | question: Str {
  fixed      | "Fixed at the roadside" | "Close this request as fixed?"
  towed      | "Towed"                 | "Close this request as towed?"
  not_found  | "Couldn't find them"    | "Report a failed search? The desk will call the member again."
  hand_back  | "Hand it back"          | "Hand this request back, for another patrol to take?"
}

fn file(report: Report, detail: Detail, sides: Sides?, note: Note) {
  number = detail.summary.number
  match report {
    :fixed => await Server.patrol.finish(number, :fixed, note)
    :towed => await Server.patrol.finish(number, :towed, note)
    // allow(unchecked-edit): the server also wants this very briefing to have been marked as read.
    :not_found => await Server.patrol.report_not_found(number, Seen.of(detail.edition), sides, note)
    :hand_back => await Server.patrol.hand_back(number, note)
  }
}

pub view ReportButtons(detail: Detail) {
  live has_unread = detail.summary.has_unread
  live has_two = detail.summary.briefing.has_two_stretches()
  var chosen: Report? = none
  var sides: Sides? = none

  fn send(report: Report, note: Note) {
    number = detail.summary.number
    hold_watch.set_reporting(number)
    await file(report, detail, if @has_two { @sides } else { none }, note) catch refusal {
      hold_watch.set_reporting(none)
      fail refusal
    }

    toasts.show("Your report on request {number} is saved.", kind: :success)
    router.push("/")
  }

  <div class="card stack">
    <h2>"What came of it?"</h2>
    <div class="reports">
      for report in Report.all {
        <button
          class="big"
          disabled={report is :not_found and @has_unread}
          on.click={(@chosen, @sides) = (report, none)}
        >
          {report.button}
        </button>
      }
    </div>
    if @has_unread {
      <p class="muted">"You can report a failed search once you've read the latest clues."</p>
    }
  </div>
  if @chosen is some(report) {
    asks_side = report is :not_found and @has_two
    <NoteDialog
      question={if asks_side { "Report a failed search?" } else { report.question }}
      accept="Send report"
      on.send={await send(report, value)}
      on.close={@chosen = none}
    >
      if asks_side { <SideChoice detail={detail} sides={edit @sides}/> }
    </NoteDialog>
  }
}

// None is chosen at first, since a side that's marked by mistake wouldn't be searched.
view SideChoice(detail: Detail, edit sides: Sides?) {
  (route, briefing) = (detail.summary.route, detail.summary.briefing)

  <fieldset class="choices one-column">
    <legend>"Which side did you search?"</legend>
    for side in Direction.all {
      stretch = briefing.stretch(side) else continue
      only = if side is :up { Sides.up } else { Sides.down }
      <label>
        <input
          type="radio"
          name="sides"
          checked={@sides == only}
          on.change={@sides = only}
          required
        />
        "Toward {route.toward(side)}, {stretch.span(side)}"
      </label>
    }
    <label>
      <input
        type="radio"
        name="sides"
        checked={@sides == Sides.both}
        on.change={@sides = Sides.both}
        required
      />
      "Both sides"
    </label>
  </fieldset>
}
