// Stops a call taker's press if someone else's change may have altered what it would do.
import browser
import calls
import page { Rect }
import ../../share/questions { Question }
import ../../share/road { Landmark }
import ../../src/desk
import ../../src/interview
import ../../src/requests { Detail }

// The parts of a request's screen whose buttons give or withdraw a clue.
pub table Part | selector: Str {
  directions   | ".directions"
  question     | ".question"
  clues        | ".clues"
  road_up      | ".road.up"
  road_down    | ".road.down"
}

const time_to_notice = 1s
const double_click = 500ms

const just_changed =
  "Nothing was saved, because this has changed just as you pressed it. Check it, and press again."

const new_question = "Nothing was saved, because this has changed: someone else's change brought another question. Check that the answer is for this one, and press again."

// This belongs to the whole screen, so that it outlasts whatever is shown in between.
pub helper press_guard(detail: Detail, may_edit: Bool) {
  var shown = detail
  var was_saving = false
  var has_new_question = false

  // A mutation that's left out of this is taken for someone else's change.
  live is_saving = not (Server.interview.add_clue.pending.is_empty()
    and Server.interview.withdraw_clue.pending.is_empty()
    and Server.interview.answer.pending.is_empty()
    and Server.interview.answer_where_joined.pending.is_empty()
    and Server.interview.set_direction.pending.is_empty()
    and Server.desk.correct.pending.is_empty()
    and Server.desk.release.pending.is_empty())

  // This runs just before the screen is drawn again.
  task watch {
    run while may_edit
    restart on detail, @is_saving

    // What this screen saves is shown as the save ends, along with whatever others did meanwhile.
    is_by_others = detail != @shown and (not @was_saving or has_others_work(@shown, detail))
    if is_by_others {
      for part in Part.all { compare(part) }
    }

    if is_by_others and read_out(detail) != read_out(@shown) {
      forgive.stop()
      @has_new_question = true
    }

    (@shown, @was_saving) = (detail, @is_saving)
  }

  action compare(part: Part) {
    overlap if running

    before = appearance(part)
    await next_draw()
    if appearance(part) != before { unsettle(part) }
  }

  action unsettle(part: Part) {
    restart if running for part

    await sleep(time_to_notice)
  }

  // Fails if the press may have been meant for what was there a moment ago.
  pub fn check(part: Part) {
    if unsettle.running_for(part) { fail calls.invalid(just_changed) }
  }

  // The person has been told, so their next press counts.
  action forgive() {
    skip if running

    await sleep(double_click)
    @has_new_question = false
  }

  pub fn answer(send: fn() fails calls.CallError) {
    if @has_new_question {
      forgive()
      fail calls.invalid(new_question)
    }

    check(:question)
    await send() catch refusal {
      // The server got there first, and they needn't be told twice.
      if refusal.code == "changed_elsewhere" {
        await next_draw()
        forgive()
      }

      fail refusal
    }
  }
}

// What a part shows, and where it is in the window. Anything above it can move it, so this
// measures.
fn appearance(part: Part) -> (Text, Rect)? {
  ((try document.query_selector(part.selector)).outer_html, try page.rect(part.selector))
}

// The question, apart from a warning that the caller doesn't hear.
fn read_out(detail: Detail) -> Question? {
  if detail.question is some(:whether_passed(waypoint, _)) {
    :whether_passed(waypoint, false)
  } else {
    detail.question
  }
}

// Each change to a request has a line in its log, but one to its highway may not.
fn has_others_work(was: Detail, now: Detail) -> Bool {
  now.log[..max(now.log.size - was.log.size, 0)].any(line => not line.is_mine)
    or now.summary.route != was.summary.route
    or now.closures != was.closures
    or landmarks_by_id(now) != landmarks_by_id(was)
}

// A switch of direction changes which of a pair is `listed`, so the waypoints can't be compared.
fn landmarks_by_id(detail: Detail) -> Map<Text, Landmark> {
  landmarks = detail.landmarks.flat_map(it => [it.landmark_on(:up), it.landmark_on(:down)])
  Map.of(landmarks, it => (it.id, it))
}
