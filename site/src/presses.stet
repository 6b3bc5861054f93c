// Stops a call taker's press if someone else's change may have altered what it would do. There are
// two stops, and each saves nothing and says so:
// - A part of the screen that has changed or moved is stopped for a second, since the press may
//   have been aimed at what was there.
// - An answer is stopped once another question has come, until the call taker has been told,
//   however long that takes, since they may have read out the one before.
//
// `calls.deciding_on` won't do for these. It lets through a button that the change itself has
// brought, and knows nothing of where a button is.
import browser
import calls
import page { Rect }
import ../../share/questions { Question }
import ../../share/road { Direction, Landmark }
import ../../src/desk
import ../../src/interview
import ../../src/requests { Detail }

// This belongs to the whole screen, so that it outlasts whatever is shown in between.
pub helper press_guard(detail: Detail, may_edit: Bool) {
  live part_stop = moved_part_stop()
  live question_stop = new_question_stop()

  live _watch = colleague_watch(
    detail,
    may_edit,
    on.change: @part_stop.compare_parts(),
    on.new_question: @question_stop.begin(),
  )

  // A button that gives or withdraws a clue calls this first, and it fails if the press is stopped.
  pub fn check(part: Part) { @part_stop.check(part) }

  // An answer to the question has to pass both stops.
  pub fn answer(send: fn() fails calls.CallError) {
    @question_stop.check()
    @part_stop.check(:question)
    await send() catch refusal {
      // The server got there first, and they needn't be told twice.
      if refusal.code == "changed_elsewhere" {
        await next_draw()
        @question_stop.end_once_told()
      }

      fail refusal
    }
  }
}

// ## The stop that lasts a second

// The parts of a request's screen whose buttons give or withdraw a clue. Each is found by its
// class, so the view that draws one takes that from here. The style sheets use them too.
pub table Part | class: Literal {
  directions   | "directions"
  question     | "question"
  clues        | "clues"
  road_up      | "road up"
  road_down    | "road down"
}

pub fn road_part(side: Direction) -> Part {
  if side is :up { :road_up } else { :road_down }
}

const time_to_notice = 1s

const just_changed =
  "Nothing was saved, because this has changed just as you pressed it. Check it, and press again."

helper moved_part_stop() {
  // Call this just before someone else's change is drawn.
  pub fn compare_parts() {
    for part in Part.all { stop_if_redrawn(part) }
  }

  action stop_if_redrawn(part: Part) {
    overlap if running

    before = appearance(part)
    await next_draw()
    if appearance(part) != before { stop_briefly(part) }
  }

  // A part is stopped for as long as this runs for it.
  action stop_briefly(part: Part) {
    restart if running for part

    await sleep(time_to_notice)
  }

  pub fn check(part: Part) {
    if stop_briefly.running_for(part) { fail calls.invalid(just_changed) }
  }
}

// What a part shows, and where it is in the window. Anything above it can move it, so this
// measures.
fn appearance(part: Part) -> (Text, Rect)? {
  selector = ".{part.class.replace(" ", ".")}"
  ((try document.query_selector(selector)).outer_html, try page.rect(selector))
}

// ## The stop that lasts until the call taker has been told

const double_click = 500ms

const new_question = "Nothing was saved, because this has changed: someone else's change brought another question. Check that the answer is for this one, and press again."

helper new_question_stop() {
  var is_stopped = false

  // Being told of an earlier question doesn't count for this one.
  pub fn begin() {
    end_once_told.stop()
    @is_stopped = true
  }

  // Failing is what tells them.
  pub fn check() {
    if @is_stopped {
      end_once_told()
      fail calls.invalid(new_question)
    }
  }

  // Their next press counts, unless it's the second half of a double click.
  pub action end_once_told() {
    skip if running

    await sleep(double_click)
    @is_stopped = false
  }
}

// ## Telling someone else's change from this screen's own

// Calls its handlers just before someone else's change is drawn.
helper colleague_watch(detail: Detail, may_edit: Bool, on.change, on.new_question) {
  var shown = detail

  // Whether this screen had a save under way when `shown` was drawn. What it saves comes as the
  // save ends, so `is_saving` is false again by then.
  var was_saving = false

  // A mutation that's left out of this is taken for someone else's change.
  live is_saving = not (Server.interview.add_clue.pending.is_empty()
    and Server.interview.withdraw_clue.pending.is_empty()
    and Server.interview.answer.pending.is_empty()
    and Server.interview.answer_where_joined.pending.is_empty()
    and Server.interview.set_direction.pending.is_empty()
    and Server.desk.correct.pending.is_empty()
    and Server.desk.release.pending.is_empty())

  task watch {
    run while may_edit
    restart on detail, @is_saving

    // This screen's own save brings along whatever others did meanwhile.
    if detail != @shown and (not @was_saving or has_others_work(@shown, detail)) {
      on.change()
      if read_out(detail) != read_out(@shown) { on.new_question() }
    }

    (@shown, @was_saving) = (detail, @is_saving)
  }
}

// The question, apart from a warning that the caller doesn't hear.
fn read_out(detail: Detail) -> Question? {
  if detail.question is some(:whether_passed(waypoint, _)) {
    :whether_passed(waypoint, false)
  } else {
    detail.question
  }
}

// Each change to a request has a line in its log, but one to its highway may not.
fn has_others_work(was: Detail, now: Detail) -> Bool {
  now.log[..max(now.log.size - was.log.size, 0)].any(line => not line.is_mine)
    or now.summary.route != was.summary.route
    or now.closures != was.closures
    or landmarks_by_id(now) != landmarks_by_id(was)
}

// A switch of direction changes which of a pair is `listed`, so the waypoints can't be compared.
fn landmarks_by_id(detail: Detail) -> Map<Text, Landmark> {
  landmarks = detail.landmarks.flat_map(it => [it.landmark_on(:up), it.landmark_on(:down)])
  Map.of(landmarks, it => (it.id, it))
}
