// Who has a request, and the buttons that change that.
import calls
import icons { Icon }
import widgets/dialog
import ../../src/access { Duty }
import ../../src/desk
import ../../src/patrol
import ../../src/requests { Summary }
import ./note_dialog { NoteDialog }
import ./words

pub view Badges(summary: Summary) {
  if summary.breakdown.is_urgent { <span class="badge danger">"In danger"</span> }
  match summary.standing {
    :waiting => {
      if summary.needs_call_back { <span class="badge warning">"Not found: call back"</span> }
    }
    :held(patrol_name, _) => {
      <span class="badge primary">
        if summary.is_mine { "You have it" } else { "{patrol_name} has it" }
      </span>
      if summary.has_unread { <span class="badge warning">"Clues not read yet"</span> }
    }
    :closed(outcome, by, _) => {
      <span class="badge" class.success={outcome is not :canceled}>
        "{words.outcome_title(outcome)} by {by}"
      </span>
    }
  }
  if summary.side_left is some(side) {
    <span class="badge warning side-left">
      "Left to search: toward {summary.route.toward(side)}"
    </span>
  }
}

pub view StandingButtons(summary: Summary, duties: [Duty]) {
  live decision = calls.deciding_on(summary.standing)
  var is_canceling = false

  action release(patrol_name: Text) {
    skip if running

    detail = "It goes back in the queue. Call them if they may be driving."
    if await dialog.confirm(
      "Take this request off {patrol_name}?",
      detail: detail,
      accept: "Take it off them",
    ) {
      await Server.desk.release(summary.number, @decision.seen)
    }
  }

  <div class="row">
    if duties.has(:patrol) and summary.standing is :waiting {
      <button class="primary big" on.click={await Server.patrol.take_request(summary.number)}>
        <Icon name={icons.truck}/>"Take this request"
      </button>
    }
    if duties.has(:supervise) and summary.standing is :held(patrol_name, _) {
      <button on.click={release(patrol_name)}>"Take it off {patrol_name}"</button>
    }
    if duties.has(:take_calls) {
      <button class="ghost" on.click={@is_canceling = true}>"Cancel request"</button>
    }
  </div>
  if @is_canceling {
    <NoteDialog
      question={
        if summary.standing is :held(patrol_name, _) {
          "Cancel this request, and stand {patrol_name} down?"
        } else {
          "Cancel this request?"
        }
      }
      accept="Cancel it"
      on.send={await Server.desk.cancel(summary.number, @decision.seen, value)}
      on.close={@is_canceling = false}
    />
  }
}

// Says what a screen's reader mustn't miss, such as a patrol whose request has been canceled.
pub view StandingAlert(summary: Summary) {
  if summary.standing is :closed(:canceled, by, _) {
    <p class="alert warning" role="alert">"{by} canceled this request. No patrol is needed."</p>
  } else if summary.needs_call_back {
    <p class="alert warning" role="alert">
      "A patrol has searched on these clues and found nobody. The member needs a call back, to check them."
    </p>
  } else if summary.side_left is some(side) {
    <p class="alert warning" role="alert">
      "A patrol has searched the side toward {summary.route.toward(side.opposite())} and found nobody. "
      "The side toward {summary.route.toward(side)} is left."
    </p>
  }
}
