// The clues that a call taker gathers. Each mutation says what should be true, and doesn't toggle
// or count, so two call takers can work on one request at once.
import calls { Seen }
import server/backend { Tx }
import ../share/clues { SavedClue }
import ../share/questions { Asked, Question }
import ../share/road { Direction, Highway, Waypoint }
import ./access { editable }
import ./advice
import ./briefing
import ./landmarks
import ./meaning { is_one_waypoint, is_whole, names, say_the_same }
import ./question_specs { could_have_joined }
import ./request { Request }
import ./state { State }
import ./waypoints

// This is far more than a call needs. It's here because a conflict is explained pair by pair.
const max_clues = 40

spec fn is_listed(db: State, saved: Request, landmark_id: Str) -> Bool {
  db.highways.row(saved.highway_id) is some(highway)
    and any it in highway.landmarks { it.id == landmark_id }
}

// Whether no clue says it already, and it doesn't put a waypoint after itself.
spec fn adds_something(db: State, saved: Request, clue: SavedClue) -> Bool {
  highway = db.highways.row(saved.highway_id) else return false
  (every it in saved.clues {
    not say_the_same(it, clue, (a, b) => is_one_waypoint(highway, a, b))
  }) and if clue is :order(since_id, next_id, _) { not is_one_waypoint(highway, since_id, next_id) }
}

// A clue that contradicts the others is saved too, since nobody yet knows which of them is wrong.
export mutation add_clue(edit db: State, edit tx: Tx, number: Int, clue: SavedClue) {
  spec found = editable(old db, (old tx).role, number)
  claim succeeds
    == (found is some(was)
      and adds_something(old db, was, clue)
      and was.clues.size < 40
      and (if clue is :landmark(id, _, _) { is_listed(old db, was, id) })
      and if clue is :order(since_id, next_id, _) {
        is_listed(old db, was, since_id) and is_listed(old db, was, next_id)
      })

  claim if succeeds and found is some(was) {
    db.requests.row(number) is some(now)
      and now.clues == was.clues + [clue]
      and now.is_same_but_for_news(Request { ..was, clues: now.clues })
  }

  saved = access.open_request(db, tx.role, number, :take_calls)
  save_clue(edit db, edit tx, number, saved, clue)
}

// `is_not_yet` says that it came from "No, not yet", so that a switch of direction withdraws it.
fn save_clue(
  edit db: State,
  edit tx: Tx,
  number: Int,
  saved: Request,
  clue: SavedClue,
  is_not_yet: Bool = false,
) {
  highway = db.highway_of(saved)
  for id in clues.named(clue) { _ = landmarks.find(highway, id) }
  if clue is :order(since_id, next_id, _) and waypoints.is_same_by_id(highway, since_id, next_id) {
    fail calls.invalid("Choose two different landmarks.")
  }

  if saved.clues.any(
    it => clues.are_alike(it, clue, (a, b) => waypoints.is_same_by_id(highway, a, b))
  ) {
    fail calls.invalid("That clue is already recorded.")
  }

  if saved.clues.size >= max_clues {
    fail calls.invalid("A request can have {max_clues} clues. Withdraw one first.")
  }

  var revised = Request { ..saved, clues: saved.clues + [clue] }
  if is_not_yet { revised.not_yets.push(clue) }
  db.revise(number, saved, revised)
  db.record(edit tx, number, "added a clue: {clues.wording(briefing.look_up(highway, clue))}")
}

export mutation withdraw_clue(edit db: State, edit tx: Tx, number: Int, clue: SavedClue) {
  spec found = editable(old db, (old tx).role, number)
  claim succeeds == (found is not none)
  claim if found is some(was) {
    db.requests.row(number) is some(now)
      and now.is_same_but_for_news(Request { ..was, clues: now.clues, not_yets: now.not_yets })
      and every it: SavedClue { now.clues.has(it) == (was.clues.has(it) and it != clue) }
  }

  // If it's given again in another way, it doesn't count as a no.
  claim if found is some(was) and was.clues.has(clue) {
    db.requests.row(number) is some(now) and every it: SavedClue {
      now.not_yets.has(it) == (was.not_yets.has(it) and it != clue)
    }
  }

  saved = access.open_request(db, tx.role, number, :take_calls)
  if not saved.clues.has(clue) { return }
  db.revise(number, saved, without(saved, [clue]))
  db.record(edit tx, number, withdrawal(db.highway_of(saved), clue))
}

fn without(saved: Request, withdrawn: [SavedClue]) -> Request {
  Request {
    ..saved,
    clues: saved.clues.filter(it => not withdrawn.has(it)),
    not_yets: saved.not_yets.filter(it => not withdrawn.has(it)),
  }
}

fn withdrawal(highway: Highway, clue: SavedClue) -> Text {
  "withdrew a clue: {clues.wording(briefing.look_up(highway, clue))}"
}

pub type Answer = passed | not_passed | unsure

// Whether it's still the question to ask.
spec fn can_be_answered(db: State, saved: Request, asked: Asked) -> Bool {
  if asked.since is some(since) {
    question_for(db, saved) == Question.whether_passed_since(since, asked.landmark)
  } else {
    question_for(db, saved) is some(:whether_passed(waypoint, _)) and waypoint == asked.landmark
  }
}

// The caller's answer to whether they've passed a waypoint.
export mutation answer(edit db: State, edit tx: Tx, number: Int, asked: Seen<Asked>, said: Answer) {
  spec found = editable(old db, (old tx).role, number)
  spec next_id = asked.value.landmark.listed.id
  spec clue = if asked.value.since is some(it) {
    SavedClue.order(it.listed.id, next_id, said is :passed)
  } else {
    SavedClue.landmark(next_id, if said is :passed { :passed } else { :ahead }, none)
  }

  claim succeeds
    == (found is some(was)
      and can_be_answered(old db, was, asked.value)
      and (said is :unsure or (adds_something(old db, was, clue) and was.clues.size < 40)))
  claim if succeeds and found is some(was) {
    db.requests.row(number) is some(now)
      and if said is :unsure {
        now == Request { ..was, unsure_ids: now.unsure_ids } and now.unsure_ids.has(next_id)
      } else {
        now.is_same_but_for_news(Request { ..was, clues: now.clues, not_yets: now.not_yets })
          and now.clues == was.clues + [clue]
          and now.not_yets
            == if clue is :landmark(_, :ahead, _) { was.not_yets + [clue] } else { was.not_yets }
      }
  }

  // Without a direction, a no doesn't mean that the waypoint is ahead.
  claim if succeeds and asked.value.since is none { found?.direction is not none }

  saved = access.open_request(db, tx.role, number, :take_calls)
  standing = question_for(db, saved)?.asked() else {
    refusal = calls.invalid("The question has changed, so the answer wasn't saved.")
    fail refusal.with_code("changed_elsewhere")
  }

  asked.check_unchanged(standing)
  id = standing.landmark.listed.id
  match (said, standing.since) {
    (:unsure, _) => mark_unsure(edit db, edit tx, number, id)
    (_, some(since)) =>
      save_clue(edit db, edit tx, number, saved, :order(since.listed.id, id, said is :passed))
    (:passed, none) => save_clue(edit db, edit tx, number, saved, :landmark(id, :passed, none))
    (:not_passed, none) =>
      save_clue(edit db, edit tx, number, saved, :landmark(id, :ahead, none), is_not_yet: true)
  }
}

fn question_for(db: State, saved: Request) -> Question? {
  claim if saved.status is not :closed(_) and result is some(:whether_passed_since(since, next)) {
    saved.direction is none
      and is_listed(db, saved, since.listed.id)
      and is_listed(db, saved, next.listed.id)
  }

  claim if result is some(:whether_passed(it, _)) {
    db.briefing_of(saved).direction() is not none and is_listed(db, saved, it.listed.id)
  }

  latest = db.briefing_of(saved)
  highway = db.highway_of(saved)
  question = advice.suggest(waypoints.all(highway, latest.known_direction()), saved, latest)
  prove if saved.status is not :closed(_) and question is some(:whether_passed_since(since, next)) {
    (any fact in latest.facts { names(fact, since) })
      and is_whole(since, highway.landmarks)
      and is_whole(next, highway.landmarks)
  }

  question
}

// The caller can't say whether they've passed this waypoint, so it isn't suggested again.
fn mark_unsure(edit db: State, edit tx: Tx, number: Int, landmark_id: Text) {
  spec found = editable(old db, (old tx).role, number)
  claim succeeds == (found is some(was) and is_listed(old db, was, landmark_id))
  claim if succeeds and found is some(was) {
    db.requests.row(number) is some(now)
      and now == Request { ..was, unsure_ids: now.unsure_ids }
      and every id: Text {
        now.unsure_ids.has(id) == (was.unsure_ids.has(id) or id == landmark_id)
      }
  }

  saved = access.open_request(db, tx.role, number, :take_calls)
  landmark = landmarks.find(db.highway_of(saved), landmark_id)
  if saved.unsure_ids.has(landmark_id) { return }
  db.requests.put(number, Request { ..saved, unsure_ids: saved.unsure_ids + [landmark_id] })
  db.record(edit tx, number, "asked about {landmark.name}, and the caller wasn't sure")
}

// The caller's answer to "Where did you join the highway?" `offered` has the entrances that the
// question listed, and `chosen_id` is none if they aren't sure, or it was none of those.
export mutation answer_where_joined(
  edit db: State,
  edit tx: Tx,
  number: Int,
  offered: Seen<List<Waypoint>>,
  chosen_id: Text?,
) {
  spec found = editable(old db, (old tx).role, number)
  claim succeeds
    == (found is some(was)
      and offered.value == entrances_to_offer(old db, was)
      and if chosen_id is some(id) {
        (any it in offered.value { it.listed.id == id }) and was.clues.size < 40
      })

  claim if succeeds {
    found is some(was) and db.requests.row(number) is some(now) and match chosen_id {
      some(id) => now.is_same_but_for_news(Request { ..was, clues: now.clues })
        and now.clues == was.clues + [SavedClue.landmark(id, :joined, none)]
      none => now == Request { ..was, is_unsure_where_joined: true }
    }
  }

  saved = access.open_request(db, tx.role, number, :take_calls)
  entrances = entrances_to_offer(db, saved)
  offered.check_unchanged(entrances)
  if chosen_id is some(id) {
    if not entrances.any(it => it.listed.id == id) {
      fail calls.invalid("That entrance wasn't offered.")
    }

    add_clue(edit db, edit tx, number, :landmark(id, :joined, none))
  } else if not saved.is_unsure_where_joined {
    db.requests.put(number, Request { ..saved, is_unsure_where_joined: true })
    db.record(edit tx, number, "asked where they joined, and the caller wasn't sure")
  }
}

// It's empty if that isn't the question now.
fn entrances_to_offer(db: State, saved: Request) -> List<Waypoint> {
  // Each fits the clues that stand now, whatever was on the screen.
  claim every it in result {
    any side: Direction {
      db.briefing_of(saved).stretch(side) is some(stretch) and could_have_joined(it, side, stretch)
    }
  }

  claim every it in result { is_listed(db, saved, it.listed.id) }
  claim if saved.status is not :closed(_) and not result.is_empty() {
    every clue in saved.clues { clue is not :landmark(_, :joined, _) }
  }

  if question_for(db, saved) is some(:where_joined(entrances)) { entrances } else { [] }
}

// A caller who is heading away from a waypoint also says "No, not yet", so those answers go with
// the direction that they were given for.
export mutation set_direction(edit db: State, edit tx: Tx, number: Int, direction: Direction?) {
  spec found = editable(old db, (old tx).role, number)
  claim succeeds == (found is not none)
  claim if found is some(was) {
    db.requests.row(number) is some(now)
      and if was.direction == direction {
        now == was
      } else {
        now.is_same_but_for_news(Request { ..was, direction, clues: now.clues, not_yets: [] })
          and every it: SavedClue {
            now.clues.has(it) == (was.clues.has(it) and not was.not_yets.has(it))
          }
      }
  }

  saved = access.open_request(db, tx.role, number, :take_calls)
  if saved.direction == direction { return }
  db.revise(number, saved, Request { ..without(saved, saved.not_yets), direction })
  highway = db.highway_of(saved)
  choice = if direction is some(side) { "toward {highway.route.toward(side)}" } else { "not sure" }
  db.record(edit tx, number, "changed the direction: {choice}")
  spec logged = db.log.count_in(:under(number))
  for clue in saved.not_yets {
    invariant db.log.count_in(:under(number)) >= logged

    db.record(edit tx, number, withdrawal(highway, clue))
  }
}
