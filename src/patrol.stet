// What a patrol driver does to a request.
import calls { Seen }
import server/backend { Tx }
import ../share/road { Direction, Route, Sides }
import ./access
import ./account
import ./request { FailedSearch, Hold, Note, Outcome, Request, with_note }
import ./requests { Edition }
import ./roles { Role }
import ./state { State }

// `State.rules` would hold if these refused everything, and it can't see what was asked for. So
// each claims just when it succeeds, and what it saves.

// The request's hold, if the patrol that's making this change has it.
spec fn own_hold(db: State, tx: Tx, number: Int) -> Hold? {
  :held(hold) = (try db.requests.row(number)).status else return none
  if tx.role == Role.patrol.rank() and hold.patrol_id == tx.user_id { hold } else { none }
}

// Whether the request is waiting, and this change is made by a patrol that holds no other.
spec fn is_free_to_take(db: State, tx: Tx, number: Int) -> Bool {
  tx.role == Role.patrol.rank()
    and db.requests.row(number)?.status is some(:waiting)
    and every other: Int { db.requests.row(other)?.holder() != tx.user_id }
}

// Whether it has the briefing that stands, and is from this hold, with no change since.
spec fn is_latest(db: State, number: Int, seen: Edition) -> Bool {
  db.requests.row(number) is some(saved)
    and saved.status is :held(hold)
    and seen.briefing == db.briefing_of(saved)
    and seen.held_since == hold.since
    and seen.changes == hold.changes
}

// Changes are saved one at a time, so of two patrols that press at once, the second finds it held.
export mutation take_request(edit db: State, edit tx: Tx, number: Int) {
  spec is_free = is_free_to_take(old db, old tx, number)
  spec is_patrol = (old tx).members.get((old tx).user_id)?.role == Role.patrol.rank()
  claim succeeds == (is_patrol and (is_free or own_hold(old db, old tx, number) is not none))
  claim if succeeds { own_hold(db, tx, number) is not none }

  // Taking it doesn't count as reading it.
  claim if succeeds and is_free {
    own_hold(db, tx, number) == Hold { patrol_id: tx.user_id, since: tx.now, read: none }
  }

  saved = access.request_to_take(db, tx, number)
  if saved.holder() is some(holder_id) {
    if holder_id == tx.user_id { return }
    fail calls.invalid("{account.name_of(db, holder_id)} has already taken this request.")
  }

  if db.held_by(tx.user_id) is some((other, _)) {
    fail calls.invalid("You still hold request {other}. Finish it or hand it back first.")
  }

  hold = Hold { patrol_id: tx.user_id, since: tx.now }
  db.requests.put(number, Request { ..saved, status: :held(hold) })
  db.record(edit tx, number, "took the request")
}

const changed_since = "Something has changed. Read the latest news first."

// `seen` is what was on the patrol's screen.
export mutation confirm_read(edit db: State, edit tx: Tx, number: Int, seen: Seen<Edition>) {
  claim succeeds
    == (own_hold(old db, old tx, number) is not none and is_latest(old db, number, seen.value))
  claim if succeeds {
    own_hold(db, tx, number) is some(hold)
      and hold.read == seen.value.briefing
      and hold.news is none
  }

  saved = access.held_request(db, tx, number)
  :held(hold) = saved.status else panic("held_request has checked that")
  latest = db.briefing_of(saved)
  seen.check_unchanged(requests.edition(saved, latest), changed_since)
  if not db.has_news(saved) { return }
  db.requests.put(number, Request {
    ..saved,
    status: :held(Hold { ..hold, read: latest, news: none }),
  })

  db.record(edit tx, number, "read the latest clues")
}

// Whether a report names a side when there are two, and names none that has no stretch.
spec fn names_its_sides(seen: Edition, sides: Sides?) -> Bool {
  (has_up, has_down) =
    (seen.briefing.stretch(:up) is not none, seen.briefing.stretch(:down) is not none)
  match sides {
    none => not (has_up and has_down)
    some(:up) => has_up
    some(:down) => has_down
    some(:both) => has_up and has_down
  }
}

// This puts the request back in the queue, for the desk to call the member again, or for a patrol
// to search the side that's left.
export mutation report_not_found(
  edit db: State,
  edit tx: Tx,
  number: Int,
  seen: Seen<Edition>,
  sides: Sides?,
  note: Note,
) {
  claim succeeds
    == (own_hold(old db, old tx, number) is some(hold)
      and hold.read == seen.value.briefing
      and hold.news is none
      and is_latest(old db, number, seen.value)
      and names_its_sides(seen.value, sides))
  claim if succeeds {
    (old db).requests.row(number) is some(was)
      and db.requests.row(number) is some(now)
      and now.searches.size == was.searches.size + 1
      and now.searches[was.searches.size].sides == sides
  }

  saved = access.held_request(db, tx, number)
  latest = db.briefing_of(saved)

  // The second test is for a report that was sent before the patrol read newer clues, and came
  // late.
  if db.has_news(saved) { fail calls.invalid(changed_since) }
  seen.check_unchanged(requests.edition(saved, latest), changed_since)

  if not latest.allows_search(sides) {
    why = if sides is none {
      "Say which side you searched."
    } else {
      "That side has no stretch to search."
    }

    fail calls.invalid(why)
  }

  search = FailedSearch { patrol_id: tx.user_id, at: tx.now, briefing: latest, sides }
  db.requests.put(number, Request {
    ..saved,
    status: :waiting,
    searches: saved.searches + [search],
  })

  place = place_of(search, db.highway_of(saved).route)
  db.record(edit tx, number, with_note("searched{place} and found nobody", note))
}

// It's empty for a conflict, and otherwise begins with a space.
fn place_of(search: FailedSearch, route: Route) -> Text {
  spans = Direction.all.filter_map(side => {
    span = (try search.covered(side)).span(side)
    some(
      if search.briefing.direction() is none {
        " {span} toward {route.toward(side)}"
      } else {
        " {span}"
      }
    )
  })

  spans.join(" and")
}

export mutation hand_back(edit db: State, edit tx: Tx, number: Int, note: Note) {
  claim succeeds == (own_hold(old db, old tx, number) is not none)
  claim if succeeds {
    (old db).requests.row(number) is some(was)
      and db.requests.row(number) == Request { ..was, status: :waiting }
  }

  saved = access.held_request(db, tx, number)
  db.requests.put(number, Request { ..saved, status: :waiting })
  db.record(edit tx, number, with_note("handed the request back", note))
}

pub type Help = fixed | towed

// Once the driver is found the clues no longer matter, so this doesn't ask whether they were read.
export mutation finish(edit db: State, edit tx: Tx, number: Int, help: Help, note: Note) {
  claim succeeds == (own_hold(old db, old tx, number) is not none)
  claim if succeeds {
    db.requests.row(number)?.status is some(:closed(closing))
      and closing.outcome == if help is :fixed { :fixed } else { :towed }
  }

  saved = access.held_request(db, tx, number)
  (outcome, deed) = match help {
    :fixed => (Outcome.fixed, "found the driver and got them going")
    :towed => (Outcome.towed, "found the driver and towed them")
  }

  db.close(tx, number, saved, outcome)
  db.record(edit tx, number, with_note(deed, note))
}
