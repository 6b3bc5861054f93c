// What a patrol driver does to a request.
import calls
import server/backend { Tx }
import ./access
import ./account
import ./request { Hold, Note, Outcome, Request, with_note }
import ./state { State }

// Changes are saved one at a time, so of two patrols that press at once, the second finds it held.
export mutation take_request(edit db: State, edit tx: Tx, number: Int) {
  saved = access.open_request(db, tx.role, number, :patrol)
  if saved.holder() is some(holder_id) {
    if holder_id == tx.user_id { return }
    fail calls.invalid("{account.name_of(db, holder_id)} has already taken this request.")
  }

  if db.held_by(tx.user_id) is some((other, _)) {
    fail calls.invalid("You still hold request {other}. Finish it or hand it back first.")
  }

  hold = Hold { patrol_id: tx.user_id, since: tx.now }
  db.requests.put(number, Request { ..saved, status: :held(hold) })
  db.record(edit tx, number, "took the request")
}

export mutation hand_back(edit db: State, edit tx: Tx, number: Int, note: Note) {
  saved = access.held_request(db, tx, number)
  db.requests.put(number, Request { ..saved, status: :waiting })
  db.record(edit tx, number, with_note("handed the request back", note))
}

pub type Help = fixed | towed

// Once the driver is found the clues no longer matter, so this doesn't ask whether they were read.
export mutation finish(edit db: State, edit tx: Tx, number: Int, help: Help, note: Note) {
  saved = access.held_request(db, tx, number)
  (outcome, deed) = match help {
    :fixed => (Outcome.fixed, "found the driver and got them going")
    :towed => (Outcome.towed, "found the driver and towed them")
  }

  db.close(tx, number, saved, outcome)
  db.record(edit tx, number, with_note(deed, note))
}
