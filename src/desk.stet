// What a call taker does to a request.
import calls { Edit }
import server/backend { Tx, User }
import server/private_rows { Private }
import ../share/road { Direction }
import ./access
import ./request { Breakdown, Caller, Request }
import ./state { State }

pub data Details { caller: Caller, breakdown: Breakdown }

// Returns the request's number. The numbers are short and in order, to be read out over a radio.
// allow(mass-assignment): the call taker types every field of a Caller.
export mutation open(
  edit db: State,
  edit tx: Tx,
  highway_id: Text,
  details: Details,
  direction: Direction,
) -> Int {
  _ = access.highway(db, tx.role, highway_id, :take_calls)
  number = db.requests.size() + 1
  opened = Request { opened_at: tx.now, breakdown: details.breakdown, highway_id, direction }
  db.requests.insert(number, opened)
  db.callers.insert(number, Private(state.desk, details.caller))
  db.record(edit tx, number, "opened the request")
  number
}

// allow(mass-assignment): as for `open`.
export mutation correct(
  user: User,
  edit db: State,
  edit tx: Tx,
  number: Int,
  change: Edit<Details>,
) -> Details {
  saved = access.open_request(db, tx.role, number, :take_calls)
  caller = access.caller(db, user, number) else panic("the desk can see every caller")
  earlier = Details { caller, breakdown: saved.breakdown }
  details = change.over(earlier)
  if details != earlier {
    db.requests.put(number, Request { ..saved, breakdown: details.breakdown })
    db.callers.put(number, Private(state.desk, details.caller))
    db.record(edit tx, number, "corrected the member's details")
  }

  details
}
