// What a call taker does to a request.
import server/backend { Tx }
import server/private_rows { Private }
import ../share/road { Direction }
import ./access
import ./request { Breakdown, Caller, Request }
import ./state { State }

pub data Details { caller: Caller, breakdown: Breakdown }

// Returns the request's number. The numbers are short and in order, to be read out over a radio.
// allow(mass-assignment): the call taker types every field of a Caller.
export mutation open(
  edit db: State,
  edit tx: Tx,
  details: Details,
  highway_id: Text,
  direction: Direction,
) -> Int {
  _ = access.highway(db, tx.role, highway_id, :take_calls)
  number = db.requests.size() + 1
  opened = Request { opened_at: tx.now, breakdown: details.breakdown, highway_id, direction }
  db.requests.insert(number, opened)
  db.callers.insert(number, Private(state.desk, details.caller))
  db.record(edit tx, number, "opened the request")
  number
}
