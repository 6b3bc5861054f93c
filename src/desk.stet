// What a call taker does to a request.
import calls { Edit, Seen }
import server/backend { Tx, User }
import server/private_rows { Private }
import ../share/road { Direction }
import ./access { editable, is_desk }
import ./account
import ./request { Breakdown, Caller, News, Note, Request, with_note }
import ./requests { Standing }
import ./state { State }

pub data Details { caller: Caller, breakdown: Breakdown }

// Returns the request's number. The numbers are short and in order, to be read out over a radio.
// allow(mass-assignment): the call taker types every field of a Caller.
export mutation open(
  edit db: State,
  edit tx: Tx,
  highway_id: Text,
  details: Details,
  direction: Direction?,
) -> Int {
  claim succeeds == (is_desk(tx.role) and db.highways.row(highway_id) is not none)
  claim if succeeds {
    (old db).requests.row(result) is none
      and db.requests.row(result)
        == Request { opened_at: tx.now, breakdown: details.breakdown, highway_id, direction }
  }

  _ = access.highway(db, tx.role, highway_id, :take_calls)
  number = db.requests.size() + 1
  opened = Request { opened_at: tx.now, breakdown: details.breakdown, highway_id, direction }
  db.requests.insert(number, opened)
  db.callers.insert(number, Private(state.desk, details.caller))
  db.record(edit tx, number, "opened the request")
  number
}

// allow(mass-assignment): as for `open`.
export mutation correct(
  user: User,
  edit db: State,
  edit tx: Tx,
  number: Int,
  change: Edit<Details>,
) -> Details {
  claim if succeeds {
    editable(old db, tx.role, number) is some(was)
      and db.requests.row(number) is some(now)
      and now.is_same_but_for_news(Request { ..was, breakdown: result.breakdown })
  }

  saved = access.open_request(db, tx.role, number, :take_calls)
  caller = access.caller(db, user, number) else panic("the desk can see every caller")
  earlier = Details { caller, breakdown: saved.breakdown }
  details = change.over(earlier)
  if details != earlier {
    db.requests.put(number, corrected(saved, earlier, details))
    db.callers.put(number, Private(state.desk, details.caller))
    db.record(edit tx, number, "corrected {corrections(earlier, details)}")
  }

  details
}

// A patrol looks for the vehicle and the plate, so a change to either is news for it.
fn corrected(saved: Request, earlier: Details, details: Details) -> Request {
  revised = Request { ..saved, breakdown: details.breakdown }
  is_other_vehicle = details.breakdown.vehicle != earlier.breakdown.vehicle
  is_other_plate = details.caller.plate != earlier.caller.plate
  if not is_other_vehicle and not is_other_plate { return revised }
  var news = saved.news() else News {}
  if is_other_vehicle and news.vehicle is none { news.vehicle = earlier.breakdown.vehicle }
  if is_other_plate and news.plate is none {
    news.plate = Private(state.desk, earlier.caller.plate)
  }

  revised.with_news(news)
}

// Every patrol can read the log, so this gives no name, phone or plate.
fn corrections(was: Details, now: Details) -> Text {
  (old_vehicle, new_vehicle) = (was.breakdown.vehicle, now.breakdown.vehicle)
  var fields = List<Text>()
  if was.caller.name != now.caller.name { fields.push("the member's name") }
  if was.caller.phone != now.caller.phone { fields.push("the phone") }
  if was.caller.plate != now.caller.plate { fields.push("the plate") }
  if old_vehicle != new_vehicle {
    fields.push("the vehicle from “{old_vehicle}” to “{new_vehicle}”")
  }

  if was.breakdown.trouble != now.breakdown.trouble { fields.push("what's wrong") }
  if was.breakdown.is_urgent != now.breakdown.is_urgent { fields.push("whether they're in danger") }
  last = fields.pop() else panic("every field of Details is compared above")
  if fields.is_empty() { last } else { "{fields.join(", ")} and {last}" }
}

// `seen` stops a call taker from standing down a patrol that they don't know has set off.
export mutation cancel(edit db: State, edit tx: Tx, number: Int, seen: Seen<Standing>, note: Note) {
  claim if succeeds {
    db.requests.row(number)?.status is some(:closed(closing)) and closing.outcome is :canceled
  }

  saved = access.open_request(db, tx.role, number, :take_calls)
  seen.check_unchanged(requests.standing(db, saved))
  db.close(tx, number, saved, :canceled)
  db.record(edit tx, number, with_note("canceled the request", note))
}

// For a patrol that can't finish, and can't hand the request back itself.
export mutation release(edit db: State, edit tx: Tx, number: Int, seen: Seen<Standing>) {
  claim if succeeds {
    (old db).requests.row(number) is some(was)
      and db.requests.row(number) == Request { ..was, status: :waiting }
  }

  saved = access.open_request(db, tx.role, number, :supervise)
  seen.check_unchanged(requests.standing(db, saved))
  take_off_patrol(edit db, edit tx, number)
}

pub fn take_off_patrol(edit db: State, edit tx: Tx, number: Int) {
  saved = access.open_request(db, tx.role, number, :supervise)
  patrol_id = saved.holder() else return
  db.requests.put(number, Request { ..saved, status: :waiting })
  db.record(edit tx, number, "took the request off {account.name_of(db, patrol_id)}")
}
