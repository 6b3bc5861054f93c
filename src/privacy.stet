// Proves that what a query sends, or its refusal, doesn't depend on a member's details that the
// user may not see. Each function asks, replaces those details with any others, and asks again.
// Nothing calls this code. Add a function for each new query that shows requests.
import extra/data_table { Query }
import server/backend { User }
import server/private_rows { Private }
import ./history
import ./request { Caller, Hold, News, Plate, Request }
import ./requests
import ./roles { Role }
import ./state { State }

// This doesn't ask access.stet, or a mistake there would change the rule along with the code.
fn may_know(user: User, db: State, number: Int) -> Bool {
  user.role == Role.call_taker.rank()
    or user.role == Role.supervisor.rank()
    or (db.requests.get(number)?.status is some(:held(hold)) and hold.patrol_id == user.id)
}

type Reply<T, E> = sent(T) | refused(E)

fn reply<T, E>(ask: fn() -> T fails E) -> Reply<T, E> {
  :sent(ask() catch refusal { return :refused(refusal) })
}

pub fn board_hides_caller(
  user: User,
  edit db: State,
  number: Int,
  other: Private<Caller>,
) -> ProofOnly<Bool> fails nothing {
  claim result

  if may_know(user, db, number) { return proof_only(true) }
  before = reply(() => requests.board(user, db))
  unsorted = reply(() => requests.open_summaries(db, user))
  db.callers.put(number, other)
  after = reply(() => requests.board(user, db))
  unsorted_after = reply(() => requests.open_summaries(db, user))

  // The two sorts agree, since they're given the same list.
  prove identical(unsorted, unsorted_after)
  proof_only(identical(before, after))
}

// `asked` may be any request, such as one that this patrol does hold.
pub fn request_hides_caller(
  user: User,
  edit db: State,
  asked: Int,
  number: Int,
  other: Private<Caller>,
) -> ProofOnly<Bool> fails nothing {
  claim result

  if may_know(user, db, number) { return proof_only(true) }
  before = reply(() => requests.one(user, db, asked))
  db.callers.put(number, other)
  after = reply(() => requests.one(user, db, asked))
  proof_only(identical(before, after))
}

// A corrected plate is also kept as it was, until the patrol has read the news.
pub fn request_hides_earlier_plate(
  user: User,
  edit db: State,
  asked: Int,
  number: Int,
  other: Private<Plate>?,
) -> ProofOnly<Bool> fails nothing {
  claim result

  if may_know(user, db, number) { return proof_only(true) }
  saved = db.requests.get(number) else return proof_only(true)
  :held(hold) = saved.status else return proof_only(true)
  news = hold.news else return proof_only(true)
  before = reply(() => requests.one(user, db, asked))
  swapped = Hold { ..hold, news: News { ..news, plate: other } }
  db.requests.put(number, Request { ..saved, status: :held(swapped) })
  after = reply(() => requests.one(user, db, asked))
  proof_only(identical(before, after))
}

pub fn history_hides_caller(
  user: User,
  edit db: State,
  query: Query,
  number: Int,
  other: Private<Caller>,
) -> ProofOnly<Bool> fails nothing {
  claim result

  if may_know(user, db, number) { return proof_only(true) }
  before = reply(() => history.list(user, db, query))
  db.callers.put(number, other)
  after = reply(() => history.list(user, db, query))
  proof_only(identical(before, after))
}
