// Who may see and do what. Queries and mutations get their rows from these functions, and don't
// test the user themselves. A mutation passes `tx.role`, which is the rank that `State.rules` sees.
import calls
import server/backend { Tx, User }
import server/private_rows
import ../share/road { Highway }
import ./request { Caller, Request }
import ./roles { Role }
import ./state { State }

pub type Duty = look | take_calls | patrol | supervise

// The first row that matches wins.
table may(role: Role, duty: Duty) -> Bool {
  :newcomer   | _                         => false
  _           | :look                     => true
  :patrol     | :patrol                   => true
  :call_taker | :take_calls               => true
  :supervisor | :take_calls or :supervise => true
  _           | _                         => false
}

table refusal(duty: Duty) -> Str {
  :look       => "You've joined. A supervisor now has to give you a role."
  :take_calls => "Only a call taker or a supervisor can do that."
  :patrol     => "Only a patrol driver can do that."
  :supervise  => "Only a supervisor can do that."
}

// The page asks for these, so that it offers only what the server would allow.
pub fn duties(rank: Int) -> List<Duty> { Duty.all.filter(duty => may(roles.with_rank(rank), duty)) }

pub fn permit(rank: Int, duty: Duty) {
  if not may(roles.with_rank(rank), duty) { fail calls.forbidden(refusal(duty)) }
}

// For claims, which don't call `may`, so that they'd notice a mistake in it.
pub spec fn is_desk(rank: Int) -> Bool {
  rank == Role.call_taker.rank() or rank == Role.supervisor.rank()
}

pub spec fn is_supervisor(rank: Int) -> Bool { rank == Role.supervisor.rank() }
pub spec fn has_role(rank: Int) -> Bool { is_desk(rank) or rank == Role.patrol.rank() }

// ## Highways

// By id.
pub fn highways(db: State, rank: Int) -> List<(Text, Highway)> {
  permit(rank, :look)
  db.highways.all().to_list()
}

pub fn highway(db: State, rank: Int, id: Str, duty: Duty) -> Highway {
  permit(rank, duty)
  db.highways.get(id) else fail calls.not_found("That highway isn't listed.")
}

// ## Requests

// By number.
pub fn open_requests(db: State, rank: Int) -> List<(Int, Request)> {
  // It has only open requests, all of them, and each once.
  claim if succeeds {
    every (number, saved) in result {
      db.requests.row(number) is some(row)
        and identical(row, saved)
        and saved.status is not :closed(_)
    }
  }

  claim if succeeds {
    every number: Int {
      if db.requests.row(number) is some(saved) and saved.status is not :closed(_) {
        any it in result { it.0 == number }
      }
    }
  }

  claim if succeeds {
    every i in 0..result.size {
      every j in 0..i { result[j].0 != result[i].0 }
    }
  }

  permit(rank, :look)
  db.requests.all_with_key(it => it.is_open, true).to_list()
}

pub fn closed_requests(db: State, rank: Int) -> List<(Int, Request)> {
  permit(rank, :look)
  db.requests.all_with_key(it => it.is_open, false).to_list()
}

pub fn request(db: State, rank: Int, number: Int, duty: Duty) -> Request {
  permit(rank, duty)
  db.requests.get(number) else fail calls.not_found("There's no request {number}.")
}

// A request that's about to be changed.
pub fn open_request(db: State, rank: Int, number: Int, duty: Duty) -> Request {
  saved = request(db, rank, number, duty)
  if saved.status is :closed(closing) {
    how = if closing.outcome is :canceled { "canceled" } else { "closed" }
    fail calls.invalid("This request has been {how}, so it can't be changed.")
  }

  saved
}

// For claims: the request that someone of this rank may edit for a caller, if there is one.
pub spec fn editable(db: State, rank: Int, number: Int) -> Request? {
  saved = try db.requests.row(number)
  if is_desk(rank) and saved.status is not :closed(_) { saved } else { none }
}

// An open request, for a patrol that wants to take it. `tx.role` is the rank that they had when the
// call began, and the library only stops the call if that's lowered. Someone who has been promoted
// since could neither finish the request nor hand it back, so this looks at their account too.
pub fn request_to_take(db: State, tx: Tx, number: Int) -> Request {
  account = tx.members.get(tx.user_id) else fail calls.forbidden(refusal(:patrol))
  permit(account.role, :patrol)
  open_request(db, tx.role, number, :patrol)
}

// An open request that the patrol who is making this change holds.
pub fn held_request(db: State, tx: Tx, number: Int) -> Request {
  saved = open_request(db, tx.role, number, :patrol)
  if saved.holder() != tx.user_id { fail calls.forbidden("You don't hold this request.") }
  saved
}

// Returns none if the user may not know who is calling.
pub fn caller(db: State, user: User, number: Int) -> Caller? {
  claim if result is not none {
    user.role == Role.call_taker.rank()
      or user.role == Role.supervisor.rank()
      or (db.requests.row(number)?.status is some(:held(hold)) and hold.patrol_id == user.id)
  }

  is_holder = db.requests.get(number)?.holder() == user.id
  if not is_holder and not may(roles.with_rank(user.role), :take_calls) { return none }
  stored = try db.callers.get(number)
  copy try stored.read(private_rows.read_as(state.desk))
}
