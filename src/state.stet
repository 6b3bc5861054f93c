// What the server saves, and the rules that it follows. Rows are held in memory, and each change is
// synced to a log on disk before the reply is sent.
import server/private_rows { Private }
import server/saved_state
import server/store
import ../share/finding { Briefing }
import ../share/road { Direction, Highway }
import ./briefing
import ./meaning
import ./request { Caller, Closing, LogEntry, Outcome, Request }
import ./roles { Role }
import ./rules { Change }

part state_indexes, state_saving

// A form shows the message that follows each `where`.
pub type UserName = Text
  where not it.is_blank() and it.char_count() <= 100, "Enter a name of up to 100 characters."

pub type State {
  // By user id. Show these to others, and not email addresses.
  pub names: store.Table<Text, UserName> = store.Table(),
  // by id
  pub highways: store.Table<Text, Highway, store.InMemory, HighwayIndexes> = store.Table(),

  // These are by the request's number.
  pub requests: store.Table<Int, Request, store.InMemory, RequestIndexes> = store.Table(),
  pub callers: store.Table<Int, Private<Caller>> = store.Table(),
  pub log: store.Table<(Int, Text), LogEntry> = store.Table(),
}

pub State is store.Tables

pub const database = saved_state.Database<State>.new()

// The owner of every private row. access.caller says who reads for it.
pub const desk = "desk"

// ## Looking things up

// The request that a patrol holds, and its number.
pub fn State.held_by(self, patrol_id: Str) -> (Int, Request)? {
  @requests.find(it => it.patrol, patrol_id)
}

pub fn State.highway_of(self, saved: Request) -> Highway {
  @highways.get(saved.highway_id) else panic("a highway stays listed while it has requests")
}

pub fn State.briefing_of(self, saved: Request) -> Briefing {
  // The rules and the mutations both call this, so only this claim would notice a mistake in it.
  claim if saved.status is :closed(closing) {
    identical(result, closing.briefing)
  } else {
    @highways.row(saved.highway_id) is some(highway)
      and identical(result, briefing.brief(highway, saved.direction, saved.clues))
  }

  if saved.status is :closed(closing) { return closing.briefing }
  briefing.brief(@highway_of(saved), saved.direction, saved.clues)
}

// For claims: when this side of an entrance reopens, if it's closed.
pub spec fn State.closed_until(self, highway_id: Text, id: Text, side: Direction) -> Moment? {
  meaning.closed_until((try @highways.row(highway_id)).closures, id, side)
}

// For claims: whether a highway has the closures that it had in `earlier`, leaving aside those of
// the landmark `but`.
pub spec fn State.keeps_closures(self, earlier: State, highway_id: Text, but: Text?) -> Bool {
  every id: Text {
    every side: Direction {
      but == id or @closed_until(highway_id, id, side) == earlier.closed_until(highway_id, id, side)
    }
  }
}

// Whether the patrol that holds it has something to read.
pub fn State.has_news(self, saved: Request) -> Bool {
  saved.status is :held(hold) and (hold.news is not none or hold.read != @briefing_of(saved))
}

// ## The rules

pub State is saved_state.Stored {
  keeps_members = true
  keeps_jobs = true
  staff_role = Role.supervisor.rank()  // The lowest rank for an export that takes `Staff`.

  // This runs after every change, whichever mutation made it. If a rule is broken, nothing is
  // saved. Each `proved require` has `stet prove` show that no mutation ever breaks that rule.
  // rules.stet says what each one means.
  fn rules(before: State, after: State, edit tx: saved_state.Tx) {
    // A new table won't compile until it's listed here, so that its rules aren't forgotten.
    State { names: _, highways: _, requests: _, callers: _, log: _ } = after
    change = Change { before, after, user_id: tx.user_id, rank: tx.role, at: tx.now }
    reader = private_rows.read_as(desk)

    tx.guard_rule("only a supervisor can set someone else's name", change.may_set_names())

    kept_highways =
      tx.keeps_rule("only a supervisor can change a highway", change.may_edit_highways())
    proved require kept_highways

    kept_towns =
      tx.keeps_rule("a town stays while a request is heading toward it", change.keeps_towns())
    proved require kept_towns

    kept_desk = tx.keeps_rule("only the desk records what a caller says", change.may_record_call())
    proved require kept_desk

    kept_record =
      tx.keeps_rule("no request is deleted, and its log is only added to", change.loses_nothing())
    proved require kept_record

    kept_log =
      tx.keeps_rule("a request's log says who made each change, and when", change.is_logged())
    proved require kept_log

    kept_origin =
      tx.keeps_rule("a request keeps its opening time and its highway", change.keeps_origins())
    proved require kept_origin

    kept_holds =
      tx.keeps_rule("a patrol takes only a free request, and for itself", change.may_take())
    proved require kept_holds

    kept_one_each = tx.keeps_rule("a patrol holds one request at a time", change.leaves_one_each())
    proved require kept_one_each

    kept_endings =
      tx.keeps_rule("only the right person closes or frees a request", change.may_end())
    proved require kept_endings

    kept_closings = tx.keeps_rule("a closing is saved as it happened", change.signs_closings())
    proved require kept_closings

    kept_readings = tx.keeps_rule(
      "only the patrol marks a briefing as read, and only the latest one",
      change.may_mark_read(),
    )
    proved require kept_readings

    kept_reports = tx.keeps_rule("no failed search is reported on old clues", change.may_report())
    proved require kept_reports

    kept_news =
      tx.keeps_rule("a change is news until the patrol has read it", change.keeps_news(reader))
    proved require kept_news

    kept_searches =
      tx.keeps_rule("a failed search is saved as it happened, and stays", change.keeps_searches())
    proved require kept_searches

    kept_closed = tx.keeps_rule("a closed request never changes", change.leaves_closed_alone())
    proved require kept_closed
  }

  // A release also tests these on the rows that it starts with.
  fn invariants(before: State, after: State, edit checks: saved_state.Checks) {
    checks.guard_rule("a request's highway is listed", rules.highways_stay_listed(before, after))
    checks.guard_rule("a clue's landmark is listed", rules.landmarks_stay_listed(before, after))
    checks.guard_rule(
      "no two of a highway's landmarks share an id",
      rules.landmark_ids_differ(before, after),
    )
    checks.guard_rule(
      "only a side that has an entrance is closed",
      rules.only_entrances_close(before, after),
    )
  }
}
