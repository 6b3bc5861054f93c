// What the server saves, and the rules that it follows. Rows are held in memory, and each change is
// synced to a log on disk before the reply is sent.
import server/members
import server/private_rows { Private }
import server/saved_state
import server/store
import ../share/finding { Briefing }
import ../share/road { Direction, Highway }
import ./briefing
import ./meaning
import ./request { Caller, Closing, LogEntry, Outcome, Request }
import ./roles { Role }
import ./rules { Change }

// A form shows the message that follows each `where`.
pub type UserName = Text
  where not it.is_blank() and it.char_count() <= 100, "Enter a name of up to 100 characters."

pub type State {
  // By user id. Show these to others, and not email addresses.
  pub names: store.Table<Text, UserName> = store.Table(),
  // by id
  pub highways: store.Table<Text, Highway, store.InMemory, HighwayIndexes> = store.Table(),

  // These are by the request's number.
  pub requests: store.Table<Int, Request, store.InMemory, RequestIndexes> = store.Table(),
  pub callers: store.Table<Int, Private<Caller>> = store.Table(),
  pub log: store.Table<(Int, Text), LogEntry> = store.Table(),
}

pub State is store.Tables

// The owner of every private row. access.caller says who reads for it.
pub const desk = "desk"

pub data HighwayIndexes { reopens: store.Due }

pub HighwayIndexes is store.Indexes<Text, Highway> {
  fn add_keys(edit self, _id: Text, highway: Highway) {
    @reopens.add((highway.closures.up.values() + highway.closures.down.values()).min())
  }
}

pub data RequestIndexes {
  highway: store.Index<Text>,
  landmark: store.Index<Text>,
  patrol: store.Index<Text>,
  is_open: store.Index<Bool>,
}

pub RequestIndexes is store.Indexes<Int, Request> {
  fn add_keys(edit self, _number: Int, saved: Request) {
    // A proof can't see past the loop, so these say which keys are added.
    claim every key: Bool {
      @is_open.has(key) == ((old @is_open).has(key) or key == (saved.status is not :closed(_)))
    }

    claim every id: Text {
      @patrol.has(id) == ((old @patrol).has(id) or saved.holder() == id)
    }

    @highway.add(saved.highway_id)
    for id in Set.of(saved.landmark_ids()) { @landmark.add(id) }
    if saved.holder() is some(patrol_id) { @patrol.add_unique(patrol_id) }
    @is_open.add(saved.status is not :closed(_))
  }
}

// The request that a patrol holds, and its number.
pub fn State.held_by(self, patrol_id: Str) -> (Int, Request)? {
  @requests.find(it => it.patrol, patrol_id)
}

pub fn State.highway_of(self, saved: Request) -> Highway {
  @highways.get(saved.highway_id) else panic("a highway stays listed while it has requests")
}

pub fn State.briefing_of(self, saved: Request) -> Briefing {
  // The rules and the mutations both call this, so only this claim would notice a mistake in it.
  claim if saved.status is :closed(closing) {
    identical(result, closing.briefing)
  } else {
    @highways.row(saved.highway_id) is some(highway)
      and identical(result, briefing.brief(highway, saved.direction, saved.clues))
  }

  if saved.status is :closed(closing) { return closing.briefing }
  briefing.brief(@highway_of(saved), saved.direction, saved.clues)
}

// For claims: when this side of an entrance reopens, if it's closed.
pub spec fn State.closed_until(self, highway_id: Text, id: Text, side: Direction) -> Moment? {
  meaning.closed_until((try @highways.row(highway_id)).closures, id, side)
}

// For claims: whether a highway has the closures that it had in `earlier`, leaving aside those of
// the landmark `but`.
pub spec fn State.keeps_closures(self, earlier: State, highway_id: Text, but: Text?) -> Bool {
  every id: Text {
    every side: Direction {
      but == id or @closed_until(highway_id, id, side) == earlier.closed_until(highway_id, id, side)
    }
  }
}

// Whether the patrol that holds it has something to read.
pub fn State.has_news(self, saved: Request) -> Bool {
  saved.status is :held(hold) and (hold.news is not none or hold.read != @briefing_of(saved))
}

// Saves a change to a request's clues or its direction, which is news for its patrol.
pub fn State.revise(edit self, number: Int, saved: Request, revised: Request) {
  if saved.holder() is none {
    @requests.put(number, revised)
    return
  }

  (was, now) = (@briefing_of(saved), @briefing_of(revised))
  @requests.put(number, if was == now { revised } else { revised.rebriefed(was, now) })
}

// Saves a change to a highway, which is news for each patrol whose briefing it alters. Their
// requests' logs are given `deed`.
pub fn State.relist(
  edit self,
  edit tx: saved_state.Tx,
  id: Str,
  highway: Highway,
  deed: Str = "corrected the highway",
) {
  claim (old @highways).row(id) is some(listed)
    and every key: Int { is_relisted(old self, self, key, id, listed, highway) }

  earlier = @highways.get(id) else panic("only a listed highway is changed")
  @highways.put(id, highway)
  spec start = self
  numbers = @requests.all_with_key(it => it.is_open, true).keys()
  for done, number in numbers {
    invariant every key: Int {
      @log.count_in(:under(key)) >= start.log.count_in(:under(key))
    }

    invariant every key: Int {
      if numbers[..done].has(key) {
        is_relisted(start, self, key, id, earlier, highway)
      } else {
        identical(@requests.row(key), start.requests.row(key))
      }
    }

    saved = @requests.get(number) else panic("the index has just found it")
    if saved.highway_id != id or saved.holder() is none { continue }
    was = briefing.brief(earlier, saved.direction, saved.clues)
    now = briefing.brief(highway, saved.direction, saved.clues)
    if was == now { continue }
    @requests.put(number, saved.rebriefed(was, now))
    @record(edit tx, number, "{deed}, so the patrol has to read again")
  }
}

// Whether this request has been given its news and a line in its log, or else had none to be given.
spec fn is_relisted(
  before: State,
  after: State,
  number: Int,
  highway_id: Str,
  earlier: Highway,
  listed: Highway,
) -> Bool {
  is_left_alone = identical(after.requests.row(number), before.requests.row(number))
  saved = before.requests.row(number) else return is_left_alone
  if saved.highway_id != highway_id or saved.holder() is none { return is_left_alone }
  is_told = after.requests.row(number) is some(told)
    and told.has_more_news_than(saved)
    and after.log.count_in(:under(number)) > before.log.count_in(:under(number))
  (is_left_alone or is_told)
    and if briefing.brief(earlier, saved.direction, saved.clues) returns was
        and briefing.brief(listed, saved.direction, saved.clues) returns now {
          is_left_alone == (was == now)
        }
}

pub fn State.close(edit self, tx: saved_state.Tx, number: Int, saved: Request, outcome: Outcome) {
  closing = Closing { outcome, at: tx.now, by_id: tx.user_id, briefing: @briefing_of(saved) }
  @requests.put(number, Request { ..saved, status: :closed(closing) })
}

pub fn State.record(edit self, edit tx: saved_state.Tx, number: Int, text: Str) {
  claim every key: Int {
    @log.count_in(:under(key))
      == (old @log).count_in(:under(key)) + if key == number { 1 } else { 0 }
  }

  @log.insert((number, tx.new_id()), LogEntry { at: tx.now, author_id: tx.user_id, text })
}

pub const database = saved_state.Database<State>.new()

// Users sign in with an email address that they've shown is theirs. Their session is in a cookie.
pub const store_options: saved_state.Options = saved_state.Options {
  members: members.Options {
    token_transport: :cookie,
    names: :confirmed_emails,
    // So that a supervisor who leaves can be removed by another.
    top_role: Role.supervisor.rank(),
  },
}

pub State is saved_state.Stored {
  keeps_members = true
  keeps_jobs = true
  staff_role = Role.supervisor.rank()  // The lowest rank for an export that takes `Staff`.

  // This runs after every change, whichever mutation made it. If a rule is broken, nothing is
  // saved. Each `proved require` has `stet prove` show that no mutation ever breaks that rule.
  // rules.stet says what each one means.
  fn rules(before: State, after: State, edit tx: saved_state.Tx) {
    // A new table won't compile until it's listed here, so that its rules aren't forgotten.
    State { names: _, highways: _, requests: _, callers: _, log: _ } = after
    change = Change { before, after, user_id: tx.user_id, rank: tx.role, at: tx.now }
    reader = private_rows.read_as(desk)

    tx.guard_rule("only a supervisor can set someone else's name", change.may_set_names())

    kept_highways =
      tx.keeps_rule("only a supervisor can change a highway", change.may_edit_highways())
    proved require kept_highways

    kept_towns =
      tx.keeps_rule("a town stays while a request is heading toward it", change.keeps_towns())
    proved require kept_towns

    kept_desk = tx.keeps_rule("only the desk records what a caller says", change.may_record_call())
    proved require kept_desk

    kept_record =
      tx.keeps_rule("no request is deleted, and its log is only added to", change.loses_nothing())
    proved require kept_record

    kept_log =
      tx.keeps_rule("a request's log says who made each change, and when", change.is_logged())
    proved require kept_log

    kept_origin =
      tx.keeps_rule("a request keeps its opening time and its highway", change.keeps_origins())
    proved require kept_origin

    kept_holds =
      tx.keeps_rule("a patrol takes only a free request, and for itself", change.may_take())
    proved require kept_holds

    kept_one_each = tx.keeps_rule("a patrol holds one request at a time", change.leaves_one_each())
    proved require kept_one_each

    kept_endings =
      tx.keeps_rule("only the right person closes or frees a request", change.may_end())
    proved require kept_endings

    kept_closings = tx.keeps_rule("a closing is saved as it happened", change.signs_closings())
    proved require kept_closings

    kept_readings = tx.keeps_rule(
      "only the patrol marks a briefing as read, and only the latest one",
      change.may_mark_read(),
    )
    proved require kept_readings

    kept_reports = tx.keeps_rule("no failed search is reported on old clues", change.may_report())
    proved require kept_reports

    kept_news =
      tx.keeps_rule("a change is news until the patrol has read it", change.keeps_news(reader))
    proved require kept_news

    kept_searches =
      tx.keeps_rule("a failed search is saved as it happened, and stays", change.keeps_searches())
    proved require kept_searches

    kept_closed = tx.keeps_rule("a closed request never changes", change.leaves_closed_alone())
    proved require kept_closed
  }

  // A release also tests these on the rows that it starts with.
  fn invariants(before: State, after: State, edit checks: saved_state.Checks) {
    checks.guard_rule("a request's highway is listed", rules.highways_stay_listed(before, after))
    checks.guard_rule("a clue's landmark is listed", rules.landmarks_stay_listed(before, after))
    checks.guard_rule(
      "no two of a highway's landmarks share an id",
      rules.landmark_ids_differ(before, after),
    )
    checks.guard_rule(
      "only a side that has an entrance is closed",
      rules.only_entrances_close(before, after),
    )
  }
}
