// What the server saves, and the rules that it follows. Rows are held in memory, and each change is
// synced to a log on disk before the reply is sent.
import server/members
import server/private_rows { Private }
import server/saved_state
import server/store
import ../share/finding { Briefing }
import ../share/road { Direction, Highway }
import ./briefing
import ./meaning
import ./request { Caller, Closing, LogEntry, Outcome, Request }
import ./request_rules
import ./roles { Role }

// A form shows the message that follows each `where`.
pub type UserName = Text
  where not it.is_blank() and it.char_count() <= 100, "Enter a name of up to 100 characters."

pub type State {
  // By user id. Show these to others, and not email addresses.
  pub names: store.Table<Text, UserName> = store.Table(),
  // by id
  pub highways: store.Table<Text, Highway, store.InMemory, HighwayIndexes> = store.Table(),

  // These are by the request's number.
  pub requests: store.Table<Int, Request, store.InMemory, RequestIndexes> = store.Table(),
  pub callers: store.Table<Int, Private<Caller>> = store.Table(),
  pub log: store.Table<(Int, Text), LogEntry> = store.Table(),
}

pub State is store.Tables

// The owner of every private row. access.caller says who reads for it.
pub const desk = "desk"

pub data HighwayIndexes { reopens: store.Due }

pub HighwayIndexes is store.Indexes<Text, Highway> {
  fn add_keys(edit self, _id: Text, highway: Highway) {
    @reopens.add((highway.closures.up.values() + highway.closures.down.values()).min())
  }
}

pub data RequestIndexes {
  highway: store.Index<Text>,
  landmark: store.Index<Text>,
  patrol: store.Index<Text>,
  is_open: store.Index<Bool>,
}

pub RequestIndexes is store.Indexes<Int, Request> {
  fn add_keys(edit self, _number: Int, saved: Request) {
    // A proof can't see past the loop, so these say which keys are added.
    claim every key: Bool {
      @is_open.has(key) == ((old @is_open).has(key) or key == (saved.status is not :closed(_)))
    }

    claim every id: Text {
      @patrol.has(id) == ((old @patrol).has(id) or saved.holder() == id)
    }

    @highway.add(saved.highway_id)
    for id in Set.of(saved.landmark_ids()) { @landmark.add(id) }
    if saved.holder() is some(patrol_id) { @patrol.add_unique(patrol_id) }
    @is_open.add(saved.status is not :closed(_))
  }
}

// The request that a patrol holds, and its number.
pub fn State.held_by(self, patrol_id: Str) -> (Int, Request)? {
  @requests.find(it => it.patrol, patrol_id)
}

pub fn State.highway_of(self, saved: Request) -> Highway {
  @highways.get(saved.highway_id) else panic("a highway stays listed while it has requests")
}

pub fn State.briefing_of(self, saved: Request) -> Briefing {
  // The rules and the mutations both call this, so only this claim would notice a mistake in it.
  claim if saved.status is :closed(closing) {
    identical(result, closing.briefing)
  } else {
    @highways.row(saved.highway_id) is some(highway)
      and identical(result, briefing.brief(highway, saved.direction, saved.clues))
  }

  if saved.status is :closed(closing) { return closing.briefing }
  briefing.brief(@highway_of(saved), saved.direction, saved.clues)
}

// For claims: when this side of an entrance reopens, if it's closed.
pub spec fn State.closed_until(self, highway_id: Text, id: Text, side: Direction) -> Moment? {
  meaning.closed_until((try @highways.row(highway_id)).closures, id, side)
}

// For claims: whether a highway has the closures that it had in `earlier`, leaving aside those of
// the landmark `but`.
pub spec fn State.keeps_closures(self, earlier: State, highway_id: Text, but: Text?) -> Bool {
  every id: Text {
    every side: Direction {
      but == id or @closed_until(highway_id, id, side) == earlier.closed_until(highway_id, id, side)
    }
  }
}

// Whether the patrol that holds it has something to read.
pub fn State.has_news(self, saved: Request) -> Bool {
  saved.status is :held(hold) and (hold.news is not none or hold.read != @briefing_of(saved))
}

// Saves a change to a request's clues or its direction, which is news for its patrol.
pub fn State.revise(edit self, number: Int, saved: Request, revised: Request) {
  if saved.holder() is none {
    @requests.put(number, revised)
    return
  }

  (was, now) = (@briefing_of(saved), @briefing_of(revised))
  @requests.put(number, if was == now { revised } else { revised.rebriefed(was, now) })
}

// Saves a change to a highway, which is news for each patrol whose briefing it alters. Their
// requests' logs are given `deed`.
pub fn State.relist(
  edit self,
  edit tx: saved_state.Tx,
  id: Str,
  highway: Highway,
  deed: Str = "corrected the highway",
) {
  claim (old @highways).row(id) is some(listed)
    and every key: Int { is_relisted(old self, self, key, id, listed, highway) }

  earlier = @highways.get(id) else panic("only a listed highway is changed")
  @highways.put(id, highway)
  spec start = self
  numbers = @requests.all_with_key(it => it.is_open, true).keys()
  for done, number in numbers {
    invariant every key: Int {
      @log.count_in(:under(key)) >= start.log.count_in(:under(key))
    }

    invariant every key: Int {
      if numbers[..done].has(key) {
        is_relisted(start, self, key, id, earlier, highway)
      } else {
        identical(@requests.row(key), start.requests.row(key))
      }
    }

    saved = @requests.get(number) else panic("the index has just found it")
    if saved.highway_id != id or saved.holder() is none { continue }
    was = briefing.brief(earlier, saved.direction, saved.clues)
    now = briefing.brief(highway, saved.direction, saved.clues)
    if was == now { continue }
    @requests.put(number, saved.rebriefed(was, now))
    @record(edit tx, number, "{deed}, so the patrol has to read again")
  }
}

// Whether this request has been given its news and a line in its log, or else had none to be given.
spec fn is_relisted(
  before: State,
  after: State,
  number: Int,
  highway_id: Str,
  earlier: Highway,
  listed: Highway,
) -> Bool {
  is_left_alone = identical(after.requests.row(number), before.requests.row(number))
  saved = before.requests.row(number) else return is_left_alone
  if saved.highway_id != highway_id or saved.holder() is none { return is_left_alone }
  is_told = after.requests.row(number) is some(told)
    and told.has_more_news_than(saved)
    and after.log.count_in(:under(number)) > before.log.count_in(:under(number))
  (is_left_alone or is_told)
    and if briefing.brief(earlier, saved.direction, saved.clues) returns was
        and briefing.brief(listed, saved.direction, saved.clues) returns now {
          is_left_alone == (was == now)
        }
}

pub fn State.close(edit self, tx: saved_state.Tx, number: Int, saved: Request, outcome: Outcome) {
  closing = Closing { outcome, at: tx.now, by_id: tx.user_id, briefing: @briefing_of(saved) }
  @requests.put(number, Request { ..saved, status: :closed(closing) })
}

pub fn State.record(edit self, edit tx: saved_state.Tx, number: Int, text: Str) {
  claim every key: Int {
    @log.count_in(:under(key))
      == (old @log).count_in(:under(key)) + if key == number { 1 } else { 0 }
  }

  @log.insert((number, tx.new_id()), LogEntry { at: tx.now, author_id: tx.user_id, text })
}

// Whether a change adds to this request's log.
fn logs(before: State, after: State, number: Int) -> Bool {
  after.log.count_under(number) > before.log.count_under(number)
}

// Whether all that has happened to a highway is that entrances whose time is up have reopened.
fn only_reopens_on_time(was: Highway?, now: Highway?, at: Moment) -> Bool {
  (some(earlier), some(listed)) = (was, now) else return false
  listed.route == earlier.route
    and listed.landmarks == earlier.landmarks
    and loses_only_due(earlier.closures.up, listed.closures.up, at)
    and loses_only_due(earlier.closures.down, listed.closures.down, at)
}

fn loses_only_due(was: Map<Text, Moment>, now: Map<Text, Moment>, at: Moment) -> Bool {
  now.all((id, until) => was.get(id) == until)
    and was.all((id, until) => until <= at or now.has(id))
}

pub const database = saved_state.Database<State>.new()

// Users sign in with an email address that they've shown is theirs. Their session is in a cookie.
pub const store_options: saved_state.Options = saved_state.Options {
  members: members.Options {
    token_transport: :cookie,
    names: :confirmed_emails,
    // So that a supervisor who leaves can be removed by another.
    top_role: Role.supervisor.rank(),
  },
}

pub State is saved_state.Stored {
  keeps_members = true
  keeps_jobs = true
  staff_role = Role.supervisor.rank()  // The lowest rank for an export that takes `Staff`.

  // This runs after every change, whichever mutation made it. If a rule is broken, nothing is
  // saved. Each `proved require` has `stet prove` show that no mutation ever breaks that rule.
  fn rules(before: State, after: State, edit tx: saved_state.Tx) {
    State { names, highways, requests, callers, log } = after
    is_supervisor = tx.role == Role.supervisor.rank()
    takes_calls = is_supervisor or tx.role == Role.call_taker.rank()

    only_own_name = names.all_changes(before.names, (member_id, _, _) => member_id == tx.user_id)
    tx.guard_rule("only a supervisor can set someone else's name", only_own_name or is_supervisor)

    by_supervisor = highways.all_changes(before.highways, (_, was, now) => {
      is_supervisor or only_reopens_on_time(was, now, tx.now)
    })

    kept_highways = tx.keeps_rule("only a supervisor can change a highway", by_supervisor)
    proved require kept_highways

    // Callers and patrols know a direction only by its town, so changing that would turn them
    // round. A request with no direction may be heading toward either.
    same_towns = highways.all_changes(before.highways, (id, was, now) => {
      (some(earlier), some(listed)) = (was, now) else return true
      requests.all_with_key(it => it.is_open, true).values().all(saved => {
        saved.highway_id != id
          or ((saved.direction is some(:up) or listed.route.low_end == earlier.route.low_end)
            and (saved.direction is some(:down) or listed.route.high_end == earlier.route.high_end))
      })
    })

    kept_towns = tx.keeps_rule("a town stays while a request is heading toward it", same_towns)
    proved require kept_towns

    from_the_desk = callers.all_changes(before.callers, (_, _, _) => takes_calls)
      and requests.all_new_values(
        before.requests,
        it => (
          it.breakdown,
          it.highway_id,
          it.direction,
          it.clues,
          it.not_yets,
          it.unsure_ids,
          it.is_unsure_where_joined,
        ),
        _ => takes_calls,
      )
    kept_desk = tx.keeps_rule("only the desk records what a caller says", from_the_desk)
    proved require kept_desk

    nothing_lost = requests.all_changes(before.requests, (_, _, now) => now is not none)
      and callers.all_changes(before.callers, (_, _, now) => now is not none)
      and log.all_old_rows(before.log, _ => false)
    kept_record = tx.keeps_rule("no request is deleted, and its log is only added to", nothing_lost)
    proved require kept_record

    is_logged = requests.all_changes(before.requests, (number, _, _) => logs(before, after, number))
      and callers.all_changes(before.callers, (number, _, _) => logs(before, after, number))
    is_signed = log.all_new_values(before.log, it => it.author_id, id => id == tx.user_id)
      and log.all_new_values(before.log, it => it.at, at => at == tx.now)
    kept_log =
      tx.keeps_rule("a request's log says who made each change, and when", is_logged and is_signed)
    proved require kept_log

    actor = request_rules.Actor { id: tx.user_id, rank: tx.role, at: tx.now }
    same_origin =
      requests.all_changes(before.requests, (_, was, now) => actor.keeps_origin(was, now))
    kept_origin = tx.keeps_rule("a request keeps its opening time and its highway", same_origin)
    proved require kept_origin

    fairly_held = requests.all_changes(before.requests, (_, was, now) => actor.may_take(was, now))
    kept_holds = tx.keeps_rule("a patrol takes only a free request, and for itself", fairly_held)
    proved require kept_holds

    one_each = requests.all_new_values(
      before.requests,
      it => it.holder(),
      holder => {
        holder is not some(id) or requests.count_by(it => it.patrol, id) <= 1
      },
    )
    kept_one_each = tx.keeps_rule("a patrol holds one request at a time", one_each)
    proved require kept_one_each

    fairly_ended = requests.all_changes(before.requests, (_, was, now) => actor.may_end(was, now))
    kept_endings = tx.keeps_rule("only the right person closes or frees a request", fairly_ended)
    proved require kept_endings

    closings_are_true =
      requests.all_changes(before.requests, (_, was, now) => actor.signs_closing(before, was, now))
    kept_closings = tx.keeps_rule("a closing is saved as it happened", closings_are_true)
    proved require kept_closings

    clues_were_seen = requests.all_changes(before.requests, (_, was, now) => {
      actor.may_mark_read(before, was, now) and actor.may_report(before, was, now)
    })

    kept_searches = tx.keeps_rule("no failed search is reported on old clues", clues_were_seen)
    proved require kept_searches

    reader = private_rows.read_as(desk)
    edits_are_news = requests.all_changes(
      before.requests,
      (number, _, _) => actor.keeps_news(before, after, number, reader),
    )
      and callers.all_changes(
        before.callers,
        (number, _, _) => actor.keeps_news(before, after, number, reader),
      )

    relistings_are_news = highways.all_changes(before.highways, (id, was, now) => {
      (some(earlier), some(listed)) = (was, now) else return true
      request_rules.leaves_no_patrol_out(before, after, id, earlier, listed)
    })

    kept_news = tx.keeps_rule(
      "a change is news until the patrol has read it",
      edits_are_news and relistings_are_news,
    )
    proved require kept_news

    searches_are_true =
      requests.all_changes(before.requests, (_, was, now) => actor.keeps_searches(before, was, now))
    kept_search_record =
      tx.keeps_rule("a failed search is saved as it happened, and stays", searches_are_true)
    proved require kept_search_record

    stays_closed = requests.all_old_rows(before.requests, it => it.status is not :closed(_))
      and callers.all_changes(before.callers, (number, _, _) => {
        before.requests.get(number)?.status is not some(:closed(_))
      })

    kept_closed = tx.keeps_rule("a closed request never changes", stays_closed)
    proved require kept_closed
  }

  // A release also tests these on the rows that it starts with.
  fn invariants(before: State, after: State, edit checks: saved_state.Checks) {
    State { highways, requests, .. } = after
    highway_exists = requests.all_new_values(
      before.requests,
      it => it.highway_id,
      id => highways.has(id),
    )
      and highways.all_changes(before.highways, (id, _, now) => {
        now is not none or requests.count_by(it => it.highway, id) == 0
      })

    checks.guard_rule("a request's highway is listed", highway_exists)

    clues_name_landmarks = requests.all_changes(before.requests, (_, _, now) => {
      saved = now else return true
      saved.landmark_ids().all(id => highways.get(saved.highway_id)?.landmark(id) is not none)
    })

    named_landmarks_stay = highways.all_changes(before.highways, (_, earlier, now) => {
      listed = earlier else return true
      listed.landmarks.all(it => {
        now?.landmark(it.id) is not none or requests.count_by(index => index.landmark, it.id) == 0
      })
    })

    checks.guard_rule("a clue's landmark is listed", clues_name_landmarks and named_landmarks_stay)

    // Otherwise a clue about one landmark could be read as a clue about another.
    ids_differ = highways.all_new_values(
      before.highways,
      it => it.landmarks.map(landmark => copy landmark.id),
      ids => Set.of(ids).size == ids.size,
    )
    checks.guard_rule("no two of a highway's landmarks share an id", ids_differ)

    // Otherwise an entrance that's taken away and put back would still be closed.
    only_entrances = highways.all_changes(before.highways, (_, _, now) => {
      listed = now else return true
      found = Direction.all.sum(side => {
        listed.landmarks.count(
          it => it.has_entrance(side) and listed.closures.until(it.id, side) is not none
        )
      })

      found == listed.closures.up.size + listed.closures.down.size
    })

    checks.guard_rule("only a side that has an entrance is closed", only_entrances)
  }
}
