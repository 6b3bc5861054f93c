// The steps that mutations save with. Each does what the rules ask of its kind of change, such as
// giving a patrol its news.
part of state

pub fn State.record(edit self, edit tx: saved_state.Tx, number: Int, text: Str) {
  claim every key: Int {
    @log.count_in(:under(key))
      == (old @log).count_in(:under(key)) + if key == number { 1 } else { 0 }
  }

  @log.insert((number, tx.new_id()), LogEntry { at: tx.now, author_id: tx.user_id, text })
}

pub fn State.close(edit self, tx: saved_state.Tx, number: Int, saved: Request, outcome: Outcome) {
  closing = Closing { outcome, at: tx.now, by_id: tx.user_id, briefing: @briefing_of(saved) }
  @requests.put(number, Request { ..saved, status: :closed(closing) })
}

// Saves a change to a request's clues or its direction, which is news for its patrol.
pub fn State.revise(edit self, number: Int, saved: Request, revised: Request) {
  if saved.holder() is none {
    @requests.put(number, revised)
    return
  }

  (was, now) = (@briefing_of(saved), @briefing_of(revised))
  @requests.put(number, if was == now { revised } else { revised.rebriefed(was, now) })
}

// Saves a change to a highway, which is news for each patrol whose briefing it alters. Their
// requests' logs are given `deed`.
pub fn State.relist(
  edit self,
  edit tx: saved_state.Tx,
  id: Str,
  highway: Highway,
  deed: Str = "corrected the highway",
) {
  claim (old @highways).row(id) is some(listed)
    and every key: Int { is_relisted(old self, self, key, id, listed, highway) }

  earlier = @highways.get(id) else panic("only a listed highway is changed")
  @highways.put(id, highway)
  spec start = self
  numbers = @requests.all_with_key(it => it.is_open, true).keys()
  for done, number in numbers {
    invariant every key: Int {
      @log.count_in(:under(key)) >= start.log.count_in(:under(key))
    }

    invariant every key: Int {
      if numbers[..done].has(key) {
        is_relisted(start, self, key, id, earlier, highway)
      } else {
        identical(@requests.row(key), start.requests.row(key))
      }
    }

    saved = @requests.get(number) else panic("the index has just found it")
    if saved.highway_id != id or saved.holder() is none { continue }
    was = briefing.brief(earlier, saved.direction, saved.clues)
    now = briefing.brief(highway, saved.direction, saved.clues)
    if was == now { continue }
    @requests.put(number, saved.rebriefed(was, now))
    @record(edit tx, number, "{deed}, so the patrol has to read again")
  }
}

// Whether this request has been given its news and a line in its log, or else had none to be given.
spec fn is_relisted(
  before: State,
  after: State,
  number: Int,
  highway_id: Str,
  earlier: Highway,
  listed: Highway,
) -> Bool {
  is_left_alone = identical(after.requests.row(number), before.requests.row(number))
  saved = before.requests.row(number) else return is_left_alone
  if saved.highway_id != highway_id or saved.holder() is none { return is_left_alone }
  is_told = after.requests.row(number) is some(told)
    and told.has_more_news_than(saved)
    and after.log.count_in(:under(number)) > before.log.count_in(:under(number))
  (is_left_alone or is_told)
    and if briefing.brief(earlier, saved.direction, saved.clues) returns was
        and briefing.brief(listed, saved.direction, saved.clues) returns now {
          is_left_alone == (was == now)
        }
}
