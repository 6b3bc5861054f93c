// Who may change a request, and how. `State.rules` applies these to every change. Each takes the
// request as it was, which is none if it's new, and as it is now.
import server/private_rows { Reader }
import ../share/road { Highway }
import ./briefing { brief }
import ./request { FailedSearch, Request }
import ./roles { Role }
import ./state { State }

// Whoever is making the change, and when.
pub data Actor { id: Text, rank: Int, at: Moment }

fn Actor.has_role(self, role: Role) -> Bool { @rank == role.rank() }

fn Actor.holds(self, saved: Request?) -> Bool {
  saved?.status is some(:held(hold)) and hold.patrol_id == @id
}

// A request is dated when it's opened, and keeps that date and its highway. The board and the
// history count its minutes from the one, and its clues and searches are places on the other.
pub fn Actor.keeps_origin(self, was: Request?, now: Request?) -> Bool {
  saved = now else return true
  earlier = was else return saved.opened_at == @at
  (saved.opened_at, saved.highway_id) == (earlier.opened_at, earlier.highway_id)
}

// If it's held now, either the same patrol held it before, or it was free and they took it.
pub fn Actor.may_take(self, was: Request?, now: Request?) -> Bool {
  match (was?.status, now?.status) {
    (some(:held(earlier)), some(:held(hold))) => hold.patrol_id == earlier.patrol_id
    (_, some(:held(_))) => @has_role(:patrol) and @holds(now)
    _ => true
  }
}

// The desk cancels, and only the patrol that holds a request records any other outcome. Only that
// patrol or a supervisor puts it back in the queue.
pub fn Actor.may_end(self, was: Request?, now: Request?) -> Bool {
  match (was?.status, now?.status) {
    (_, some(:closed(closing))) if closing.outcome is :canceled =>
      @has_role(:call_taker) or @has_role(:supervisor)
    (_, some(:closed(_))) => @holds(was)
    (some(:held(_)), some(:waiting)) => @holds(was) or @has_role(:supervisor)
    _ => true
  }
}

// A closing says who closed the request and when. It keeps the briefing that stood, and the clues
// that this came from.
pub fn Actor.signs_closing(self, before: State, was: Request?, now: Request?) -> Bool {
  saved = now else return true
  :closed(closing) = saved.status else return true
  earlier = was else return false
  (closing.by_id, closing.at) == (@id, @at)
    and closing.briefing == before.briefing_of(earlier)
    and (saved.direction, saved.clues) == (earlier.direction, earlier.clues)
}

// A briefing is only marked as read by the patrol that holds the request, while it's the latest.
pub fn Actor.may_mark_read(self, before: State, was: Request?, now: Request?) -> Bool {
  marked = now?.read_by_patrol() else return true
  earlier = was else return false
  earlier.read_by_patrol() == marked or (@holds(was) and marked == before.briefing_of(earlier))
}

// After any change to what a patrol goes by, it has news, whatever it last read. Nothing else
// brings news, and only that patrol can be done with it.
pub fn Actor.keeps_news(self, before: State, after: State, number: Int, reader: Reader) -> Bool {
  (some(was), some(now)) =
    (before.requests.get(number), after.requests.get(number)) else return true
  (:held(earlier), :held(hold)) = (was.status, now.status) else return true
  is_changed = after.briefing_of(now) != before.briefing_of(was)
    or now.breakdown.vehicle != was.breakdown.vehicle
    or plate_of(after, number, reader) != plate_of(before, number, reader)
  if is_changed {
    return after.has_news(now) and hold.changes > earlier.changes
  }

  hold == earlier or (@holds(was) and hold.changes == earlier.changes)
}

fn plate_of(db: State, number: Int, reader: Reader) -> Text? {
  stored = try db.callers.get(number)
  copy (try stored.read(reader)).plate
}

// `keeps_news` only sees the requests that are edited. So a change to a highway has to edit each
// held request whose briefing it alters.
pub fn leaves_no_patrol_out(
  before: State,
  after: State,
  highway_id: Str,
  earlier: Highway,
  listed: Highway,
) -> Bool {
  for (number, saved) in after.requests.all_with_key(it => it.is_open, true).to_list() {
    if saved.highway_id != highway_id or saved.holder() is none { continue }
    if before.requests.get(number) != saved { continue }
    was = brief(earlier, saved.direction, saved.clues)
    if was != brief(listed, saved.direction, saved.clues) { return false }
  }

  true
}

// A failed search is only reported by the patrol that holds the request, has read the latest
// briefing, and has had no news since.
pub fn Actor.may_report(self, before: State, was: Request?, now: Request?) -> Bool {
  saved = now else return true
  earlier = was else return saved.searches.is_empty()
  saved.searches == earlier.searches
    or (@holds(was)
      and earlier.read_by_patrol() == before.briefing_of(earlier)
      and not before.has_news(earlier))
}

// The earlier searches stay as they were. A new one says who searched, when and on which briefing,
// and which side if that had two. It puts the request back in the queue.
pub fn Actor.keeps_searches(self, before: State, was: Request?, now: Request?) -> Bool {
  (some(earlier), some(saved)) = (was, now) else return true
  if saved.searches == earlier.searches { return true }
  sides = (saved.searches.last() else return false).sides
  search = FailedSearch { patrol_id: @id, at: @at, briefing: before.briefing_of(earlier), sides }
  saved.searches == earlier.searches + [search]
    and search.briefing.allows_search(sides)
    and saved.status is :waiting
}
