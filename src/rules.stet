// What each rule about saved data means. `State.rules` and `State.invariants`, in state.stet, list
// them in this order.
import server/private_rows { Reader }
import ../share/road { Direction, Highway }
import ./briefing { brief }
import ./request { FailedSearch, Request }
import ./roles { Role }
import ./state { State }

// One change to the store, with who is making it and when.
pub data Change { before: read State, after: read State, user_id: Text, rank: Int, at: Moment }

fn Change.is_by(self, role: Role) -> Bool { @rank == role.rank() }

fn Change.is_by_desk(self) -> Bool { @is_by(:call_taker) or @is_by(:supervisor) }

fn Change.is_by_holder(self, saved: Request?) -> Bool {
  saved?.status is some(:held(hold)) and hold.patrol_id == @user_id
}

// Tests each request that changed, as it was and as it is now. It's none before it's added, and
// after it's removed.
fn Change.each_request(self, is_allowed: fn(Request?, Request?) -> Bool) -> Bool {
  @after.requests.all_changes(@before.requests, (_, was, now) => is_allowed(was, now))
}

// ## Names and highways

pub fn Change.may_set_names(self) -> Bool {
  @after.names.all_changes(@before.names, (id, _, _) => id == @user_id) or @is_by(:supervisor)
}

pub fn Change.may_edit_highways(self) -> Bool {
  @after.highways.all_changes(@before.highways, (_, was, now) => {
    @is_by(:supervisor) or only_reopens_on_time(was, now, @at)
  })
}

// Whether all that has happened to a highway is that entrances whose time is up have reopened.
fn only_reopens_on_time(was: Highway?, now: Highway?, at: Moment) -> Bool {
  (some(earlier), some(listed)) = (was, now) else return false
  listed.route == earlier.route
    and listed.landmarks == earlier.landmarks
    and loses_only_due(earlier.closures.up, listed.closures.up, at)
    and loses_only_due(earlier.closures.down, listed.closures.down, at)
}

fn loses_only_due(was: Map<Text, Moment>, now: Map<Text, Moment>, at: Moment) -> Bool {
  now.all((id, until) => was.get(id) == until)
    and was.all((id, until) => until <= at or now.has(id))
}

// Callers and patrols know a direction only by its town, so changing that would turn them round. A
// request with no direction may be heading toward either.
pub fn Change.keeps_towns(self) -> Bool {
  @after.highways.all_changes(@before.highways, (id, was, now) => {
    (some(earlier), some(listed)) = (was, now) else return true
    @after.requests.all_with_key(it => it.is_open, true).values().all(saved => {
      saved.highway_id != id
        or ((saved.direction is some(:up) or listed.route.low_end == earlier.route.low_end)
          and (saved.direction is some(:down) or listed.route.high_end == earlier.route.high_end))
    })
  })
}

// ## The record

// What a caller says is their details, and these fields of their request.
pub fn Change.may_record_call(self) -> Bool {
  @after.callers.all_changes(@before.callers, (_, _, _) => @is_by_desk())
    and @after.requests.all_new_values(
      @before.requests,
      it => (
        it.breakdown,
        it.highway_id,
        it.direction,
        it.clues,
        it.not_yets,
        it.unsure_ids,
        it.is_unsure_where_joined,
      ),
      _ => @is_by_desk(),
    )
}

pub fn Change.loses_nothing(self) -> Bool {
  @each_request((_, now) => now is not none)
    and @after.callers.all_changes(@before.callers, (_, _, now) => now is not none)
    and @after.log.all_old_rows(@before.log, _ => false)
}

pub fn Change.is_logged(self) -> Bool {
  State { requests, callers, log, .. } = @after
  has_lines = requests.all_changes(@before.requests, (number, _, _) => @logs(number))
    and callers.all_changes(@before.callers, (number, _, _) => @logs(number))
  is_signed = log.all_new_values(@before.log, it => it.author_id, id => id == @user_id)
    and log.all_new_values(@before.log, it => it.at, at => at == @at)
  has_lines and is_signed
}

// Whether it adds to this request's log.
fn Change.logs(self, number: Int) -> Bool {
  @after.log.count_under(number) > @before.log.count_under(number)
}

// A request is dated when it's opened, and keeps that date and its highway. The board and the
// history count its minutes from the one, and its clues and searches are places on the other.
pub fn Change.keeps_origins(self) -> Bool {
  @each_request((was, now) => {
    saved = now else return true
    earlier = was else return saved.opened_at == @at
    (saved.opened_at, saved.highway_id) == (earlier.opened_at, earlier.highway_id)
  })
}

// ## Holding and closing

// If it's held now, either the same patrol held it before, or it was free and they took it.
pub fn Change.may_take(self) -> Bool {
  @each_request((was, now) => match (was?.status, now?.status) {
    (some(:held(earlier)), some(:held(hold))) => hold.patrol_id == earlier.patrol_id
    (_, some(:held(_))) => @is_by(:patrol) and @is_by_holder(now)
    _ => true
  })
}

pub fn Change.leaves_one_each(self) -> Bool {
  @after.requests.all_new_values(
    @before.requests,
    it => it.holder(),
    holder => {
      holder is not some(id) or @after.requests.count_by(it => it.patrol, id) <= 1
    },
  )
}

// The desk cancels, and only the patrol that holds a request records any other outcome. Only that
// patrol or a supervisor puts it back in the queue.
pub fn Change.may_end(self) -> Bool {
  @each_request((was, now) => match (was?.status, now?.status) {
    (_, some(:closed(closing))) if closing.outcome is :canceled => @is_by_desk()
    (_, some(:closed(_))) => @is_by_holder(was)
    (some(:held(_)), some(:waiting)) => @is_by_holder(was) or @is_by(:supervisor)
    _ => true
  })
}

// A closing says who closed the request and when. It keeps the briefing that stood, and the clues
// that this came from.
pub fn Change.signs_closings(self) -> Bool {
  @each_request((was, now) => {
    saved = now else return true
    :closed(closing) = saved.status else return true
    earlier = was else return false
    (closing.by_id, closing.at) == (@user_id, @at)
      and closing.briefing == @before.briefing_of(earlier)
      and (saved.direction, saved.clues) == (earlier.direction, earlier.clues)
  })
}

// ## News and failed searches

// A briefing is only marked as read by the patrol that holds the request, while it's the latest.
pub fn Change.may_mark_read(self) -> Bool {
  @each_request((was, now) => {
    marked = now?.read_by_patrol() else return true
    earlier = was else return false
    earlier.read_by_patrol() == marked
      or (@is_by_holder(was) and marked == @before.briefing_of(earlier))
  })
}

// A failed search is only reported by the patrol that holds the request, has read the latest
// briefing, and has had no news since.
pub fn Change.may_report(self) -> Bool {
  @each_request((was, now) => {
    saved = now else return true
    earlier = was else return saved.searches.is_empty()
    saved.searches == earlier.searches
      or (@is_by_holder(was)
        and earlier.read_by_patrol() == @before.briefing_of(earlier)
        and not @before.has_news(earlier))
  })
}

// After any change to what a patrol goes by, it has news, whatever it last read. Nothing else
// brings news, and only that patrol can be done with it. `reader` is for looking at the plate.
pub fn Change.keeps_news(self, reader: Reader) -> Bool {
  State { highways, requests, callers, .. } = @after
  edits_are_news = requests.all_changes(
    @before.requests,
    (number, _, _) => @keeps_news_of(number, reader),
  ) and callers.all_changes(@before.callers, (number, _, _) => @keeps_news_of(number, reader))
  relistings_are_news = highways.all_changes(@before.highways, (id, was, now) => {
    (some(earlier), some(listed)) = (was, now) else return true
    leaves_no_patrol_out(@before, @after, id, earlier, listed)
  })

  edits_are_news and relistings_are_news
}

fn Change.keeps_news_of(self, number: Int, reader: Reader) -> Bool {
  (some(was), some(now)) =
    (@before.requests.get(number), @after.requests.get(number)) else return true
  (:held(earlier), :held(hold)) = (was.status, now.status) else return true
  is_changed = @after.briefing_of(now) != @before.briefing_of(was)
    or now.breakdown.vehicle != was.breakdown.vehicle
    or plate_of(@after, number, reader) != plate_of(@before, number, reader)
  if is_changed {
    return @after.has_news(now) and hold.changes > earlier.changes
  }

  hold == earlier or (@is_by_holder(was) and hold.changes == earlier.changes)
}

fn plate_of(db: State, number: Int, reader: Reader) -> Text? {
  stored = try db.callers.get(number)
  copy (try stored.read(reader)).plate
}

// `keeps_news_of` only sees the requests that are edited. So a change to a highway has to edit each
// held request whose briefing it alters.
fn leaves_no_patrol_out(
  before: State,
  after: State,
  highway_id: Str,
  earlier: Highway,
  listed: Highway,
) -> Bool {
  for (number, saved) in after.requests.all_with_key(it => it.is_open, true).to_list() {
    if saved.highway_id != highway_id or saved.holder() is none { continue }
    if before.requests.get(number) != saved { continue }
    was = brief(earlier, saved.direction, saved.clues)
    if was != brief(listed, saved.direction, saved.clues) { return false }
  }

  true
}

// The earlier searches stay as they were. A new one says who searched, when and on which briefing,
// and which side if that had two. It puts the request back in the queue.
pub fn Change.keeps_searches(self) -> Bool {
  @each_request((was, now) => {
    (some(earlier), some(saved)) = (was, now) else return true
    if saved.searches == earlier.searches { return true }
    sides = (saved.searches.last() else return false).sides
    stood = @before.briefing_of(earlier)
    search = FailedSearch { patrol_id: @user_id, at: @at, briefing: stood, sides }
    saved.searches == earlier.searches + [search]
      and search.briefing.allows_search(sides)
      and saved.status is :waiting
  })
}

// ## Closed requests

pub fn Change.leaves_closed_alone(self) -> Bool {
  @after.requests.all_old_rows(@before.requests, it => it.status is not :closed(_))
    and @after.callers.all_changes(@before.callers, (number, _, _) => {
      @before.requests.get(number)?.status is not some(:closed(_))
    })
}

// ## How rows agree with one another, whoever saved them

pub fn highways_stay_listed(before: State, after: State) -> Bool {
  State { highways, requests, .. } = after
  requests.all_new_values(before.requests, it => it.highway_id, id => highways.has(id))
    and highways.all_changes(before.highways, (id, _, now) => {
      now is not none or requests.count_by(it => it.highway, id) == 0
    })
}

pub fn landmarks_stay_listed(before: State, after: State) -> Bool {
  State { highways, requests, .. } = after
  clues_name_landmarks = requests.all_changes(before.requests, (_, _, now) => {
    saved = now else return true
    saved.landmark_ids().all(id => highways.get(saved.highway_id)?.landmark(id) is not none)
  })

  named_landmarks_stay = highways.all_changes(before.highways, (_, earlier, now) => {
    listed = earlier else return true
    listed.landmarks.all(it => {
      now?.landmark(it.id) is not none or requests.count_by(index => index.landmark, it.id) == 0
    })
  })

  clues_name_landmarks and named_landmarks_stay
}

// Otherwise a clue about one landmark could be read as a clue about another.
pub fn landmark_ids_differ(before: State, after: State) -> Bool {
  after.highways.all_new_values(
    before.highways,
    it => it.landmarks.map(landmark => copy landmark.id),
    ids => Set.of(ids).size == ids.size,
  )
}

// Otherwise an entrance that's taken away and put back would still be closed.
pub fn only_entrances_close(before: State, after: State) -> Bool {
  after.highways.all_changes(before.highways, (_, _, now) => {
    listed = now else return true
    found = Direction.all.sum(side => {
      listed.landmarks.count(
        it => it.has_entrance(side) and listed.closures.until(it.id, side) is not none
      )
    })

    found == listed.closures.up.size + listed.closures.down.size
  })
}
