// A request for help, as it's saved.
import json { Json }
import server/private_rows { Private }
import ../share/clues { SavedClue }
import ../share/finding { Briefing }
import ../share/road { Direction, Name, Sides, Stretch }
import ./meaning { names }

pub type Phone = Text
  where 3 <= it.bytes.count(byte => byte.is_digit()) and it.char_count() <= 30,
    "Enter a number that the patrol can call."

pub type Plate = Text where it.char_count() <= 15, "Enter a plate of up to 15 characters."

// These are saved apart from the request, since not everyone who sees that may see them.
pub data Caller { name: Name, phone: Phone, plate: Plate = "" }

pub Caller is Json

pub type Trouble = wont_start | flat_tire | overheating | out_of_fuel | collision | other
pub data Breakdown { vehicle: Name, trouble: Trouble, is_urgent: Bool = false }

// What has happened since a patrol last read its request, and may no longer show.
pub data News {
  has_moved: Bool = false,  // Whether it has been told to search elsewhere, even for a moment.

  // What each was before it was corrected, which tells whether it has been changed back.
  vehicle: Name? = none,
  plate: Private<Plate>? = none,
}

// `read` is the briefing that the patrol last said it had read, and `news` is none until something
// changes after that. `changes` counts them all, from when it took the request.
pub data Hold {
  patrol_id: Text,
  since: Moment,
  read: Briefing? = none,
  news: News? = none,
  changes: Int = 0,
}

// `sides` is what the patrol said it had searched. It needn't say if there was only one stretch.
pub data FailedSearch { patrol_id: Text, at: Moment, briefing: Briefing, sides: Sides? = none }

// The stretch that was searched on this side, if one was.
pub fn FailedSearch.covered(self, side: Direction) -> Stretch? {
  is_reported = if @sides is some(named) {
    named.serves(side)
  } else {
    not @briefing.has_two_stretches()
  }

  if is_reported { @briefing.stretch(side) } else { none }
}

pub type Outcome = fixed | towed | canceled

// This keeps the last briefing, so that later changes to the highway don't rewrite what happened.
pub data Closing { outcome: Outcome, at: Moment, by_id: Text, briefing: Briefing }

// There's room for only one Hold, so two patrols can't hold a request at once.
pub type Status = waiting | held(Hold) | closed(Closing)

pub data Request {
  opened_at: Moment,
  breakdown: Breakdown,
  highway_id: Text,
  direction: Direction?,  // This is none if the desk isn't sure.
  clues: List<SavedClue> = [],

  // The clues that came from "No, not yet". A no only means "still ahead" if the direction is
  // right.
  not_yets: List<SavedClue> = [],
  unsure_ids: List<Text> = [],  // The waypoints that the caller couldn't answer for.
  is_unsure_where_joined: Bool = false,
  status: Status = :waiting,
  searches: List<FailedSearch> = [],
}

pub fn Request.holder(self) -> Text? {
  if @status is :held(hold) { hold.patrol_id } else { none }
}

pub fn Request.read_by_patrol(self) -> Briefing? {
  if @status is :held(hold) { hold.read } else { none }
}

pub fn Request.news(self) -> News? {
  if @status is :held(hold) { hold.news } else { none }
}

// With one more change for its patrol to read, if it has one.
pub fn Request.with_news(self, news: News) -> Request {
  :held(hold) = @status else return self
  Request { ..self, status: :held(Hold { ..hold, news, changes: hold.changes + 1 }) }
}

// With the news that its briefing has gone from `was` to `now`.
pub fn Request.rebriefed(self, was: Briefing, now: Briefing) -> Request {
  var news = @news() else News {}
  if was.findings != now.findings { news.has_moved = true }
  @with_news(news)
}

// For claims: whether they're the same, apart from the news that their patrol has to read.
pub spec fn Request.is_same_but_for_news(self, other: Request) -> Bool {
  if @status is :held(mine) and other.status is :held(theirs) {
    self == Request {
      ..other,
      status: :held(Hold { ..theirs, news: mine.news, changes: mine.changes }),
    }
  } else {
    self == other
  }
}

// For claims: whether it's `earlier` with more for its patrol to read.
pub spec fn Request.has_more_news_than(self, earlier: Request) -> Bool {
  (:held(hold), :held(was)) = (@status, earlier.status) else return false
  hold.news is not none and hold.changes > was.changes and identical(self, Request {
    ..earlier,
    status: :held(Hold { ..was, news: hold.news, changes: hold.changes }),
  })
}

// The ids in its clues, while it's open. A clue about a pair has just one landmark's id, so to find
// the clues about a waypoint, look for each of `Waypoint.ids`.
pub fn Request.landmark_ids(self) -> List<Text> {
  // The check on every save and the refusal both go by this, so only this claim would notice a
  // slip.
  claim every id: Text {
    result.has(id) == (@status is not :closed(_) and any clue in @clues { names(clue, id) })
  }

  if @status is :closed(_) { return [] }
  @clues.flat_map(clue => clues.named(clue))
}

// A line of a request's log. Its text follows the author's name, as in "opened the request".
pub data LogEntry { at: Moment, author_id: Text, text: Text }

pub type Note = Text where it.char_count() <= 500, "Keep the note to 500 characters."

pub fn with_note(deed: Str, note: Str) -> Text {
  if note.is_blank() { deed } else { "{deed}: “{note.trim()}”" }
}
