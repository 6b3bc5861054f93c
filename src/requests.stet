// What the screens show of requests.
import server/backend { User }
import server/private_rows { Private }
import ../share/finding { Briefing }
import ../share/questions { Question }
import ../share/road { Closures, Direction, Route, Stretch, Waypoint }
import ./access { has_role }
import ./account
import ./advice
import ./locating { have_place }
import ./request { Breakdown, Caller, Outcome, Request }
import ./safe_answers
import ./screen_specs {
  has_its_briefing, has_its_closures, has_its_hint, has_its_question, has_its_searches,
  has_its_status, has_safe_answers_if_chosen, has_safe_answers_if_not_sure,
  names_no_closed_entrance, no_means_ahead,
}
import ./searches
import ./state { State }
import ./waypoints

pub type Standing =
  | waiting
  | held(patrol: Text, since: Moment)
  | closed(outcome: Outcome, by: Text, at: Moment)

pub fn standing(db: State, saved: Request) -> Standing {
  match saved.status {
    :waiting => :waiting
    :held(hold) => :held(account.name_of(db, hold.patrol_id), hold.since)
    :closed(closing) => :closed(closing.outcome, account.name_of(db, closing.by_id), closing.at)
  }
}

pub data Summary {
  key number: Int,
  opened_at: Moment,
  member: Text?,  // The caller's name, if the user may know it.
  breakdown: Breakdown,
  route: Route,
  briefing: Briefing,
  standing: Standing,
  is_mine: Bool,          // Whether the user is the patrol that holds it.
  has_unread: Bool,       // Whether the patrol that holds it has yet to read the briefing.
  needs_call_back: Bool,  // Whether a search has failed, and there's no more to go on.
  side_left: Direction?,  // The side that's still to be searched, if the other has been.
}

pub data LogItem { key id: Text, at: Moment, author: Text, is_mine: Bool, text: Text }

// What a patrol marks as read, and reports on. It differs after every change, so a press that comes
// late can't cover one that was undone meanwhile.
pub data Edition { briefing: Briefing, held_since: Moment? = none, changes: Int = 0 }

pub fn edition(saved: Request, briefing: Briefing) -> Edition {
  :held(hold) = saved.status else return Edition { briefing }
  Edition { briefing, held_since: hold.since, changes: hold.changes }
}

// What a patrol's notice needs, besides the briefing that it read and the one that stands.
pub data Changes { has_moved: Bool = false, vehicle: Correction? = none, plate: Correction? = none }
pub data Correction { now: Text, is_undone: Bool }

// `caller` is none for someone who may not see the plate.
fn changes(saved: Request, caller: Caller?) -> Changes {
  news = saved.news() else return Changes {}
  var found = Changes { has_moved: news.has_moved }
  if news.vehicle is some(was) {
    found.vehicle = Correction {
      now: saved.breakdown.vehicle,
      is_undone: was == saved.breakdown.vehicle,
    }
  }

  if news.plate is some(was) and caller?.plate is some(now) {
    found.plate = Correction { now, is_undone: was == Private(state.desk, now) }
  }

  found
}

pub data Covered { side: Direction, stretch: Stretch }

pub data Detail {
  summary: Summary,
  caller: Caller?,  // This is none for someone who may not see it.
  landmarks: List<Waypoint>,
  // A closed request has none, since it may name an entrance that's closed now.
  closures: Closures,
  question: Question?,
  // Whether a conflict would go away if the driver were heading the other way.
  fits_other_way: Bool,
  read_by_patrol: Briefing?,
  changes: Changes,
  edition: Edition,
  searched: List<Covered>,  // Where searches have failed, on the sides that the driver may be on.
  log: List<LogItem>,       // The newest line is first.
}

// The open requests: the urgent ones, and then the rest, each with the oldest first.
export query board(user: User, db: State) -> List<Summary> {
  claim succeeds == has_role(user.role)
  claim if succeeds {
    every it in result { has_its_briefing(db, it) and has_its_status(db, user.id, it) }
  }

  claim if succeeds {
    every it in result { names_no_closed_entrance(db, it) }
  }

  // No member who is waiting is left off it.
  claim if succeeds {
    every number: Int {
      (any it in result { it.number == number })
        == (db.requests.row(number) is some(saved) and saved.status is not :closed(_))
    }
  }

  // The order is strict, so none is on it twice.
  claim if succeeds {
    every i in 1..result.size {
      (above, below) = (result[i - 1], result[i])
      if above.breakdown.is_urgent == below.breakdown.is_urgent {
        above.number < below.number
      } else {
        above.breakdown.is_urgent
      }
    }
  }

  open_summaries(db, user).sorted_by(it => (not it.breakdown.is_urgent, it.number))
}

pub fn open_summaries(db: State, user: User) -> List<Summary> {
  found = access.open_requests(db, user.role)
  found.map(((number, saved)) => summarize(db, user, number, saved))
}

export query one(user: User, db: State, number: Int) -> Detail {
  claim succeeds == (has_role(user.role) and db.requests.row(number) is not none)
  claim if succeeds {
    result.summary.number == number and has_its_briefing(db, result.summary)
  }

  claim if succeeds { has_its_status(db, user.id, result.summary) }
  claim if succeeds { names_no_closed_entrance(db, result.summary) }
  claim if succeeds { has_its_closures(db, result) }
  claim if succeeds { has_its_question(db, result) }
  claim if succeeds { no_means_ahead(result) }
  claim if succeeds { has_safe_answers_if_chosen(result) }
  claim if succeeds { has_safe_answers_if_not_sure(result) }
  claim if succeeds { has_its_hint(result) }
  claim if succeeds { has_its_searches(db, result) }

  claim if succeeds { result.edition.briefing == result.summary.briefing }

  // A correction is sent with the vehicle or the plate that stands.
  claim if succeeds and result.changes.vehicle is some(it) {
    it.now == result.summary.breakdown.vehicle
  }

  claim if succeeds and result.changes.plate is some(it) { result.caller?.plate == it.now }

  // The page tells a patrol what's new by comparing the briefing with this.
  claim if succeeds {
    result.read_by_patrol
      == if db.requests.row(number)?.status is some(:held(hold)) { hold.read } else { none }
  }

  saved = access.request(db, user.role, number, :look)
  summary = summarize(db, user, number, saved)
  highway = db.highway_of(saved)
  all_waypoints = waypoints.all(highway, summary.briefing.known_direction())
  caller = access.caller(db, user, number)
  question = advice.suggest(all_waypoints, saved, summary.briefing)
  detail = Detail {
    summary,
    question,
    landmarks: all_waypoints,
    closures: if saved.status is :closed(_) { Closures {} } else { highway.closures },
    fits_other_way: fits_other_way(summary),
    read_by_patrol: saved.read_by_patrol(),
    changes: changes(saved, caller),
    edition: edition(saved, summary.briefing),
    caller,
    searched: searched_on(saved, summary.briefing, :up)
      + searched_on(saved, summary.briefing, :down),
    log: log_of(db, user, number),
  }

  proof if saved.status is not :closed(_) { safe_answers.all_are_safe(saved, detail) }
  detail
}

fn summarize(db: State, user: User, number: Int, saved: Request) -> Summary {
  briefing = db.briefing_of(saved)
  Summary {
    number,
    opened_at: saved.opened_at,
    member: access.caller(db, user, number)?.name,
    breakdown: saved.breakdown,
    route: db.highway_of(saved).route,
    briefing,
    standing: standing(db, saved),
    is_mine: saved.holder() == user.id,
    has_unread: saved.status is :held(hold) and (hold.news is not none or hold.read != briefing),
    needs_call_back: saved.status is :waiting and searches.leave_nothing(saved.searches, briefing),
    side_left: if saved.status is :closed(_) {
      none
    } else {
      searches.side_left(saved.searches, briefing)
    },
  }
}

fn searched_on(saved: Request, briefing: Briefing, side: Direction) -> List<Covered> {
  if briefing.finding(side) is none { return [] }
  saved.searches.filter_map(it => some(Covered { side, stretch: try it.covered(side) }))
}

fn fits_other_way(summary: Summary) -> Bool {
  summary.briefing.findings is :chosen(side, :conflict(_))
    and have_place(summary.route.extent, side.opposite(), summary.briefing.facts)
}

fn log_of(db: State, user: User, number: Int) -> List<LogItem> {
  db.log.all().under(number).reversed().to_list().map((((_, id), entry)) => {
    // Nobody is signed in for the change that reopens an entrance on time.
    author = if entry.author_id.is_empty() {
      "The app"
    } else {
      account.name_of(db, entry.author_id)
    }

    LogItem { id, at: entry.at, author, is_mine: entry.author_id == user.id, text: entry.text }
  })
}
