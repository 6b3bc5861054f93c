// The closed requests, a page at a time.
import fields
import text_search
import extra/data_table { Query, ServerPage }
import server/backend { User }
import ./access { has_role }
import ./account
import ./request { Outcome, Request }
import ./state { State }

pub data Closed {
  number: Int,
  closed_at: Moment,
  vehicle: Text,
  place: Text,
  outcome: Outcome,
  by: Text,
  minutes: Int,
  failed_searches: Int,
}

pub Closed is fields.Fields

// These cover every request that the search finds, and not just the page. The time is the median
// from opening to closing, for the members who were helped.
pub data Totals { helped: Int, canceled: Int, failed_searches: Int, typical_minutes: Int? }

pub data History { page: ServerPage<Closed>, totals: Totals }

export query list(user: User, db: State, query: Query) -> History {
  claim if succeeds { has_role(user.role) }

  words = query.search_words()
  var found = access.closed_requests(db, user.role).map(((number, saved)) => row(db, number, saved))
  found.retain(it => words.all(word => text_search.contains(it.searchable(), word)))
  order = query.order("-closed_at")
  match order.field {
    "number" => found.sort_by(it => it.number)
    "minutes" => found.sort_by(it => it.minutes)
    "failed_searches" => found.sort_by(it => it.failed_searches)
    else => found.sort_by(it => it.closed_at)
  }

  if order.is_descending { found.reverse() }
  History { totals: totals(found), page: query.page_of(found) }
}

fn Closed.searchable(self) -> Text { "{@number} {@vehicle} {@place} {@outcome.name} {@by}" }

fn row(db: State, number: Int, saved: Request) -> Closed {
  :closed(closing) = saved.status else panic("only closed requests are listed")
  route = db.highway_of(saved).route
  Closed {
    number,
    closed_at: closing.at,
    vehicle: saved.breakdown.vehicle,
    place: match closing.briefing.findings {
      :chosen(side, _) => "{route.name} toward {route.toward(side)}"
      :worked_out(side, _) => "{route.name} toward {route.toward(side)}, worked out from the clues"
      :either(_, _) => "{route.name}, direction not known"
    },
    outcome: closing.outcome,
    by: account.name_of(db, closing.by_id),
    minutes: (closing.at - saved.opened_at).ms() / 60_000,
    failed_searches: saved.searches.size,
  }
}

fn totals(found: [Closed]) -> Totals {
  times = found.filter(it => it.outcome is not :canceled).map(it => it.minutes).sorted()
  Totals {
    helped: times.size,
    canceled: found.size - times.size,
    failed_searches: found.sum(it => it.failed_searches),
    typical_minutes: median(times),
  }
}

fn median(sorted: [Int]) -> Int? {
  if sorted.is_empty() { return none }
  (sorted[(sorted.size - 1) / 2] + sorted[sorted.size / 2]) / 2
}

expect median([]) is none
expect median([5, 10, 90]) == 10
expect median([5, 10, 20, 90]) == 15
