// These tests break each rule in `State.rules` on purpose. The mutations never do, so nothing else
// would notice if a rule were weakened or removed.
import ../share/clues
import ../share/road
import ./fixtures { a1, maya }
import ./request { FailedSearch }

const waiting = Request {
  opened_at: Moment.epoch(),
  breakdown: maya.breakdown,
  highway_id: "a1",
  direction: :up,
  clues: [:landmark("bridge", :passed, none)],
}

fn held_by(patrol_id: Str) -> Request {
  Request { ..waiting, status: :held(request.Hold { patrol_id, since: Moment.epoch() }) }
}

fn closing(outcome: Outcome, by_id: Str) -> Closing {
  Closing { outcome, at: Moment.epoch(), by_id, briefing: briefing.brief(a1, :up, waiting.clues) }
}

fn closed_as(outcome: Outcome, by_id: Str = "pat") -> Request {
  Request { ..waiting, status: :closed(closing(outcome, by_id)) }
}

const opening = LogEntry { at: Moment.epoch(), author_id: "cara", text: "opened the request" }

// Exit 1's time is just up on both sides, and Exit 2 has a moment to go.
fn under_repair() -> Highway {
  var highway = a1
  for side in Direction.all {
    highway.closures.close("exit-1", side, Moment.epoch())
    highway.closures.close("exit-2", side, Moment.epoch() + 1ms)
  }

  highway
}

// Returns whether the rules let `user_id` make this edit, when request 1 is waiting, Pat holds
// request 2, and request 3 is closed. The requests in `logged` each get a line in their log.
fn is_allowed(
  user_id: Str,
  role: Role,
  second: Request = held_by("pat"),
  logged: List<Int> = [1, 2, 3, 4],
  make_edit: fn(edit State),
) -> Bool {
  var before = State {}
  before.highways.insert("a1", a1)
  before.highways.insert("unused", Highway { route: a1.route })
  before.highways.insert("works", under_repair())
  before.requests.insert(1, waiting)
  before.requests.insert(2, second)
  before.requests.insert(3, closed_as(:fixed))
  before.callers.insert(2, Private(desk, maya.caller))
  before.log.insert((1, "a"), opening)
  var after = copy before, tx = saved_state.fake_tx(user_id, Moment.epoch(), role.rank())
  make_edit(edit after)
  for number in logged { after.record(edit tx, number, "made a change") }
  saved_state.run_rules(before, after, edit tx)
  tx.broken_rule is none
}

test "only a supervisor can set someone else's name" {
  expect is_allowed("ann", :newcomer, db => db.names.put("ann", "Ann"))
  expect not is_allowed("bo", :call_taker, db => db.names.put("ann", "Ann"))
  expect is_allowed("bo", :supervisor, db => db.names.put("ann", "Ann"))
}

test "only a supervisor can change a highway" {
  role = each(Role.newcomer, Role.patrol, Role.call_taker, Role.supervisor)
  expect is_allowed("ann", role, db => db.highways.put("a2", a1)) == (role is :supervisor)
  expect is_allowed("ann", role, db => db.highways.remove("unused")) == (role is :supervisor)
}

test "only a supervisor can close an entrance, change its time or reopen it early" {
  role = each(Role.newcomer, Role.patrol, Role.call_taker, Role.supervisor)
  side = each(Direction.up, Direction.down)
  var changed = under_repair()
  changed.closures.reopen("exit-1", side)
  expect is_allowed("ann", role, db => db.highways.put("works", changed))

  match each("close", "shorten", "reopen", "unlist", "rename") {
    "close" => changed.closures.close("exit-4", side, Moment.epoch() + 1h)
    "shorten" => changed.closures.close("exit-2", side, Moment.epoch())
    "reopen" => changed.closures.reopen("exit-2", side)
    "unlist" => changed = Highway {
      ..changed,
      landmarks: a1.landmarks.filter(it => it.id != "south"),
    }
    else => changed = Highway { ..changed, route: road.Route { ..a1.route, name: "A2" } }
  }

  expect is_allowed("ann", role, db => db.highways.put("works", changed)) == (role is :supervisor)
}

test "a town stays while a request is heading toward it" {
  (id, low_end, high_end) = (each("a1", "unused"), each("Ash", "Oak"), each("Elm", "Yew"))
  renamed = Highway { ..a1, route: road.Route { ..a1.route, low_end, high_end } }
  expect is_allowed("ann", :supervisor, db => db.highways.put(id, renamed))
    == (id == "unused" or high_end == "Elm")

  turned = Request { ..waiting, direction: each(some(road.Direction.down), none) }
  expect is_allowed("ann", :supervisor, second: turned, db => db.highways.put(id, renamed))
    == (id == "unused" or (low_end, high_end) == ("Ash", "Elm"))
}

test "only the desk records what a caller says" {
  role = each(Role.newcomer, Role.patrol, Role.call_taker, Role.supervisor)
  is_desk = role is :call_taker | :supervisor
  changed = each(
    Request { ..waiting, clues: [] },
    Request { ..waiting, not_yets: waiting.clues },
    Request { ..waiting, direction: :down },
    Request { ..waiting, direction: none },
    Request { ..waiting, is_unsure_where_joined: true },
  )
  expect is_allowed("ann", role, db => db.requests.put(each(1, 4), changed)) == is_desk
  expect is_allowed("ann", role, db => db.callers.put(1, Private(desk, maya.caller))) == is_desk
}

test "no request is deleted, and its log is only added to" {
  expect is_allowed("cara", :call_taker, db => db.log.put((1, "b"), opening))
  expect not is_allowed("ann", :supervisor, db => db.log.remove((1, "a")))
  expect not is_allowed("ann", :supervisor, db => db.log.put((1, "a"), LogEntry {
    ..opening,
    text: "",
  }))

  expect not is_allowed("ann", :supervisor, db => db.requests.remove(1))
  expect not is_allowed("ann", :supervisor, db => db.callers.remove(2))
}

test "a request's log says who made each change, and when" {
  logged: List<Int> = each([1], [2], [])
  turned = Request { ..waiting, direction: :down }
  caller = Private(desk, maya.caller)
  expect is_allowed("ann", :supervisor, logged: logged, db => db.requests.put(1, turned))
    == logged.has(1)
  expect is_allowed("ann", :supervisor, logged: logged, db => db.callers.put(1, caller))
    == logged.has(1)

  expect not is_allowed("ann", :supervisor, db => db.log.put((1, "b"), opening))
  misdated = LogEntry { ..opening, at: Moment.epoch() + 1m }
  expect not is_allowed("cara", :call_taker, db => db.log.put((1, "b"), misdated))
}

test "a request keeps its opening time and its highway" {
  misdated = Request { ..waiting, opened_at: Moment.epoch() + 1m }
  expect not is_allowed("ann", :supervisor, db => db.requests.put(each(1, 4), misdated))
  moved = Request { ..waiting, highway_id: "unused", clues: [] }
  expect not is_allowed("ann", :supervisor, db => db.requests.put(1, moved))
  expect is_allowed("ann", :supervisor, db => db.requests.put(4, moved))
}

test "a request's highway is listed" {
  expect not is_allowed("ann", :supervisor, db => db.highways.remove("a1"))
  lost = Request { ..waiting, highway_id: "a9", clues: [] }
  expect not is_allowed("ann", :supervisor, db => db.requests.put(4, lost))
}

test "a clue's landmark is listed" {
  bare = Highway { ..a1, landmarks: [] }
  expect not is_allowed("ann", :supervisor, second: waiting, db => db.highways.put("a1", bare))
  unknown = Request { ..waiting, clues: [:landmark("tower", :ahead, none)] }
  expect not is_allowed("ann", :supervisor, db => db.requests.put(1, unknown))
}

test "no two of a highway's landmarks share an id" {
  id = each("tower", "bridge")
  longer = Highway {
    route: a1.route,
    landmarks: a1.landmarks + [road.Landmark { id, name: "Tower", km: 40 }],
  }

  expect is_allowed("ann", :supervisor, db => db.highways.put("a1", longer)) == (id == "tower")
}

test "only a side that has an entrance is closed" {
  (id, side) = (each("exit-3", "bridge", "tower"), each(Direction.up, Direction.down))
  var closed = a1
  closed.closures.close(id, side, Moment.epoch() + 1h)
  expect is_allowed("ann", :supervisor, db => db.highways.put("a2", closed))
    == (id == "exit-3" and side is :down)
}

test "a patrol takes only a free request, and for itself" {
  expect is_allowed("quin", :patrol, db => db.requests.put(1, held_by("quin")))
  expect not is_allowed("quin", :patrol, db => db.requests.put(2, held_by("quin")))
  expect not is_allowed("quin", :patrol, db => db.requests.put(1, held_by("rae")))
  expect not is_allowed("ann", :supervisor, db => db.requests.put(1, held_by("ann")))
}

test "a patrol holds one request at a time" {
  expect not is_allowed("pat", :patrol, db => db.requests.put(1, held_by("pat")))
  expect is_allowed("pat", :patrol, second: waiting, db => db.requests.put(1, held_by("pat")))
}

// The request after `by_id` has closed it, or has freed it if there's no outcome.
fn ended(outcome: Outcome?, by_id: Str) -> Request {
  if outcome is some(how) { closed_as(how, by_id: by_id) } else { waiting }
}

test "only the right person closes or frees a request" {
  how: Outcome? = each(none, some(Outcome.fixed), some(Outcome.towed))
  expect is_allowed("pat", :patrol, db => db.requests.put(2, ended(how, "pat")))
  expect not is_allowed("quin", :patrol, db => db.requests.put(2, ended(how, "quin")))
  expect not is_allowed("cara", :call_taker, db => db.requests.put(2, ended(how, "cara")))
  expect is_allowed("ann", :supervisor, db => db.requests.put(2, ended(how, "ann")))
    == (how is none)
  expect not is_allowed("pat", :patrol, db => db.requests.put(1, closed_as(:fixed)))
  expect not is_allowed("pat", :patrol, db => db.requests.put(2, closed_as(:canceled)))
  expect is_allowed("cara", :call_taker, db => db.requests.put(2, ended(:canceled, "cara")))
}

test "a closing is saved as it happened" {
  right = closing(:canceled, "cara")
  closed = Request { ..waiting, status: :closed(right) }
  expect is_allowed("cara", :call_taker, db => db.requests.put(1, closed))
  expect not is_allowed("cara", :call_taker, db => db.requests.put(4, closed))
  for wrong in [
    Request { ..closed, status: :closed(Closing { ..right, by_id: "ann" }) },
    Request { ..closed, status: :closed(Closing { ..right, at: Moment.epoch() + 1m }) },
    Request {
      ..closed,
      status: :closed(Closing { ..right, briefing: briefing.brief(a1, :up, []) }),
    },
    Request { ..closed, clues: [] },
    Request { ..closed, direction: :down },
  ] {
    expect not is_allowed("cara", :call_taker, db => db.requests.put(1, wrong))
  }
}

test "a closed request never changes" {
  expect not is_allowed("ann", :supervisor, db => db.callers.put(3, Private(desk, maya.caller)))
  expect not is_allowed(
    "ann",
    :supervisor,
    db => db.requests.put(3, each(waiting, closed_as(:canceled, by_id: "ann"))),
  )
}

fn having_read(saved_clues: [clues.SavedClue]) -> Request {
  last_read = briefing.brief(a1, :up, saved_clues)
  Request {
    ..waiting,
    status: :held(request.Hold { patrol_id: "pat", since: Moment.epoch(), read: last_read }),
  }
}

test "only the patrol marks a briefing as read, and only the latest one" {
  expect is_allowed("pat", :patrol, db => db.requests.put(2, having_read(waiting.clues)))
  expect not is_allowed("pat", :patrol, db => db.requests.put(2, having_read([])))
  expect not is_allowed("cara", :call_taker, db => db.requests.put(2, having_read(waiting.clues)))
}

test "a change is news until the patrol has read it" {
  up_to_date = having_read(waiting.clues)
  told = up_to_date.with_news(request.News {})
  turned = Request { ..up_to_date, direction: :down }
  expect is_allowed("ann", :supervisor, second: up_to_date, db => db.revise(2, up_to_date, turned))
  expect not is_allowed("ann", :supervisor, second: up_to_date, db => db.requests.put(2, turned))
  expect not is_allowed("ann", :supervisor, second: turned, db => db.requests.put(2, up_to_date))

  // Nobody else reads it for the patrol, and nothing else is news.
  done = Request {
    ..told,
    status: :held(request.Hold {
      patrol_id: "pat",
      since: Moment.epoch(),
      read: told.read_by_patrol(),
      changes: 1,
    }),
  }

  expect is_allowed("pat", :patrol, second: told, db => db.requests.put(2, done))
  expect not is_allowed("ann", :supervisor, second: told, db => db.requests.put(2, done))
  expect not is_allowed("pat", :patrol, second: told, db => db.requests.put(2, up_to_date))
  expect not is_allowed("ann", :supervisor, second: up_to_date, db => db.requests.put(2, told))

  longer = Highway {
    ..a1,
    route: road.Route { ..a1.route, extent: road.Stretch { low: 0, high: 60 } },
  }

  expect not is_allowed("ann", :supervisor, second: up_to_date, db => db.highways.put("a1", longer))
  expect is_allowed("ann", :supervisor, second: up_to_date, db => {
    db.highways.put("a1", longer)
    db.requests.put(2, told)
  })
}

test "a changed vehicle or plate is news, and a changed phone isn't" {
  up_to_date = having_read(waiting.clues)
  (vehicle, plate) = (each("Blue hatchback", "Red van"), each("KX 4471", "XY 987"))
  corrected = Request { ..up_to_date, breakdown: request.Breakdown { ..maya.breakdown, vehicle } }
  is_told = each(true, false)
  is_kept = is_allowed("cara", :call_taker, second: up_to_date, db => {
    db.requests.put(2, if is_told { corrected.with_news(request.News {}) } else { corrected })
    db.callers.put(2, Private(desk, Caller { ..maya.caller, phone: "555 0199", plate }))
  })

  expect is_kept == (is_told == (vehicle == "Red van" or plate == "XY 987"))
}

// Pat's search of the second request, on the clues that it has now.
const search = FailedSearch {
  patrol_id: "pat",
  at: Moment.epoch(),
  briefing: briefing.brief(a1, :up, waiting.clues),
}

test "no failed search is reported on old clues" {
  reported = Request { ..waiting, searches: [search] }
  up_to_date = having_read(waiting.clues)
  expect is_allowed("pat", :patrol, second: up_to_date, db => db.requests.put(2, reported))
  behind = each(held_by("pat"), having_read([]), up_to_date.with_news(request.News {}))
  expect not is_allowed("pat", :patrol, second: behind, db => db.requests.put(2, reported))

  by_ann = Request { ..waiting, searches: [FailedSearch { ..search, patrol_id: "ann" }] }
  for theirs in [reported, by_ann] {
    expect not is_allowed("ann", :supervisor, second: up_to_date, db => db.requests.put(2, theirs))
  }

  expect not is_allowed("ann", :supervisor, db => db.requests.put(4, by_ann))
}

test "a failed search is saved as it happened, and stays" {
  first = FailedSearch { ..search, patrol_id: "quin", briefing: briefing.brief(a1, :up, []) }
  held = Request { ..having_read(waiting.clues), searches: [first] }
  reported = Request { ..waiting, searches: [first, search] }
  expect is_allowed("pat", :patrol, second: held, db => db.requests.put(2, reported))

  wrong_lists: List<List<FailedSearch>> = [
    [],
    [search],
    [search, first],
    [search, search],
    [first, search, search],
    [first, FailedSearch { ..search, patrol_id: "quin" }],
    [first, FailedSearch { ..search, at: Moment.epoch() + 1m }],
    [first, FailedSearch { ..search, briefing: first.briefing }],
  ]
  for searches in wrong_lists {
    wrong = Request { ..waiting, searches }
    expect not is_allowed("pat", :patrol, second: held, db => db.requests.put(2, wrong))
  }

  still_held = Request { ..reported, status: held.status }
  expect not is_allowed("pat", :patrol, second: held, db => db.requests.put(2, still_held))
}

test "a failed search names a side if there were two, and none that had no stretch" {
  direction = each(some(road.Direction.up), none)
  stood = briefing.brief(a1, direction, waiting.clues)
  hold = request.Hold { patrol_id: "pat", since: Moment.epoch(), read: stood }
  held = Request { ..waiting, direction, status: :held(hold) }
  sides = each<road.Sides?>(none, some(:up), some(:down), some(:both))
  reported = Request {
    ..waiting,
    direction,
    searches: [FailedSearch { ..search, briefing: stood, sides }],
  }

  expect is_allowed("pat", :patrol, second: held, db => db.requests.put(2, reported))
    == if direction is none { sides is not none } else { sides is none | some(:up) }
}
