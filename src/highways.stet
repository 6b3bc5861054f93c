// The highways that the desk covers, which supervisors list.
import calls { Edit, Seen }
import unicode
import server/backend { Tx, User }
import ../share/road { Closures, Highway, Landmark, Route }
import ./access { has_role }
import ./request { Request }
import ./state { State }

// The landmarks are in the order of their kilometers.
pub data ListedHighway { key id: Text, route: Route, landmarks: List<Landmark>, closures: Closures }

pub fn listed(id: Str, highway: Highway) -> ListedHighway {
  ListedHighway {
    id,
    route: highway.route,
    landmarks: highway.landmarks.sorted_by(it => it.km),
    closures: highway.closures,
  }
}

export query list(user: User, db: State) -> List<ListedHighway> {
  claim succeeds == has_role(user.role)

  access.highways(db, user.role).map(((id, highway)) => listed(id, highway))
}

export query one(user: User, db: State, id: Text) -> ListedHighway {
  claim succeeds == (has_role(user.role) and db.highways.row(id) is not none)
  claim if succeeds { db.highways.row(id)?.closures == result.closures }

  listed(id, access.highway(db, user.role, id, :look))
}

// Returns the new highway's id.
export mutation add(edit db: State, edit tx: Tx, route: Route) -> Text {
  access.permit(tx.role, :supervise)
  id = tx.new_id()
  check_names(db, id, route)
  db.highways.insert(id, Highway { route })
  id
}

export mutation change(edit db: State, edit tx: Tx, id: Text, change: Edit<Route>) -> Route {
  claim if succeeds { db.keeps_closures(old db, id, but: none) }

  saved = access.highway(db, tx.role, id, :supervise)
  route = change.over(saved.route)
  check_names(db, id, route)
  if saved.landmarks.first_where(it => not route.extent.reaches(it.km)) is some(outside) {
    fail calls.invalid("That would leave out {outside.name}, at km {outside.km}.")
  }

  for (number, open) in access.open_requests(db, tx.role) {
    if open.highway_id != id { continue }
    if open.direction is not some(:down) and route.high_end != saved.route.high_end {
      fail town_in_use(number, open, saved.route.high_end)
    }

    if open.direction is not some(:up) and route.low_end != saved.route.low_end {
      fail town_in_use(number, open, saved.route.low_end)
    }
  }

  db.relist(edit tx, id, Highway { ..saved, route })
  route
}

fn town_in_use(number: Int, open: Request, town: Str) -> calls.CallError {
  verb = if open.direction is none { "may be" } else { "is" }
  calls.invalid("Request {number} {verb} heading toward {town}. Change that town once it's closed.")
}

export mutation remove(edit db: State, edit tx: Tx, seen: Seen<ListedHighway>) {
  id = seen.value.id
  seen.check_unchanged(listed(id, access.highway(db, tx.role, id, :supervise)))
  if db.requests.count_by(it => it.highway, id) > 0 {
    fail calls.invalid("This highway has had requests, so it has to stay listed.")
  }

  db.highways.remove(id)
}

// Call takers choose a highway and a direction by name, so no two may look alike.
pub fn check_names(db: State, id: Str, route: Route) {
  if unicode.name_key(route.low_end) == unicode.name_key(route.high_end) {
    fail calls.invalid("The two directions need different names.")
  }

  name = unicode.name_key(route.name)
  for row in db.highways.all() {
    if row.key() != id and unicode.name_key(row.value().route.name) == name {
      fail calls.invalid("{row.value().route.name} is already listed.")
    }
  }
}
