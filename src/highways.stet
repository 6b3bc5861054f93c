// The highways that the desk covers, which supervisors list.
import calls
import unicode
import server/backend { Tx, User }
import ../share/road { Highway, Route }
import ./access
import ./state { State }

pub data ListedHighway { key id: Text, route: Route }

export query list(user: User, db: State) -> List<ListedHighway> {
  access.highways(db, user.role).map(((id, highway)) => ListedHighway { id, route: highway.route })
}

// Returns the new highway's id.
export mutation add(edit db: State, edit tx: Tx, route: Route) -> Text {
  access.permit(tx.role, :supervise)
  id = tx.new_id()
  check_names(db, id, route)
  db.highways.insert(id, Highway { route })
  id
}

// Call takers choose a highway and a direction by name, so no two may look alike.
fn check_names(db: State, id: Str, route: Route) {
  if unicode.name_key(route.low_end) == unicode.name_key(route.high_end) {
    fail calls.invalid("The two directions need different names.")
  }

  name = unicode.name_key(route.name)
  for row in db.highways.all() {
    if row.key() != id and unicode.name_key(row.value().route.name) == name {
      fail calls.invalid("{row.value().route.name} is already listed.")
    }
  }
}
