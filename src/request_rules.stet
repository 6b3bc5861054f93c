// Who may change a request, and how. `State.rules` applies these to every change. Each takes the
// request as it was, which is none if it's new, and as it is now.
import ./request { Request }
import ./roles { Role }

// Whoever is making the change.
pub data Actor { id: Text, rank: Int }

fn Actor.has_role(self, role: Role) -> Bool { @rank == role.rank() }

fn Actor.holds(self, saved: Request?) -> Bool {
  saved?.status is some(:held(hold)) and hold.patrol_id == @id
}

// If it's held now, either the same patrol held it before, or it was free and they took it.
pub fn Actor.may_take(self, was: Request?, now: Request?) -> Bool {
  match (was?.status, now?.status) {
    (some(:held(earlier)), some(:held(hold))) => hold.patrol_id == earlier.patrol_id
    (_, some(:held(_))) => @has_role(:patrol) and @holds(now)
    _ => true
  }
}

// The desk cancels, and only the patrol that holds a request records any other outcome. Only that
// patrol or a supervisor puts it back in the queue.
pub fn Actor.may_end(self, was: Request?, now: Request?) -> Bool {
  match (was?.status, now?.status) {
    (_, some(:closed(closing))) if closing.outcome is :canceled =>
      @has_role(:call_taker) or @has_role(:supervisor)
    (_, some(:closed(_))) => @holds(was)
    (some(:held(_)), some(:waiting)) => @holds(was) or @has_role(:supervisor)
    _ => true
  }
}
