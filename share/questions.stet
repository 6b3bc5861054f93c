// What the desk is told to ask the caller.
import ./road { Waypoint }

// A driver who joined after a waypoint also says that they haven't passed it. So the desk asks
// where they joined, and is warned for as long as that's still possible. So does one who is heading
// away from it, so the last two are asked in place of `whether_passed` if the direction isn't sure.
pub type Question =
  | where_joined(entrances: List<Waypoint>)
  | whether_passed(landmark: Waypoint, may_have_joined_after: Bool)
  | what_passed
  | whether_passed_since(since: Waypoint, next: Waypoint)

// What the caller hears of a question that takes a yes or a no: "Have you passed it?", or "Since
// then, have you passed it?" An answer is sent with this, so that the server can tell whether
// that's still the question. It leaves out the warning, which doesn't change what they're asked.
pub data Asked { landmark: Waypoint, since: Waypoint? = none }

// Returns none if the question doesn't take a yes or a no.
pub fn Question.asked(self) -> Asked? {
  match self {
    :whether_passed(next, _) => Asked { landmark: next }
    :whether_passed_since(since, next) => Asked { landmark: next, since }
    :where_joined(_) | :what_passed => none
  }
}
