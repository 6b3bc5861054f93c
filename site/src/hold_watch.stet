// Tells a patrol, on whichever screen it is, when its request is canceled or taken off it.
import router
import widgets/toasts

// The request that this tab is reporting on. A patrol needn't be told of what it did itself.
var reported_number: Int? = none

pub fn set_reporting(number: Int?) { @reported_number = number }

pub view HoldWatch(held_number: Int?) {
  var last_held: Int? = none

  task watch {
    restart on held_number

    lost = if @last_held != @reported_number { @last_held } else { none }
    @last_held = held_number
    @reported_number = none

    // The warning goes when this task restarts, so it isn't left over once they hold a request.
    number = lost else return
    warning = "You no longer hold request {number}. Its log says why."
    if await toasts.show_with_button(warning, "Open it", kind: :warning, duration: 0s) {
      router.push("/requests/{number}")
    }
  }
}
