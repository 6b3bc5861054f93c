// Tells a patrol, on whichever screen it is, when its request is canceled or taken off it.
import widgets/toasts

// The request that this tab is reporting on. A patrol needn't be told of what it did itself.
var reported_number: Int? = none

pub fn set_reporting(number: Int?) { @reported_number = number }

pub view HoldWatch(held_number: Int?) {
  var last_held: Int? = none

  task watch {
    restart on held_number

    if @last_held is some(number) and number != @reported_number {
      toasts.show(
        "You no longer hold request {number}. Its log says why.",
        kind: :warning,
        duration: 0s,
      )
    }

    @last_held = held_number
    @reported_number = none
  }
}
