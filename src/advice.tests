import ./fixtures { a1 }

fn entrance(direction: Direction, low: road.Km, high: road.Km) -> Text {
  last_entrance(a1.landmarks, direction, Stretch { low, high })?.id else "none"
}

fn question(
  direction: Direction,
  low: road.Km,
  high: road.Km,
  unsure_ids: List<Text> = [],
) -> Text {
  next_question(a1.landmarks, direction, Stretch { low, high }, unsure_ids)?.id else "none"
}

test "the entrance is the last one before the stretch, in the direction of travel" {
  expect entrance(:up, 24.5, 30) == "exit-2"
  expect entrance(:down, 18, 24.5) == "exit-3"
}

test "an entrance at the very start of the stretch counts, and one inside it doesn't" {
  expect entrance(:up, 18, 30) == "exit-2"
  expect entrance(:up, 17.9, 30) == "exit-1"
  expect entrance(:down, 18, 30.1) == "exit-4"
}

test "an exit that can't be joined on the driver's side is passed over" {
  expect entrance(:up, 36, 48) == "exit-2"
}

test "no entrance is named if they're all too late" {
  expect entrance(:up, 0, 18) == "none"
  expect entrance(:down, 30, 50) == "none"
}

test "the question is about the landmark nearest the middle that the caller could have seen" {
  expect question(:up, 0, 50) == "bridge"
  expect question(:up, 0, 50, ["bridge"]) == "exit-3"
  expect question(:up, 30, 48) == "north"
  expect question(:down, 30, 48) == "none"
}

test "either answer to a question shortens the stretch, and causes no conflict" (
  direction: Direction,
  answers: List<Bool>,
) {
  var facts = List<Fact>(), stretch = a1.route.extent
  for is_yes in answers {
    landmark = next_question(a1.landmarks, direction, stretch, []) else return
    facts.push(:landmark(landmark, if is_yes { :passed } else { :ahead }, none))
    narrower = locate(a1.route.extent, direction, facts) else panic("that's a conflict")
    expect narrower.length() < stretch.length()
    stretch = narrower
  }
}
