import ./fixtures { a1 }

fn unsure(said: List<SavedClue>) -> Findings { brief(a1, none, said).findings }

test "with no direction chosen, both sides may fit, or one, or neither" {
  expect unsure([:landmark("bridge", :passed, none)]) == :either(
    :located(road.Stretch { low: 24.5, high: 50 }, a1.landmark("exit-2")),
    :located(road.Stretch { low: 0, high: 24.5 }, a1.landmark("exit-3")),
  )

  (north, south) =
    (SavedClue.landmark("north", :passed, none), SavedClue.landmark("south", :passed, none))
  expect unsure([north]) is :worked_out(:up, :located(_, _))
  expect unsure([south]) is :worked_out(:down, :located(_, _))
  expect unsure([north, south]) == :either(:conflict([:alone(1)]), :conflict([:alone(0)]))
}
