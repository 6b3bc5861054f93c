import ../share/clues { Distance, Relation }
import ./briefing
import ./fixtures { a1 }

fn passed(id: Str, within: Distance? = none) -> Fact {
  briefing.look_up(a1, :landmark(id, :passed, within))
}

fn ahead(id: Str, within: Distance? = none) -> Fact {
  briefing.look_up(a1, :landmark(id, :ahead, within))
}

fn joined_at(id: Str, within: Distance? = none) -> Fact {
  briefing.look_up(a1, :landmark(id, :joined, within))
}

fn in_order(since_id: Str, next_id: Str, has_passed: Bool) -> Fact {
  briefing.look_up(a1, :order(since_id, next_id, has_passed))
}

fn on_a1(direction: Direction, facts: [Fact]) -> Text {
  stretch = locate(a1.route.extent, direction, facts) else return "conflict"
  "{stretch.low} to {stretch.high}"
}

expect on_a1(:up, []) == "0.0 to 50.0"

expect on_a1(:up, [:remark("Cows")]) == "0.0 to 50.0"

test "the same clues mean opposite things in the two directions" {
  expect on_a1(:up, [passed("exit-2")]) == "18.0 to 50.0"
  expect on_a1(:down, [passed("exit-2")]) == "0.0 to 18.0"
  expect on_a1(:up, [passed("exit-2"), ahead("exit-3")]) == "18.0 to 30.0"
  expect on_a1(:down, [passed("exit-2"), ahead("exit-3")]) == "conflict"
}

test "a distance or a post limits both ends, but not beyond the highway" {
  expect on_a1(:up, [passed("bridge", 2)]) == "24.5 to 26.5"
  expect on_a1(:down, [passed("bridge", 2)]) == "22.5 to 24.5"
  expect on_a1(:up, [ahead("exit-1", 10)]) == "0.0 to 4.0"
  expect on_a1(:down, [ahead("exit-4", 10)]) == "48.0 to 50.0"
  expect on_a1(each(:up, :down), [:post(18.2)]) == "17.7 to 18.7"
  expect on_a1(:up, [:post(18.2), passed("exit-2")]) == "18.0 to 18.7"
  expect on_a1(:up, [:post(60)]) == "conflict"
}

test "a landmark can't be both passed and ahead, or on the other side" {
  expect on_a1(each(:up, :down), [passed("bridge"), ahead("bridge")]) == "conflict"
  expect on_a1(:up, [each(passed("south"), ahead("south"))]) == "conflict"
}

test "joining narrows as passing does, but only where the driver's side has an entrance" {
  expect on_a1(:up, [joined_at("exit-2")]) == "18.0 to 50.0"
  expect on_a1(:up, [joined_at("exit-2", 2)]) == "18.0 to 20.0"
  expect on_a1(:down, [joined_at("exit-3")]) == "0.0 to 30.0"
  expect on_a1(:up, [joined_at(each("exit-3", "bridge"))]) == "conflict"
  expect clashes(a1.route.extent, :up, [passed("exit-1"), joined_at("exit-3")]) == [:alone(1)]
}

test "passing one landmark after another is true only in the direction that has them in that order" {
  expect on_a1(:up, [in_order("exit-2", "bridge", true)]) == "24.5 to 50.0"
  expect on_a1(:down, [in_order("exit-2", "bridge", true)]) == "conflict"
  expect on_a1(:down, [in_order("bridge", "exit-2", true)]) == "0.0 to 18.0"
  expect on_a1(:up, [each(in_order("exit-1", "south", true), in_order("south", "bridge", true))])
    == "conflict"
}

test "not passing a landmark since another only limits a driver who would come to it" {
  expect on_a1(:up, [in_order("exit-2", "bridge", false)]) == "18.0 to 24.5"
  expect on_a1(:down, [in_order("exit-2", "bridge", false)]) == "0.0 to 18.0"
  expect on_a1(:down, [in_order("exit-2", "south", false)]) == "12.0 to 18.0"
  expect on_a1(:up, [in_order("exit-1", "south", false)]) == "4.0 to 50.0"
  expect on_a1(:up, [in_order("south", "bridge", false)]) == "conflict"
  expect on_a1(:up, [in_order("exit-2", "bridge", false), passed("bridge")]) == "conflict"
}

test "of two landmarks at one kilometer, neither comes after the other" {
  mill = road.Waypoint { listed: road.Landmark { name: "Mill", km: 7 } }
  ford = road.Waypoint { listed: road.Landmark { name: "Ford", km: 7 } }
  expect on_a1(each(:up, :down), [:order(mill, ford, true)]) == "conflict"
  expect on_a1(:up, [:order(mill, ford, false)]) == "7.0 to 50.0"
}

test "nobody has passed a landmark before the one where they joined" {
  facts = [joined_at("exit-2"), :remark("Cows"), passed("exit-1")]
  expect on_a1(:up, facts) == "conflict" and on_a1(:down, facts) == "0.0 to 4.0"
  expect clashes(a1.route.extent, :up, each(facts, facts.reversed())) == [:pair(0, 2)]
  expect on_a1(:up, [joined_at("exit-2"), passed("exit-2")]) == "18.0 to 50.0"
}

test "a clue about order has them passing its first landmark, unless they joined there" {
  since_exit_1 = in_order("exit-1", "bridge", each(true, false))
  expect clashes(a1.route.extent, :up, [joined_at("exit-2"), since_exit_1]) == [:pair(0, 1)]
  expect clashes(a1.route.extent, :up, [joined_at("exit-1"), joined_at("exit-2"), since_exit_1])
    == [:pair(0, 1)]

  too_early = [joined_at("exit-1"), joined_at("exit-4"), in_order("exit-1", "bridge", true)]
  expect clashes(a1.route.extent, :up, too_early) == [:pair(0, 1), :pair(1, 2)]
}

test "nobody joins at two landmarks, even at one kilometer, but one may be given twice" {
  direction = each(Direction.up, Direction.down)
  gate = road.Waypoint { listed: road.Landmark { name: "Gate", km: 18, entrance: :both } }
  facts = [
    joined_at("exit-2"),
    :remark("Cows"),
    each(joined_at("exit-1"), Fact.landmark(gate, :joined, none)),
  ]
  expect on_a1(direction, facts) == "conflict"
  expect clashes(a1.route.extent, direction, each(facts, facts.reversed())) == [:pair(0, 2)]
  expect on_a1(:up, [joined_at("exit-2"), joined_at("exit-2", 2)]) == "18.0 to 20.0"
}

test "a second place of joining is blamed alone on a side where it has no entrance" {
  facts = [joined_at("exit-2"), joined_at("exit-3")]
  expect clashes(a1.route.extent, :up, facts) == [:alone(1)]
  expect clashes(a1.route.extent, :down, facts) == [:pair(0, 1)]
}

test "only the clues that clash are blamed" {
  facts = [passed("exit-1"), passed("exit-3"), passed("south"), ahead("bridge"), ahead("exit-4")]
  expect clashes(a1.route.extent, :up, facts) == [:alone(2), :pair(1, 3)]
}

test "clues that only touch are blamed, and so is each pair that a clue is in" {
  facts = [:post(17.5), ahead("exit-1"), passed("exit-2"), :post(60), :remark("Cows")]
  expect clashes(a1.route.extent, :up, facts) == [:pair(0, 1), :pair(0, 2), :pair(1, 2), :alone(3)]
}

test "something is blamed exactly when there's a conflict" (
  direction: Direction,
  picks: List<(u8, Relation, u8)>,
) {
  facts = picks.map(((which, relation, tenths)) => {
    within = clues.Distance.of(Tenths.units(Int(tenths)))
    Fact.landmark(road.Waypoint { listed: a1.landmarks[Int(which) % 7] }, relation, within)
  })

  for count in 0..=min(facts.size, 6) {
    expect clashes(a1.route.extent, direction, facts[..count]).is_empty()
      == (on_a1(direction, facts[..count]) != "conflict")
  }
}
