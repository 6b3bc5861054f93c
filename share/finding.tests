test "a briefing that was stored before has its direction as the desk's choice" {
  direction = each(Direction.up, Direction.down)
  found = Finding.located(Stretch { low: 2.5, high: 3.5 }, none)
  var stored = List<u8>()
  bytes.write_row(BriefingV1 { direction, facts: [:post(3)], finding: found }, edit stored)
  expect bytes.read_row<Briefing>(stored)
    == Briefing { facts: [:post(3)], findings: :chosen(direction, found) }
}

test "a briefing that was stored before pairs keeps the landmarks that its clues named" {
  (mill, ford) = (Landmark { name: "Mill", km: 2, sides: :up }, Landmark { name: "Ford", km: 3 })
  findings = Findings.worked_out(:up, :located(Stretch { low: 2, high: 3 }, none))
  var stored = List<u8>()
  bytes.write_row(BriefingV2 { facts: [:order(mill, ford, false)], findings }, edit stored)
  fact = Fact.order(Waypoint { listed: mill }, Waypoint { listed: ford }, false)
  expect bytes.read_row<Briefing>(stored) == Briefing { facts: [fact], findings }
}
