test "a briefing that was stored before has its direction as the desk's choice" {
  (direction, facts) = (each(Direction.up, Direction.down), [Fact.post(3)])
  found = Finding.located(Stretch { low: 2.5, high: 3.5 }, none)
  var stored = List<u8>()
  bytes.write_row(BriefingV1 { direction, facts, finding: found }, edit stored)
  expect bytes.read_row<Briefing>(stored) == Briefing { facts, findings: :chosen(direction, found) }
}
