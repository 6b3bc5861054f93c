// What a patrol has yet to read.
import ../../share/clues { Fact, wording }
import ../../share/finding { Briefing }
import ../../share/road { Direction, Route, Stretch }
import ../../src/requests { Changes, Correction }

const changed_back = "Something was changed and changed back."
const no_stretch = "The clues conflict, so there's no stretch to search."

// A sentence for each way in which `latest` differs from what was read. If nothing has been read,
// that's every clue.
pub fn news(route: Route, read: Briefing?, latest: Briefing, changes: Changes) -> List<Text> {
  // A patrol is never asked to confirm an empty list, or a clue that isn't on the list.
  claim not result.is_empty()
  claim every fact in latest.facts {
    if read is some(earlier) {
      earlier.facts.has(fact)
        or result.has("New: {wording(fact)}")
        or result.has(correction(fact, latest))
    } else {
      result.has(wording(fact))
    }
  }

  claim if read is some(earlier) {
    every fact in earlier.facts {
      latest.has_clue(fact) or result.has("Withdrawn: {wording(fact)}")
    }
  }

  // Nor is it left to notice for itself that it has to go somewhere else, or back again.
  claim says_where(result, route, latest)
    or (read is some(earlier) and not changes.has_moved and earlier.findings == latest.findings)
  claim if read is some(earlier) and earlier.direction() != latest.direction() {
    result.has(turn(route, earlier.direction(), latest.direction()))
  }

  // It's told what the vehicle and the plate are now, and where to go if nothing differs any
  // longer.
  claim if changes.vehicle is some(it) { result.has(detail_line("vehicle", it)) }
  claim if changes.plate is some(it) { result.has(detail_line("plate", it)) }
  claim if read == latest
      and changes.vehicle?.is_undone != false
      and changes.plate?.is_undone != false {
    result.has(changed_back) and says_where(result, route, latest)
  }

  var lines = List<Text>()
  if changes.vehicle is some(it) { lines.push(detail_line("vehicle", it)) }
  if changes.plate is some(it) { lines.push(detail_line("plate", it)) }
  earlier = read else return lines + latest.facts.map(wording) + whereabouts(route, latest)
  if earlier.direction() != latest.direction() {
    lines.push(turn(route, earlier.direction(), latest.direction()))
  }

  spec detail_lines = lines.size
  for fact in latest.facts {
    invariant if earlier == latest { lines.size == detail_lines }

    if earlier.facts.has(fact) { continue }
    lines.push(
      if earlier.has_clue(fact) { correction(fact, latest) } else { "New: {wording(fact)}" }
    )
  }

  prove every fact in latest.facts { latest.has_clue(fact) }
  for done, fact in earlier.facts {
    invariant if earlier == latest { lines.size == detail_lines }
    invariant every it in earlier.facts[..done] {
      latest.has_clue(it) or lines.has("Withdrawn: {wording(it)}")
    }

    if not latest.has_clue(fact) { lines.push("Withdrawn: {wording(fact)}") }
  }

  if earlier.findings != latest.findings {
    lines.append(whereabouts(route, latest))
  } else if changes.has_moved or lines.is_empty() or is_any_undone(changes) {
    lines.push(changed_back)
    lines.append(whereabouts(route, latest))
  }

  lines
}

// Whether there's a line for each stretch, or else one for the conflict.
spec fn says_where(lines: [Text], route: Route, briefing: Briefing) -> Bool {
  (if briefing.is_conflict() { lines.has(no_stretch) }) and every side: Direction {
    if briefing.stretch(side) is some(stretch) {
      lines.has(search_line(route, briefing, side, stretch))
    }
  }
}

fn turn(route: Route, was: Direction?, now: Direction?) -> Text {
  side = now else return "The desk is no longer sure which way the driver was heading."
  if was is none {
    return "The desk now says that the driver was heading toward {route.toward(side)}."
  }

  "The driver is on the other side, heading toward {route.toward(side)}."
}

fn is_any_undone(changes: Changes) -> Bool {
  changes.vehicle?.is_undone == true or changes.plate?.is_undone == true
}

fn detail_line(field: Str, change: Correction) -> Text {
  now = if change.now.is_blank() { "unknown" } else { change.now[..] }
  if change.is_undone {
    "The {field} is {now} again."
  } else {
    "The {field} has been corrected. It's now {now}."
  }
}

// Only a landmark can change under a clue that stands.
fn correction(fact: Fact, latest: Briefing) -> Text {
  "Corrected: {wording(fact)} ({clues.places(fact, latest.sides())})"
}

fn whereabouts(route: Route, briefing: Briefing) -> List<Text> {
  claim says_where(result, route, briefing) and not result.is_empty()

  var lines = List<Text>()
  if briefing.stretch(:up) is some(it) { lines.push(search_line(route, briefing, :up, it)) }
  if briefing.stretch(:down) is some(it) { lines.push(search_line(route, briefing, :down, it)) }
  if lines.is_empty() { [no_stretch] } else { lines }
}

fn search_line(route: Route, briefing: Briefing, side: Direction, stretch: Stretch) -> Text {
  way_in = if briefing.entrance(side) is some(landmark) {
    "entering at {landmark.name} (km {landmark.km})"
  } else {
    "which has no open entrance before it"
  }

  (town, place) = (route.toward(side), "{stretch.span(side)}, {way_in}")
  match briefing.findings {
    :chosen(_, _) => "Search {place}."
    :worked_out(_, _) => "Worked out from the clues: toward {town}. Search {place}."
    :either(_, _) => "If toward {town}: search {place}."
  }
}
