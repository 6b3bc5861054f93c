// What a patrol has yet to read.
import ../../share/clues { Fact, saved, wording }
import ../../share/finding { Briefing }
import ../../share/road { Route }
import ../../src/requests { Changes }

const changed_back = "Something was changed and changed back."

// A sentence for each way in which `latest` differs from what was read. If nothing has been read,
// that's every clue.
pub fn news(route: Route, read: Briefing?, latest: Briefing, changes: Changes) -> List<Text> {
  // A patrol is never asked to confirm an empty list, or a clue that isn't on the list.
  claim not result.is_empty()
  claim every fact in latest.facts {
    if read is some(earlier) {
      earlier.facts.has(fact) or result.has("New: {wording(fact)}") or result.has(correction(fact))
    } else {
      result.has(wording(fact))
    }
  }

  claim if read is some(earlier) {
    every fact in earlier.facts {
      (any other in latest.facts { saved(other) == saved(fact) })
        or result.has("Withdrawn: {wording(fact)}")
    }
  }

  // Nor is it left to notice for itself that it has to go somewhere else, or back again.
  claim result.has(whereabouts(latest))
    or (read is some(earlier)
      and not changes.has_moved
      and earlier.direction == latest.direction
      and earlier.finding.stretch() == latest.finding.stretch()
      and earlier.finding.entrance() == latest.finding.entrance())
  claim if read is some(earlier) and earlier.direction != latest.direction {
    result.has("The driver is on the other side, heading toward {route.toward(latest.direction)}.")
  }

  claim if read == latest { result.has(changed_back) and result.has(whereabouts(latest)) }

  earlier = read else return latest.facts.map(wording) + [whereabouts(latest)]
  var lines = List<Text>()
  if earlier.direction != latest.direction {
    lines.push("The driver is on the other side, heading toward {route.toward(latest.direction)}.")
  }

  for fact in latest.facts {
    if earlier.facts.has(fact) { continue }
    lines.push(if earlier.has_clue(fact) { correction(fact) } else { "New: {wording(fact)}" })
  }

  for fact in earlier.facts {
    if not latest.has_clue(fact) { lines.push("Withdrawn: {wording(fact)}") }
  }

  if earlier.direction != latest.direction or earlier.finding != latest.finding {
    lines.push(whereabouts(latest))
  } else if changes.has_moved or lines.is_empty() {
    lines.push(changed_back)
    lines.push(whereabouts(latest))
  }

  lines
}

// Only a landmark can change under a clue that stands.
fn correction(fact: Fact) -> Text {
  place = if fact is :landmark(landmark, _, _) { " (km {landmark.km})" } else { "" }
  "Corrected: {wording(fact)}{place}"
}

fn whereabouts(briefing: Briefing) -> Text {
  :located(stretch, entrance) =
    briefing.finding else return "The clues conflict, so there's no stretch to search."
  way_in = if entrance is some(landmark) {
    "entering at {landmark.name} (km {landmark.km})"
  } else {
    "which has no entrance before it"
  }

  "Search {stretch.span(briefing.direction)}, {way_in}."
}
