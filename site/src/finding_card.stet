// Where the driver is and how to get there, or why that can't be said.
import icons { Icon }
import ../../share/clues
import ../../share/finding { Briefing, Clash }
import ../../share/road { Direction, Landmark, Route, Stretch, progress }
import ../../src/interview
import ../../src/requests { Detail }
import ./layout { Shield }
import ./strip { Strip }

pub view FindingCard(detail: Detail, may_edit: Bool) {
  (route, briefing) = (detail.summary.route, detail.summary.briefing)
  direction = briefing.direction

  <div class="card stack">
    <div class="finding">
      <div class="stack">
        <div class="row">
          <h2 class="titled"><Shield name={route.name}/>"Toward {route.toward(direction)}"</h2>
          if may_edit {
            <button
              class="small"
              class.ghost={not detail.fits_other_way}
              on.click={
                await Server.interview.set_direction(detail.summary.number, direction.opposite())
              }
            >
              <Icon name={icons.arrow_left_right}/>"Switch to {route.toward(direction.opposite())}"
            </button>
          }
        </div>
        <div aria-live="polite">
          match briefing.finding {
            :located(stretch, _) => <Figures stretch={stretch} briefing={briefing} route={route}/>
            :conflict(clashes) => <Conflict detail={detail} clashes={clashes}/>
          }
        </div>
      </div>
      if briefing.finding is :located(_, entrance) {
        <EntranceSign route={route} briefing={briefing} entrance={entrance}/>
      }
    </div>
    <Strip
      route={route}
      direction={direction}
      landmarks={detail.landmarks}
      stretch={briefing.finding.stretch()}
      entrance={briefing.finding.entrance()}
      searched={detail.searched}
    />
  </div>
}

view Figures(stretch: Stretch, briefing: Briefing, route: Route) {
  <p class="figure">{stretch.span(briefing.direction)}</p>
  <p class="length">
    <mark>"{stretch.length()} km to search"</mark>
    if stretch == route.extent { <span class="muted">" That's the whole highway."</span> }
  </p>
}

view EntranceSign(route: Route, briefing: Briefing, entrance: Landmark?) {
  direction = briefing.direction

  <div class="sign entrance" class.missing={entrance is none}>
    if entrance is some(way_in) and briefing.finding.stretch() is some(stretch) {
      run_up = (stretch.start(direction) - way_in.km).abs()
      <span>"Patrol enters at km {way_in.km}"</span>
      <strong><Icon name={icons.corner_up_right}/>{way_in.name}</strong>
      <span>
        "Toward {route.toward(direction)}. "
        if run_up == 0 { "Start looking at once." } else { "Start looking after {run_up} km." }
      </span>
    } else {
      <strong>"No entrance before it"</strong>
      <span>
        "A patrol would have to come from the {route.toward(direction.opposite())} end of the {route.name}."
      </span>
    }
  </div>
}

view Conflict(detail: Detail, clashes: [Clash]) {
  (route, briefing) = (detail.summary.route, detail.summary.briefing)

  <div class="conflict">
    <p class="figure danger">"The clues conflict"</p>
    <ul>
      for i, clash in clashes key i { <li>{explain(clash, briefing, route)}</li> }
    </ul>
    <p>
      if detail.fits_other_way {
        <strong>
          "They would all fit if the driver were heading toward {route.toward(briefing.direction.opposite())}. "
        </strong>
      }
      "No position is shown until the desk has checked with the caller."
    </p>
  </div>
}

fn explain(clash: Clash, briefing: Briefing, route: Route) -> Text {
  facts = briefing.facts
  match clash {
    :pair(first, second) =>
      "“{clues.wording(facts[first])}” and “{clues.wording(facts[second])}” can't both be true."
    :alone(at) => {
      // They may truly not have passed a landmark that's on the other side.
      needed = if facts[at] is :order(since, _, false) { [since] } else { clues.named(facts[at]) }
      if needed.first_where(it => not it.sides.serves(briefing.direction)) is some(landmark) {
        return "{landmark.name} is only on the side toward {route.toward(briefing.direction.opposite())}."
      }

      if facts[at] is :order(since, next, true)
          and progress(next.km, briefing.direction) <= progress(since.km, briefing.direction) {
        return "“{clues.wording(facts[at])}” can't be true, since {since.name} doesn't come first toward {route.toward(briefing.direction)}."
      }

      if facts[at] is :landmark(landmark, :joined, _)
          and not landmark.has_entrance(briefing.direction) {
        return "“{clues.wording(facts[at])}” can't be true, since it has no entrance toward {route.toward(briefing.direction)}."
      }

      "“{clues.wording(facts[at])}” would put the driver beyond the end of the {route.name}."
    }
  }
}
