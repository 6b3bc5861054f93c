// Where the driver is and how to get there, or why that can't be said.
import icons { Icon }
import ../../share/clues { Fact }
import ../../share/finding { Briefing, Clash }
import ../../share/road { Direction, Landmark, Route, Stretch, progress }
import ../../src/interview
import ../../src/requests { Detail }
import ./layout { Shield }
import ./presses { Part, press_guard }
import ./strip { Strip }
import ./words

pub view FindingCard(detail: Detail, may_edit: Bool, guard: press_guard) {
  <div class="card stack">
    if detail.summary.briefing.known_direction() is some(side) {
      <SideFinding detail={detail} side={side}>
        <Heading detail={detail} may_edit={may_edit} guard={guard}/>
      </SideFinding>
    } else {
      <Heading detail={detail} may_edit={may_edit} guard={guard}/>
      <div class="sides">
        for side in Direction.all {
          <div class="side stack">
            <SideFinding detail={detail} side={side}>
              <h3>"Toward {detail.summary.route.toward(side)}"</h3>
            </SideFinding>
          </div>
        }
      </div>
    }
  </div>
}

view Heading(detail: Detail, may_edit: Bool, guard: press_guard) {
  (route, briefing) = (detail.summary.route, detail.summary.briefing)

  <div class="row">
    <h2 class="titled"><Shield name={route.name}/>{words.heading(route, briefing)}</h2>
    <WorkedOut briefing={briefing}/>
    if may_edit { <DirectionButtons detail={detail} guard={guard}/> }
  </div>
}

// These wrap together, so that neither town is left beside the heading as if it were likelier.
view DirectionButtons(detail: Detail, guard: press_guard) {
  (route, chosen) = (detail.summary.route, detail.summary.briefing.direction())
  choices: List<Direction?> = [some(:up), some(:down), none]

  <div class="row {Part.directions.class}">
    for i, choice in choices if choice != chosen key i {
      <button
        class="small"
        class.ghost={choice is none or not detail.fits_other_way}
        on.click={
          guard.check(:directions)
          await Server.interview.set_direction(detail.summary.number, choice)
        }
      >
        if choice is some(side) {
          <Icon name={icons.arrow_left_right}/>
          if chosen is none {
            "Choose {route.toward(side)}"
          } else {
            "Switch to {route.toward(side)}"
          }
        } else {
          "Switch to “Not sure”"
        }
      </button>
    }
  </div>
}

pub view WorkedOut(briefing: Briefing) {
  if briefing.findings is :worked_out(_, _) {
    <span class="badge">"Worked out from the clues"</span>
  }
}

// What the clues say of one side, under the heading that it's given.
view SideFinding(detail: Detail, side: Direction, children: view()) {
  (route, briefing) = (detail.summary.route, detail.summary.briefing)
  found = briefing.finding(side) else return

  <div class="finding">
    <div class="stack">
      children()
      <div aria-live="polite">
        match found {
          :located(stretch, _) => <Figures stretch={stretch} side={side} route={route}/>
          :conflict(clashes) => <Conflict detail={detail} side={side} clashes={clashes}/>
        }
      </div>
    </div>
    if found is :located(stretch, entrance) {
      <EntranceSign route={route} side={side} stretch={stretch} entrance={entrance}/>
    }
  </div>
  <Strip
    route={route}
    direction={side}
    landmarks={detail.landmarks.map(it => copy it.landmark_on(side))}
    stretch={found.stretch()}
    entrance={found.entrance()}
    searched={detail.searched.filter(it => it.side == side).map(it => it.stretch)}
  />
}

view Figures(stretch: Stretch, side: Direction, route: Route) {
  <p class="figure">{stretch.span(side)}</p>
  <p class="length">
    <mark>"{stretch.length()} km to search"</mark>
    if stretch == route.extent { <span class="muted">" That's the whole highway."</span> }
  </p>
}

view EntranceSign(route: Route, side: Direction, stretch: Stretch, entrance: Landmark?) {
  <div class="sign entrance" class.missing={entrance is none}>
    if entrance is some(way_in) {
      run_up = (stretch.start(side) - way_in.km).abs()
      <span>"Patrol enters at km {way_in.km}"</span>
      <strong><Icon name={icons.corner_up_right}/>{way_in.name}</strong>
      <span>
        "Toward {route.toward(side)}. "
        if run_up == 0 { "Start looking at once." } else { "Start looking after {run_up} km." }
      </span>
    } else {
      <strong>"No open entrance before it"</strong>
      <span>
        "A patrol would have to come from the {route.toward(side.opposite())} end of the {route.name}."
      </span>
    }
  </div>
}

view Conflict(detail: Detail, side: Direction, clashes: [Clash]) {
  (route, facts) = (detail.summary.route, detail.summary.briefing.facts)

  <div class="conflict">
    <p class="figure danger">"The clues conflict"</p>
    <ul>
      for i, clash in clashes key i { <li>{explain(clash, facts, side, route)}</li> }
    </ul>
    <p>
      if detail.fits_other_way {
        <strong>
          "They would all fit if the driver were heading toward {route.toward(side.opposite())}. "
        </strong>
      }
      "No position is shown until the desk has checked with the caller."
    </p>
  </div>
}

fn explain(clash: Clash, facts: [Fact], side: Direction, route: Route) -> Text {
  match clash {
    :pair(first, second) =>
      "“{clues.wording(facts[first])}” and “{clues.wording(facts[second])}” can't both be true."
    :alone(at) => {
      clue = clues.recast(facts[at], it => copy it.landmark_on(side))

      // They may truly not have passed a landmark that's on the other side.
      needed = if clue is :order(since, _, false) { [since] } else { clues.named(clue) }
      if needed.first_where(it => not it.sides.serves(side)) is some(landmark) {
        return "{landmark.name} is only on the side toward {route.toward(side.opposite())}."
      }

      if clue is :order(since, next, true) and progress(next.km, side) <= progress(since.km, side) {
        return "“{clues.wording(facts[at])}” can't be true, since {since.name} doesn't come first toward {route.toward(side)}."
      }

      if clue is :landmark(landmark, :joined, _) and not landmark.has_entrance(side) {
        return "“{clues.wording(facts[at])}” can't be true, since it has no entrance toward {route.toward(side)}."
      }

      "“{clues.wording(facts[at])}” would put the driver beyond the end of the {route.name}."
    }
  }
}
