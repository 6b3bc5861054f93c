// The road from top to bottom as it's driven, with the stretch shaded. It isn't to scale, so that
// every landmark has room for its name.
import ../../share/clues { Relation }
import ../../share/road { Direction, Landmark, Waypoint }
import ../../src/interview
import ../../src/requests { Detail }
import ./layout { KindIcon }
import ./presses { press_guard, road_part }
import ./stops { Stop, nearby, stops }

pub view RoadList(detail: Detail, side: Direction, may_edit: Bool, guard: press_guard) {
  live briefing = detail.summary.briefing
  live landmarks = detail.landmarks.map(it => copy it.landmark_on(side))
  live all = stops(detail.summary.route, @landmarks, side, @briefing.stretch(side))
  live near = nearby(@all, @briefing.entrance(side))
  var shows_all = false

  (first, last) = @near

  <div class="card stack">
    <div class="row">
      <h2>
        "Along the road"
        if @briefing.known_direction() is none { " toward {detail.summary.route.toward(side)}" }
      </h2>
      if last - first + 1 < @all.size {
        <button class="ghost small end" on.click={@shows_all = not @shows_all}>
          if @shows_all { "Show less" } else { "Show it all" }
        </button>
      }
    </div>
    <ol class={road_part(side).class}>
      for at, stop in @all if @shows_all or first <= at <= last key stop.id() {
        <StopRow
          detail={detail}
          side={side}
          stop={stop}
          entrance={@briefing.entrance(side)}
          is_shaded_before={at > 0 and @all[at - 1].is_shaded}
          may_edit={may_edit}
          guard={guard}
        />
      }
    </ol>
  </div>
}

view StopRow(
  detail: Detail,
  side: Direction,
  stop: Stop,
  entrance: Landmark?,
  is_shaded_before: Bool,
  may_edit: Bool,
  guard: press_guard,
) {
  <li class.shaded-before={is_shaded_before} class.shaded-after={stop.is_shaded}>
    <span class="km">"{stop.km}"</span>
    <span class="lane">
      if stop.landmark is some(landmark) {
        <span class="pin" class.joins={landmark == entrance}><KindIcon kind={landmark.kind}/></span>
      }
    </span>
    <div class="about">
      <span class="title" class.muted={stop.landmark is none}>{stop.title}</span>
      if stop.landmark is some(landmark) {
        if landmark == entrance { <span class="badge primary">"Enter here"</span> }
        if detail.closures.until(landmark.id, side) is not none {
          <span class="badge warning">"Entrance closed"</span>
        }
        <small class="aside">{landmark.looks}</small>
      }
      if stop.is_shaded {
        <span class="sr-only">"The driver may be just after this."</span>
      }
    </div>
    if may_edit and stop.landmark is some(landmark) {
      <div class="segmented">
        for relation in [Relation.passed, Relation.ahead] {
          <ClueButton
            detail={detail}
            side={side}
            landmark={landmark}
            relation={relation}
            guard={guard}
          />
        }
      </div>
    }
  </li>
}

// Pressing it again withdraws the clue.
view ClueButton(
  detail: Detail,
  side: Direction,
  landmark: Landmark,
  relation: Relation,
  guard: press_guard,
) {
  live given = detail.summary.briefing.facts.first_where(fact => {
    fact is :landmark(named, said, _)
      and named.is_same(Waypoint { listed: landmark })
      and said == relation
  })

  fn toggle() {
    guard.check(road_part(side))
    number = detail.summary.number
    match @given {
      some(fact) => await Server.interview.withdraw_clue(number, clues.saved(fact))
      none => await Server.interview.add_clue(number, :landmark(landmark.id, relation, none))
    }
  }

  word = if relation is :passed { "Passed" } else { "Ahead" }

  <button
    class="small"
    aria-label="{word}: {landmark.name}"
    aria-pressed={@given is not none}
    on.click={await toggle()}
  >
    {word}
  </button>
}
