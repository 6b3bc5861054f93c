// The open requests.
import icons { Icon }
import widgets/relative_time { RelativeTime }
import ../../share/finding { Briefing }
import ../../share/road { Direction, Route }
import ../../src/account
import ../../src/requests { Summary }
import ./finding_card { WorkedOut }
import ./layout { Shell, Shield }
import ./standing { Badges }
import ./strip { Strip }
import ./words

view BoardScreen() at "/" in Shell {
  live me = await Server.account.me()
  live board = await Server.requests.board()

  <title>"Requests"</title>
  <header>
    <h1>"Requests"</h1>
    if @me.duties.has(:take_calls) {
      <a class="button primary" href="/requests/new">
        <Icon name={icons.phone_incoming}/>"New request"
      </a>
    }
  </header>
  if @me.duties.has(:patrol) {
    <Group
      title="Your request"
      requests={@board.filter(it => it.is_mine)}
      empty="You're free. Open a request to take it."
    />
  }
  <Group
    title="Waiting for a patrol"
    requests={@board.filter(it => it.standing is :waiting)}
    empty="Nobody is waiting."
  />
  <Group
    title="Patrol on the way"
    requests={@board.filter(it => it.standing is :held(_, _) and not it.is_mine)}
    empty="There are none just now."
  />
}

view Group(title: Str, requests: [Summary], empty: Str) {
  <section class="stack" aria-label={title}>
    <h2>{title} <span class="count">{requests.size}</span></h2>
    if requests.is_empty() { <p class="empty">{empty}</p> }
    <div class="requests">
      for summary in requests { <RequestCard summary={summary}/> }
    </div>
  </section>
}

view RequestCard(summary: Summary) {
  (route, briefing, breakdown) = (summary.route, summary.briefing, summary.breakdown)

  <article class="card request" class.urgent={breakdown.is_urgent}>
    <h3>
      <a href="/requests/{summary.number}">
        "{breakdown.vehicle} · {words.trouble_title(breakdown.trouble)}"
      </a>
    </h3>
    <div class="row muted">
      <span>
        if summary.member is some(name) { "{name} · " }
        "No. {summary.number} · "
        <RelativeTime at={summary.opened_at} is_past={true}/>
      </span>
      <Badges summary={summary}/>
    </div>
    <div class="heading">
      <p class="titled"><Shield name={route.name}/>{words.heading(route, briefing)}</p>
      <WorkedOut briefing={briefing}/>
    </div>
    for side in briefing.sides() {
      if briefing.known_direction() is none { <h4>"Toward {route.toward(side)}"</h4> }
      <Whereabouts route={route} briefing={briefing} side={side}/>
    }
  </article>
}

view Whereabouts(route: Route, briefing: Briefing, side: Direction) {
  <Strip
    route={route}
    direction={side}
    stretch={briefing.stretch(side)}
    entrance={briefing.entrance(side)}
  />
  <div class="where">
    if briefing.stretch(side) is some(stretch) {
      <strong>"{stretch.span(side)} · {stretch.length()} km to search"</strong>
      <span class="aside">
        if briefing.entrance(side) is some(way_in) {
          "Enter at {way_in.name}"
        } else {
          "No open entrance before it"
        }
      </span>
    } else {
      <strong class="danger">"The clues conflict"</strong>
      <span class="aside">"No position until that's settled"</span>
    }
  </div>
}
