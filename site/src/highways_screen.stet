// The highways that the desk covers.
import icons { Icon }
import ../../share/road { Direction }
import ../../src/account
import ../../src/highways { ListedHighway }
import ../../src/sample
import ./highway_forms { NewHighwayDialog }
import ./layout { Shell, Shield }
import ./strip { Strip }
import ./words

view HighwaysScreen() at "/highways" in Shell {
  live me = await Server.account.me()
  live listed = await Server.highways.list()
  var is_adding = false

  <title>"Highways"</title>
  <header>
    <hgroup>
      <h1>"Highways"</h1>
      <p>"The more landmarks a highway has, the sooner a driver is found."</p>
    </hgroup>
    if @me.duties.has(:supervise) {
      <button class="primary" on.click={@is_adding = true}>
        <Icon name={icons.plus}/>"Add a highway"
      </button>
    }
  </header>
  if @listed.is_empty() {
    <div class="empty">
      <p>"No highways are listed yet."</p>
      if @me.duties.has(:supervise) {
        <button on.click={_ = await Server.sample.load()}>"Load a sample highway"</button>
      }
    </div>
  }
  for highway in @listed { <HighwayCard highway={highway}/> }
  if @is_adding { <NewHighwayDialog on.close={@is_adding = false}/> }
}

view HighwayCard(highway: ListedHighway) {
  route = highway.route

  <article class="card stack highway">
    <div class="row">
      <Shield name={route.name}/>
      <h2><a href="/highways/{highway.id}">"{route.low_end} – {route.high_end}"</a></h2>
      <span class="muted end">{words.summary(route, highway.landmarks)}</span>
    </div>
    <Strips highway={highway}/>
  </article>
}

pub view Strips(highway: ListedHighway) {
  for direction in Direction.all {
    <Strip route={highway.route} direction={direction} landmarks={highway.landmarks}/>
  }
}
