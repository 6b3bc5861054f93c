// Where a call begins.
import editing { Draft }
import router
import ../../share/road { Direction }
import ../../src/desk { Details }
import ../../src/highways { ListedHighway }
import ../../src/request { Trouble }
import ./layout { Field, Shell, Shield }
import ./words

view NewRequestScreen() at "/requests/new" in Shell {
  live listed = await Server.highways.list()

  <title>"New request"</title>
  <h1>"New request"</h1>
  if @listed.is_empty() {
    <p class="empty">"A supervisor has to " <a href="/highways">"list a highway"</a> " first."</p>
  } else {
    <NewRequestForm listed={@listed}/>
  }
}

view NewRequestForm(listed: List<ListedHighway>) {
  var draft = Draft<Details>.blank()
  var highway_id = if listed.size == 1 { listed[0].id } else { "" }

  <form
    class="new-request"
    edits={edit @draft}
    key={1}
    on.submit={
      number = await Server.desk.open(@highway_id, form)
      router.push("/requests/{number}")
    }
  >
    <div class="card stack">
      <h2>"Who has broken down?"</h2>
      <DetailsFields details={edit @draft}/>
    </div>
    <div class="card stack">
      <h2>"Which road were they on?"</h2>
      <label>
        "Highway"
        <select value={edit @highway_id} required>
          if listed.size > 1 { <option value="">"Choose…"</option> }
          for highway in listed {
            route = highway.route
            <option value={highway.id}>"{route.name}: {route.low_end} – {route.high_end}"</option>
          }
        </select>
      </label>
      if listed.first_where(it => it.id == @highway_id) is some(highway) {
        <DirectionChoice highway={highway} key={highway.id}/>
      }
      <p class="muted">
        "If they aren't sure, don't guess. The clues can tell, and you can change this later."
      </p>
      <button class="primary">"Open the request"</button>
    </div>
  </form>
}

// None is chosen at first, since a wrong default would send a patrol down the other side.
view DirectionChoice(highway: ListedHighway) {
  <fieldset class="choices" name="direction">
    <legend>"Where were they heading?"</legend>
    for direction in Direction.all {
      <label>
        <input type="radio" name="direction" value={direction} required/>
        "Toward {highway.route.toward(direction)}"
      </label>
    }
    <label><input type="radio" name="direction" value="" required/>"Not sure"</label>
  </fieldset>
}

pub view DetailsFields(edit details: Draft<Details>) {
  <div class="pair">
    <Field
      label="Member's name"
      value={edit @details.caller.name}
      autocomplete="off"
      required
      autofocus
    />
    <Field label="Phone" type="tel" value={edit @details.caller.phone} autocomplete="off" required/>
    <Field
      label="Vehicle"
      value={edit @details.breakdown.vehicle}
      placeholder="Blue hatchback"
      required
    />
    <Field label="Plate, if they know it" value={edit @details.caller.plate} autocomplete="off"/>
  </div>
  <label>
    "What's wrong"
    <select value={edit @details.breakdown.trouble} required>
      <option value="">"Choose…"</option>
      for trouble in Trouble.all {
        <option value={trouble}>{words.trouble_title(trouble)}</option>
      }
    </select>
  </label>
  <label>
    <input type="checkbox" checked={edit @details.breakdown.is_urgent}/>
    "In danger, such as in a live lane"
  </label>
}
