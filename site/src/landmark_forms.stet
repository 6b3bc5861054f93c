// The dialogs in which a supervisor describes a landmark.
import editing { Draft }
import widgets/dialog
import widgets/toasts
import ../../share/road { Kind, Landmark, Route, Sides }
import ../../src/highways { ListedHighway }
import ../../src/landmarks
import ./layout { Field }
import ./words

// This stays open after each save, since landmarks are usually entered in a run.
pub view NewLandmarkDialog(highway: ListedHighway, on.close) {
  var draft = Draft<Landmark>.blank().preset((edit new) => new.entrance.set(Sides.both))
  var is_entrance_chosen = false
  var added_count = 0

  // Most exits can be joined on the sides that they're on, and little else can.
  fn suggest_entrance() {
    if @is_entrance_chosen { return }
    is_exit = @draft.kind.value() is some(:exit)
    @draft.entrance.set(if is_exit { @draft.sides.value() } else { none })
  }

  <dialog.Dialog aria-label="Add a landmark" on.close={on.close()}>
    <form
      edits={edit @draft}
      key={highway.id}
      on.submit={
        await Server.landmarks.add(highway.id, form)
        form.reset()
        @is_entrance_chosen = false
        @added_count += 1
        Window.focus("landmark-name")
      }
    >
      <h2>"Add a landmark"</h2>
      <LandmarkFields
        route={highway.route}
        landmark={edit @draft}
        on.kind_or_sides={suggest_entrance()}
        on.entrance={@is_entrance_chosen = true}
      />
      <footer>
        <button class="primary">"Save landmark"</button>
        <button type="button" on.click={on.close()}>"Done"</button>
        <span role="status" class="muted">
          if @added_count > 0 { "{@added_count} added" }
        </span>
      </footer>
    </form>
  </dialog.Dialog>
}

pub view EditLandmarkDialog(highway: ListedHighway, landmark: Landmark, on.close) {
  var draft = Draft.of(landmark)

  <dialog.Dialog aria-label="Edit a landmark" on.close={on.close()}>
    <form
      edits={edit @draft}
      key={landmark.id}
      on.submit={
        await Server.landmarks.change(highway.id, landmark.id, form)
        await on.close()
      }
    >
      <h2>"Edit a landmark"</h2>
      <LandmarkFields route={highway.route} landmark={edit @draft}/>
      <footer>
        <button class="primary">"Save landmark"</button>
        <button type="button" on.click={on.close()}>"Cancel"</button>
      </footer>
    </form>
  </dialog.Dialog>
}

pub view PasteDialog(highway: ListedHighway, on.close) {
  route = highway.route

  <dialog.Dialog aria-label="Paste a list" on.close={on.close()}>
    <form
      on.submit={
        count = await Server.landmarks.paste(highway.id, form)
        toasts.show("Added {count.with_noun("landmark", "landmarks")}.", kind: :success)
        await on.close()
      }
    >
      <h2>"Paste a list"</h2>
      <p>
        "Copy rows from a spreadsheet, or type them with commas. Each has a "
        <strong>"kilometer, kind and name"</strong>
        ", and may go on to a direction, an entrance and what it looks like."
      </p>
      <label>
        "Rows"
        <textarea
          class="pasted"
          name="rows"
          placeholder="12.5, exit, Exit 3 Mill Road\n18, service area, Oak Services, {route.high_end}\n21.4, bridge, Iron Bridge, both, none, Red arch"
          required
          autofocus
        ></textarea>
      </label>
      <p class="muted">
        "A direction is both, {route.high_end} or {route.low_end}. An entrance can also be none. If it's left out, exits have one and the rest don't."
      </p>
      <footer>
        <button class="primary">"Add them"</button>
        <button type="button" on.click={on.close()}>"Cancel"</button>
      </footer>
    </form>
  </dialog.Dialog>
}

view LandmarkFields(route: Route, edit landmark: Draft<Landmark>, on.kind_or_sides, on.entrance) {
  <Field id="landmark-name" label="Name" value={edit @landmark.name} required autofocus/>
  <div class="pair">
    <label>
      "Kind"
      <select class="kind" value={edit @landmark.kind} on.change={on.kind_or_sides()}>
        for kind in Kind.all { <option value={kind}>{words.kind_title(kind)}</option> }
      </select>
    </label>
    <Field label="Kilometer" value={edit @landmark.km} inputmode="decimal" required/>
    <label>
      "Direction"
      <select value={edit @landmark.sides} on.change={on.kind_or_sides()}>
        <SidesOptions route={route}/>
      </select>
    </label>
    <label>
      "Entrance for patrols"
      <select value={edit @landmark.entrance} on.change={on.entrance()}>
        <SidesOptions route={route}/>
        <option value="">"None"</option>
      </select>
    </label>
  </div>
  <Field
    label="What a driver would remember"
    value={edit @landmark.looks}
    placeholder="Red steel arch over a river"
  />
}

view SidesOptions(route: Route) {
  for sides in Sides.all {
    <option value={sides}>{words.sides_title(route, sides)}</option>
  }
}
