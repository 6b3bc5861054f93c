// A highway's closed entrances, and the dialog in which a supervisor closes one.
import calls
import locale
import widgets/dialog
import widgets/toasts
import ../../share/road { Direction, Landmark, Sides }
import ../../src/highways { ListedHighway }
import ../../src/roadworks { Hours }
import ./layout { Field }
import ./words

pub view ClosureList(highway: ListedHighway, may_edit: Bool) {
  if highway.closures.up.is_empty() and highway.closures.down.is_empty() { return }

  <div class="card stack">
    <h2>"Closed entrances"</h2>
    <ul class="list closures">
      for landmark in highway.landmarks {
        for side in Direction.all {
          until = highway.closures.until(landmark.id, side) else continue
          <ClosureRow
            highway={highway}
            landmark={landmark}
            side={side}
            until={until}
            may_edit={may_edit}
          />
        }
      }
    </ul>
  </div>
}

view ClosureRow(
  highway: ListedHighway,
  landmark: Landmark,
  side: Direction,
  until: Moment,
  may_edit: Bool,
) {
  live decision = calls.deciding_on(until)

  title = "{landmark.name} toward {highway.route.toward(side)}"

  <li>
    <div><span>{title}</span><small>"Closed until {locale.date_time(until)}"</small></div>
    if may_edit {
      <button
        class="small"
        aria-label="Reopen {title}"
        on.click={await Server.roadworks.reopen(highway.id, landmark.id, side, @decision.seen)}
      >
        "Reopen"
      </button>
    }
  </li>
}

pub view CloseEntranceDialog(highway: ListedHighway, landmark: Landmark, on.close) {
  live choices = Sides.all.filter(it => landmark.entrance is some(:both) or landmark.entrance == it)

  // The list of closures may be scrolled out of sight, so this says that it worked.
  fn send(sides: Sides, hours: Hours) {
    await Server.roadworks.close(highway.id, landmark.id, sides, hours)
    toasts.show("Closed the entrance at {landmark.name}.", kind: :success)
    await on.close()
  }

  <dialog.Dialog aria-label="Close an entrance" on.close={on.close()}>
    <form on.submit={await send(form)}>
      <h2>"Close the entrance at {landmark.name}"</h2>
      <label>
        "Direction"
        <select name="sides">
          for sides in @choices {
            <option value={sides}>{words.sides_title(highway.route, sides)}</option>
          }
        </select>
      </label>
      <Field label="Hours" name="hours" inputmode="numeric" required autofocus/>
      <p class="muted">
        "From 1 to 168, counting from now. It then reopens by itself. A side that's already closed gets this time in place of its own."
      </p>
      <footer>
        <button class="primary">"Close entrance"</button>
        <button type="button" on.click={on.close()}>"Cancel"</button>
      </footer>
    </form>
  </dialog.Dialog>
}
