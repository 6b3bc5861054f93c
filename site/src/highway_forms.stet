// The dialogs in which a supervisor describes a highway.
import editing { Draft }
import router
import widgets/dialog
import ../../share/road { Route }
import ../../src/highways { ListedHighway }
import ./layout { Field }

pub view NewHighwayDialog(on.close) {
  var draft = Draft<Route>.blank()

  <dialog.Dialog aria-label="Add a highway" on.close={on.close()}>
    <form
      edits={edit @draft}
      key={1}
      on.submit={
        id = await Server.highways.add(form)
        router.push("/highways/{id}")
      }
    >
      <h2>"Add a highway"</h2>
      <RouteFields route={edit @draft} on.cancel={on.close()}/>
    </form>
  </dialog.Dialog>
}

pub view EditHighwayDialog(highway: ListedHighway, on.close) {
  var draft = Draft.of(highway.route)

  <dialog.Dialog aria-label="Edit the highway" on.close={on.close()}>
    <form
      edits={edit @draft}
      key={highway.id}
      on.submit={
        await Server.highways.change(highway.id, form)
        await on.close()
      }
    >
      <h2>"Edit the highway"</h2>
      <RouteFields route={edit @draft} on.cancel={on.close()}/>
    </form>
  </dialog.Dialog>
}

view RouteFields(edit route: Draft<Route>, on.cancel) {
  <Field label="Name" value={edit @route.name} placeholder="A7" required autofocus/>
  <div class="pair">
    <Field label="First kilometer" value={edit @route.extent.low} inputmode="decimal" required/>
    <Field label="Town at that end" value={edit @route.low_end} required/>
    <Field label="Last kilometer" value={edit @route.extent.high} inputmode="decimal" required/>
    <Field label="Town at the far end" value={edit @route.high_end} required/>
  </div>
  <p class="muted">
    "Use the towns on the signs. A caller is asked which one they were heading for."
  </p>
  <footer>
    <button class="primary">"Save highway"</button>
    <button type="button" on.click={on.cancel()}>"Cancel"</button>
  </footer>
}
