// Confirms a step that can't be undone, and takes a note for the request's log.
import widgets/dialog
import ../../src/request { Note }

pub view NoteDialog(question: Str, accept: Str, children: view(), on.send: Note, on.close) {
  fn send(note: Note) { await on.send(note) }

  <dialog.Dialog aria-label={question} on.close={on.close()}>
    <form on.submit={await send(form)}>
      <h2>{question}</h2>
      children()
      <label>
        "Note"
        <textarea name="note"></textarea>
      </label>
      <p class="muted">"It's optional. Everyone at the desk and on patrol can read it."</p>
      <footer>
        <button class="primary">{accept}</button>
        <button type="button" on.click={on.close()}>"Go back"</button>
      </footer>
    </form>
  </dialog.Dialog>
}
