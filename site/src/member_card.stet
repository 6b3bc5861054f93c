// Who has broken down, for those who may know.
import editing { Draft }
import icons { Icon }
import widgets/dialog
import ../../src/desk { Details }
import ../../src/requests { Detail }
import ./new_request_screen { DetailsFields }

pub view MemberCard(detail: Detail, may_edit: Bool) {
  var is_editing = false

  <div class="card stack member">
    if detail.caller is some(caller) {
      <div class="row">
        <h2>{caller.name}</h2>
        if may_edit {
          <button class="ghost small end" on.click={@is_editing = true}>"Edit details"</button>
        }
      </div>
      <div class="row">
        if Href.tel(caller.phone) is some(link) {
          <a class="button" href={link}><Icon name={icons.phone}/>{caller.phone}</a>
        } else {
          <span class="titled"><Icon name={icons.phone}/>{caller.phone}</span>
        }
        if not caller.plate.is_blank() { <span class="plate">{caller.plate}</span> }
      </div>
      if @is_editing and may_edit {
        <DetailsDialog
          number={detail.summary.number}
          details={Details { caller, breakdown: detail.summary.breakdown }}
          on.close={@is_editing = false}
        />
      }
    } else {
      <p class="muted">
        "The member's name, phone and plate are shown to the patrol that holds this request."
      </p>
    }
  </div>
}

view DetailsDialog(number: Int, details: Details, on.close) {
  var draft = Draft.of(details)

  <dialog.Dialog aria-label="Edit the details" on.close={on.close()}>
    <form
      edits={edit @draft}
      key={number}
      on.submit={
        await Server.desk.correct(number, form)
        await on.close()
      }
    >
      <h2>"Edit the details"</h2>
      <DetailsFields details={edit @draft}/>
      <footer>
        <button class="primary">"Save details"</button>
        <button type="button" on.click={on.close()}>"Cancel"</button>
      </footer>
    </form>
  </dialog.Dialog>
}
