// Asking for a decision to be reconsidered.
import icons { Icon }
import router
import widgets/dialog
import ../../share/description { CaseNumber }
import ../../src/cases { CaseFile }
import ./layout { LongField }

// If a colleague gets there first the dialog stays, so that the grounds can be copied to a comment.
pub view ReconsiderButton(file: CaseFile) {
  var is_open = false

  if file.may_reconsider {
    <button on.click={@is_open = true}><Icon name={icons.rotate_ccw}/>"Reconsider"</button>
  }
  if @is_open {
    <ReconsiderDialog number={file.number} on.close={@is_open = false}/>
  }
}

view ReconsiderDialog(number: CaseNumber, on.close) {
  <dialog.Dialog aria-label="Reconsider #{number}" on.close={on.close()}>
    <h2>"Reconsider #{number}"</h2>
    <form
      on.submit={
        opened = await Server.cases.reconsider(number, form)
        router.push("/cases/{opened}")
      }
    >
      <LongField label="Grounds" name="grounds" rows="4" required autofocus/>
      <p class="muted">
        "This opens a new case in your name, with the same state, amount and factors. Once that's decided, it replaces #{number} in the totals."
      </p>
      <footer>
        <button type="button" on.click={on.close()}>"Cancel"</button>
        <button class="primary">"Open the vote"</button>
      </footer>
    </form>
  </dialog.Dialog>
}
