// The dialogs in which a manager adds a factor, or rewords one.
import editing { Draft }
import widgets/dialog
import ../../share/factor { Side }
import ../../src/factors { ListedFactor }
import ./layout { Field, LongField }

pub table add_label(side: Side) -> Str {
  :favorable   => "Add a favorable factor"
  :unfavorable => "Add an unfavorable factor"
}

pub view NewFactorDialog(side: Side, on.close) {
  <dialog.Dialog aria-label={add_label(side)} on.close={on.close()}>
    <h2>{add_label(side)}</h2>
    <form
      on.submit={
        _ = await Server.factors.add(side, form)
        await on.close()
      }
    >
      <Field label="Name" name="name" required autofocus autocomplete="off"/>
      <LongField label="When to tick it" name="guidance" rows="3"/>
      <p class="muted">
        "A factor never changes sides. Earlier decisions count as not having had it."
      </p>
      <footer>
        <button type="button" on.click={on.close()}>"Cancel"</button>
        <button class="primary">"Add factor"</button>
      </footer>
    </form>
  </dialog.Dialog>
}

pub view RewordDialog(factor: ListedFactor, on.close) {
  var draft = Draft.of(factor.wording)

  <dialog.Dialog aria-label="Reword a factor" on.close={on.close()}>
    <h2>"Reword a factor"</h2>
    <form
      edits={edit @draft}
      key={factor.id}
      on.submit={
        await Server.factors.reword(factor.id, form)
        await on.close()
      }
    >
      <Field label="Name" value={edit @draft.name} required autofocus autocomplete="off"/>
      <LongField label="When to tick it" value={edit @draft.guidance} rows="3"/>
      <p class="muted">
        "Earlier decisions will show the new wording. If the meaning is different, retire this factor and add another."
      </p>
      <footer>
        <button type="button" on.click={on.close()}>"Cancel"</button>
        <button class="primary">"Save"</button>
      </footer>
    </form>
  </dialog.Dialog>
}
