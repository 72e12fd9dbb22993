// The list of factors, which everyone reads and a manager keeps.
import icons { Icon }
import widgets/dialog
import ../../share/factor { Side }
import ../../src/account
import ../../src/factors { ListedFactor }
import ./layout { Field, LongField, Shell }

view FactorsScreen() at "/factors" in Shell {
  live me = await Server.account.me()
  live all = await Server.factors.list()

  <title>"Factors"</title>
  <header>
    <hgroup>
      <h1>"Factors"</h1>
      <p>
        "The facts that argue for or against claiming a credit. Cases are compared by these alone."
      </p>
    </hgroup>
  </header>
  <div class="sides">
    for side in Side.all {
      <SideList side={side} listed={@all.filter(it => it.side == side)} may_edit={@me.is_manager}/>
    }
  </div>
}

table add_label(side: Side) -> Str {
  :favorable   => "Add a favorable factor"
  :unfavorable => "Add an unfavorable factor"
}

view SideList(side: Side, listed: List<ListedFactor>, may_edit: Bool) {
  var is_adding = false

  <div class="card stack {side.name}">
    <h2 class="side-heading">{side.label}</h2>
    if listed.is_empty() {
      <p class="empty">"No {side.name} factors yet."</p>
    }
    <ul class="list">
      for factor in listed { <FactorRow factor={factor}/> }
    </ul>
    if may_edit {
      <button on.click={@is_adding = true}><Icon name={icons.plus}/>{add_label(side)}</button>
    }
    if @is_adding {
      <NewFactorDialog side={side} on.close={@is_adding = false}/>
    }
  </div>
}

view FactorRow(factor: ListedFactor) {
  <li>
    <div>
      <strong>{factor.wording.name}</strong>
      <small>{factor.wording.guidance}</small>
    </div>
  </li>
}

view NewFactorDialog(side: Side, on.close) {
  <dialog.Dialog aria-label={add_label(side)} on.close={on.close()}>
    <h2>{add_label(side)}</h2>
    <form
      on.submit={
        _ = await Server.factors.add(side, form)
        await on.close()
      }
    >
      <Field label="Name" name="name" required autofocus autocomplete="off"/>
      <LongField label="When to tick it" name="guidance" rows="3"/>
      <p class="muted">
        "A factor never changes sides. Earlier decisions count as not having had it."
      </p>
      <footer>
        <button type="button" on.click={on.close()}>"Cancel"</button>
        <button class="primary">"Add factor"</button>
      </footer>
    </form>
  </dialog.Dialog>
}
