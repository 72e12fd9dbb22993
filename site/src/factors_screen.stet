// The list of factors, which everyone reads and a manager keeps.
import icons { Icon }
import locale
import widgets/dialog
import widgets/menus
import ../../share/factor { Side }
import ../../src/account
import ../../src/factors { ListedFactor }
import ./factor_dialogs { NewFactorDialog, RewordDialog, add_label }
import ./layout { Shell }

view FactorsScreen() at "/factors" in Shell {
  live me = await Server.account.me()
  live all = await Server.factors.list()

  <title>"Factors"</title>
  <header>
    <hgroup>
      <h1>"Factors"</h1>
      <p>
        "The facts that argue for or against claiming a credit. Cases are compared by these alone."
      </p>
    </hgroup>
  </header>
  <div class="sides">
    for side in Side.all {
      <SideList side={side} listed={@all.filter(it => it.side == side)} may_edit={@me.is_manager}/>
    }
  </div>
}

view SideList(side: Side, listed: List<ListedFactor>, may_edit: Bool) {
  var is_adding = false

  <div class="card stack {side.name}">
    <h2 class="side-heading">{side.label}</h2>
    if listed.is_empty() {
      <p class="empty">"No {side.name} factors yet."</p>
    }
    <ul class="list">
      for factor in listed.sorted_by(it => it.is_retired) {
        <FactorRow factor={factor} may_edit={may_edit}/>
      }
    </ul>
    if may_edit {
      <button on.click={@is_adding = true}><Icon name={icons.plus}/>{add_label(side)}</button>
    }
    if @is_adding {
      <NewFactorDialog side={side} on.close={@is_adding = false}/>
    }
  </div>
}

view FactorRow(factor: ListedFactor, may_edit: Bool) {
  <li class.muted={factor.is_retired} tabindex="-1">
    <div>
      <strong>{factor.short_label}</strong>
      <small>{factor.wording.guidance}</small>
      if not factor.earlier_names.is_empty() {
        <small>"Once called {locale.list(factor.earlier_names.map(name => "“{name}”"))}"</small>
      }
    </div>
    if factor.is_retired { <span class="badge">"Retired"</span> }
    if may_edit { <FactorMenu factor={factor}/> }
  </li>
}

const retiring_detail = "It can't be ticked on new cases, so a decision that relied on it won't govern them. Cases that have it keep it."

view FactorMenu(factor: ListedFactor) {
  var is_rewording = false

  action retire() {
    skip if running

    title = "Retire “{factor.wording.name}”?"
    if await dialog.confirm(title, detail: retiring_detail, accept: "Retire it") {
      await Server.factors.set_retired(factor.id, true)
    }
  }

  <menus.Menu class="ghost icon small" aria-label="Change {factor.short_label}">
    view label() { <Icon name={icons.ellipsis}/> }
    <menus.MenuItem on.click={@is_rewording = true}>"Reword"</menus.MenuItem>
    if factor.is_retired {
      <menus.MenuItem on.click={Server.factors.set_retired(factor.id, false)}>
        "Bring back"
      </menus.MenuItem>
    } else {
      <menus.MenuItem on.click={retire()}>"Retire"</menus.MenuItem>
    }
  </menus.Menu>
  if @is_rewording {
    <RewordDialog factor={factor} on.close={@is_rewording = false}/>
  }
}
