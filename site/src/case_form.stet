// The screens on which a specialist describes a case, and edits it.
import calls
import editing { Draft }
import locale
import router
import ../../share/description { CaseNumber, Description, Uf }
import ../../share/factor { FactorId, Side }
import ../../share/precedent { Facts }
import ../../src/cases { CaseFile }
import ../../src/factors { ListedFactor }
import ../../src/precedents
import ./facts { FactLists, factor_name }
import ./layout { Field, LongField, Shell }
import ./precedent_panel { PrecedentPanel }

view NewCaseScreen() at "/new-case" in Shell {
  live listed = await Server.factors.list()
  var draft = Draft<Description>.blank()

  <title>"New case"</title>
  <h1>"New case"</h1>
  <form
    class="case-form stack"
    edits={edit @draft}
    key={1}
    on.submit={
      number = await Server.cases.open(form)
      router.push("/cases/{number}")
    }
  >
    <CaseFields draft={edit @draft} listed={@listed} had={Facts {}}/>
    <footer><button class="primary">"Open the vote"</button></footer>
  </form>
}

view EditCaseScreen(number: CaseNumber) at "/cases/{number}/edit" in Shell {
  live file = await Server.cases.one(number)
  live listed = await Server.factors.list()

  // If a vote arrives meanwhile the form stays, so that what was typed can be copied to a comment.
  var was_offered = @file.may_edit

  <title>"Edit #{number}"</title>
  <h1>"Edit #{number}"</h1>
  if @file.is_locked { <LockedNotice/> }
  if @file.may_edit or (@file.is_locked and @was_offered) {
    <EditForm file={@file} listed={@listed}/>
  } else {
    if not @file.is_locked {
      <p class="alert">"A case can only be edited while it's open, by its author or a manager."</p>
    }
    <a href="/cases/{number}">"Back to the case"</a>
  }
}

pub view LockedNotice() {
  <p class="alert" role="status">
    "A colleague has voted, so only a manager can edit or withdraw this case. To have it changed, ask in a comment."
  </p>
}

view EditForm(file: CaseFile, listed: List<ListedFactor>) {
  var draft = Draft.of(file.description)
  live clears_votes =
    @draft.value() is some(typed) and not typed.in_order().asks_the_same_as(file.description)

  <form
    class="case-form stack"
    edits={edit @draft}
    key={file.number}
    on.submit={
      await Server.cases.update(file.number, form)
      router.push("/cases/{file.number}")
    }
  >
    if file.reconsiders is some(earlier) {
      <WordingFields
        draft={edit @draft}
        about={file.description}
        earlier={earlier}
        listed={listed}
      />
    } else {
      <CaseFields draft={edit @draft} listed={listed} had={file.description.facts}/>
    }
    if @clears_votes and file.may_edit and not file.votes.is_empty() {
      <p class="alert warning">
        "The facts are different now, so saving clears {file.votes.size.with_noun("vote", "votes")}."
      </p>
    }
    <footer>
      <button type="button" on.click={router.push("/cases/{file.number}")}>"Cancel"</button>
      <button class="primary">"Save"</button>
    </footer>
  </form>
}

// All that can change in a reconsideration of `earlier`.
view WordingFields(
  edit draft: Draft<Description>,
  about: Description,
  earlier: CaseNumber,
  listed: List<ListedFactor>,
) {
  <div class="card stack">
    <Field label="Title" value={edit @draft.title} required autocomplete="off"/>
    <LongField label="Background" value={edit @draft.summary} rows="3"/>
  </div>
  <div class="card stack">
    <p class="muted">"A reconsideration keeps the state, amount and factors of #{earlier}."</p>
    <p>"{about.uf.label} · R$ {about.amount}"</p>
    <FactLists facts={about.facts} listed={listed}/>
  </div>
}

// `had` has the factors that the case is saved with.
view CaseFields(edit draft: Draft<Description>, listed: List<ListedFactor>, had: Facts) {
  <div class="card stack">
    <Field label="Title" value={edit @draft.title} required autocomplete="off"/>
    <div class="sides">
      <div>
        <label>
          "State"
          <select value={edit @draft.uf} required>
            <option value="">"Choose…"</option>
            for uf in Uf.all { <option value={uf.name}>{uf.label}</option> }
          </select>
        </label>
      </div>
      <Field
        label="Credit at stake (R$)"
        value={edit @draft.amount}
        inputmode="decimal"
        placeholder="12.500,00"
        required
      />
    </div>
    <LongField label="Background" value={edit @draft.summary} rows="3"/>
  </div>
  <div class="sides">
    <FactorTicks side={:favorable} listed={listed} had={had} ticked={edit @draft.facts.favorable}/>
    <FactorTicks
      side={:unfavorable}
      listed={listed}
      had={had}
      ticked={edit @draft.facts.unfavorable}
    />
  </div>
  if @draft.facts.value() is some(facts) and not facts.is_empty() {
    <Preview facts={facts} listed={listed}/>
  }
}

// The last answer stays while the next is on its way, so that the form doesn't jump at each tick.
view Preview(facts: Facts, listed: List<ListedFactor>) {
  live latest = Server.precedents.search(facts)
  live kept = calls.keep_previous(@latest)

  if @latest.failure is some(error) {
    <p class="alert warning">"Earlier decisions couldn't be searched. {error.message}"</p>
  } else if @kept.value is some(findings) {
    <div class="stack" aria-busy={@kept.is_stale}>
      <PrecedentPanel findings={findings} listed={listed}/>
    </div>
  }
}

// A case may keep a retired factor that it had. Any other is only drawn while it's ticked, so that
// it can be unticked.
view FactorTicks(
  side: Side,
  listed: List<ListedFactor>,
  had: Facts,
  edit ticked: Draft<List<FactorId>>,
) {
  live ids = (@ticked.value() else []) + had.on(side)
  live offered = listed.filter(it => it.side == side and (not it.is_retired or @ids.has(it.id)))

  <div class="card ticks {side.name}" role="group" aria-label="{side.label} factors">
    <h2 class="side-heading">"{side.label} factors"</h2>
    if @offered.is_empty() { <p class="muted">"There are none on the list."</p> }
    for factor in @offered {
      <label>
        <input type="checkbox" aria-label={factor.label} value={factor.id} checked={edit @ticked}/>
        <span>
          {factor.label}
          <small>{factor.wording.guidance}</small>
        </span>
      </label>
    }
    if not had.is_empty() {
      names = (had.favorable + had.unfavorable).map(id => "“{factor_name(listed, id)}”")
      <small class="saved-ticks">"The case now has {locale.list(names)}."</small>
    }
  </div>
}
