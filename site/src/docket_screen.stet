// The first screen has the cases that are open.
import icons { Icon }
import widgets/relative_time { RelativeTime }
import ../../src/docket { OpenCase }
import ../../src/factors
import ./case_numbers
import ./layout { Shell }
import ./routine_dialog { RoutineButton }
import ./tally_bar { TallyBar }

view DocketScreen() at "/" in Shell {
  live cases = await Server.docket.open_cases()
  live listed = await Server.factors.list()

  <title>"Open cases"</title>
  <header>
    <hgroup>
      <h1>"Open cases"</h1>
      <p>
        "{@cases.size} open, and {@cases.count(it => it.my_vote is none)} waiting for your vote"
      </p>
    </hgroup>
    if not @listed.is_empty() {
      <div class="row">
        <RoutineButton count={@cases.count(it => it.may_close_as_routine)} listed={@listed}/>
        <a class="button primary" href="/new-case"><Icon name={icons.plus}/>"New case"</a>
      </div>
    }
  </header>
  if @listed.is_empty() {
    <div class="empty">
      <p>"A case is described by ticking factors, so a manager has to list those first."</p>
      <a href="/factors">"Go to the factors"</a>
    </div>
  } else if @cases.is_empty() {
    <p class="empty">
      "No case is open. When you doubt a credit, open one and the team will vote."
    </p>
  }
  <ul class="docket">
    for case in @cases { <CaseCard case={case}/> }
  </ul>
}

view CaseCard(case: OpenCase) {
  <li class="card">
    <div>
      <h2><a href="/cases/{case.number}">{case.title}</a></h2>
      <small class="muted">
        "#{case.number} · {case.uf.label} · R$ {case.amount} · {case.author}, "
        <RelativeTime at={case.opened_at} is_past={true}/>
      </small>
      <Pointer case={case}/>
    </div>
    <div>
      <TallyBar tally={case.tally} pointed_to={case.pointed_to}/>
      if case.is_my_vote_behind {
        <span class="own-vote badge warning">"New decision since you voted"</span>
      } else if case.my_vote is some(outcome) {
        <small class="own-vote muted">"You voted to {outcome.name}"</small>
      } else {
        <span class="own-vote badge primary">"Waiting for your vote"</span>
      }
    </div>
  </li>
}

// Which way earlier decisions point, and whether the votes agree.
view Pointer(case: OpenCase) {
  <div class="row pointer">
    if case.reconsiders is some(earlier) { <span class="badge">"Reconsiders #{earlier}"</span> }
    if case.pointed_to is some(outcome) {
      <span class="badge outcome {outcome.name}">
        "Precedent says {outcome.name}: {case_numbers.in_brief(case.governing)}"
      </span>
    } else {
      <span class="badge">"No precedent"</span>
    }
    if case.basis == :upheld { <span class="badge warning">"Majority contradicts it"</span> }
    if case.basis == :overruling { <span class="badge danger">"Votes would overrule"</span> }
    if case.is_waiting {
      <span class="badge warning">"Waiting: can't overrule yet"</span>
    }
  </div>
}
