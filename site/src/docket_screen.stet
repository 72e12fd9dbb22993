// The first screen has the cases that are open.
import icons { Icon }
import widgets/relative_time { RelativeTime }
import ../../src/docket { OpenCase }
import ../../src/factors
import ./layout { Shell }

view DocketScreen() at "/" in Shell {
  live cases = await Server.docket.open_cases()
  live listed = await Server.factors.list()

  <title>"Open cases"</title>
  <header>
    <h1>"Open cases"</h1>
    if not @listed.is_empty() {
      <a class="button primary" href="/new-case"><Icon name={icons.plus}/>"New case"</a>
    }
  </header>
  if @listed.is_empty() {
    <div class="empty">
      <p>"A case is described by ticking factors, so a manager has to list those first."</p>
      <a href="/factors">"Go to the factors"</a>
    </div>
  } else if @cases.is_empty() {
    <p class="empty">
      "No case is open. When you doubt a credit, open one and the team will vote."
    </p>
  }
  <ul class="docket">
    for case in @cases { <CaseCard case={case}/> }
  </ul>
}

view CaseCard(case: OpenCase) {
  <li class="card">
    <div>
      <h2><a href="/cases/{case.number}">{case.title}</a></h2>
      <small class="muted">
        "#{case.number} · {case.uf.label} · R$ {case.amount} · {case.author}, "
        <RelativeTime at={case.opened_at} is_past={true}/>
      </small>
    </div>
  </li>
}
