// One case.
import locale
import ../../share/description { CaseNumber, Description }
import ../../src/cases { CaseFile }
import ../../src/factors { ListedFactor }
import ../../src/people
import ./close_dialog { CloseButton }
import ./decision_card { DecisionCard }
import ./facts { FactLists }
import ./layout { Shell }
import ./outlook { Outlook }
import ./precedent_panel { PastPanel, PrecedentPanel }
import ./vote_panel { VoteForm, VoteList }

view CaseScreen(number: CaseNumber) at "/cases/{number}" in Shell {
  live file = await Server.cases.one(number)
  live listed = await Server.factors.list()
  live team = await Server.people.team()
  live about = @file.description

  <title>"#{number} {@about.title}"</title>
  <header>
    <hgroup>
      <h1>{@about.title}</h1>
      <p>
        "#{number} · {@about.uf.label} · R$ {@about.amount} · "
        "opened by {@file.author} on {locale.moment_date(@file.opened_at)}"
      </p>
    </hgroup>
    if @file.may_close {
      <CloseButton file={@file} team={@team} listed={@listed}/>
    }
  </header>
  <div class="with-aside">
    <div class="stack"><Substance file={@file} listed={@listed}/></div>
    <aside class="stack">
      if @file.record is none { <VoteForm file={@file}/> }
      <VoteList file={@file} team={@team}/>
    </aside>
  </div>
}

// Where the case stands, its facts, and the earlier decisions that bear on it.
view Substance(file: CaseFile, listed: List<ListedFactor>) {
  live review = file.review

  if file.record is some(record) {
    <DecisionCard record={record}/>
    <FactsCard about={file.description} listed={listed}/>
    <PastPanel
      findings={file.findings}
      has_overruled={record.basis is :overruling}
      listed={listed}
    />
  } else {
    <Outlook closings={@review.closings} tally={file.tally} governing={@review.ballot.governing}/>
    <FactsCard about={file.description} listed={listed}/>
    <PrecedentPanel findings={file.findings} listed={listed}/>
  }
}

view FactsCard(about: Description, listed: List<ListedFactor>) {
  <div class="card stack">
    if not about.summary.is_blank() { <p class="typed">{about.summary}</p> }
    <FactLists facts={about.facts} listed={listed}/>
  </div>
}
