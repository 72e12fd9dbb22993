// One case.
import locale
import ../../share/description { CaseNumber }
import ../../src/cases
import ../../src/factors
import ../../src/people
import ./facts { FactLists }
import ./layout { Shell }
import ./outlook { Outlook }
import ./precedent_panel { PrecedentPanel }
import ./vote_panel { VoteForm, VoteList }

view CaseScreen(number: CaseNumber) at "/cases/{number}" in Shell {
  live file = await Server.cases.one(number)
  live listed = await Server.factors.list()
  live team = await Server.people.team()
  live about = @file.description

  <title>"#{number} {@about.title}"</title>
  <header>
    <hgroup>
      <h1>{@about.title}</h1>
      <p>
        "#{number} · {@about.uf.label} · R$ {@about.amount} · "
        "opened by {@file.author} on {locale.moment_date(@file.opened_at)}"
      </p>
    </hgroup>
  </header>
  <div class="with-aside">
    <div class="stack">
      <Outlook
        closings={@file.review.closings}
        tally={@file.tally}
        governing={@file.review.ballot.governing}
      />
      <div class="card stack">
        if not @about.summary.is_blank() { <p class="typed">{@about.summary}</p> }
        <FactLists facts={@about.facts} listed={@listed}/>
      </div>
      <PrecedentPanel findings={@file.findings} listed={@listed}/>
    </div>
    <aside class="stack">
      <VoteForm file={@file}/>
      <VoteList file={@file} team={@team}/>
    </aside>
  </div>
}
