// One case.
import calls
import locale
import widgets/dialog
import ../../share/description { CaseNumber }
import ../../src/cases { CaseFile }
import ../../src/discussion
import ../../src/factors { ListedFactor }
import ../../src/people
import ./case_form { LockedNotice }
import ./close_dialog { CloseButton }
import ./decision_card { DecisionCard }
import ./discussion_panel { Discussion }
import ./facts { FactsCard }
import ./layout { Shell }
import ./outlook { Outlook }
import ./precedent_panel { PastPanel, PrecedentPanel }
import ./reconsider_dialog { ReconsiderButton }
import ./vote_panel { VoteForm, VoteList }

view CaseScreen(number: CaseNumber) at "/cases/{number}" in Shell {
  live file = await Server.cases.one(number)
  live listed = await Server.factors.list()
  live team = await Server.people.team()
  live remarks = await Server.discussion.list(number)
  live about = @file.description

  <title>"#{number} {@about.title}"</title>
  <header>
    <hgroup>
      <h1>{@about.title}</h1>
      <p>
        "#{number} · {@about.uf.label} · R$ {@about.amount} · "
        "opened by {@file.author} on {locale.moment_date(@file.opened_at)}"
      </p>
      if @file.reconsiders is some(earlier) {
        <p class="reconsiders">"Reconsiders " <a href="/cases/{earlier}">"#{earlier}"</a></p>
      }
    </hgroup>
    if @file.may_edit {
      <div class="row">
        <ChangeButtons file={@file}/>
        if @file.may_close {
          <CloseButton file={@file} team={@team} listed={@listed}/>
        }
      </div>
    }
    <ReconsiderButton file={@file}/>
  </header>
  if @file.is_locked { <LockedNotice/> }
  <div class="with-aside">
    <div class="stack"><Substance file={@file} listed={@listed}/></div>
    <aside class="stack">
      if @file.is_open { <VoteForm file={@file}/> }
      <VoteList file={@file} team={@team}/>
    </aside>
    <Discussion number={number} remarks={@remarks}/>
  </div>
}

view ChangeButtons(file: CaseFile) {
  live decision = calls.deciding_on(file.description)

  <a class="button ghost" href="/cases/{file.number}/edit">"Edit"</a>
  <button
    class="ghost"
    on.click={
      detail = "Its vote ends without a decision, and it can't be reopened."
      if await dialog.confirm(
        "Withdraw #{file.number}?",
        detail: detail,
        accept: "Withdraw it",
        is_destructive: true,
      ) {
        await Server.cases.withdraw(file.number, @decision.seen)
      }
    }
  >
    "Withdraw"
  </button>
}

// Where the case stands, its facts, and the earlier decisions that bear on it.
view Substance(file: CaseFile, listed: List<ListedFactor>) {
  if file.ruling is some(ruling) {
    <DecisionCard
      ruling={ruling}
      followed_by={file.followed_by}
      reconsiderations={file.reconsiderations}
    />
    <FactsCard about={file.description} listed={listed}/>
    <PastPanel
      findings={file.findings}
      has_overruled={ruling.basis is :overruling}
      listed={listed}
    />
  } else if not file.is_open {
    <p class="alert">"This case was withdrawn without a decision, so it governs nothing."</p>
    <FactsCard about={file.description} listed={listed}/>
  } else {
    <Outlook file={file}/>
    <FactsCard about={file.description} listed={listed}/>
    <PrecedentPanel findings={file.findings} listed={listed}/>
  }
}
