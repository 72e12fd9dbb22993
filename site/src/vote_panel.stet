// A case's votes, and the form with which to cast one.
import calls
import locale
import ../../share/precedent { Outcome }
import ../../src/cases { CaseFile }
import ../../src/people { Colleague }
import ../../src/votes { ShownVote }
import ./case_numbers
import ./layout { LongField }
import ./tally_bar { TallyBar }

pub fn yet_to_vote(file: CaseFile, team: [Colleague]) -> List<Text> {
  team.filter(it => not file.votes.any(vote => vote.voter_id == it.id)).map(it => it.name)
}

pub view VoteList(file: CaseFile, team: List<Colleague>) {
  live awaited = yet_to_vote(file, team)

  <div class="card stack">
    <h2>"Votes"</h2>
    <TallyBar tally={file.tally} pointed_to={file.findings.governing.first()?.precedent.outcome}/>
    if not file.votes.is_empty() {
      <ul class="list votes">
        for vote in file.votes { <VoteRow vote={vote}/> }
      </ul>
    }
    if file.is_open and not @awaited.is_empty() {
      <small class="muted">"Yet to vote: {locale.list(@awaited)}"</small>
    }
  </div>
}

view VoteRow(vote: ShownVote) {
  <li>
    <div>
      <strong>{vote.voter}</strong>
      <small class="typed">{vote.reason}</small>
      if not vote.missed.is_empty() {
        <small class="missed warning">
          "Voted before {case_numbers.in_brief(vote.missed)} {if vote.missed.size == 1 { "was" } else { "were" }} decided"
        </small>
      }
    </div>
    <span class="badge outcome {vote.outcome.name}">{vote.outcome.verb}</span>
  </li>
}

pub view VoteForm(file: CaseFile) {
  live decision = calls.deciding_on(file.review.ballot)
  live mine = file.votes.first_where(vote => vote.is_mine)

  <form
    class="card"
    key={file.number}
    on.submit={
      await Server.votes.cast(@decision.seen, form)
      form.reset()
    }
  >
    <h2>"Your vote"</h2>
    <LongField label="Why (optional)" name="reason" rows="2" value={@mine?.reason else ""}/>
    <div class="choices">
      for outcome in Outcome.all {
        <button
          class="{outcome.name}"
          name="outcome"
          value={outcome.name}
          aria-label="Vote to {outcome.name}"
          aria-pressed={@mine?.outcome == outcome}
        >
          {outcome.verb}
        </button>
      }
    </div>
    if file.findings.governing.first() is some(closest) {
      <small class="muted">
        "A vote to {closest.precedent.outcome.opposite().name} goes against {case_numbers.in_brief(file.review.ballot.governing)}."
      </small>
    }
    if @mine is not none {
      <button type="button" class="link" on.click={await Server.votes.take_back(file.number)}>
        "Take back my vote"
      </button>
    }
  </form>
}
