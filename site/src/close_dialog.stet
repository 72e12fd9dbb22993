// The dialog in which a manager closes a vote.
import calls
import icons { Icon }
import locale
import widgets/dialog
import ../../share/voting { Closing }
import ../../src/cases { CaseFile }
import ../../src/closing
import ../../src/factors { ListedFactor }
import ../../src/people { Colleague }
import ./layout { LongField }
import ./outlook { Outlook }
import ./precedent_panel { DecisionList }
import ./tally_bar { TallyBar }
import ./vote_panel { yet_to_vote }

// If a decision arrives while the dialog is open, it's drawn there at once, and `deciding_on` stops
// the next press, so that the manager can't close the case without noticing.
pub view CloseButton(file: CaseFile, team: List<Colleague>, listed: List<ListedFactor>) {
  var is_open = false
  live closings = file.review.closings

  <button class="primary" disabled={@closings.is_empty()} on.click={@is_open = true}>
    <Icon name={icons.gavel}/>
    "Close the vote"
  </button>
  if @is_open {
    <CloseDialog file={file} team={team} listed={listed} on.close={@is_open = false}/>
  }
}

view CloseDialog(file: CaseFile, team: List<Colleague>, listed: List<ListedFactor>, on.close) {
  live decision = calls.deciding_on(file.review)
  live closings = file.review.closings
  live needs_reason = @closings.any(it => it.basis.needs_reason)
  live uninformed = file.votes.filter(vote => not vote.missed.is_empty()).map(vote => vote.voter)
  live awaited = yet_to_vote(file, team)

  <dialog.Dialog
    class="closing-dialog"
    aria-label="Close the vote on #{file.number}"
    on.close={on.close()}
  >
    <h2>"Close the vote on #{file.number}"</h2>
    <form on.submit={await Server.closing.close(@decision.seen, form)}>
      <TallyBar tally={file.tally} pointed_to={file.findings.governing.first()?.precedent.outcome}/>
      if not @awaited.is_empty() { <p class="muted">"Yet to vote: {locale.list(@awaited)}"</p> }
      if not @uninformed.is_empty() {
        <p class="warning">
          "{locale.list(@uninformed)} voted before the latest decision that governs this case."
        </p>
      }
      <Outlook closings={@closings} tally={file.tally} governing={file.review.ballot.governing}/>
      <DecisionList
        decisions={file.findings.governing}
        facts={file.findings.facts}
        listed={listed}
        opens_first={@closings.any(it => it.basis is :overruling)}
      />
      <LongField
        label={if @needs_reason { "Reason" } else { "Reason (optional)" }}
        name="reason"
        rows="3"
      />
      <p class="muted">
        "A decision can't be edited, and governs later cases until it's overruled."
      </p>
      <footer>
        <button type="button" on.click={on.close()}>"Cancel"</button>
        for closing in @closings key closing.outcome { <ConfirmButton closing={closing}/> }
      </footer>
    </form>
  </dialog.Dialog>
}

view ConfirmButton(closing: Closing) {
  live overrules = closing.basis is :overruling

  <button
    class={if @overrules { "danger" } else { "primary" }}
    name="outcome"
    value={closing.outcome.name}
  >
    if @overrules {
      "Overrule and {closing.outcome.name}"
    } else {
      "{closing.outcome.verb} the credit"
    }
  </button>
}
