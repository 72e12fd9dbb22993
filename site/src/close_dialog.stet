// The dialog in which a manager closes a vote.
import calls { Seen }
import icons { Icon }
import locale
import widgets/dialog
import ../../share/description { CaseNumber, Description }
import ../../share/voting { Closing }
import ../../src/cases { CaseFile }
import ../../src/closing { Review }
import ../../src/factors { ListedFactor }
import ../../src/people { Colleague }
import ../../src/votes { Ballot }
import ./case_numbers
import ./doubt_list { DoubtList }
import ./facts { FactsCard }
import ./layout { LongField }
import ./outlook { Outlook }
import ./precedent_panel { DecisionList }
import ./tally_bar { TallyBar }
import ./vote_panel { yet_to_vote }

pub view CloseButton(file: CaseFile, team: List<Colleague>, listed: List<ListedFactor>) {
  var is_open = false
  live closings = file.review.closings

  <button class="primary" disabled={@closings.is_empty()} on.click={@is_open = true}>
    <Icon name={icons.gavel}/>
    "Close the vote"
  </button>
  if @is_open {
    <CloseDialog
      key={file.number}
      file={file}
      team={team}
      listed={listed}
      on.close={@is_open = false}
    />
  }
}

// The dialog follows other people's changes, so a vote or a decision can turn its button into the
// opposite one just as it's pressed. `calls.deciding_on` lets a new button through, and closing
// can't be undone, so after any change the manager has to say that they've read it.
view CloseDialog(file: CaseFile, team: List<Colleague>, listed: List<ListedFactor>, on.close) {
  var acknowledged = file.review
  live has_changed = @acknowledged != file.review
  live closings = file.review.closings
  live needs_reason = @closings.any(it => it.basis.needs_reason)

  <dialog.Dialog
    class="closing-dialog"
    aria-label="Close the vote on #{file.number}"
    on.close={on.close()}
  >
    <h2>"Close the vote on #{file.number}"</h2>
    // allow(unchecked-edit): a refresh doesn't change `acknowledged`, which only the manager does.
    <form on.submit={await Server.closing.close(Seen.of(@acknowledged), form)}>
      if @acknowledged.ballot.description != file.description {
        <EditedCase about={file.description} listed={listed}/>
      }
      <Briefing file={file} team={team} listed={listed}/>
      <LongField
        label={if @needs_reason { "Reason" } else { "Reason (optional)" }}
        name="reason"
        rows="3"
      />
      <p class="muted">
        "A decision can't be edited, and governs later cases until it's overruled."
      </p>
      <footer>
        if @has_changed {
          <div class="alert warning row changed" role="alert">
            <div>
              <strong>"While this was open:"</strong>
              <ul>
                for change in changes(@acknowledged, file.review) { <li>{change}</li> }
              </ul>
            </div>
            <button type="button" on.click={@acknowledged = file.review}>"I've read it"</button>
          </div>
        }
        <button type="button" on.click={on.close()}>"Cancel"</button>
        for closing in @closings key closing.outcome {
          <ConfirmButton closing={closing} is_disabled={@has_changed}/>
        }
      </footer>
    </form>
  </dialog.Dialog>
}

// All that the manager should know before closing, including every decision that governs the case,
// and every credit that overruling those would put in doubt.
view Briefing(file: CaseFile, team: List<Colleague>, listed: List<ListedFactor>) {
  live closings = file.review.closings
  live overrules = @closings.any(it => it.basis is :overruling)
  live uninformed = file.votes.filter(vote => not vote.missed.is_empty()).map(vote => vote.voter)
  live awaited = yet_to_vote(file, team)

  <TallyBar tally={file.tally} pointed_to={file.findings.governing.first()?.precedent.outcome}/>
  if not @awaited.is_empty() { <p class="muted">"Yet to vote: {locale.list(@awaited)}"</p> }
  if not @uninformed.is_empty() {
    <p class="warning">
      "{locale.list(@uninformed)} voted before the latest decision that governs this case."
    </p>
  }
  <Outlook file={file}/>
  if @overrules {
    <DoubtList credits={file.doubted}/>
    <h3>"What it would overrule"</h3>
  }
  <DecisionList
    decisions={file.findings.governing}
    facts={file.findings.facts}
    listed={listed}
    opens_first={@overrules}
  />
}

// The dialog covers the case's own screen, so an edit can't be read there.
view EditedCase(about: Description, listed: List<ListedFactor>) {
  <div class="stack edited-case">
    <hgroup>
      <h3>{about.title}</h3>
      <p>"{about.uf.label} · R$ {about.amount}"</p>
    </hgroup>
    <FactsCard about={about} listed={listed}/>
  </div>
}

// One press acknowledges the whole Review, so each part of it that has changed gets a sentence.
fn changes(was: Review, now: Review) -> List<Text> {
  // A new field won't compile until it's listed here.
  Review { ballot, closings, doubted } = now
  Ballot { number: _, description, governing } = ballot
  added = only_in(governing, was.ballot.governing)
  ended = only_in(was.ballot.governing, governing)

  var sentences = List<Text>()
  if description != was.ballot.description {
    sentences.push("The case was edited, and is shown above.")
  }

  if not added.is_empty() {
    sentences.push("{case_numbers.in_brief(added)} began to govern the case.")
  }

  if not ended.is_empty() {
    verb = if ended.size == 1 { "governs" } else { "govern" }
    sentences.push("{case_numbers.in_brief(ended)} no longer {verb} the case.")
  }

  if closings != was.closings { sentences.push("The result changed.") }

  // These are all named, since the list of credits doesn't show which have joined or left it.
  (joined, left) = (only_in(doubted, was.doubted), only_in(was.doubted, doubted))
  if not joined.is_empty() {
    sentences.push("{case_numbers.in_full(joined)} would now be put in doubt.")
  }

  if not left.is_empty() {
    sentences.push("{case_numbers.in_full(left)} would no longer be put in doubt by this.")
  }

  sentences
}

fn only_in(these: [CaseNumber], others: [CaseNumber]) -> List<CaseNumber> {
  these.filter(number => not others.has(number))
}

view ConfirmButton(closing: Closing, is_disabled: Bool) {
  live overrules = closing.basis is :overruling

  <button
    class={if @overrules { "danger" } else { "primary" }}
    disabled={is_disabled}
    name="outcome"
    value={closing.outcome.name}
  >
    if @overrules {
      "Overrule and {closing.outcome.name}"
    } else {
      "{closing.outcome.verb} the credit"
    }
  </button>
}
