// Sending a confirmation of routine cases, and saying which were closed, which weren't, and why.
// The manager may leave while she waits, so none of this belongs to a screen.
import json { Json }
import locale
import storage
import widgets/dialog
import ../../share/description { CaseNumber }
import ../../src/routine { Obstacle, Standing, Tick, Verdict }
import ../../src/votes { Reason }

const too_many = "Too many cases were ticked. Untick some, and try again."

// The cases that she ticked, from her press until she dismisses the result. These outlast a reload.
data Owed { numbers: List<CaseNumber> = [] }
Owed is Json

live owed = storage.slot("owed", Owed {}, area: :session)

// This is none while the answer is on its way, and if it's been lost.
var verdicts: List<Verdict>? = none
pub var is_waiting = false

// `not_sent` has the cases that lost their ticks while the dialog was open.
pub fn close_and_report(ticks: List<Tick>, reason: Reason, not_sent: List<Verdict>) {
  numbers = ticks.map(it => it.proposal.number) + not_sent.map(it => it.number)
  @owed.set(Owed { numbers: numbers.sorted() })
  @is_waiting = true
  on_exit(() => { @is_waiting = false })

  answer = await Server.routine.close(ticks, reason) catch e {
    if e.kind is not :uncertain | :failed {
      why = if e.status == 413 { too_many } else { e.message }
      @verdicts = not_sent + ticks.map(it => Verdict {
        number: it.proposal.number,
        title: it.proposal.title,
        obstacle: :not_saved(why),
      })
    }

    fail e
  }

  @verdicts = not_sent + answer
}

fn dismiss() {
  @verdicts = none
  @owed.set(Owed {})
}

pub view RoutineResult() {
  if @verdicts is some(verdicts) {
    <VerdictDialog verdicts={verdicts.sorted_by(it => it.number)}/>
  } else if not @is_waiting and not @owed.value.numbers.is_empty() {
    <StandingDialog numbers={@owed.value.numbers}/>
  }
}

// This may appear while she's busy on another screen. So a click outside doesn't dismiss it, and
// the focus starts on its heading, where a typed space presses nothing.
view ResultDialog(heading: Str, children: view()) {
  <dialog.AlertDialog class="closing-dialog" aria-label={heading} on.close={dismiss()}>
    <h2 tabindex="-1" autofocus>{heading}</h2>
    <div class="stack">
      children()
      <footer class="row"><button class="primary end" on.click={dismiss()}>"Done"</button></footer>
    </div>
  </dialog.AlertDialog>
}

pub fn in_words(obstacle: Obstacle) -> Text {
  match obstacle {
    :missing => "There's no such case."
    :withdrawn => "It was withdrawn."
    :already_closed(by) => "It was already closed, by {by}."
    :not_routine => "It's no longer routine."
    :edited => "It was edited after it was ticked."
    :changed => "It changed after it was ticked."
    :began_to_govern(number) => "Decision #{number} began to govern it after it was ticked."
    :ceased_to_govern(number) => "Decision #{number} no longer governs it."
    :not_saved(why) => why
  }
}

view VerdictDialog(verdicts: List<Verdict>) {
  live closed = verdicts.filter(it => it.obstacle is none)
  live left = verdicts.filter(it => it.obstacle is not none)

  <ResultDialog heading="Closed {@closed.size} of {verdicts.size.with_noun("case", "cases")}">
    <VerdictList heading="Not closed" verdicts={@left}/>
    <VerdictList heading="Closed as “Followed precedent”" verdicts={@closed}/>
  </ResultDialog>
}

view VerdictList(heading: Str, verdicts: List<Verdict>) {
  if verdicts.is_empty() { return }

  <h3>{heading}</h3>
  <ul class="list verdicts">
    for verdict in verdicts key verdict.number {
      <li>
        <div>
          <span>"#{verdict.number} {verdict.title}"</span>
          if verdict.obstacle is some(obstacle) { <p class="warning">{in_words(obstacle)}</p> }
        </div>
      </li>
    }
  </ul>
}

// The confirmation may still be on its way, so this follows changes, even on a screen that doesn't.
view StandingDialog(numbers: List<CaseNumber>) {
  live standings = Server.routine.standings(numbers)
  live closed = @standings?.filter(it => it.fate is :decided(_, _))
  live heading = if @closed is some(closed) {
    "{closed.size} of {numbers.size.with_noun("case", "cases")} closed"
  } else {
    "Your routine cases"
  }

  task live { await Server.follow_changes() }

  <ResultDialog heading={@heading}>
    if @standings is some(standings) {
      <p class="muted">
        "This is how each case that you ticked stands now."
        if @closed?.size == 0 {
          " If your confirmation is still on its way, it may yet close them."
        }
      </p>
      <StandingList heading="Still open" cases={standings.filter(it => it.fate is :open)}/>
      <StandingList heading="Withdrawn" cases={standings.filter(it => it.fate is :withdrawn)}/>
      <StandingList heading="Closed" cases={@closed else []}/>
    } else {
      <p role="status">"Finding out what became of {locale.list(numbers.map(it => "#{it}"))}…"</p>
      if @standings.failure is some(error) { <p class="warning">{error.message}</p> }
    }
  </ResultDialog>
}

view StandingList(heading: Str, cases: List<Standing>) {
  if cases.is_empty() { return }

  <h3>{heading}</h3>
  <ul class="list verdicts">
    for case in cases {
      <li>
        <div>
          <span>"#{case.number} {case.title}"</span>
          if case.fate is :decided(outcome, by) {
            <p class="muted">"{outcome.past}, and closed by {by}."</p>
          }
        </div>
      </li>
    }
  </ul>
}
