// Sending a confirmation of routine cases, and saying which were closed, which weren't, and why.
// The manager may leave while she waits, so none of this belongs to a screen.
import json { Json }
import locale
import storage
import widgets/dialog
import ../../share/description { CaseNumber }
import ../../src/routine { CaseFate, LostTick, Obstacle, Tick }
import ../../src/votes { Reason }

const too_many = "Too many cases were ticked. Untick some, and try again."

// The cases that she ticked, from her press until she dismisses the result. These outlast a reload.
data Owed { numbers: List<CaseNumber> = [] }
Owed is Json

live owed = storage.slot("owed", Owed {}, area: :session)

// A case is `not_saved` if the whole confirmation failed, so that the server gave no verdict.
pub type Ending = closed | stopped(Obstacle) | not_saved(why: Text)

pub data Answer { key number: CaseNumber, title: Text, ending: Ending }

// This is none while the reply is on its way, and if it's been lost.
var answers: List<Answer>? = none
pub var is_waiting = false

// The cases that `lost` their ticks while the dialog was open aren't sent, but get an answer too.
pub fn close_and_report(ticks: List<Tick>, reason: Reason, lost: List<LostTick>) {
  numbers = ticks.map(it => it.proposal.number) + lost.map(it => it.number)
  @owed.set(Owed { numbers: numbers.sorted() })
  @is_waiting = true
  on_exit(() => { @is_waiting = false })

  not_sent =
    lost.map(it => Answer { number: it.number, title: it.title, ending: :stopped(it.obstacle) })
  verdicts = await Server.routine.close(ticks, reason) catch e {
    if e.kind is not :uncertain | :failed {
      why = if e.status == 413 { too_many } else { e.message }
      @answers = not_sent + ticks.map(it => Answer {
        number: it.proposal.number,
        title: it.proposal.title,
        ending: :not_saved(why),
      })
    }

    fail e
  }

  @answers = not_sent + verdicts.map(it => Answer {
    number: it.number,
    title: it.title,
    ending: if it.obstacle is some(obstacle) { :stopped(obstacle) } else { :closed },
  })
}

fn dismiss() {
  @answers = none
  @owed.set(Owed {})
}

pub view RoutineResult() {
  if @answers is some(answers) {
    <AnswersDialog answers={answers.sorted_by(it => it.number)}/>
  } else if not @is_waiting and not @owed.value.numbers.is_empty() {
    <FatesDialog numbers={@owed.value.numbers}/>
  }
}

// This may appear while she's busy on another screen. So a click outside doesn't dismiss it, and
// the focus starts on its heading, where a typed space presses nothing.
view ResultDialog(heading: Str, children: view()) {
  <dialog.AlertDialog class="closing-dialog" aria-label={heading} on.close={dismiss()}>
    <h2 tabindex="-1" autofocus>{heading}</h2>
    <div class="stack">
      children()
      <footer class="row"><button class="primary end" on.click={dismiss()}>"Done"</button></footer>
    </div>
  </dialog.AlertDialog>
}

pub fn in_words(obstacle: Obstacle) -> Text {
  match obstacle {
    :missing => "There's no such case."
    :withdrawn => "It was withdrawn."
    :already_closed(by) => "It was already closed, by {by}."
    :not_routine => "It's no longer routine."
    :edited => "It was edited after it was ticked."
    :changed => "It changed after it was ticked."
    :began_to_govern(number) => "Decision #{number} began to govern it after it was ticked."
    :ceased_to_govern(number) => "Decision #{number} no longer governs it."
  }
}

view AnswersDialog(answers: List<Answer>) {
  live closed = answers.filter(it => it.ending is :closed)
  live left = answers.filter(it => it.ending is not :closed)

  <ResultDialog heading="Closed {@closed.size} of {answers.size.with_noun("case", "cases")}">
    <CaseList heading="Not closed" lines={@left.map(answer_line)} note_class="warning"/>
    <CaseList heading="Closed as “Followed precedent”" lines={@closed.map(answer_line)}/>
  </ResultDialog>
}

fn answer_line(answer: Answer) -> Line {
  note: Text? = match answer.ending {
    :closed => none
    :stopped(obstacle) => in_words(obstacle)
    :not_saved(why) => why
  }

  Line { number: answer.number, title: answer.title, note }
}

// The confirmation may still be on its way, so this follows changes, even on a screen that doesn't.
view FatesDialog(numbers: List<CaseNumber>) {
  live fates = Server.routine.fates(numbers)
  live closed = @fates?.filter(it => it.fate is :decided(_, _))
  live heading = if @closed is some(closed) {
    "{closed.size} of {numbers.size.with_noun("case", "cases")} closed"
  } else {
    "Your routine cases"
  }

  task live { await Server.follow_changes() }

  <ResultDialog heading={@heading}>
    if @fates is some(fates) {
      <p class="muted">
        "This is how each case that you ticked stands now."
        if @closed?.size == 0 {
          " If your confirmation is still on its way, it may yet close them."
        }
      </p>
      <CaseList heading="Still open" lines={fates.filter(it => it.fate is :open).map(fate_line)}/>
      <CaseList
        heading="Withdrawn"
        lines={fates.filter(it => it.fate is :withdrawn).map(fate_line)}
      />
      <CaseList heading="Closed" lines={(@closed else []).map(fate_line)}/>
    } else {
      <p role="status">"Finding out what became of {locale.list(numbers.map(it => "#{it}"))}…"</p>
      if @fates.failure is some(error) { <p class="warning">{error.message}</p> }
    }
  </ResultDialog>
}

fn fate_line(case: CaseFate) -> Line {
  note: Text? = match case.fate {
    :open | :withdrawn => none
    :decided(outcome, by) => "{outcome.past}, and closed by {by}."
  }

  Line { number: case.number, title: case.title, note }
}

data Line { key number: CaseNumber, title: Text, note: Text? }

view CaseList(heading: Str, lines: List<Line>, note_class: Literal = "muted") {
  if lines.is_empty() { return }

  <h3>{heading}</h3>
  <ul class="list verdicts">
    for line in lines {
      <li>
        <div>
          <span>"#{line.number} {line.title}"</span>
          if line.note is some(note) { <p class={note_class}>{note}</p> }
        </div>
      </li>
    }
  </ul>
}
