// Telling a manager which routine cases were closed, which weren't, and why. That's from the
// server's reply, or from the record if the reply has been lost.
import widgets/dialog
import ../../share/description { CaseNumber }
import ../../src/routine { CaseFate }
import ./case_numbers
import ./routine_obstacles { in_words }
import ./routine_owed
import ./routine_sending { Answer, dismiss }

pub view RoutineResult() {
  if routine_sending.answers is some(answers) {
    <AnswersDialog answers={answers.sorted_by(it => it.number)}/>
  } else if not routine_sending.is_waiting and not routine_owed.numbers.is_empty() {
    <FatesDialog numbers={routine_owed.numbers}/>
  }
}

// ## From the reply

view AnswersDialog(answers: List<Answer>) {
  live closed = answers.filter(it => it.ending is :closed)
  live left = answers.filter(it => it.ending is not :closed)

  <ResultDialog heading="Closed {@closed.size} of {answers.size.with_noun("case", "cases")}">
    <CaseList heading="Not closed" lines={@left.map(answer_line)} note_class="warning"/>
    <CaseList heading="Closed as “Followed precedent”" lines={@closed.map(answer_line)}/>
  </ResultDialog>
}

fn answer_line(answer: Answer) -> Line {
  note: Text? = match answer.ending {
    :closed => none
    :stopped(obstacle) => in_words(obstacle)
    :not_saved(why) => why
  }

  Line { number: answer.number, title: answer.title, note }
}

// ## From the record

// The confirmation may still be on its way, so this follows changes, even on a screen that doesn't.
view FatesDialog(numbers: List<CaseNumber>) {
  live fates = Server.routine.fates(numbers)
  live closed = @fates?.filter(it => it.fate is :decided(_, _))
  live heading = if @closed is some(closed) {
    "{closed.size} of {numbers.size.with_noun("case", "cases")} closed"
  } else {
    "Your routine cases"
  }

  task live { await Server.follow_changes() }

  <ResultDialog heading={@heading}>
    if @fates is some(fates) {
      <p class="muted">
        "This is how each case that you ticked stands now."
        if @closed?.size == 0 {
          " If your confirmation is still on its way, it may yet close them."
        }
      </p>
      <CaseList heading="Still open" lines={fates.filter(it => it.fate is :open).map(fate_line)}/>
      <CaseList
        heading="Withdrawn"
        lines={fates.filter(it => it.fate is :withdrawn).map(fate_line)}
      />
      <CaseList heading="Closed" lines={(@closed else []).map(fate_line)}/>
    } else {
      <p role="status">"Finding out what became of {case_numbers.in_full(numbers)}…"</p>
      if @fates.failure is some(error) { <p class="warning">{error.message}</p> }
    }
  </ResultDialog>
}

fn fate_line(case: CaseFate) -> Line {
  note: Text? = match case.fate {
    :open | :withdrawn => none
    :decided(outcome, by) => "{outcome.past}, and closed by {by}."
  }

  Line { number: case.number, title: case.title, note }
}

// ## What both are drawn with

// This may appear while she's busy on another screen. So a click outside doesn't dismiss it, and
// the focus starts on its heading, where a typed space presses nothing.
view ResultDialog(heading: Str, children: view()) {
  <dialog.AlertDialog class="closing-dialog" aria-label={heading} on.close={dismiss()}>
    <h2 tabindex="-1" autofocus>{heading}</h2>
    <div class="stack">
      children()
      <footer class="row"><button class="primary end" on.click={dismiss()}>"Done"</button></footer>
    </div>
  </dialog.AlertDialog>
}

data Line { key number: CaseNumber, title: Text, note: Text? }

view CaseList(heading: Str, lines: List<Line>, note_class: Literal = "muted") {
  if lines.is_empty() { return }

  <h3>{heading}</h3>
  <ul class="list verdicts">
    for line in lines {
      <li>
        <div>
          <span>"#{line.number} {line.title}"</span>
          if line.note is some(note) { <p class={note_class}>{note}</p> }
        </div>
      </li>
    }
  </ul>
}
