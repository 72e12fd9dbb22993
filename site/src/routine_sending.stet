// Sending a confirmation of routine cases, and keeping the answer for each. The manager may leave
// while she waits, so none of this belongs to a screen.
import ../../share/description { CaseNumber }
import ../../src/routine { LostTick, Obstacle, Tick }
import ../../src/votes { Reason }
import ./routine_owed

const too_many = "Too many cases were ticked. Untick some, and try again."

// A case is `not_saved` if the whole confirmation failed, so that the server gave no verdict.
pub type Ending = closed | stopped(Obstacle) | not_saved(why: Text)

pub data Answer { key number: CaseNumber, title: Text, ending: Ending }

// This is none while the reply is on its way, and if it's been lost.
pub var answers: List<Answer>? = none
pub var is_waiting = false

// The cases that `lost` their ticks while the dialog was open aren't sent, but get an answer too.
pub fn close_and_report(ticks: List<Tick>, reason: Reason, lost: List<LostTick>) {
  routine_owed.remember(ticks.map(it => it.proposal.number) + lost.map(it => it.number))
  @is_waiting = true
  on_exit(() => { @is_waiting = false })

  not_sent =
    lost.map(it => Answer { number: it.number, title: it.title, ending: :stopped(it.obstacle) })
  verdicts = await Server.routine.close(ticks, reason) catch e {
    if e.kind is not :uncertain | :failed {
      why = if e.status == 413 { too_many } else { e.message }
      @answers = not_sent + ticks.map(it => Answer {
        number: it.proposal.number,
        title: it.proposal.title,
        ending: :not_saved(why),
      })
    }

    fail e
  }

  @answers = not_sent + verdicts.map(it => Answer {
    number: it.number,
    title: it.title,
    ending: if it.obstacle is some(obstacle) { :stopped(obstacle) } else { :closed },
  })
}

pub fn dismiss() {
  @answers = none
  routine_owed.forget()
}
