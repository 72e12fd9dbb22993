// The dialog in which a manager closes the routine cases in one go.
import icons { Icon }
import widgets/dialog
import ../../share/precedent { Outcome }
import ../../share/reais
import ../../src/factors { ListedFactor }
import ../../src/routine { Agenda, LostTick, Proposal, Tick }
import ../../src/votes { Reason }
import ./layout { LongField }
import ./routine_obstacles { in_words }
import ./routine_row { RoutineRow }
import ./routine_sending { close_and_report }

// The dialog stays when the button goes, so that the manager can read what happened.
pub view RoutineButton(count: Int, listed: List<ListedFactor>) {
  var is_open = false

  if count > 0 {
    <button disabled={routine_sending.is_waiting} on.click={@is_open = true}>
      <Icon name={icons.gavel}/>
      "Close routine cases ({count})"
    </button>
  }
  if @is_open {
    <RoutineDialog listed={listed} on.close={@is_open = false}/>
  }
}

view RoutineDialog(listed: List<ListedFactor>, on.close) {
  live agenda = Server.routine.list()

  <dialog.Dialog class="closing-dialog" aria-label="Close routine cases" on.close={on.close()}>
    <h2>"Close routine cases"</h2>
    if @agenda is some(agenda) {
      <RoutineForm agenda={agenda} listed={listed} on.close={on.close()}/>
    } else {
      <p class="muted" role="status">{@agenda.failure?.message else "Finding them…"}</p>
      <footer><button type="button" on.click={on.close()}>"Cancel"</button></footer>
    }
  </dialog.Dialog>
}

// The ticked cases that will be closed before this one, and will then govern it. The same list is
// drawn and sent. The closest comes first, and of equally close ones, the last to be closed.
fn alongside(case: Proposal, ticked: [Proposal]) -> List<Proposal> {
  facts = case.precedent.facts
  earlier = ticked.filter(it => it.number < case.number and it.precedent.governs(facts))
  earlier.reversed().sorted_by(it => it.precedent.count_lines(facts, :reinforces))
}

view RoutineForm(agenda: Agenda, listed: List<ListedFactor>, on.close) {
  // Each is as the manager saw it when it was ticked, and the lowest number comes first.
  var ticked: List<Proposal> =
    agenda.cases.filter(it => it.stalls.is_empty()).map(it => it.proposal)
  var at_first = agenda.cases.map(it => it.proposal.number)
  var is_answered = false

  // These lost their ticks to someone else's change. They aren't sent, but are named in the result.
  var unticked = List<Proposal>()
  live reasons = Server.routine.why_unticked(@unticked)
  live notices = @reasons
    else @unticked.map(it => LostTick { number: it.number, title: it.title, obstacle: :changed })

  task untick_what_changed {
    restart on agenda

    @unticked.append(@ticked.filter(seen => not agenda.cases.any(it => it.proposal == seen)))
    @ticked.retain(seen => not @unticked.has(seen))
  }

  fn set_tick(case: Proposal, is_ticked: Bool) {
    @unticked.retain(it => it.number != case.number)
    @ticked.retain(it => it.number != case.number)
    if is_ticked {
      @ticked.insert(@ticked.count(it => it.number < case.number), case)
    }
  }

  fn confirm(reason: Reason) {
    ticks = @ticked.map(proposal => Tick {
      proposal,
      alongside: alongside(proposal, @ticked).map(it => it.number),
    })

    await close_and_report(ticks, reason, @notices)
    @is_answered = true
  }

  // If `confirm` called this handler itself, a reloaded page couldn't take back its own warning
  // that the change may have been lost.
  task close_when_answered {
    run while @is_answered

    on.close()
  }

  <div class="routine-body">
    <p class="muted">
      "A sound decision governs each of these, more than half of the team has voted, and every vote goes its way. Press a decision's number to compare."
    </p>
    if agenda.cases.is_empty() { <p class="empty">"No case is routine now."</p> }

    // This stays out of the form. There, Enter on a tick would send it, and sending it would take
    // minutes with a long history, since the page first goes over each of a form's controls.
    <ul class="routine" inert={routine_sending.is_waiting}>
      for case in agenda.cases key case.proposal.number {
        <RoutineRow
          case={case}
          decisions={agenda.decisions}
          alongside={alongside(case.proposal, @ticked)}
          listed={listed}
          is_new={not @at_first.has(case.proposal.number)}
          is_ticked={@ticked.has(case.proposal)}
          on.tick={set_tick(case.proposal, value)}
        />
      }
    </ul>

    // allow(unchecked-edit): the reason starts blank, and the server checks each tick that's sent.
    <form on.submit={await confirm(form)}>
      <LongField label="Reason (optional)" name="reason" rows="2"/>
      <p class="muted">
        "A decision can't be edited, and governs later cases until it's overruled."
      </p>
      <footer>
        if not @notices.is_empty() { <Unticked notices={@notices}/> }
        <Totals ticked={@ticked}/>
        <button type="button" on.click={on.close()}>"Cancel"</button>
        <button class="primary" disabled={@ticked.is_empty()}>"Close the ticked cases"</button>
      </footer>
    </form>
  </div>
}

view Unticked(notices: List<LostTick>) {
  <div class="alert warning changed" role="alert">
    <div>
      <strong>"No longer ticked:"</strong>
      <ul>
        for notice in notices { <li>"#{notice.number}: {in_words(notice.obstacle)}"</li> }
      </ul>
    </div>
  </div>
}

view Totals(ticked: List<Proposal>) {
  <p class="row totals">
    for outcome in Outcome.all {
      amounts = ticked.filter(it => it.precedent.outcome == outcome).map(it => it.amount)
      <strong class="{outcome.name}">"R$ {reais.total(amounts)} to {outcome.name}"</strong>
    }
  </p>
}
