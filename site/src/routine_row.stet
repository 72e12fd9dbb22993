// One routine case, with its tick and all that it would follow.
import ../../share/description { CaseNumber }
import ../../src/factors { ListedFactor }
import ../../src/precedents { EarlierDecision }
import ../../src/routine { Proposal, RoutineCase }
import ./case_numbers
import ./comparison_table { ComparisonTable }
import ./precedent_panel { DecisionList, explanation }

const max_named = 5

// Hundreds of decisions may govern each of hundreds of cases, so only the closest are named at
// first, and each is just a number until it's pressed.
pub view RoutineRow(
  case: RoutineCase,
  decisions: List<EarlierDecision>,
  alongside: List<Proposal>,
  listed: List<ListedFactor>,
  is_new: Bool,
  is_ticked: Bool,
  on.tick: Bool,
) {
  var compared: CaseNumber? = none
  live about = case.proposal
  live outcome = @about.precedent.outcome

  <li class="stack routine-case">
    <div class="heading">
      <label>
        <input type="checkbox" checked={is_ticked} on.change={on.tick(checked)}/>
        <span>"#{@about.number} {@about.title}"</span>
      </label>
      <span class="number">"R$ {@about.amount}"</span>
    </div>
    <div class="row follows">
      <span class="badge outcome {@outcome.name}">
        "{@outcome.verb} {case.tally.score(@outcome)}"
      </span>
      if case.reconsiders is some(earlier) { <span class="badge">"Reconsiders #{earlier}"</span> }
      if is_new { <span class="badge warning">"Newly routine"</span> }
      <span>"Follows"</span>
      <CompareButtons case={@about.number} others={case.follows} compared={edit @compared}/>
    </div>
    if not alongside.is_empty() {
      <div class="row follows alongside">
        <span>"Also follows, from this list"</span>
        <CompareButtons
          case={@about.number}
          others={alongside.map(it => it.number)}
          compared={edit @compared}
        />
      </div>
    }
    if not case.stalls.is_empty() {
      stalled = case_numbers.in_full(case.stalls)
      <p class="alert warning stalls" role="status">
        "Closing this would stall an overruling. The votes to overrule on {stalled} would have to be cast again."
      </p>
    }
    if @compared is some(number) and @about.governing.has(number) {
      <div class="opened">
        <DecisionList
          decisions={decisions.filter(it => it.number == number)}
          facts={@about.precedent.facts}
          listed={listed}
          opens_first={true}
        />
      </div>
    } else if alongside.first_where(it => it.number == @compared) is some(earlier) {
      <ComparisonWithTicked earlier={earlier} case={@about} listed={listed}/>
    }
  </li>
}

view CompareButtons(case: CaseNumber, others: List<CaseNumber>, edit compared: CaseNumber?) {
  var shows_all = false
  live named = min(max_named, others.size)

  for other in others[..@named] {
    <CompareButton case={case} other={other} compared={edit @compared}/>
  }
  if others.size > @named {
    <button
      type="button"
      class="small"
      aria-label="{others.size - @named} more to compare #{case} with"
      aria-expanded={@shows_all}
      on.click={@shows_all = not @shows_all}
    >
      "{others.size - @named} more"
    </button>
    if @shows_all {
      <div class="row rest">
        for other in others[@named..] {
          <CompareButton case={case} other={other} compared={edit @compared}/>
        }
      </div>
    }
  }
}

view CompareButton(case: CaseNumber, other: CaseNumber, edit compared: CaseNumber?) {
  <button
    type="button"
    class="small"
    aria-label="Compare #{case} with #{other}"
    aria-expanded={@compared == other}
    on.click={@compared = if @compared == other { none } else { other }}
  >
    "#{other}"
  </button>
}

view ComparisonWithTicked(earlier: Proposal, case: Proposal, listed: List<ListedFactor>) {
  <div class="stack opened">
    <strong>"#{earlier.number} {earlier.title}"</strong>
    <small class="muted">"It's closed first, and then governs this case."</small>
    <p class="explanation">{explanation(earlier.precedent, case.precedent.facts, listed)}</p>
    <ComparisonTable
      number={earlier.number}
      earlier={earlier.precedent}
      facts={case.precedent.facts}
      listed={listed}
    />
  </div>
}
