// What earlier decisions say about a case.
import icons { Icon }
import locale
import ../../share/precedent { Facts, Outcome, Precedent }
import ../../src/factors { ListedFactor }
import ../../src/precedents { EarlierDecision, Findings }
import ./comparison_table { ComparisonTable }
import ./facts { factor_name }
import ./setback { Setback }

table direction(outcome: Outcome) -> Str {
  :approve => "approving"
  :refuse  => "refusing"
}

fn headline(governing: [EarlierDecision]) -> Text {
  closest = governing.first() else return "No earlier decision governs this case"
  subject = governing.size.with_noun("earlier decision points", "earlier decisions point")
  "{subject} to {direction(closest.precedent.outcome)}"
}

// Says in a sentence why a decision governs these facts, or why it doesn't.
pub fn explanation(earlier: Precedent, facts: Facts, listed: [ListedFactor]) -> Text {
  apart = earlier.compare(facts).first_where(line => line.effect(earlier.outcome) is :distinguishes)
  if apart is some(line) {
    has = if line.in_case { "also has" } else { "lacks" }
    return "It would govern, but this case {has} “{factor_name(listed, line.factor)}”."
  }

  count = earlier.count_lines(facts, :reinforces)
  if count == 0 { return "This case has exactly the same factors." }
  how = if earlier.outcome is :approve { "stronger" } else { "weaker" }
  "This case is {how} by {count.with_noun("factor", "factors")}, and the same in the rest."
}

pub view PrecedentPanel(findings: Findings, listed: List<ListedFactor>) {
  <div class="card stack governing">
    <Headline governing={findings.governing}/>
    if findings.governing.is_empty() {
      <p class="muted">"A simple majority decides it, and the result will govern later cases."</p>
    }
    <DecisionList
      decisions={findings.governing}
      facts={findings.facts}
      listed={listed}
      opens_first={true}
    />
  </div>
  if not findings.near.is_empty() {
    <div class="card stack near">
      <h2>"One factor away"</h2>
      <DecisionList
        decisions={findings.near}
        facts={findings.facts}
        listed={listed}
        opens_first={false}
      />
    </div>
  }
}

// The same for a case that has been decided.
pub view PastPanel(findings: Findings, has_overruled: Bool, listed: List<ListedFactor>) {
  if not findings.governing.is_empty() {
    <div class="card stack governing">
      <h2>
        if has_overruled { "What it overruled" } else { "What it followed" }
      </h2>
      <DecisionList
        decisions={findings.governing}
        facts={findings.facts}
        listed={listed}
        opens_first={true}
      />
    </div>
  }
}

view Headline(governing: List<EarlierDecision>) {
  live outcome = governing.first()?.precedent.outcome

  <h2 class="headline" class.approve={@outcome == :approve} class.refuse={@outcome == :refuse}>
    <Icon name={icons.scale}/>
    {headline(governing)}
  </h2>
}

pub view DecisionList(
  decisions: List<EarlierDecision>,
  facts: Facts,
  listed: List<ListedFactor>,
  opens_first: Bool,
) {
  for i, earlier in decisions {
    <DecisionRow
      earlier={earlier}
      facts={facts}
      listed={listed}
      starts_open={opens_first and i == 0}
    />
  }
}

view DecisionRow(
  earlier: EarlierDecision,
  facts: Facts,
  listed: List<ListedFactor>,
  starts_open: Bool,
) {
  var is_open = starts_open
  live outcome = earlier.precedent.outcome

  <div class="earlier">
    <div class="earlier-heading">
      <div>
        <a href="/cases/{earlier.number}">"#{earlier.number} {earlier.title}"</a>
        <small class="muted">
          "{@outcome.past} {earlier.tally.score(@outcome)} "
          "on {locale.moment_date(earlier.closed_at)} · {earlier.uf.label}"
        </small>
        if Setback.of(earlier.overruled_by, earlier.undermined_by) is some(setback) {
          <span class="badge warning setback">{setback.in_words()}</span>
        }
      </div>
      <button
        type="button"
        class="ghost small"
        aria-label="Compare with #{earlier.number}"
        aria-expanded={@is_open}
        on.click={@is_open = not @is_open}
      >
        "Compare"
        <Icon name={if @is_open { icons.chevron_up } else { icons.chevron_down }}/>
      </button>
    </div>
    <p class="explanation">{explanation(earlier.precedent, facts, listed)}</p>
    if @is_open {
      <ComparisonTable
        number={earlier.number}
        earlier={earlier.precedent}
        facts={facts}
        listed={listed}
      />
      if not earlier.reason.is_blank() {
        <p class="typed muted">"The reason given for #{earlier.number}: “{earlier.reason}”"</p>
      }
    }
  </div>
}
