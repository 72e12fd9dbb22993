// When an earlier decision governs a case. The server decides by these functions, and the page
// explains with them.
import ./factor { FactorId, Side }

pub table Outcome | verb: Str | past: Str {
  approve         | "Approve" | "Approved"
  refuse          | "Refuse"  | "Refused"
}

pub table Outcome.opposite(self) -> Outcome {
  :approve => :refuse
  :refuse  => :approve
}

// The factors that are ticked on a case.
pub data Facts { favorable: List<FactorId> = [], unfavorable: List<FactorId> = [] }

pub fn Facts.on(self, side: Side) -> [FactorId] {
  if side is :favorable { @favorable } else { @unfavorable }
}

pub fn Facts.is_empty(self) -> Bool { @favorable.is_empty() and @unfavorable.is_empty() }

// Has each factor once, in the order of the list, so that the same ticks are always equal.
pub fn Facts.in_order(self) -> Facts {
  Facts {
    favorable: Set.of(@favorable).into_list().sorted(),
    unfavorable: Set.of(@unfavorable).into_list().sorted(),
  }
}

// Whether these facts make at least as good an argument for claiming the credit as the others do.
fn Facts.is_as_strong_as(self, other: Facts) -> Bool {
  other.favorable.all(id => @favorable.has(id))
    and @unfavorable.all(id => other.unfavorable.has(id))
}

// What a decision says to later cases: on these facts, that outcome.
pub data Precedent { outcome: Outcome, facts: Facts }

pub fn Precedent.governs(self, case: Facts) -> Bool {
  claim if @outcome is :approve {
    result
      == ((every id in @facts.favorable { case.favorable.has(id) })
        and (every id in case.unfavorable { @facts.unfavorable.has(id) }))
  }

  claim if @outcome is :refuse {
    result
      == ((every id in @facts.unfavorable { case.unfavorable.has(id) })
        and (every id in case.favorable { @facts.favorable.has(id) }))
  }

  match @outcome {
    :approve => case.is_as_strong_as(@facts)
    :refuse => @facts.is_as_strong_as(case)
  }
}

pub fn Precedent.contradicts(self, other: Precedent) -> Bool {
  @outcome != other.outcome and @governs(other.facts)
}

pub proof fn like_cases_are_decided_alike(earlier: Precedent) {
  claim earlier.governs(earlier.facts)
}

// So it doesn't matter which of two decisions came first.
pub proof fn contradiction_is_mutual(one: Precedent, other: Precedent) {
  claim one.contradicts(other) == other.contradicts(one)
}

// So while no two standing decisions contradict each other, no case is told both things.
pub proof fn only_a_contradiction_pulls_both_ways(one: Precedent, other: Precedent, case: Facts) {
  claim if one.governs(case) and other.governs(case) and not one.contradicts(other) {
    one.outcome == other.outcome
  }
}

// So whatever governed a decision that followed it also governs every case that this one does.
pub proof fn governing_is_inherited(earlier: Precedent, follower: Precedent, case: Facts) {
  claim if earlier.outcome == follower.outcome and earlier.governs(follower.facts) {
    earlier.governs(case) or not follower.governs(case)
  }
}

// ## Comparing a case with a decision

// A factor that the earlier decision has, or the case, or both.
pub data Line { factor: FactorId, side: Side, in_decision: Bool, in_case: Bool }

// A difference either makes the decision's outcome fit the case even better, or sets the case
// apart.
pub type Effect = same | reinforces | distinguishes

pub table effect(outcome: Outcome, side: Side, in_decision: Bool, in_case: Bool) -> Effect {
  _        | _            | true  | true  => :same
  _        | _            | false | false => :same
  :approve | :favorable   | false | true  => :reinforces
  :approve | :unfavorable | true  | false => :reinforces
  :refuse  | :unfavorable | false | true  => :reinforces
  :refuse  | :favorable   | true  | false => :reinforces
  _        | _            | _     | _     => :distinguishes
}

pub fn Line.effect(self, outcome: Outcome) -> Effect {
  effect(outcome, @side, @in_decision, @in_case)
}

// The favorable factors come first.
pub fn Precedent.compare(self, case: Facts) -> List<Line> {
  // The comparison never tells a different story from the rule.
  claim @governs(case) == (every line in result { line.effect(@outcome) != :distinguishes })

  side_lines(:favorable, @facts.favorable, case.favorable)
    + side_lines(:unfavorable, @facts.unfavorable, case.unfavorable)
}

fn side_lines(side: Side, decided: [FactorId], ticked: [FactorId]) -> List<Line> {
  added = ticked.filter(factor => not decided.has(factor))
  decided.map(factor => Line { factor, side, in_decision: true, in_case: ticked.has(factor) })
    + added.map(factor => Line { factor, side, in_decision: false, in_case: true })
}

pub fn Precedent.count_lines(self, case: Facts, wanted: Effect) -> Int {
  @compare(case).count(line => line.effect(@outcome) == wanted)
}
