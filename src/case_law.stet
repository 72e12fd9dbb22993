// Finding the decisions that govern a case, and adding to them.
part of state

// A decision that has been overruled governs nothing.
pub fn Decision.governs(self, facts: Facts) -> Bool {
  @overruled_by is none and @precedent.governs(facts)
}

fn State.governing(self, facts: Facts) -> List<CaseNumber> {
  claim every number: CaseNumber {
    result.has(number)
      == (@decisions.row(number) is some(earlier)
        and earlier.overruled_by is none
        and earlier.precedent.governs(facts))
  }

  claim result.all_distinct(it => it)

  @decisions.all().keys().filter(number => @decisions.get(number) is some(it) and it.governs(facts))
}

// The standing decisions that this one would contradict.
fn State.opposing(self, proposed: Precedent) -> List<CaseNumber> {
  claim every number: CaseNumber {
    result.has(number)
      == (@decisions.row(number) is some(earlier)
        and earlier.overruled_by is none
        and earlier.precedent.contradicts(proposed))
  }

  @governing(proposed.facts)
    .filter(number => @decisions.get(number)?.precedent.outcome != proposed.outcome)
}

fn State.is_unopposed(self, proposed: Precedent) -> Bool {
  claim result == every number: CaseNumber {
    if @decisions.row(number) is some(earlier) and earlier.overruled_by is none {
      not earlier.precedent.contradicts(proposed)
    }
  }

  @opposing(proposed).is_empty()
}

// The outcomes that standing decisions point to. They never contradict each other, so there's at
// most one.
fn State.pointed_to(self, facts: Facts) -> List<Outcome> {
  claim every outcome: Outcome {
    result.has(outcome) == any number: CaseNumber {
      @decisions.row(number) is some(earlier)
        and earlier.governs(facts)
        and earlier.precedent.outcome == outcome
    }
  }

  claim (result.size == 1) == (result.has(:approve) != result.has(:refuse))

  @outcomes_of(@governing(facts))
}

// Has each outcome once, however many of these decisions have it.
fn State.outcomes_of(self, numbers: [CaseNumber]) -> List<Outcome> {
  var outcomes = List<Outcome>()
  if @any_went(numbers, :approve) { outcomes.push(:approve) }
  if @any_went(numbers, :refuse) { outcomes.push(:refuse) }
  outcomes
}

fn State.any_went(self, numbers: [CaseNumber], outcome: Outcome) -> Bool {
  numbers.any(number => @decisions.get(number)?.precedent.outcome == outcome)
}

// Closes the vote on a case. `shown` and `doubted` are from the manager's screen, and
// main.stet lets only `closing.close` and `routine.close` call this.
pub fn State.decide(
  edit self,
  tx: Tx,
  number: CaseNumber,
  outcome: Outcome,
  reason: Reason,
  shown: [CaseNumber],
  doubted: [CaseNumber],
) {
  // Each earlier decision that still stands is unchanged, and isn't contradicted.
  claim if succeeds {
    @decisions.row(number) is some(made) and every other: CaseNumber {
      if other != number
          and @decisions.row(other) is some(earlier)
          and earlier.overruled_by is none {
        identical(@decisions.row(other), (old self).decisions.row(other))
          and not earlier.precedent.contradicts(made.precedent)
      }
    }
  }

  spec facts = (old self).cases.row(number)?.description.facts else Facts {}
  claim if succeeds and (old self).is_consistent() and shown == (old self).governing(facts) {
    record_is_true(old self, self)
  }

  claim if succeeds and @decisions.row(number) is some(made) and made.basis is :overruling {
    (old self).cases.row(number) is some(voted_on)
      and most_took_part(voted_on, made, team_in(tx.members))
      and stands_without_early_votes(voted_on, made)
  }

  claim if succeeds and @decisions.row(number)?.basis == :overruling {
    (old self).cases.row(number) is some(voted_on)
      and doubts_only(old self, self, (old self).newly_in_doubt(voted_on, shown))
  }

  case = @case_to_close(tx, number)
  precedent = Precedent { outcome, facts: case.description.facts }
  @check_all_shown(precedent.facts, shown)
  pointed_to = @pointed_to(precedent.facts)
  turnout = case.turnout(shown, pointed_to, team_in(tx.members))
  basis = voting.basis_for(outcome, case.tally(), pointed_to, turnout)
    else fail calls.invalid("The votes don't allow that outcome.")
  if basis.needs_reason and reason.is_blank() {
    fail calls.invalid("Say why, for whoever meets this decision later.", field: "reason")
  }

  // The basis agrees with what governs the case, and all of that points one way.
  prove (basis is :majority | :tie_break) == @governing(precedent.facts).is_empty()
  prove (basis is :overruling) != @is_unopposed(precedent)
  proof no_case_is_governed_both_ways(self, precedent.facts)

  decision = Decision {
    precedent,
    tally: case.tally(),
    basis,
    reason,
    shown,
    closed_by: tx.user_id,
    closed_at: tx.now,
    place: @decisions.size() + 1,
    doubted,
  }

  proof turnout_meets_the_rules(case, decision, pointed_to, team_in(tx.members))
  spec (closed, ended) = (case, @opposing(precedent))
  overrule(edit @decisions, @opposing(precedent), number)
  @decisions.insert(number, decision)
  @cases.put(number, Case { ..case, status: :decided })
  if basis is :overruling {
    proof overruling_doubts_only_those_listed(old self, self, number, closed, shown, ended)
  }
}

fn overrule(
  edit decisions: store.Table<CaseNumber, Decision>,
  numbers: [CaseNumber],
  by: CaseNumber,
) {
  claim decisions.size() == (old decisions).size()
  claim every number: CaseNumber {
    identical(
      decisions.row(number),
      marked_if(numbers.has(number), (old decisions).row(number), by),
    )
  }

  for overruled in numbers {
    _ = decisions.update(overruled, earlier => { earlier.overruled_by = by })
  }
}

spec fn marked_if(is_overruled: Bool, row: Decision?, by: CaseNumber) -> Decision? {
  if is_overruled and row is some(earlier) { Decision { ..earlier, overruled_by: by } } else { row }
}

pub fn State.check_all_shown(self, facts: Facts, shown: [CaseNumber]) {
  if @governing(facts).first_where(number => not shown.has(number)) is some(missed) {
    fail calls.invalid(
      "Decision #{missed} now governs this case, and wasn't on your screen. Read the comparison, and then try again."
    )
  }
}
