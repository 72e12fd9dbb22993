// What it takes for an open case to be routine, and what closing such cases does.
part of state

// The rule as NOTES.md gives it. It doesn't call `position`, so that a slip there is caught.
pub spec fn State.is_routine(self, case: Case, outcome: Outcome, team: [Text]) -> Bool {
  case.status is :open
    and 2 * team.count(id => case.votes.has(id)) > team.size
    and (every _, vote in case.votes { vote.outcome == outcome })
    and any number: CaseNumber {
      @decisions.row(number) is some(earlier)
        and earlier.governs(case.description.facts)
        and earlier.precedent.outcome == outcome
        and not @is_undermined(@footings(), number)
    }
}

// Closes a case whose votes all go the way of what governs it. `shown` has all of that.
pub fn State.follow(
  edit self,
  tx: Tx,
  number: CaseNumber,
  precedent: Precedent,
  reason: Reason,
  shown: [CaseNumber],
) {
  proved require is_manager(tx.role) and @decisions.row(number) is none
  proved require @cases.row(number) is some(case) and @agrees_with(case, precedent)
  proved require shown == @governing(precedent.facts)
  claim succeeds and only_followed(old self, self, tx)
  claim every other: CaseNumber {
    other == number or identical(@decisions.row(other), (old self).decisions.row(other))
  }

  claim @decisions.row(number) is some(made)
    and made.precedent == precedent
    and made.reason == reason
    and made.shown == shown

  @decide(tx, number, precedent.outcome, reason, shown, [])
  prove every other: CaseNumber {
    other == number or identical(@decisions.row(other), (old self).decisions.row(other))
  }

  prove @decisions.row(number) is some(made) and closes_as_voted(old self, self, tx, number, made)
  prove @decisions.row(number) is some(made) and cites_in_turn(old self, self, number, made)
}

// ## What closing several comes to, from which the rules in rules.stet are proved

// Whether the case is open on these facts, and its votes and what governs it are all for this
// outcome.
pub spec fn State.agrees_with(self, case: Case, precedent: Precedent) -> Bool {
  case.status is :open
    and case.description.facts == precedent.facts
    and case.tally().votes_to(precedent.outcome) > 0
    and case.tally().votes_to(precedent.outcome.opposite()) == 0
    and @is_pointed_to(precedent.facts, precedent.outcome)
    and not @is_pointed_to(precedent.facts, precedent.outcome.opposite())
}

spec fn State.is_pointed_to(self, facts: Facts, outcome: Outcome) -> Bool {
  any number: CaseNumber {
    @decisions.row(number) is some(it) and it.governs(facts) and it.precedent.outcome == outcome
  }
}

// Whether all that happened is that a manager closed some such cases, one after another.
pub spec fn only_followed(before: State, after: State, tx: Tx) -> Bool {
  identical(after, State { ..before, cases: after.cases, decisions: after.decisions })
    and before.decisions.size() <= after.decisions.size()
    and every number: CaseNumber {
      if before.decisions.row(number) is none and after.decisions.row(number) is some(made) {
        closes_as_voted(before, after, tx, number, made)
          and cites_in_turn(before, after, number, made)
      } else {
        identical(after.decisions.row(number), before.decisions.row(number))
          and identical(after.cases.row(number), before.cases.row(number))
      }
    }
}

spec fn closes_as_voted(
  before: State,
  after: State,
  tx: Tx,
  number: CaseNumber,
  made: Decision,
) -> Bool {
  before.cases.row(number) is some(case)
    and before.agrees_with(case, made.precedent)
    and identical(after.cases.row(number), some(Case { ..case, status: :decided }))
    and made.tally == case.tally()
    and made.basis is :followed
    and made.overruled_by is none
    and is_manager(tx.role)
    and made.closed_by == tx.user_id
    and made.closed_at == tx.now
}

spec fn cites_in_turn(before: State, after: State, number: CaseNumber, made: Decision) -> Bool {
  before.decisions.size() < made.place <= after.decisions.size()
    and made.shown.all_distinct(it => it)
    and every other: CaseNumber {
      if other != number and after.decisions.row(other) is some(it) {
        is_old = before.decisions.row(other) is not none
        (is_old or it.place != made.place)
          and made.shown.has(other)
            == (it.governs(made.precedent.facts) and (is_old or it.place < made.place))
      } else {
        not made.shown.has(other)
      }
    }
}

// Whatever a follower governs was already governed by what it followed.
pub proof fn followers_point_nowhere_new(before: State, after: State, tx: Tx) {
  require only_followed(before, after, tx)
  claim every facts: Facts {
    every outcome: Outcome {
      after.is_pointed_to(facts, outcome) == before.is_pointed_to(facts, outcome)
    }
  }

  // A decision that governed the follower had its outcome, and governs all that it does.
  prove every number: CaseNumber {
    if before.decisions.row(number) is none and after.decisions.row(number) is some(made) {
      every facts: Facts {
        if made.precedent.governs(facts) { before.is_pointed_to(facts, made.precedent.outcome) }
      }
    }
  }
}

pub proof fn followers_add_up(first: State, between: State, last: State, tx: Tx) {
  require only_followed(first, between, tx) and only_followed(between, last, tx)
  claim only_followed(first, last, tx)

  followers_point_nowhere_new(first, between, tx)
}

// Whether no new decision contradicts one that stands.
pub spec fn all_fit_in(before: State, after: State) -> Bool {
  (not before.is_consistent() or after.is_consistent()) and every number: CaseNumber {
    if before.decisions.row(number) is none and after.decisions.row(number) is some(made) {
      every other: CaseNumber {
        if after.decisions.row(other) is some(it) and it.overruled_by is none {
          not it.precedent.contradicts(made.precedent)
        }
      }
    }
  }
}

pub proof fn followers_fit_in(before: State, after: State, tx: Tx) {
  require only_followed(before, after, tx)
  claim all_fit_in(before, after)

  followers_point_nowhere_new(before, after, tx)
}
