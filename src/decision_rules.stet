// What rules.stet asks of decisions. These do their own sums, and don't call voting.stet's, so that
// a slip in one is caught by the other.
part of state

fn decided_cases_have_decisions(before: State, after: State) -> Bool {
  after.cases.all_changes(before.cases, (number, _, now) => {
    now?.status != :decided or after.decisions.has(number)
  })
}

fn all_new_decisions(before: State, after: State, rule: fn(CaseNumber, Decision) -> Bool) -> Bool {
  after.decisions.all_changes(before.decisions, (number, was, now) => {
    made = now else return true
    was is not none or rule(number, made)
  })
}

fn decisions_are_signed(before: State, after: State, tx: Tx) -> Bool {
  all_new_decisions(before, after, (_, made) => {
    is_manager(tx.role) and made.closed_by == tx.user_id and made.closed_at == tx.now
  })
}

fn decisions_match_cases(before: State, after: State) -> Bool {
  all_new_decisions(before, after, (number, made) => {
    case = before.cases.get(number) else return false
    made.precedent.facts == case.description.facts
      and made.tally == case.tally()
      and not case.votes.is_empty()
      and after.cases.get(number) == Case { ..case, status: :decided }
  })
}

// Whether this change closed both cases as "Followed precedent", and in this order.
fn followed_in_turn(before: State, after: State, first: CaseNumber, second: CaseNumber) -> Bool {
  not before.decisions.has(first)
    and not before.decisions.has(second)
    and after.decisions.get(first) is some(earlier)
    and after.decisions.get(second) is some(later)
    and earlier.basis is :followed
    and later.basis is :followed
    and earlier.place < later.place
}

// If a change closes several cases, each one's screen had to have those that came before it too.
fn governing_were_shown(before: State, after: State) -> Bool {
  all_new_decisions(before, after, (number, made) => {
    facts = made.precedent.facts
    before.governing(facts).all(earlier => made.shown.has(earlier))
      and after.governing(facts).all(other => {
        other == number or made.shown.has(other) or followed_in_turn(before, after, number, other)
      })
  })
}

// The record says that a decision followed or overruled all that it has as `shown`.
fn only_governing_are_cited(before: State, after: State) -> Bool {
  all_new_decisions(before, after, (number, made) => {
    (had, has) = (before.governing(made.precedent.facts), after.governing(made.precedent.facts))
    has_no_repeats(made.shown) and made.shown.all(cited => {
      had.has(cited) or (has.has(cited) and followed_in_turn(before, after, cited, number))
    })
  })
}

fn has_no_repeats(numbers: [CaseNumber]) -> Bool {
  claim result == numbers.all_distinct(it => it)

  for i, number in numbers {
    if numbers[..i].has(number) { return false }
  }

  true
}

fn overruling_has_two_thirds(before: State, after: State) -> Bool {
  all_new_decisions(before, after, (_, made) => {
    (in_favor, against) = made.votes_for_and_against()
    before.is_unopposed(made.precedent) or (in_favor >= 2 * against and not made.reason.is_blank())
  })
}

fn overruling_has_quorum(before: State, after: State, tx: Tx) -> Bool {
  all_new_decisions(before, after, (number, made) => {
    case = before.cases.get(number) else return false
    before.is_unopposed(made.precedent) or most_took_part(case, made, team_in(tx.members))
  })
}

fn most_took_part(case: Case, overruling: Decision, team: [Text]) -> Bool {
  took_part = team.count(id => case.votes.get(id) is some(vote) and not is_early(vote, overruling))
  2 * took_part > team.size
}

fn overruling_needs_no_early_votes(before: State, after: State) -> Bool {
  all_new_decisions(before, after, (number, made) => {
    case = before.cases.get(number) else return false
    before.is_unopposed(made.precedent) or stands_without_early_votes(case, made)
  })
}

fn stands_without_early_votes(case: Case, overruling: Decision) -> Bool {
  (in_favor, against) = overruling.votes_for_and_against()
  in_favor - case.votes.values().count(vote => is_early(vote, overruling)) >= 2 * against
}

// Whether a vote is for the overruling, and was cast before one of the decisions that it ends.
fn is_early(vote: Vote, overruling: Decision) -> Bool {
  vote.outcome == overruling.precedent.outcome
    and overruling.shown.any(ended => not vote.shown.has(ended))
}

// The code's test of a turnout asks for all that these rules do.
proof fn turnout_meets_the_rules(case: Case, made: Decision, pointed_to: [Outcome], team: [Text]) {
  spec (outcome, turnout) = (made.precedent.outcome, case.turnout(made.shown, pointed_to, team))
  claim if voting.basis_for(outcome, made.tally, pointed_to, turnout) == :overruling {
    most_took_part(case, made, team) and stands_without_early_votes(case, made)
  }
}

// This looks at what the overruling did, and doesn't ask `newly_in_doubt`, which made the list.
fn doubted_were_listed(before: State, after: State) -> Bool {
  all_new_decisions(before, after, (_, made) => {
    made.basis != :overruling or doubts_only(before, after, made.doubted)
  })
}

fn doubts_only(before: State, after: State, listed: [CaseNumber]) -> Bool {
  (was, now) = (before.footings(), after.footings())
  after.decisions.all().keys().all(number => {
    not after.is_in_doubt(now, number) or before.is_in_doubt(was, number) or listed.has(number)
  })
}

fn majorities_decide(before: State, after: State) -> Bool {
  all_new_decisions(before, after, (_, made) => {
    (in_favor, against) = made.votes_for_and_against()
    in_favor >= against or not before.governing(made.precedent.facts).is_empty()
  })
}

fn two_thirds_prevail(before: State, after: State) -> Bool {
  all_new_decisions(before, after, (_, made) => {
    (in_favor, against) = made.votes_for_and_against()
    against < 2 * in_favor
  })
}

fn bases_are_true(before: State, after: State) -> Bool {
  all_new_decisions(before, after, (_, made) => {
    (in_favor, against) = made.votes_for_and_against()
    is_governed = not before.governing(made.precedent.facts).is_empty()
    is_unopposed = before.is_unopposed(made.precedent)
    match made.basis {
      :majority => not is_governed and in_favor > against
      :tie_break => not is_governed and in_favor == against
      :followed => is_governed and is_unopposed and in_favor >= against
      :upheld => is_governed and is_unopposed and in_favor < against
      :overruling => not is_unopposed and in_favor >= 2 * against
    }
  })
}

fn broken_ties_have_reasons(before: State, after: State) -> Bool {
  all_new_decisions(before, after, (_, made) => {
    made.basis != :tie_break or not made.reason.is_blank()
  })
}

fn Decision.votes_for_and_against(self) -> (Int, Int) {
  match @precedent.outcome {
    :approve => (@tally.approve, @tally.refuse)
    :refuse => (@tally.refuse, @tally.approve)
  }
}

fn new_decisions_stand(before: State, after: State) -> Bool {
  all_new_decisions(before, after, (_, made) => made.overruled_by is none)
}

// All that can happen to a decision is that a new one which contradicts it is marked on it, once.
fn decisions_are_final(before: State, after: State) -> Bool {
  after.decisions.all_changes(before.decisions, (_, was, now) => {
    earlier = was else return true
    by = now?.overruled_by else return false
    earlier.overruled_by is none
      and now == Decision { ..earlier, overruled_by: by }
      and not before.decisions.has(by)
      and after.decisions.get(by) is some(later)
      and earlier.precedent.contradicts(later.precedent)
  })
}

fn State.all_decisions_agree(self) -> Bool {
  claim result == @is_consistent()

  for number in @decisions.all().keys() {
    if @decisions.get(number) is some(made) and made.overruled_by is none {
      if not @is_unopposed(made.precedent) { return false }
    }
  }

  true
}

fn decisions_agree(before: State, after: State) -> Bool {
  // A start goes from no rows to all the saved ones, and its proof can only follow a plain walk.
  if before.decisions.size() == 0 { return after.all_decisions_agree() }

  after.decisions.all_changes(before.decisions, (_, _, now) => {
    made = now else return true
    made.overruled_by is not none or after.is_unopposed(made.precedent)
  })
}

// What the rules above come to, for someone who reads the record. A decision's screen lists its
// `shown` as what it overruled, or else as what it followed.
spec fn record_is_true(before: State, after: State) -> Bool {
  every number: CaseNumber {
    if before.decisions.row(number) is none and after.decisions.row(number) is some(made) {
      every other: CaseNumber {
        if before.decisions.row(other) is some(earlier) and earlier.overruled_by is none {
          is_ended = after.decisions.row(other)?.overruled_by == number
          is_alike = earlier.precedent.outcome == made.precedent.outcome
          is_ended == (made.shown.has(other) and made.basis is :overruling)
            and (not made.shown.has(other) or is_alike != is_ended)
        }
      }
    }
  }
}

pub spec fn State.is_consistent(self) -> Bool {
  every one: CaseNumber {
    if @decisions.row(one) is some(a) and a.overruled_by is none {
      every other: CaseNumber {
        if @decisions.row(other) is some(b) and b.overruled_by is none {
          not b.precedent.contradicts(a.precedent)
        }
      }
    }
  }
}

pub proof fn new_state_is_consistent() { claim State {}.is_consistent() }

pub proof fn no_case_is_governed_both_ways(db: State, facts: Facts) {
  claim if db.is_consistent() {
    every one: CaseNumber {
      every other: CaseNumber {
        if db.decisions.row(one) is some(a) and db.decisions.row(other) is some(b) {
          if a.governs(facts) and b.governs(facts) { a.precedent.outcome == b.precedent.outcome }
        }
      }
    }
  }
}
