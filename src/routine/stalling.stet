// The overrulings that closing a routine case would stall, by setting their votes aside.
part of routine

// How an open case's vote stands.
data Poll { facts: Facts, tally: Tally }

fn open_polls(db: State, user: User) -> Map<CaseNumber, Poll> {
  claim every number: CaseNumber {
    if db.saved_case(number) is some(case) and case.status is :open {
      result.get(number) == Poll { facts: case.description.facts, tally: case.tally() }
    } else {
      not result.has(number)
    }
  }

  var polls = Map<CaseNumber, Poll>()
  for number, case in db.open_cases(user) {
    polls[number] = Poll { facts: case.description.facts, tally: case.tally() }
  }

  polls
}

// What governs a routine case governs all that it would, so votes against it there are to overrule.
fn stalled_by(polls: Map<CaseNumber, Poll>, routine: Precedent) -> List<CaseNumber> {
  claim every number: CaseNumber {
    result.has(number)
      == (polls.get(number) is some(poll) and sets_aside(routine, poll.facts, poll.tally))
  }

  var stalled = List<CaseNumber>()
  for number, poll in polls {
    would_overrule = poll.tally.total() > 0 and poll.tally.can_overrule(routine.outcome.opposite())
    if would_overrule and routine.governs(poll.facts) { stalled.push(number) }
  }

  stalled
}

// ## For the claims above

spec fn would_stall(db: State, made: Precedent, number: CaseNumber) -> Bool {
  db.saved_case(number) is some(case)
    and case.status is :open
    and sets_aside(made, case.description.facts, case.tally())
}

// Whether this decision would govern a case that has two-thirds of its votes against it.
spec fn sets_aside(made: Precedent, facts: Facts, tally: Tally) -> Bool {
  against = if made.outcome is :approve { tally.refuse } else { tally.approve }
  made.governs(facts) and against > 0 and 3 * against >= 2 * (tally.approve + tally.refuse)
}
