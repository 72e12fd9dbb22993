// The record of what has been decided.
import server/backend { User }
import ../share/description { CaseNumber, Description, Uf }
import ../share/precedent { Facts, Outcome }
import ../share/reais { Reais }
import ../share/voting { Basis, Tally }
import ./account
import ./state { Decision, Footings, State }

// How a case was decided, and what has become of that. Only a credit's latest decision can be
// `is_in_doubt`.
pub data Ruling {
  outcome: Outcome,
  basis: Basis,
  tally: Tally,
  reason: Text,
  closed_by: Text,
  closed_at: Moment,
  overruled_by: CaseNumber?,
  undermined_by: CaseNumber?,
  replaced_by: CaseNumber?,
  is_in_doubt: Bool,
}

pub fn ruling_of(
  db: State,
  user: User,
  footings: Footings,
  number: CaseNumber,
  decision: Decision,
) -> Ruling {
  Decision { precedent, basis, tally, reason, closed_at, overruled_by, .. } = decision
  Ruling {
    outcome: precedent.outcome,
    basis,
    tally,
    reason,
    closed_by: account.name_of(db, decision.closed_by),
    closed_at,
    overruled_by,
    undermined_by: db.underminer_of(user, footings, number),
    replaced_by: db.replacement_of(user, number),
    is_in_doubt: db.credit_is_in_doubt(user, footings, number),
  }
}

// The later cases that this decision governed, and that went its way.
pub fn followers(db: State, user: User, number: CaseNumber) -> List<CaseNumber> {
  var found = List<CaseNumber>()
  for later, decision in db.all_decisions(user) {
    if decision.shown.has(number) and decision.basis != :overruling { found.push(later) }
  }

  found
}

// One that was withdrawn has no `ruling`.
pub data ClosedCase {
  key number: CaseNumber,
  title: Text,
  uf: Uf,
  amount: Reais,
  facts: Facts,
  reconsiders: CaseNumber?,
  ruling: Ruling?,
}

spec fn ClosedCase.is_on_record(self, db: State) -> Bool {
  db.saved_case(@number)?.description.amount == @amount
    and db.saved_decision(@number)?.precedent.outcome == @ruling?.outcome
    and (@ruling is none or (@ruling?.replaced_by is not none) == db.is_replaced(@number))
}

export query list(user: User, db: State) -> List<ClosedCase> {
  // The totals take the rows that have a decision and weren't replaced.
  claim if succeeds {
    every number: CaseNumber {
      is_closed = db.saved_case(number) is some(case) and case.status != :open
      result.count(row => row.number == number) == if is_closed { 1 } else { 0 }
    }
  }

  claim if succeeds {
    every row in result { row.is_on_record(db) }
  }

  footings = db.all_footings(user)
  db.closed_cases(user).map((number, case) => {
    Description { title, uf, amount, facts, .. } = case.description
    ruling =
      db.decision(user, number).map(decision => ruling_of(db, user, footings, number, decision))
    ClosedCase { number, title, uf, amount, facts, reconsiders: case.reconsiders, ruling }
  })
}
