// The record of what has been decided.
import server/backend { User }
import ../share/description { CaseNumber }
import ../share/precedent { Outcome }
import ../share/voting { Basis }
import ./account
import ./state { Decision, State }

// `followed_by` has the later cases that this decision governed, and that went its way.
pub data Record {
  outcome: Outcome,
  basis: Basis,
  reason: Text,
  closed_by: Text,
  closed_at: Moment,
  overruled_by: CaseNumber?,
  followed_by: List<CaseNumber>,
}

pub fn record_of(db: State, user: User, number: CaseNumber, decision: Decision) -> Record {
  var followed_by = List<CaseNumber>()
  for other_number, other in db.all_decisions(user) {
    if other.shown.has(number) and other.basis != :overruling { followed_by.push(other_number) }
  }

  Record {
    outcome: decision.precedent.outcome,
    basis: decision.basis,
    reason: decision.reason,
    closed_by: account.name_of(db, decision.closed_by),
    closed_at: decision.closed_at,
    overruled_by: decision.overruled_by,
    followed_by,
  }
}
