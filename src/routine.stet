// Closing the routine cases in one go. This file has what a manager agrees to by ticking one, and
// position.stet says which cases are routine.
part routine/closing
part routine/fates
part routine/listing
part routine/stalling

import server/backend { Request, Tx, User }
import ../share/description { CaseNumber, Title }
import ../share/precedent { Facts, Outcome, Precedent }
import ../share/reais { Reais }
import ../share/voting { Tally }
import ./account
import ./precedents { EarlierDecision }
import ./state { Case, database, Footings, State }
import ./votes { Reason }

// What a manager agrees to by ticking a case. It leaves out the votes, so one that keeps the case
// routine doesn't stop them. `edits` counts the case's edits, so any of those does, even if it's
// undone.
pub data Proposal {
  key number: CaseNumber,
  title: Title,
  amount: Reais,
  precedent: Precedent,
  governing: List<CaseNumber>,
  edits: Int,
}

// Returns none unless this open case is routine.
fn proposal_for(
  db: State,
  user: User,
  footings: Footings,
  team: [Text],
  number: CaseNumber,
  case: Case,
) -> Proposal? {
  proved require identical(footings, db.saved_footings())
  proved require identical(db.saved_case(number), some(case)) and case.status is :open
  claim if result is some(it) {
    it.number == number and it.is_current(db, team) and db.agrees_with(case, it.precedent)
  }

  claim every outcome: Outcome {
    if db.is_consistent() and db.is_routine(case, outcome, team) {
      result?.precedent.outcome == outcome
    }
  }

  about = case.description
  position = db.position_of(user, footings, case, team)
  outcome = try position.routine_outcome
  Proposal {
    number,
    title: about.title,
    amount: about.amount,
    precedent: Precedent { outcome, facts: about.facts },
    governing: position.governing,
    edits: db.edits_to(user, number),
  }
}

// ## For the claims above

// Whether the case is routine, and this is just how it stands.
spec fn Proposal.is_current(self, db: State, team: [Text]) -> Bool {
  db.saved_case(@number) is some(case)
    and db.is_routine(case, @precedent.outcome, team)
    and @title == case.description.title
    and @amount == case.description.amount
    and @precedent.facts == case.description.facts
    and @governing == db.saved_governing(case.description.facts)
    and (every number: CaseNumber {
      @governing.has(number) == (db.saved_decision(number)?.governs(case.description.facts) == true)
    })
    and @edits == db.saved_edits(@number)
}
