// Closing a vote, which makes a decision.
import calls { Seen }
import server/backend { Tx, User }
import ../share/description { CaseNumber }
import ../share/precedent { Outcome }
import ../share/voting { Closing }
import ./state { Case, State }
import ./votes { Ballot, Reason }

// What the manager had in front of them. It has what the votes come to, and not the votes, so one
// that arrives at the last moment only stops them if it changes the result.
pub data Review { ballot: Ballot, closings: List<Closing> }

pub fn review_for(db: State, user: User, number: CaseNumber, case: Case) -> Review {
  Review {
    ballot: votes.ballot_for(db, user, number, case),
    closings: voting.closings(case.tally(), db.outcomes_pointed_to(user, case.description.facts)),
  }
}

export mutation close(
  user: User,
  edit db: State,
  edit tx: Tx,
  seen: Seen<Review>,
  outcome: Outcome,
  reason: Reason = "",
) {
  Ballot { number, governing, .. } = seen.value.ballot
  case = db.case_to_close(tx, number)

  // The next check would refuse this too, but couldn't say which decision is new.
  db.check_all_shown(case.description.facts, governing)
  seen.check_unchanged(
    review_for(db, user, number, case),
    message: "The case or its result has changed since you saw it. Look again before you close it.",
  )
  db.decide(tx, number, outcome, reason, governing)
}
