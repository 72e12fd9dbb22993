// Casting a vote, changing it and taking it back.
import calls { Seen }
import server/backend { Tx, User }
import ../share/description { CaseNumber, Description }
import ../share/precedent { Outcome }
import ./account
import ./state { Case, State, Vote }

pub type Reason = state.Reason

// What a person had in front of them when they voted. Their screen may be out of date, so the page
// passes this back, and the vote is refused if any of it has changed.
pub data Ballot { number: CaseNumber, description: Description, governing: List<CaseNumber> }

fn ballot_for(db: State, user: User, number: CaseNumber, case: Case) -> Ballot {
  Ballot {
    number,
    description: case.description,
    governing: db.decisions_governing(user, case.description.facts),
  }
}

// Whether the case is open, and this is just how it stands. It doesn't call `ballot_for`, so that a
// slip there is caught.
pub spec fn Ballot.is_current(self, db: State) -> Bool {
  db.saved_case(@number) is some(case)
    and case.status is :open
    and @description == case.description
    and @governing == db.saved_governing(case.description.facts)
}

// `missed` has the governing decisions that were made after the vote was cast.
pub data ShownVote {
  key voter_id: Text,
  voter: Text,
  is_mine: Bool,
  outcome: Outcome,
  reason: Text,
  missed: List<CaseNumber>,
}

pub fn shown_votes(db: State, user: User, case: Case, governing: [CaseNumber]) -> List<ShownVote> {
  case.votes.map((voter_id, vote) => ShownVote {
    voter_id,
    voter: account.name_of(db, voter_id),
    is_mine: voter_id == user.id,
    outcome: vote.outcome,
    reason: vote.reason,
    missed: vote.missed(governing),
  })
}

export mutation cast(
  user: User,
  edit db: State,
  edit tx: Tx,
  seen: Seen<Ballot>,
  outcome: Outcome,
  reason: Reason = "",
) {
  // A vote is taken from any screen that's up to date, and from no other.
  claim succeeds == seen.value.is_current(old db)
  claim if succeeds {
    db.saved_case(seen.value.number) is some(saved)
      and saved.description == seen.value.description
      and saved.votes.get(tx.user_id) == Vote { outcome, reason, shown: seen.value.governing }
  }

  number = seen.value.number
  case = db.case_to_vote_on(user, number)
  db.check_all_shown(case.description.facts, seen.value.governing)
  seen.check_unchanged(ballot_for(db, user, number, case))
  db.put_vote(tx, number, Vote { outcome, reason, shown: seen.value.governing })
}

export mutation take_back(user: User, edit db: State, edit tx: Tx, number: CaseNumber) {
  var case = db.case_to_vote_on(user, number)
  case.votes.retain((voter_id, _) => voter_id != tx.user_id)
  db.put_case(number, case)
}
