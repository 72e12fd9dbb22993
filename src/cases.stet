// Opening a case, and reading one.
import calls
import server/backend { Tx, User }
import ../share/description { CaseNumber, Description }
import ../share/precedent { Facts }
import ../share/voting { Tally }
import ./account
import ./closing { Review }
import ./decisions { Record }
import ./precedents { Findings }
import ./state { Case, State }
import ./votes { ShownVote }

// All that a case's screen shows. Once it's decided it has a `record`, and its `findings` are those
// that the manager saw.
pub data CaseFile {
  key number: CaseNumber,
  description: Description,
  author: Text,
  opened_at: Moment,
  tally: Tally,
  votes: List<ShownVote>,
  findings: Findings,
  review: Review,
  record: Record?,
  may_close: Bool,
}

export query one(user: User, db: State, number: CaseNumber) -> CaseFile {
  case = db.case(user, number)
  decision = db.decision(user, number)
  findings = match decision {
    some(made) => precedents.as_shown(db, user, made)
    none => precedents.findings(db, user, case.description.facts)
  }

  CaseFile {
    number,
    description: case.description,
    author: account.name_of(db, case.author_id),
    opened_at: case.opened_at,
    tally: case.tally(),
    votes: votes.shown_votes(db, user, case, findings.governing.map(it => it.number)),
    findings,
    review: closing.review_for(db, user, number, case),
    record: decision.map(made => decisions.record_of(db, user, number, made)),
    may_close: case.status is :open and state.is_manager(user.role),
  }
}

export mutation open(
  user: User,
  edit db: State,
  edit tx: Tx,
  description: Description,
) -> CaseNumber {
  facts = checked_facts(db, user, description.facts)
  db.add_case(Case {
    author_id: tx.user_id,
    opened_at: tx.now,
    description: Description { ..description, facts },
  })
}

// Returns the ticked factors in the order of the list, so that the same ticks are always equal.
fn checked_facts(db: State, user: User, ticked: Facts) -> Facts {
  if ticked.is_empty() {
    fail calls.invalid("Tick at least one factor, so that the case can be compared with others.")
  }

  facts = Facts {
    favorable: Set.of(ticked.favorable).into_list().sorted(),
    unfavorable: Set.of(ticked.unfavorable).into_list().sorted(),
  }

  if not db.lists_all(facts) {
    fail calls.invalid("One of those factors isn't on the list.")
  }

  for id, factor in db.factor_list(user) {
    if factor.is_retired and facts.on(factor.side).has(id) {
      fail calls.invalid("“{factor.wording.name}” has been retired. Untick it to go on.")
    }
  }

  facts
}
