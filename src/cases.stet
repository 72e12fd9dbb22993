// Opening a case, reading it, editing it, withdrawing it and reconsidering it.
import calls { Edit, Seen }
import server/backend { Request, Tx, User }
import ../share/description { CaseNumber, Description, Grounds }
import ../share/factor { FactorId }
import ../share/precedent { Facts }
import ../share/reais { Reais }
import ../share/voting { Tally }
import ./account
import ./closing { Credit, Review, Wait }
import ./decisions { Ruling }
import ./factors
import ./precedents { Findings }
import ./state { Case, database, State }
import ./votes { ShownVote }

pub type Status = state.Status

pub data Reconsideration { key number: CaseNumber, status: Status }

// All that a case's screen shows. Once it's decided it has a `ruling`, and its `findings` are those
// that the manager saw. One that was withdrawn has neither.
pub data CaseFile {
  key number: CaseNumber,
  description: Description,
  author: Text,
  opened_at: Moment,
  tally: Tally,
  votes: List<ShownVote>,
  findings: Findings,
  review: Review,
  doubted: List<Credit>,
  wait: Wait?,
  ruling: Ruling?,
  followed_by: List<CaseNumber>,
  reconsiders: CaseNumber?,
  reconsiderations: List<Reconsideration>,
  is_open: Bool,
  may_edit: Bool,
  is_locked: Bool,  // for its author, by a colleague's vote
  may_close: Bool,
  may_reconsider: Bool,
}

// A query that takes `db` can't see the accounts, which say who is on the team.
export query one(user: User, request: Request, number: CaseNumber) -> CaseFile {
  team = state.team_in(database.members())
  database.read(request, db => file_for(db, user, team, number))
}

fn file_for(db: State, user: User, team: [Text], number: CaseNumber) -> CaseFile {
  // The page sends `review` back to say what it showed, which is `description`, `findings` and
  // `doubted`.
  claim if succeeds and result.is_open {
    result.review.is_current(db, team)
      and result.review.ballot.number == number
      and result.review.ballot.description == result.description
      and result.findings.facts == result.description.facts
      and result.doubted.map(it => it.number) == result.review.doubted
  }

  claim if succeeds and result.is_open {
    is_permutation(result.findings.governing.map(it => it.number), result.review.ballot.governing)
  }

  claim if succeeds {
    every earlier in result.findings.governing { earlier.is_on_record(db) }
  }

  case = db.case(user, number)
  is_open = case.status is :open
  decision = db.decision(user, number)
  facts = case.description.facts
  footings = db.all_footings(user)
  findings = match decision {
    _ if is_open => precedents.findings(db, user, footings, facts)
    some(made) => precedents.as_shown(db, user, footings, made)
    none => Findings { facts, governing: [], near: [] }
  }

  reconsiderations = db.reconsiderations_of(user, number)
    .map(later => Reconsideration { number: later, status: db.case(user, later).status })

  position = db.position_of(user, footings, case, team)
  review = closing.review_for(db, user, number, case, position)
  CaseFile {
    number,
    description: case.description,
    author: account.name_of(db, case.author_id),
    opened_at: case.opened_at,
    tally: case.tally(),
    votes: votes.shown_votes(db, user, case, findings.governing.map(it => it.number)),
    findings,
    review,
    doubted: closing.credits_for(db, user, review.doubted),
    wait: closing.wait_for(db, team, case, position),
    ruling: decision.map(made => decisions.ruling_of(db, user, footings, number, made)),
    followed_by: decisions.followers(db, user, number),
    reconsiders: case.reconsiders,
    reconsiderations,
    is_open,
    may_edit: is_open and case.is_in_hands_of(user.id, user.role),
    is_locked: is_open and case.is_locked_for(user.id, user.role),
    may_close: is_open and state.is_manager(user.role),
    may_reconsider: decision is not none and reconsiderations.all(it => it.status is :withdrawn),
  }
}

export mutation open(user: User, edit db: State, edit tx: Tx, typed: Description) -> CaseNumber {
  description = typed.in_order()
  check_amount(description.amount)
  check_facts(db, user, description.facts)
  db.add_case(Case { author_id: tx.user_id, opened_at: tx.now, description })
}

export mutation reconsider(
  user: User,
  edit db: State,
  edit tx: Tx,
  number: CaseNumber,
  grounds: Grounds,
) -> CaseNumber {
  earlier = db.case_to_reconsider(user, number).description
  check_facts(db, user, earlier.facts, had: earlier.facts)
  description = Description { ..earlier, summary: grounds }
  db.add_case(Case { author_id: tx.user_id, opened_at: tx.now, description, reconsiders: number })
}

export mutation update(
  user: User,
  edit db: State,
  edit tx: Tx,
  number: CaseNumber,
  change: Edit<Description>,
) -> Description {
  var case = db.case_to_change(tx, number)
  description = change.over(case.description).in_order()
  keeps_votes = description.asks_the_same_as(case.description)
  if case.reconsiders is some(earlier) and not keeps_votes {
    fail calls.invalid("A reconsideration keeps the state, amount and factors of #{earlier}.")
  }

  if description.amount != case.description.amount { check_amount(description.amount) }
  check_facts(db, user, description.facts, had: case.description.facts)
  if description == case.description { return description }

  // Everyone can see who cleared their votes, so it can't be done quietly.
  db.add_remark(edit tx, number, :edited(if keeps_votes { 0 } else { case.votes.size }))
  if not keeps_votes { case.votes = Map() }
  case.description = description
  db.put_case(number, case)
  description
}

export mutation withdraw(edit db: State, edit tx: Tx, number: CaseNumber, seen: Seen<Description>) {
  case = db.case_to_change(tx, number)
  seen.check_unchanged(case.description)
  db.put_case(number, Case { ..case, status: :withdrawn })
  db.add_remark(edit tx, number, :withdrew)
}

// This isn't part of the amount's type, since an earlier release saved some cases for 0,00.
fn check_amount(amount: Reais) {
  if amount.centavos == 0 {
    fail calls.invalid("The credit has to be at least R$ 0,01.", field: "amount")
  }
}

// A case may keep a retired factor that it already `had`.
fn check_facts(db: State, user: User, facts: Facts, had: Facts = Facts {}) {
  claim if succeeds {
    every id: FactorId {
      if db.saved_factor(id) is some(factor) and factor.is_retired {
        had.on(factor.side).has(id) or not facts.on(factor.side).has(id)
      }
    }
  }

  if facts.is_empty() {
    fail calls.invalid("Tick at least one factor, so that the case can be compared with others.")
  }

  db.check_listed(facts)
  for id, factor in db.factor_list(user) {
    if factor.is_retired and facts.on(factor.side).has(id) and not had.on(factor.side).has(id) {
      retired =
        factors.listed(db, user).first_where(it => it.id == id) else panic("it's on the list")
      fail calls.invalid("“{retired.short_label}” has been retired. Untick it to go on.")
    }
  }
}
