// Closing a vote, which makes a decision.
import calls { Seen }
import server/backend { Tx, User }
import ../share/description { CaseNumber }
import ../share/precedent { Outcome, Precedent }
import ../share/reais { Reais }
import ../share/voting { Closing, Turnout }
import ./account
import ./state { Case, Position, State }
import ./votes { Ballot, Reason }

// What the manager had in front of them. It has what the votes come to, and not the votes, so one
// that arrives at the last moment only stops them if it changes the result. So does someone who
// joins or leaves the team. `doubted` has the credits that closing would newly put in doubt, by
// number alone, since a decided case's title and amount never change.
pub data Review { ballot: Ballot, closings: List<Closing>, doubted: List<CaseNumber> }

pub spec fn Review.is_current(self, db: State, team: [Text]) -> Bool {
  case = db.saved_case(@ballot.number) else return false
  pointed_to = db.saved_pointed_to(case.description.facts)
  turnout = case.turnout(@ballot.governing, pointed_to, team)
  overrules = any way in @closings { way.basis is :overruling }
  @ballot.is_current(db)
    and @closings == voting.closings(case.tally(), pointed_to, turnout)
    and if overrules {
      @doubted == db.saved_newly_in_doubt(case, @ballot.governing)
    } else {
      @doubted.is_empty()
    }
}

pub fn review_for(
  db: State,
  user: User,
  number: CaseNumber,
  case: Case,
  position: Position,
) -> Review {
  Position { governing, closings, .. } = position
  overrules = case.status is :open and closings.any(it => it.basis is :overruling)
  doubted = if overrules { db.credits_newly_in_doubt(user, case, governing) } else { [] }
  Review { ballot: Ballot { number, description: case.description, governing }, closings, doubted }
}

// It goes by its latest decision's number and title.
pub data Credit { key number: CaseNumber, title: Text, amount: Reais }

pub fn credits_for(db: State, user: User, numbers: [CaseNumber]) -> List<Credit> {
  claim if succeeds { result.map(it => it.number) == numbers }
  claim if succeeds {
    every credit in result {
      db.saved_case(credit.number) is some(case)
        and credit.title == case.description.title
        and credit.amount == case.description.amount
    }
  }

  numbers.map(number => {
    about = db.case(user, number).description
    Credit { number, title: about.title, amount: about.amount }
  })
}

// Why votes to overrule with this outcome can't do so yet. The names are all of people on the team,
// since nobody else can vote.
pub data Wait {
  outcome: Outcome,
  turnout: Turnout,
  yet_to_vote: List<Text>,
  to_vote_again: List<Text>,
}

pub fn wait_for(db: State, team: [Text], case: Case, position: Position) -> Wait? {
  if not position.is_waiting { return none }

  Position { governing, pointed_to, turnout, .. } = position
  earlier = pointed_to.first() else panic("only an overruling waits")
  absent = team.filter(id => not case.votes.has(id))
  early = team.filter(id => case.votes.get(id)?.is_set_aside(governing, pointed_to) == true)
  Wait {
    outcome: earlier.opposite(),
    turnout,
    yet_to_vote: absent.map(id => account.name_of(db, id)),
    to_vote_again: early.map(id => account.name_of(db, id)),
  }
}

export mutation close(
  user: User,
  edit db: State,
  edit tx: Tx,
  seen: Seen<Review>,
  outcome: Outcome,
  reason: Reason = "",
) {
  spec ballot = seen.value.ballot

  // The rules ask that `shown` has every governing decision. This says that it's from the screen.
  claim if succeeds { ballot.is_current(old db) }
  claim if succeeds {
    db.saved_decision(ballot.number) is some(made)
      and made.shown == ballot.governing
      and made.doubted == seen.value.doubted
      and made.precedent == Precedent { outcome, facts: ballot.description.facts }
      and made.reason == reason
      and seen.value.closings.has(Closing { outcome, basis: made.basis })
  }

  // A manager who is up to date can always close a vote in a way that their screen offers.
  claim if state.is_manager(tx.role)
      and seen.value.is_current(old db, state.team_in(old tx.members)) {
    succeeds == any way in seen.value.closings {
      way.outcome == outcome and not (way.basis is :tie_break | :overruling and reason.is_blank())
    }
  }

  Ballot { number, governing, .. } = seen.value.ballot
  case = db.case_to_close(tx, number)

  // The next check would refuse this too, but couldn't say which decision is new.
  db.check_all_shown(case.description.facts, governing)
  position = db.position_of(user, db.all_footings(user), case, state.team_in(tx.members))
  current = review_for(db, user, number, case, position)
  is_same_result = current.ballot == seen.value.ballot and current.closings == seen.value.closings
  what = if is_same_result { "What this would put in doubt" } else { "The case or its result" }
  seen.check_unchanged(
    current,
    message: "{what} has changed since you saw it. Look again before you close it.",
  )
  prove position.pointed_to == db.saved_pointed_to(case.description.facts)
  db.decide(tx, number, outcome, reason, governing, seen.value.doubted)
}
