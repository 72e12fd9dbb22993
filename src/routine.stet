// Closing the routine cases in one go.
import server/backend { Request, User }
import ../share/description { CaseNumber, Title }
import ../share/precedent { Precedent }
import ../share/reais { Reais }
import ../share/voting { Tally }
import ./precedents { EarlierDecision }
import ./state { Case, database, Footings, State }

// What a manager agrees to by ticking a case. It leaves out the votes, so one that keeps the case
// routine doesn't stop them. `edits` counts the case's edits, so any of those does, even if it's
// undone.
pub data Proposal {
  key number: CaseNumber,
  title: Title,
  amount: Reais,
  precedent: Precedent,
  governing: List<CaseNumber>,
  edits: Int,
}

// Returns none unless this open case is routine.
fn proposal_for(
  db: State,
  user: User,
  footings: Footings,
  team: [Text],
  number: CaseNumber,
  case: Case,
) -> Proposal? {
  outcome = try db.routine_outcome_of(user, footings, team, case)
  about = case.description
  Proposal {
    number,
    title: about.title,
    amount: about.amount,
    precedent: Precedent { outcome, facts: about.facts },
    governing: db.decisions_governing(user, about.facts),
    edits: db.edits_to(user, number),
  }
}

pub data RoutineCase { proposal: Proposal, tally: Tally, reconsiders: CaseNumber? }

// The lowest number comes first. `decisions` has each one that any of the cases follows, once.
pub data Agenda { cases: List<RoutineCase>, decisions: List<EarlierDecision> }

export query list(user: User, request: Request) -> Agenda {
  team = state.team_in(database.members())
  database.read(request, db => agenda_for(db, user, team))
}

fn agenda_for(db: State, user: User, team: [Text]) -> Agenda {
  footings = db.all_footings(user)
  var cases = List<RoutineCase>()
  for number, case in db.open_cases(user) {
    proposal = proposal_for(db, user, footings, team, number, case) else continue
    cases.push(RoutineCase { proposal, tally: case.tally(), reconsiders: case.reconsiders })
  }

  followed = Set.of(cases.flat_map(it => it.proposal.governing)).into_list()
  decisions = followed.map(number => precedents.earlier_decision(db, user, footings, number))
  Agenda { cases, decisions }
}
