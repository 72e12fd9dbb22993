// Closing the routine cases in one go.
import server/backend { Request, Tx, User }
import ../share/description { CaseNumber, Title }
import ../share/precedent { Precedent }
import ../share/reais { Reais }
import ../share/voting { Tally }
import ./account
import ./precedents { EarlierDecision }
import ./state { Case, database, Footings, State }
import ./votes { Reason }

// What a manager agrees to by ticking a case. It leaves out the votes, so one that keeps the case
// routine doesn't stop them. `edits` counts the case's edits, so any of those does, even if it's
// undone.
pub data Proposal {
  key number: CaseNumber,
  title: Title,
  amount: Reais,
  precedent: Precedent,
  governing: List<CaseNumber>,
  edits: Int,
}

// Returns none unless this open case is routine.
fn proposal_for(
  db: State,
  user: User,
  footings: Footings,
  team: [Text],
  number: CaseNumber,
  case: Case,
) -> Proposal? {
  about = case.description
  governing = db.decisions_governing(user, about.facts)
  pointed_to = db.outcomes_pointed_to(user, about.facts)
  outcome = try db.routine_outcome_of(user, footings, case, governing, pointed_to, team)
  Proposal {
    number,
    title: about.title,
    amount: about.amount,
    precedent: Precedent { outcome, facts: about.facts },
    governing,
    edits: db.edits_to(user, number),
  }
}

pub data RoutineCase { proposal: Proposal, tally: Tally, reconsiders: CaseNumber? }

// The lowest number comes first. `decisions` has each one that any of the cases follows, once.
pub data Agenda { cases: List<RoutineCase>, decisions: List<EarlierDecision> }

export query list(user: User, request: Request) -> Agenda {
  team = state.team_in(database.members())
  database.read(request, db => agenda_for(db, user, team))
}

fn agenda_for(db: State, user: User, team: [Text]) -> Agenda {
  footings = db.all_footings(user)
  var cases = List<RoutineCase>()
  for number, case in db.open_cases(user) {
    proposal = proposal_for(db, user, footings, team, number, case) else continue
    cases.push(RoutineCase { proposal, tally: case.tally(), reconsiders: case.reconsiders })
  }

  followed = Set.of(cases.flat_map(it => it.proposal.governing)).into_list()
  decisions = followed.map(number => precedents.earlier_decision(db, user, footings, number))
  Agenda { cases, decisions }
}

// ## Closing them

// `alongside` has the ticked cases before this one that the screen said it would follow too, since
// each of those governs it as soon as it's closed.
pub data Tick { proposal: Proposal, alongside: List<CaseNumber> = [] }

// Why a ticked case isn't closed.
pub type Obstacle =
  | missing
  | withdrawn
  | already_closed(by: Text)
  | not_routine
  | edited
  | changed
  | began_to_govern(CaseNumber)
  | ceased_to_govern(CaseNumber)

// It was closed if it met no obstacle.
pub data Verdict { number: CaseNumber, title: Text, obstacle: Obstacle? }

// Returns a verdict for each tick, in the same order.
export mutation close(
  user: User,
  edit db: State,
  edit tx: Tx,
  ticks: List<Tick>,
  reason: Reason = "",
) -> List<Verdict> {
  state.check_may_close(tx)

  // Closing one routine case never makes another routine, or stops it being so.
  (at_first, team, footings) = (copy db, state.team_in(tx.members), db.all_footings(user))
  var verdicts = List<Verdict>()
  for tick in ticks {
    Proposal { number, title, precedent, .. } = tick.proposal
    governing = db.decisions_governing(user, precedent.facts)
    obstacle = obstacle_to(at_first, user, footings, team, tick.proposal)
      else obstacle_in_turn(db, user, tick, governing)
    if obstacle is none {
      db.decide(tx, number, precedent.outcome, reason, governing, [])
    }

    verdicts.push(Verdict { number, title, obstacle })
  }

  verdicts
}

// The page takes a tick away as soon as its case changes, and asks this for the reason. One that
// has changed back has still lost its tick.
export query why_unticked(user: User, request: Request, seen: List<Proposal>) -> List<Verdict> {
  team = state.team_in(database.members())
  database.read(request, db => {
    footings = db.all_footings(user)
    seen.map(it => {
      obstacle = obstacle_to(db, user, footings, team, it) else :changed
      Verdict { number: it.number, title: it.title, obstacle }
    })
  })
}

// Returns none if the case is routine, and just as the manager saw it.
fn obstacle_to(
  db: State,
  user: User,
  footings: Footings,
  team: [Text],
  seen: Proposal,
) -> Obstacle? {
  case = db.case_if_any(user, seen.number) else return :missing
  if case.status != :open { return how_it_ended(db, user, seen.number) }

  current = proposal_for(db, user, footings, team, seen.number, case) else return :not_routine
  if current.edits != seen.edits { return :edited }
  if first_missing(current.governing, seen.governing) is some(new) { return :began_to_govern(new) }
  if first_missing(seen.governing, current.governing) is some(gone) {
    return :ceased_to_govern(gone)
  }

  if current == seen { none } else { :changed }
}

// What the cases before this one have put in its way.
fn obstacle_in_turn(db: State, user: User, tick: Tick, governing: [CaseNumber]) -> Obstacle? {
  number = tick.proposal.number
  if db.decision(user, number) is not none { return how_it_ended(db, user, number) }

  unseen = try first_missing(governing, tick.proposal.governing + tick.alongside)
  :began_to_govern(unseen)
}

fn how_it_ended(db: State, user: User, number: CaseNumber) -> Obstacle {
  decision = db.decision(user, number) else return :withdrawn
  :already_closed(account.name_of(db, decision.closed_by))
}

fn first_missing(these: [CaseNumber], others: [CaseNumber]) -> CaseNumber? {
  these.first_where(number => not others.has(number))
}
