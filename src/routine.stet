// Closing the routine cases in one go.
import server/backend { Request, Tx, User }
import ../share/description { CaseNumber, Title }
import ../share/precedent { Facts, Outcome, Precedent }
import ../share/reais { Reais }
import ../share/voting { Tally }
import ./account
import ./precedents { EarlierDecision }
import ./state { Case, database, Footings, State }
import ./votes { Reason }

// What a manager agrees to by ticking a case. It leaves out the votes, so one that keeps the case
// routine doesn't stop them. `edits` counts the case's edits, so any of those does, even if it's
// undone.
pub data Proposal {
  key number: CaseNumber,
  title: Title,
  amount: Reais,
  precedent: Precedent,
  governing: List<CaseNumber>,
  edits: Int,
}

// Returns none unless this open case is routine.
fn proposal_for(
  db: State,
  user: User,
  footings: Footings,
  team: [Text],
  number: CaseNumber,
  case: Case,
) -> Proposal? {
  proved require identical(footings, db.saved_footings())
  proved require identical(db.saved_case(number), some(case)) and case.status is :open
  claim if result is some(it) {
    it.number == number and it.is_current(db, team) and db.agrees_with(case, it.precedent)
  }

  claim every outcome: Outcome {
    if db.is_consistent() and db.is_routine(case, outcome, team) {
      result?.precedent.outcome == outcome
    }
  }

  about = case.description
  governing = db.decisions_governing(user, about.facts)
  pointed_to = db.outcomes_pointed_to(user, about.facts)
  outcome = try db.routine_outcome_of(user, footings, case, governing, pointed_to, team)
  Proposal {
    number,
    title: about.title,
    amount: about.amount,
    precedent: Precedent { outcome, facts: about.facts },
    governing,
    edits: db.edits_to(user, number),
  }
}

// `follows` has all that governs it, closest first. `stalls` has the open cases whose votes to
// overrule it would set aside. That isn't part of the proposal, so a change in it takes no tick
// away.
pub data RoutineCase {
  proposal: Proposal,
  follows: List<CaseNumber>,
  stalls: List<CaseNumber>,
  tally: Tally,
  reconsiders: CaseNumber?,
}

// The lowest number comes first. `decisions` has each one that any of the cases follows, once.
pub data Agenda { cases: List<RoutineCase>, decisions: List<EarlierDecision> }

export query list(user: User, request: Request) -> Agenda {
  team = state.team_in(database.members())
  database.read(request, db => agenda_for(db, user, team))
}

fn agenda_for(db: State, user: User, team: [Text]) -> Agenda {
  claim if succeeds {
    every listed in result.cases { listed.proposal.is_current(db, team) }
  }

  claim if succeeds {
    every listed in result.cases { is_permutation(listed.follows, listed.proposal.governing) }
  }

  claim if succeeds {
    every listed in result.cases {
      every number: CaseNumber {
        listed.stalls.has(number) == would_stall(db, listed.proposal.precedent, number)
      }
    }
  }

  claim every number: CaseNumber {
    if succeeds and db.is_consistent() and db.saved_case(number) is some(case) {
      (any outcome: Outcome { db.is_routine(case, outcome, team) })
        == any listed in result.cases { listed.proposal.number == number }
    }
  }

  footings = db.all_footings(user)
  open = db.open_cases(user)
  polls = open_polls(db, user)
  var cases = List<RoutineCase>()
  for number, case in open {
    invariant every other: CaseNumber {
      if db.is_consistent() and not _rest.has(other) and db.saved_case(other) is some(earlier) {
        if (any outcome: Outcome { db.is_routine(earlier, outcome, team) }) {
          any listed in cases { listed.proposal.number == other }
        }
      }
    }

    proposal = proposal_for(db, user, footings, team, number, case) else continue
    follows = precedents.closest_first(db, user, proposal.governing, case.description.facts)
    stalls = stalled_by(polls, proposal.precedent)
    prove every other: CaseNumber {
      stalls.has(other) == would_stall(db, proposal.precedent, other)
    }

    cases.push(RoutineCase {
      proposal,
      follows,
      stalls,
      tally: case.tally(),
      reconsiders: case.reconsiders,
    })
  }

  followed = Set.of(cases.flat_map(it => it.proposal.governing)).into_list()
  decisions = followed.map(number => precedents.earlier_decision(db, user, footings, number))
  Agenda { cases, decisions }
}

// How an open case's vote stands.
data Poll { facts: Facts, tally: Tally }

fn open_polls(db: State, user: User) -> Map<CaseNumber, Poll> {
  claim every number: CaseNumber {
    if db.saved_case(number) is some(case) and case.status is :open {
      result.get(number) == Poll { facts: case.description.facts, tally: case.tally() }
    } else {
      not result.has(number)
    }
  }

  var polls = Map<CaseNumber, Poll>()
  for number, case in db.open_cases(user) {
    polls[number] = Poll { facts: case.description.facts, tally: case.tally() }
  }

  polls
}

// What governs a routine case governs all that it would, so votes against it there are to overrule.
fn stalled_by(polls: Map<CaseNumber, Poll>, routine: Precedent) -> List<CaseNumber> {
  claim every number: CaseNumber {
    result.has(number)
      == (polls.get(number) is some(poll) and sets_aside(routine, poll.facts, poll.tally))
  }

  var stalled = List<CaseNumber>()
  for number, poll in polls {
    would_overrule = poll.tally.total() > 0 and poll.tally.can_overrule(routine.outcome.opposite())
    if would_overrule and routine.governs(poll.facts) { stalled.push(number) }
  }

  stalled
}

// ## Closing them

// `alongside` has the ticked cases before this one that the screen said it would follow too, since
// each of those governs it as soon as it's closed.
pub data Tick { proposal: Proposal, alongside: List<CaseNumber> = [] }

// Why a ticked case isn't closed. Only the page gives the last, if the whole confirmation fails.
pub type Obstacle =
  | missing
  | withdrawn
  | already_closed(by: Text)
  | not_routine
  | edited
  | changed
  | began_to_govern(CaseNumber)
  | ceased_to_govern(CaseNumber)
  | not_saved(why: Text)

// It was closed if it met no obstacle.
pub data Verdict { number: CaseNumber, title: Text, obstacle: Obstacle? }

// Closes each ticked case that it can, in the order given, and returns a verdict for each.
export mutation close(
  user: User,
  edit db: State,
  edit tx: Tx,
  ticks: List<Tick>,
  reason: Reason = "",
) -> List<Verdict> {
  spec todays_team = state.team_in(old tx.members)
  claim succeeds == state.is_manager(tx.role)
  claim if succeeds {
    state.only_followed(old db, db, tx) and state.all_fit_in(old db, db)
  }

  claim if succeeds {
    is_true_report(old db, db, todays_team, ticks, reason, result)
  }

  claim if succeeds { stops_none_needlessly(old db, todays_team, ticks, result) }

  state.check_may_close(tx)

  // Closing one routine case never makes another routine, or stops it being so.
  (at_first, team, footings) = (copy db, state.team_in(tx.members), db.all_footings(user))
  var verdicts = List<Verdict>()
  for done, tick in ticks {
    invariant state.only_followed(at_first, db, tx)
    invariant is_true_report(at_first, db, team, ticks[..done], reason, verdicts)

    Proposal { number, title, precedent, .. } = tick.proposal
    governing = db.decisions_governing(user, precedent.facts)
    obstacle = obstacle_to(at_first, user, footings, team, tick.proposal)
      else obstacle_in_turn(db, user, tick, governing)
    proof only_ticked_are_decided(at_first, db, team, ticks[..done], reason, verdicts)
    prove if tick.is_up_to_date(at_first, team, ticks[..done]) {
      every it in governing { tick.proposal.governing.has(it) or tick.alongside.has(it) }
    }

    prove if tick.is_up_to_date(at_first, team, ticks[..done]) { obstacle is none }
    if obstacle is none {
      spec between = db
      proof state.followers_point_nowhere_new(at_first, between, tx)
      db.follow(tx, number, precedent, reason, governing)
      proof state.followers_add_up(at_first, between, db, tx)
    }

    verdicts.push(Verdict { number, title, obstacle })
  }

  proof state.followers_fit_in(at_first, db, tx)
  verdicts
}

// The page takes a tick away as soon as its case changes, and asks this for the reason. One that
// has changed back has still lost its tick.
export query why_unticked(user: User, request: Request, seen: List<Proposal>) -> List<Verdict> {
  team = state.team_in(database.members())
  database.read(request, db => {
    footings = db.all_footings(user)
    seen.map(it => {
      obstacle = obstacle_to(db, user, footings, team, it) else :changed
      Verdict { number: it.number, title: it.title, obstacle }
    })
  })
}

// Returns none if the case is routine, and just as the manager saw it.
fn obstacle_to(
  db: State,
  user: User,
  footings: Footings,
  team: [Text],
  seen: Proposal,
) -> Obstacle? {
  proved require identical(footings, db.saved_footings())
  claim if result is none {
    seen.is_current(db, team)
      and db.saved_case(seen.number) is some(case)
      and db.agrees_with(case, seen.precedent)
  }

  claim if db.is_consistent() and seen.is_current(db, team) { result is none }

  case = db.case_if_any(user, seen.number) else return :missing
  if case.status != :open { return how_it_ended(db, user, seen.number) }

  current = proposal_for(db, user, footings, team, seen.number, case) else return :not_routine
  if current.edits != seen.edits { return :edited }
  if first_missing(current.governing, seen.governing) is some(new) { return :began_to_govern(new) }
  if first_missing(seen.governing, current.governing) is some(gone) {
    return :ceased_to_govern(gone)
  }

  if current == seen { none } else { :changed }
}

// What the cases before this one have put in its way.
fn obstacle_in_turn(db: State, user: User, tick: Tick, governing: [CaseNumber]) -> Obstacle? {
  claim (result is none)
    == (db.saved_decision(tick.proposal.number) is none
      and every it in governing { tick.proposal.governing.has(it) or tick.alongside.has(it) })

  number = tick.proposal.number
  if db.decision(user, number) is not none { return how_it_ended(db, user, number) }

  unseen = try first_missing(governing, tick.proposal.governing + tick.alongside)
  :began_to_govern(unseen)
}

fn how_it_ended(db: State, user: User, number: CaseNumber) -> Obstacle {
  decision = db.decision(user, number) else return :withdrawn
  :already_closed(account.name_of(db, decision.closed_by))
}

fn first_missing(these: [CaseNumber], others: [CaseNumber]) -> CaseNumber? {
  these.first_where(number => not others.has(number))
}

// ## If the page has lost the verdicts

pub type Fate = open | withdrawn | decided(outcome: Outcome, by: Text)

pub data Standing { key number: CaseNumber, title: Text, fate: Fate }

export query standings(user: User, db: State, numbers: List<CaseNumber>) -> List<Standing> {
  claim if succeeds { result.map(it => it.number) == numbers }
  claim if succeeds {
    every told in result { told.is_on_record(db) }
  }

  numbers.map(number => {
    case = db.case(user, number)
    fate: Fate = match db.decision(user, number) {
      some(made) => :decided(made.precedent.outcome, account.name_of(db, made.closed_by))
      none => if case.status is :open { :open } else { :withdrawn }
    }

    Standing { number, title: case.description.title, fate }
  })
}

// ## For the claims above

spec fn would_stall(db: State, made: Precedent, number: CaseNumber) -> Bool {
  db.saved_case(number) is some(case)
    and case.status is :open
    and sets_aside(made, case.description.facts, case.tally())
}

// Whether this decision would govern a case that has two-thirds of its votes against it.
spec fn sets_aside(made: Precedent, facts: Facts, tally: Tally) -> Bool {
  against = if made.outcome is :approve { tally.refuse } else { tally.approve }
  made.governs(facts) and against > 0 and 3 * against >= 2 * (tally.approve + tally.refuse)
}

spec fn Standing.is_on_record(self, db: State) -> Bool {
  match @fate {
    :decided(outcome, _) => db.saved_decision(@number)?.precedent.outcome == outcome
    :open => db.saved_decision(@number) is none and db.saved_case(@number)?.status == :open
    :withdrawn => db.saved_decision(@number) is none and db.saved_case(@number)?.status != :open
  }
}

// Whether the case is routine, and this is just how it stands.
spec fn Proposal.is_current(self, db: State, team: [Text]) -> Bool {
  db.saved_case(@number) is some(case)
    and db.is_routine(case, @precedent.outcome, team)
    and @title == case.description.title
    and @amount == case.description.amount
    and @precedent.facts == case.description.facts
    and @governing == db.saved_governing(case.description.facts)
    and (every number: CaseNumber {
      @governing.has(number) == (db.saved_decision(number)?.governs(case.description.facts) == true)
    })
    and @edits == db.saved_edits(@number)
}

// Whether each tick has a verdict, those that say so were closed as the manager saw them, and no
// other case was.
spec fn is_true_report(
  before: State,
  after: State,
  team: [Text],
  ticks: [Tick],
  reason: Str,
  verdicts: [Verdict],
) -> Bool {
  verdicts.size == ticks.size
    and (every i in 0..ticks.size {
      verdicts[i].number == ticks[i].proposal.number
        and (verdicts[i].obstacle is not none
          or ticks[i].was_carried_out(before, after, team, reason))
    })
    and every number: CaseNumber {
      identical(after.saved_decision(number), before.saved_decision(number))
        or any verdict in verdicts { verdict.number == number and verdict.obstacle is none }
    }
}

// Whether each tick that's up to date was closed, whatever became of the others.
spec fn stops_none_needlessly(
  before: State,
  team: [Text],
  ticks: [Tick],
  verdicts: [Verdict],
) -> Bool {
  verdicts.size <= ticks.size and every i in 0..verdicts.size {
    verdicts[i].obstacle is none or not ticks[i].is_up_to_date(before, team, ticks[..i])
  }
}

// It has to name each of the `earlier` ticks that would govern its case.
spec fn Tick.is_up_to_date(self, db: State, team: [Text], earlier: [Tick]) -> Bool {
  db.is_consistent()
    and db.saved_decision(@proposal.number) is none
    and @proposal.is_current(db, team)
    and every other in earlier {
      would_govern = other.proposal.precedent.governs(@proposal.precedent.facts)
      other.proposal.number != @proposal.number
        and (@alongside.has(other.proposal.number) or not would_govern)
    }
}

spec fn Tick.was_carried_out(self, before: State, after: State, team: [Text], reason: Str) -> Bool {
  @proposal.is_current(before, team)
    and before.saved_decision(@proposal.number) is none
    and after.saved_decision(@proposal.number) is some(made)
    and made.precedent == @proposal.precedent
    and made.reason == reason
    and every cited in made.shown { @proposal.governing.has(cited) or @alongside.has(cited) }
}

proof fn only_ticked_are_decided(
  before: State,
  after: State,
  team: [Text],
  ticks: [Tick],
  reason: Str,
  verdicts: [Verdict],
) {
  claim if is_true_report(before, after, team, ticks, reason, verdicts) {
    every number: CaseNumber {
      if before.saved_decision(number) is none and after.saved_decision(number) is some(made) {
        any tick in ticks {
          tick.proposal.number == number and tick.proposal.precedent == made.precedent
        }
      }
    }
  }
}
