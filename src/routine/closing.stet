// Closing the ticked cases, and saying why any can't be.
part of routine

// `alongside` has the ticked cases before this one that the screen said it would follow too, since
// each of those governs it as soon as it's closed.
pub data Tick { proposal: Proposal, alongside: List<CaseNumber> = [] }

// Why a ticked case isn't closed.
pub type Obstacle =
  | missing
  | withdrawn
  | already_closed(by: Text)
  | not_routine
  | edited
  | changed
  | began_to_govern(CaseNumber)
  | ceased_to_govern(CaseNumber)

// It was closed if it met no obstacle.
pub data Verdict { number: CaseNumber, title: Text, obstacle: Obstacle? }

// Closes each ticked case that it can, in the order given, and returns a verdict for each.
export mutation close(
  user: User,
  edit db: State,
  edit tx: Tx,
  ticks: List<Tick>,
  reason: Reason = "",
) -> List<Verdict> {
  spec todays_team = state.team_in(old tx.members)
  claim succeeds == state.is_manager(tx.role)
  claim if succeeds {
    state.only_followed(old db, db, tx) and state.all_fit_in(old db, db)
  }

  claim if succeeds {
    is_true_report(old db, db, todays_team, ticks, reason, result)
  }

  claim if succeeds { stops_none_needlessly(old db, todays_team, ticks, result) }

  state.check_may_close(tx)

  // Closing one routine case never makes another routine, or stops it being so.
  (at_first, team, footings) = (copy db, state.team_in(tx.members), db.all_footings(user))
  var verdicts = List<Verdict>()
  for done, tick in ticks {
    invariant state.only_followed(at_first, db, tx)
    invariant is_true_report(at_first, db, team, ticks[..done], reason, verdicts)

    Proposal { number, title, precedent, .. } = tick.proposal
    governing = db.decisions_governing(user, precedent.facts)
    obstacle = obstacle_to(at_first, user, footings, team, tick.proposal)
      else obstacle_in_turn(db, user, tick, governing)
    proof only_ticked_are_decided(at_first, db, team, ticks[..done], reason, verdicts)
    prove if tick.is_up_to_date(at_first, team, ticks[..done]) {
      every it in governing { tick.proposal.governing.has(it) or tick.alongside.has(it) }
    }

    prove if tick.is_up_to_date(at_first, team, ticks[..done]) { obstacle is none }
    if obstacle is none {
      spec between = db
      proof state.followers_point_nowhere_new(at_first, between, tx)
      db.follow(tx, number, precedent, reason, governing)
      proof state.followers_add_up(at_first, between, db, tx)
    }

    verdicts.push(Verdict { number, title, obstacle })
  }

  proof state.followers_fit_in(at_first, db, tx)
  verdicts
}

// A case that changed after it was ticked, and so isn't sent to be closed.
pub data LostTick { key number: CaseNumber, title: Text, obstacle: Obstacle }

// The page takes a tick away as soon as its case changes, and asks this for the reason. One that
// has changed back has still lost its tick.
export query why_unticked(user: User, request: Request, seen: List<Proposal>) -> List<LostTick> {
  team = state.team_in(database.members())
  database.read(request, db => {
    footings = db.all_footings(user)
    seen.map(it => {
      obstacle = obstacle_to(db, user, footings, team, it) else :changed
      LostTick { number: it.number, title: it.title, obstacle }
    })
  })
}

// Returns none if the case is routine, and just as the manager saw it.
fn obstacle_to(
  db: State,
  user: User,
  footings: Footings,
  team: [Text],
  seen: Proposal,
) -> Obstacle? {
  proved require identical(footings, db.saved_footings())
  claim if result is none {
    seen.is_current(db, team)
      and db.saved_case(seen.number) is some(case)
      and db.agrees_with(case, seen.precedent)
  }

  claim if db.is_consistent() and seen.is_current(db, team) { result is none }

  case = db.case_if_any(user, seen.number) else return :missing
  if case.status != :open { return how_it_ended(db, user, seen.number) }

  current = proposal_for(db, user, footings, team, seen.number, case) else return :not_routine
  if current.edits != seen.edits { return :edited }
  if first_missing(current.governing, seen.governing) is some(new) { return :began_to_govern(new) }
  if first_missing(seen.governing, current.governing) is some(gone) {
    return :ceased_to_govern(gone)
  }

  if current == seen { none } else { :changed }
}

// What the cases before this one have put in its way.
fn obstacle_in_turn(db: State, user: User, tick: Tick, governing: [CaseNumber]) -> Obstacle? {
  claim (result is none)
    == (db.saved_decision(tick.proposal.number) is none
      and every it in governing { tick.proposal.governing.has(it) or tick.alongside.has(it) })

  number = tick.proposal.number
  if db.decision(user, number) is not none { return how_it_ended(db, user, number) }

  unseen = try first_missing(governing, tick.proposal.governing + tick.alongside)
  :began_to_govern(unseen)
}

fn how_it_ended(db: State, user: User, number: CaseNumber) -> Obstacle {
  decision = db.decision(user, number) else return :withdrawn
  :already_closed(account.name_of(db, decision.closed_by))
}

fn first_missing(these: [CaseNumber], others: [CaseNumber]) -> CaseNumber? {
  these.first_where(number => not others.has(number))
}

// ## For the claims above

// Whether each tick has a verdict, those that say so were closed as the manager saw them, and no
// other case was.
spec fn is_true_report(
  before: State,
  after: State,
  team: [Text],
  ticks: [Tick],
  reason: Str,
  verdicts: [Verdict],
) -> Bool {
  verdicts.size == ticks.size
    and (every i in 0..ticks.size {
      verdicts[i].number == ticks[i].proposal.number
        and (verdicts[i].obstacle is not none
          or ticks[i].was_carried_out(before, after, team, reason))
    })
    and every number: CaseNumber {
      identical(after.saved_decision(number), before.saved_decision(number))
        or any verdict in verdicts { verdict.number == number and verdict.obstacle is none }
    }
}

// Whether each tick that's up to date was closed, whatever became of the others.
spec fn stops_none_needlessly(
  before: State,
  team: [Text],
  ticks: [Tick],
  verdicts: [Verdict],
) -> Bool {
  verdicts.size <= ticks.size and every i in 0..verdicts.size {
    verdicts[i].obstacle is none or not ticks[i].is_up_to_date(before, team, ticks[..i])
  }
}

// It has to name each of the `earlier` ticks that would govern its case.
spec fn Tick.is_up_to_date(self, db: State, team: [Text], earlier: [Tick]) -> Bool {
  db.is_consistent()
    and db.saved_decision(@proposal.number) is none
    and @proposal.is_current(db, team)
    and every other in earlier {
      would_govern = other.proposal.precedent.governs(@proposal.precedent.facts)
      other.proposal.number != @proposal.number
        and (@alongside.has(other.proposal.number) or not would_govern)
    }
}

spec fn Tick.was_carried_out(self, before: State, after: State, team: [Text], reason: Str) -> Bool {
  @proposal.is_current(before, team)
    and before.saved_decision(@proposal.number) is none
    and after.saved_decision(@proposal.number) is some(made)
    and made.precedent == @proposal.precedent
    and made.reason == reason
    and every cited in made.shown { @proposal.governing.has(cited) or @alongside.has(cited) }
}

proof fn only_ticked_are_decided(
  before: State,
  after: State,
  team: [Text],
  ticks: [Tick],
  reason: Str,
  verdicts: [Verdict],
) {
  claim if is_true_report(before, after, team, ticks, reason, verdicts) {
    every number: CaseNumber {
      if before.saved_decision(number) is none and after.saved_decision(number) is some(made) {
        any tick in ticks {
          tick.proposal.number == number and tick.proposal.precedent == made.precedent
        }
      }
    }
  }
}
