// The routine cases, as the dialog lists them.
part of routine

// `follows` has all that governs it, closest first. `stalls` has the open cases whose votes to
// overrule it would set aside. That isn't part of the proposal, so a change in it takes no tick
// away.
pub data RoutineCase {
  proposal: Proposal,
  follows: List<CaseNumber>,
  stalls: List<CaseNumber>,
  tally: Tally,
  reconsiders: CaseNumber?,
}

// The lowest number comes first. `decisions` has each one that any of the cases follows, once.
pub data Agenda { cases: List<RoutineCase>, decisions: List<EarlierDecision> }

export query list(user: User, request: Request) -> Agenda {
  team = state.team_in(database.members())
  database.read(request, db => agenda_for(db, user, team))
}

fn agenda_for(db: State, user: User, team: [Text]) -> Agenda {
  claim if succeeds {
    every listed in result.cases { listed.proposal.is_current(db, team) }
  }

  claim if succeeds {
    every listed in result.cases { is_permutation(listed.follows, listed.proposal.governing) }
  }

  claim if succeeds {
    every listed in result.cases {
      every number: CaseNumber {
        listed.stalls.has(number) == would_stall(db, listed.proposal.precedent, number)
      }
    }
  }

  claim every number: CaseNumber {
    if succeeds and db.is_consistent() and db.saved_case(number) is some(case) {
      (any outcome: Outcome { db.is_routine(case, outcome, team) })
        == any listed in result.cases { listed.proposal.number == number }
    }
  }

  footings = db.all_footings(user)
  open = db.open_cases(user)
  polls = open_polls(db, user)
  var cases = List<RoutineCase>()
  for number, case in open {
    invariant every other: CaseNumber {
      if db.is_consistent() and not _rest.has(other) and db.saved_case(other) is some(earlier) {
        if (any outcome: Outcome { db.is_routine(earlier, outcome, team) }) {
          any listed in cases { listed.proposal.number == other }
        }
      }
    }

    proposal = proposal_for(db, user, footings, team, number, case) else continue
    follows = precedents.closest_first(db, user, proposal.governing, case.description.facts)
    stalls = stalled_by(polls, proposal.precedent)
    prove every other: CaseNumber {
      stalls.has(other) == would_stall(db, proposal.precedent, other)
    }

    cases.push(RoutineCase {
      proposal,
      follows,
      stalls,
      tally: case.tally(),
      reconsiders: case.reconsiders,
    })
  }

  followed = Set.of(cases.flat_map(it => it.proposal.governing)).into_list()
  decisions = followed.map(number => precedents.earlier_decision(db, user, footings, number))
  Agenda { cases, decisions }
}
