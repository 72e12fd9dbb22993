// How a case's vote would come out now. The list of open cases, a case's screen and both ways of
// closing all start from this.
part of state

// `pointed_to` has the outcome of the `governing` decisions. `routine_outcome` is none unless the
// case is routine.
pub data Position {
  governing: List<CaseNumber>,
  pointed_to: List<Outcome>,
  turnout: Turnout,
  closings: List<Closing>,
  is_waiting: Bool,
  routine_outcome: Outcome?,
}

fn State.position(self, footings: Footings, case: Case, team: [Text]) -> Position {
  spec facts = case.description.facts
  proved require identical(footings, @footings())
  claim if result.routine_outcome is some(outcome) {
    @is_routine(case, outcome, team) and @agrees_with(case, Precedent { outcome, facts })
  }

  claim every outcome: Outcome {
    if @is_consistent() and @is_routine(case, outcome, team) { result.routine_outcome == outcome }
  }

  proof no_case_is_governed_both_ways(self, facts)

  (is_open, tally) = (case.status is :open, case.tally())
  governing = @governing(case.description.facts)
  pointed_to = @outcomes_of(governing)
  prove pointed_to == @pointed_to(facts)
  turnout = case.turnout(governing, pointed_to, team)
  closings = voting.closings(tally, pointed_to, turnout)

  var routine_outcome: Outcome? = none
  if is_open and pointed_to is [outcome] {
    prove @is_pointed_to(facts, outcome) and not @is_pointed_to(facts, outcome.opposite())
    is_unanimous = tally.votes_to(outcome.opposite()) == 0
    prove is_unanimous == every _, vote in case.votes { vote.outcome == outcome }
    most_voted = 2 * team.count(id => case.votes.has(id)) > team.size
    prove if most_voted {
      any id in team { case.votes.has(id) }
    }

    if is_unanimous and most_voted and governing.any(it => not @is_undermined(footings, it)) {
      routine_outcome = outcome
    }
  }

  is_waiting = is_open and voting.is_waiting(tally, closings)
  Position { governing, pointed_to, turnout, closings, is_waiting, routine_outcome }
}
