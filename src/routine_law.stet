// Which open cases simply follow precedent.
part of state

// The outcome that an open case would be given if it's routine, and otherwise none. `pointed_to`
// has the outcome of the decisions that govern it.
fn State.routine_outcome(
  self,
  footings: Footings,
  case: Case,
  governing: [CaseNumber],
  pointed_to: [Outcome],
  team: [Text],
) -> Outcome? {
  [outcome] = pointed_to else return none
  is_unanimous = case.tally().votes_to(outcome.opposite()) == 0
  most_voted = 2 * team.count(id => case.votes.has(id)) > team.size
  has_sound_one = governing.any(number => not @is_undermined(footings, number))
  if is_unanimous and most_voted and has_sound_one { outcome } else { none }
}
