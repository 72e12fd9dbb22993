// Which open cases simply follow precedent.
part of state

// The outcome that an open case would be given if it's routine, and otherwise none.
fn State.routine_outcome(self, footings: Footings, team: [Text], case: Case) -> Outcome? {
  tally = case.tally()
  outcome: Outcome = if tally.refuse == 0 { :approve } else { :refuse }
  voters = team.count(id => case.votes.has(id))
  if tally.votes_to(outcome.opposite()) > 0 or 2 * voters <= team.size { return none }

  facts = case.description.facts
  has_sound_one = @governing(facts).any(number => not @is_undermined(footings, number))
  if has_sound_one and @is_unopposed(Precedent { outcome, facts }) { outcome } else { none }
}
