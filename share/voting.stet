// What a case's votes decide, given the earlier decisions that govern it.
import ./precedent { Outcome }

pub data Tally { approve: Size = 0, refuse: Size = 0 }

pub fn Tally.total(self) -> Int { @approve + @refuse }

pub fn Tally.votes_to(self, outcome: Outcome) -> Size {
  if outcome is :approve { @approve } else { @refuse }
}

// Gives "3–1", with the votes for this outcome first.
pub fn Tally.score(self, outcome: Outcome) -> Text {
  "{@votes_to(outcome)}–{@votes_to(outcome.opposite())}"
}

// How many of this many votes it takes to overrule.
pub fn two_thirds_of(total: Int) -> Int {
  claim 3 * result >= 2 * total and 3 * (result - 1) < 2 * total

  total - total.floor_div(3)
}

pub fn Tally.can_overrule(self, outcome: Outcome) -> Bool {
  @votes_to(outcome) >= two_thirds_of(@total())
}

// What an overruling is also judged on. A vote to overrule is `set_aside` if it was cast before one
// of the governing decisions was made. `voters` is how many of the `team` have a vote that remains,
// so it doesn't include someone who is disabled.
pub data Turnout { set_aside: Size, voters: Size, team: Size }

// How many of the team it takes to be more than half.
pub fn Turnout.quorum(self) -> Int { @team / 2 + 1 }

pub fn Turnout.has_quorum(self) -> Bool { @voters >= @quorum() }

// Whether two-thirds of the votes that remain are to overrule with this outcome.
pub fn Turnout.has_two_thirds(self, tally: Tally, outcome: Outcome) -> Bool {
  tally.votes_to(outcome) - @set_aside >= two_thirds_of(tally.total() - @set_aside)
}

spec fn Turnout.backs(self, tally: Tally, outcome: Outcome) -> Bool {
  support = if outcome is :approve { tally.approve } else { tally.refuse }
  2 * @voters > @team
    and 3 * (support - @set_aside) >= 2 * (tally.approve + tally.refuse - @set_aside)
}

// Why a case comes out as it does. It's `upheld` if most voted against the earlier decisions, but
// too few to overrule them.
pub table Basis | label: Str            | needs_reason: Bool {
  majority      | "By majority"         | false
  tie_break     | "Manager broke a tie" | true
  followed      | "Followed precedent"  | false
  upheld        | "Precedent held"      | false
  overruling    | "Overruled precedent" | true
}

// Returns the basis on which a case may be given this outcome, or none if it may not. `governing`
// has the outcome of each decision that governs the case.
pub fn basis_for(outcome: Outcome, tally: Tally, governing: [Outcome], turnout: Turnout) -> Basis? {
  spec cast = tally.approve + tally.refuse
  spec support = if outcome is :approve { tally.approve } else { tally.refuse }
  spec is_contrary = any earlier in governing { earlier != outcome }

  // Overruling takes two-thirds of the votes and a turnout that backs it, and those are always
  // enough.
  claim if is_contrary {
    (result is not none) == (cast > 0 and 3 * support >= 2 * cast and turnout.backs(tally, outcome))
  }

  claim if result is not none { (result == :overruling) == is_contrary }

  // Nothing is decided without a vote, against two-thirds of the votes, or against a plain
  // majority that no earlier decision stands in the way of.
  claim if result is not none { cast > 0 and 3 * (cast - support) < 2 * cast }
  claim if result is not none and governing.is_empty() { 2 * support >= cast }

  (in_favor, against) = (tally.votes_to(outcome), tally.votes_to(outcome.opposite()))
  if tally.total() == 0 or tally.can_overrule(outcome.opposite()) { return none }

  if governing.has(outcome.opposite()) {
    is_backed = turnout.has_quorum() and turnout.has_two_thirds(tally, outcome)
    if tally.can_overrule(outcome) and is_backed { :overruling } else { none }
  } else if governing.has(outcome) {
    if in_favor >= against { :followed } else { :upheld }
  } else if in_favor == against {
    :tie_break
  } else {
    if in_favor > against { :majority } else { none }
  }
}

// One way in which a vote may be closed.
pub data Closing { outcome: Outcome, basis: Basis }

pub fn closings(tally: Tally, governing: [Outcome], turnout: Turnout) -> List<Closing> {
  spec agree = not (governing.has(:approve) and governing.has(:refuse))
  spec is_open_tie = governing.is_empty() and tally.approve == tally.refuse
  spec waits = any earlier in governing {
    tally.can_overrule(earlier.opposite()) and not turnout.backs(tally, earlier.opposite())
  }

  // A case with a vote can be closed unless it waits, and the manager only has a choice in a tie
  // that no earlier decision settles.
  claim if agree and tally.approve + tally.refuse > 0 {
    result.size == if waits { 0 } else if is_open_tie { 2 } else { 1 }
  }

  var ways = List<Closing>()
  if basis_for(:approve, tally, governing, turnout) is some(basis) {
    ways.push(Closing { outcome: :approve, basis })
  }

  if basis_for(:refuse, tally, governing, turnout) is some(basis) {
    ways.push(Closing { outcome: :refuse, basis })
  }

  ways
}

// A case waits if it has votes, and still can't be closed either way.
pub fn is_waiting(tally: Tally, ways: [Closing]) -> Bool { tally.total() > 0 and ways.is_empty() }
