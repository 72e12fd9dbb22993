// The whole team has voted, and no vote is set aside.
fn ways(approve: Size, refuse: Size, governing: [Outcome]) -> List<(Outcome, Basis)> {
  tally = Tally { approve, refuse }
  turnout = Turnout { set_aside: 0, voters: tally.total(), team: tally.total() }
  closings(tally, governing, turnout).map(way => (way.outcome, way.basis))
}

test "a case with no votes can't be closed, even if a decision governs it" {
  expect ways(0, 0, []).is_empty() and ways(0, 0, [each(:approve, :refuse)]).is_empty()
}

test "where no decision governs, the majority decides, and the manager breaks a tie" {
  expect ways(3, 2, []) == [(:approve, :majority)]
  expect ways(0, 1, []) == [(:refuse, :majority)]
  expect ways(2, 2, []) == [(:approve, :tie_break), (:refuse, :tie_break)]
}

test "a governing decision settles a tie, and holds against less than two-thirds" {
  expect ways(3, 1, [:approve]) == [(:approve, :followed)]
  expect ways(2, 2, [:refuse]) == [(:refuse, :followed)]
  expect ways(3, 2, [:refuse]) == [(:refuse, :upheld)]
  expect ways(34, 66, [:approve, :approve]) == [(:approve, :upheld)]
}

test "exactly two-thirds is enough to overrule" {
  expect ways(2, 1, [:refuse]) == [(:approve, :overruling)]
  expect ways(2, 4, [:approve, :approve]) == [(:refuse, :overruling)]
  expect [1, 2, 3, 4, 5, 6].map(two_thirds_of) == [1, 2, 2, 3, 4, 4]
}

test "a quorum is more than half of the team" {
  quorums = [1, 2, 3, 4, 5, 6].map(team => Turnout { set_aside: 0, voters: 0, team }.quorum())
  expect quorums == [1, 2, 2, 3, 3, 4]
}
