// Factors 1 to 3 are favorable here, and 7 to 9 are unfavorable.

fn facts(favorable: [FactorId], unfavorable: [FactorId]) -> Facts {
  Facts { favorable, unfavorable }
}

const decided = facts([1, 2], [7, 8])

test "an approval governs a case that's at least as strong, and no other" {
  approval = Precedent { outcome: :approve, facts: decided }
  expect approval.governs(facts([2, 1], [8, 7]))
  expect approval.governs(facts([1, 2, 3], [7, 8]))
  expect approval.governs(facts([1, 2], []))
  expect not approval.governs(facts([1, 3], [7, 8]))
  expect not approval.governs(facts([1, 2, 3], [9]))
}

test "a refusal governs a case that's at least as weak, and no other" {
  refusal = Precedent { outcome: :refuse, facts: decided }
  expect refusal.governs(facts([2, 1], [8, 7]))
  expect refusal.governs(facts([1, 2], [7, 8, 9]))
  expect refusal.governs(facts([], [7, 8]))
  expect not refusal.governs(facts([1, 2], [7, 9]))
  expect not refusal.governs(facts([3], [7, 8, 9]))
}

test "an approval that had no favorable factors governs any case with nothing new against it" {
  approval = Precedent { outcome: :approve, facts: facts([], [7]) }
  expect approval.governs(facts([3], [])) and not approval.governs(facts([3], [8]))
}

test "a comparison has each factor once, with what it does to the decision's hold" {
  case = facts([3, 1], [7, 9])
  lines = Precedent { outcome: :approve, facts: decided }.compare(case)
  expect lines.map(line => line.factor) == [1, 2, 3, 7, 8, 9]
  expect lines.map(line => line.effect(:approve))
    == [:same, :distinguishes, :reinforces, :same, :reinforces, :distinguishes]
  expect lines.map(line => line.effect(:refuse))
    == [:same, :reinforces, :distinguishes, :same, :distinguishes, :reinforces]
}
