// These tests break each rule in rules.stet on purpose. The mutations never do, so nothing else
// would notice if a rule were weakened or removed.

import ../share/reais { Reais }

fn factor_on(side: Side) -> Factor { Factor { side, wording: Wording { name: "A factor" } } }

fn case_by(author_id: Str, facts: Facts = Facts { favorable: [1] }) -> Case {
  description = Description { title: "A case", uf: :sp, amount: Reais.whole(100), facts }
  Case { author_id, opened_at: Moment.epoch(), description }
}

fn force_vote(edit db: State, number: CaseNumber, voter_id: Str, outcome: Outcome) {
  _ = db.cases.update(number, case => { case.votes[voter_id] = Vote { outcome } })
}

// Factor 1 is favorable, and factor 2 is unfavorable. Ana has opened case 1, and voted for it.
fn sample_state() -> State {
  var sample = State {}
  for side in Side.all { _ = sample.add_factor(factor_on(side)) }
  sample.cases.put(1, case_by("ana"))
  force_vote(edit sample, 1, "ana", :approve)
  sample
}

// Returns the name of the rule that this edit breaks, or "" if it's allowed. Marta is the manager.
fn broken_rule(user_id: Str, make_edit: fn(edit State)) -> Text {
  role = if user_id == "marta" { Role.manager } else { Role.specialist }
  before = sample_state()
  var after = copy before, tx = saved_state.fake_tx(user_id, Moment.epoch(), role.rank())
  make_edit(edit after)
  saved_state.run_rules(before, after, edit tx)
  if tx.broken_rule is some(rule) { "{rule.text()}" } else { "" }
}

test "only a manager can set someone else's name" {
  expect broken_rule(each("ana", "marta"), db => db.names.put("ana", "Ana")) == ""
  expect broken_rule("bruno", db => db.names.put("ana", "Ana"))
    == "only a manager can set someone else's name"
}

test "only a manager keeps the list of factors" {
  expect broken_rule("marta", db => db.factors.put(3, factor_on(:favorable))) == ""
  expect broken_rule("ana", db => db.factors.put(3, factor_on(:favorable)))
    == "only a manager keeps the list of factors"
}

test "a factor never changes sides, and is never deleted" {
  rule = "a factor never changes sides, and is never deleted"
  expect broken_rule("marta", db => db.factors.put(1, factor_on(:unfavorable))) == rule
  expect broken_rule("marta", db => db.factors.remove(2)) == rule
}

test "a case stays in the name of whoever opened it" {
  rule = "a case stays in the name of whoever opened it"
  expect broken_rule("bruno", db => db.cases.put(9, case_by("bruno"))) == ""
  expect broken_rule("bruno", db => db.cases.put(9, case_by("ana"))) == rule
  expect broken_rule("marta", db => db.cases.put(1, case_by("marta"))) == rule
  expect broken_rule("ana", db => db.cases.remove(1)) == rule
}

test "a case's factors are on the list, each on its own side" {
  facts = each(Facts { favorable: [1, 2] }, Facts { unfavorable: [1] }, Facts { favorable: [3] })
  expect broken_rule("ana", db => db.cases.put(9, case_by("ana", facts)))
    == "a case's factors are on the list, each on its own side"
}

test "nobody casts or changes another's vote" {
  rule = "nobody casts or changes another's vote"
  expect broken_rule("ana", db => force_vote(edit db, 1, "ana", :refuse)) == ""
  expect broken_rule("marta", db => force_vote(edit db, 1, each("ana", "bruno"), :refuse)) == rule
  expect broken_rule("marta", db => db.cases.put(1, case_by("ana"))) == rule
}
