// These tests break each rule in rules.stet on purpose. The mutations never do, so nothing else
// would notice if a rule were weakened or removed.

fn factor_on(side: Side) -> Factor { Factor { side, wording: Wording { name: "A factor" } } }

// Factor 1 is favorable, and factor 2 is unfavorable.
fn sample_state() -> State {
  var sample = State {}
  for side in Side.all { _ = sample.add_factor(factor_on(side)) }
  sample
}

// Returns the name of the rule that this edit breaks, or "" if it's allowed. Marta is the manager.
fn broken_rule(user_id: Str, make_edit: fn(edit State)) -> Text {
  role = if user_id == "marta" { Role.manager } else { Role.specialist }
  before = sample_state()
  var after = copy before, tx = saved_state.fake_tx(user_id, Moment.epoch(), role.rank())
  make_edit(edit after)
  saved_state.run_rules(before, after, edit tx)
  if tx.broken_rule is some(rule) { "{rule.text()}" } else { "" }
}

test "only a manager can set someone else's name" {
  expect broken_rule(each("ana", "marta"), db => db.names.put("ana", "Ana")) == ""
  expect broken_rule("bruno", db => db.names.put("ana", "Ana"))
    == "only a manager can set someone else's name"
}

test "only a manager keeps the list of factors" {
  expect broken_rule("marta", db => db.factors.put(3, factor_on(:favorable))) == ""
  expect broken_rule("ana", db => db.factors.put(3, factor_on(:favorable)))
    == "only a manager keeps the list of factors"
}

test "a factor never changes sides, and is never deleted" {
  rule = "a factor never changes sides, and is never deleted"
  expect broken_rule("marta", db => db.factors.put(1, factor_on(:unfavorable))) == rule
  expect broken_rule("marta", db => db.factors.remove(2)) == rule
}
