// These tests break each rule in rules.stet on purpose. The mutations never do, so nothing else
// would notice if a rule were weakened or removed.

import system
import ./helpers/team { whole_reais }

with Fs, Disk, FileInfo, FileControl = system.FakeDisk.new()

// Four people who have joined, one who is disabled, and one who has only been invited. Ana is a
// manager, and so was Eva.
fn sample_accounts() -> members.Members {
  var tx = saved_state.fake_tx("marta", Moment.epoch(), Role.manager.rank())
  with saved_state.Store = database.open_in("data") {
    password = members.hash_password("a-password", database)
    for name in ["ana", "bia", "caio", "duda"] {
      _ = members.add_account(edit tx, name, password, database)
    }

    leaver = members.add_account(edit tx, "eva", password, database)
    for name in ["ana", "eva"] {
      id = tx.members.by_name(name)?.id else panic("they were just added")
      members.set_role(edit tx, id, Role.manager.rank(), members.allowed_by_app(), database)
    }

    members.disable(edit tx, leaver.id, members.allowed_by_app(), database)
    _ = members.add_account(edit tx, "fabio", members.no_password(), database)
  }

  tx.members
}

fn factor_on(side: Side) -> Factor { Factor { side, wording: Wording { name: "A factor" } } }

fn case_by(author_id: Str, facts: Facts = Facts { favorable: [1] }) -> Case {
  description = Description { title: "A case", uf: :sp, amount: whole_reais(100), facts }
  Case { author_id, opened_at: Moment.epoch(), description }
}

fn force_vote(edit db: State, number: CaseNumber, voter_id: Str, outcome: Outcome) {
  _ = db.cases.update(number, case => { case.votes[voter_id] = Vote { outcome } })
}

// A decision on these facts by Marta, on one vote.
fn decision_on(facts: Facts, outcome: Outcome) -> Decision {
  Decision {
    precedent: Precedent { outcome, facts },
    tally: if outcome is :approve { Tally { approve: 1 } } else { Tally { refuse: 1 } },
    basis: :majority,
    reason: "Because",
    shown: [],
    closed_by: "marta",
    closed_at: Moment.epoch(),
  }
}

fn remark_by(author_id: Str) -> Remark {
  Remark { author_id, at: Moment.epoch(), content: :said("Hello") }
}

const both_factors = Facts { favorable: [1], unfavorable: [2] }

// Factor 1 is favorable, and factor 2 is unfavorable. Ana opened every case.
// - Case 1 has only her vote to approve, and nothing governs it.
// - Case 2 was refused.
// - Cases 3 and 4 have the same facts as case 2, and votes of 2 to 1 and 3 to 2 to approve.
// - Cases 5 and 6 are tied. Nothing governs case 5, and case 6 has the same facts as case 2.
fn sample_state(voters: [Text]) -> State {
  var sample = State {}
  sample.names.put("bruno", "Bruno")
  for side in Side.all { _ = sample.add_factor(factor_on(side)) }
  sample.cases.put(1, case_by("ana"))
  force_vote(edit sample, 1, "ana", :approve)

  sample.remarks.put((1, "a"), remark_by("ana"))

  sample.cases.put(2, Case { ..case_by("ana", both_factors), status: :decided })
  sample.decisions.put(2, decision_on(both_factors, :refuse))

  put_voted_case(edit sample, 3, both_factors, Tally { approve: 2, refuse: 1 }, voters)
  put_voted_case(edit sample, 4, both_factors, Tally { approve: 3, refuse: 2 }, voters)
  put_voted_case(edit sample, 5, Facts { favorable: [1] }, Tally { approve: 1, refuse: 1 }, voters)
  put_voted_case(edit sample, 6, both_factors, Tally { approve: 1, refuse: 1 }, voters)
  sample
}

// Each vote is cast in sight of what governs the case, and those to approve come first.
fn put_voted_case(edit db: State, number: CaseNumber, facts: Facts, tally: Tally, voters: [Text]) {
  var case = case_by("ana", facts)
  for i in 0..tally.total() {
    outcome: Outcome = if i < tally.approve { :approve } else { :refuse }
    case.votes[voters[i]] = Vote { outcome, shown: db.governing(facts) }
  }

  db.cases.put(number, case)
}

// Decides a case as Marta would, but with none of `decide`'s checks, and then lets the test spoil
// the decision.
fn force_decision(edit db: State, number: CaseNumber, outcome: Outcome, spoil: fn(edit Decision)) {
  case = db.cases.get(number) else panic("the sample has it")
  facts = case.description.facts
  everyone = Turnout { set_aside: 0, voters: 1, team: 1 }
  var made = Decision {
    ..decision_on(facts, outcome),
    tally: case.tally(),
    basis: voting.basis_for(outcome, case.tally(), db.pointed_to(facts), everyone) else :majority,
    shown: db.governing(facts),
    place: db.decisions.size() + 1,
    doubted: db.newly_in_doubt(case, db.opposing(Precedent { outcome, facts })),
  }

  for overruled in db.opposing(made.precedent) { mark_overruled(edit db, overruled, number) }
  spoil(edit made)
  db.decisions.put(number, made)
  db.cases.put(number, Case { ..case, status: :decided })
}

fn mark_overruled(edit db: State, number: CaseNumber, by: CaseNumber?) {
  _ = db.decisions.update(number, earlier => { earlier.overruled_by = by })
}

fn broken_by_deciding(number: CaseNumber, outcome: Outcome, spoil: fn(edit Decision)) -> Text {
  broken_rule("marta", db => force_decision(edit db, number, outcome, spoil))
}

// Returns the name of the rule that this edit breaks, or "" if it's allowed. Marta is the manager.
fn broken_rule(user_id: Str, make_edit: fn(edit State)) -> Text {
  accounts = sample_accounts()
  broken_from(sample_state(ids_in(accounts)), accounts, user_id, make_edit)
}

fn broken_from(
  before: State,
  accounts: members.Members,
  user_id: Str,
  make_edit: fn(edit State),
) -> Text {
  role = if user_id == "marta" { Role.manager } else { Role.specialist }
  var after = copy before, tx = saved_state.fake_tx(user_id, Moment.epoch(), role.rank())
  tx.members = copy accounts
  make_edit(edit after)
  saved_state.run_rules(before, after, edit tx)
  if tx.broken_rule is some(rule) { "{rule.text()}" } else { "" }
}

// In the order in which `sample_accounts` names them.
fn ids_in(accounts: members.Members) -> List<Text> {
  accounts.list().items.sorted_by(it => it.name).map(it => it.id)
}

test "only a manager can set someone else's name" {
  expect broken_rule(each("ana", "marta"), db => db.names.put("ana", "Ana")) == ""
  expect broken_rule("bruno", db => db.names.put("ana", "Ana"))
    == "only a manager can set someone else's name"
}

test "nobody is given a colleague's name" {
  rule = "nobody is given a colleague's name"
  expect broken_rule(each("ana", "marta"), db => db.names.put("ana", "BRUNO")) == rule
  expect broken_rule("bruno", db => db.names.put("bruno", "BRUNO")) == ""
  expect broken_rule("marta", db => {
    for id in ["caio", "duda"] { db.names.put(id, "New") }
  }) == rule
}

// Has Marta make an edit while Fabio has an invitation from this sender.
fn broken_by_inviter(sender: Str, make_edit: fn(edit State, Str)) -> Text {
  accounts = sample_accounts()
  var before = sample_state(ids_in(accounts))
  invitee_id = accounts.by_name("fabio")?.id else panic("the sample has him")
  before.inviters.put(invitee_id, accounts.by_name(sender)?.id else sender)
  broken_from(before, accounts, "marta", db => make_edit(edit db, invitee_id))
}

test "an invitation belongs to whoever sent it last" {
  expect broken_by_inviter("ana", (db, id) => db.inviters.put(id, "rui"))
    == "an invitation belongs to whoever sent it last"
}

test "an unused invitation's sender is an active manager" {
  expect broken_by_inviter("ana", (_, _) => {}) == ""
  expect broken_by_inviter(each("bia", "eva", "nobody"), (_, _) => {})
    == "an unused invitation's sender is an active manager"
}

test "an invitation's sender isn't forgotten while it can be used" {
  expect broken_by_inviter("ana", (db, id) => db.inviters.remove(id))
    == "an invitation's sender isn't forgotten while it can be used"
}

test "only a manager keeps the list of factors" {
  expect broken_rule("marta", db => db.factors.put(3, factor_on(:favorable))) == ""
  expect broken_rule("ana", db => db.factors.put(3, factor_on(:favorable)))
    == "only a manager keeps the list of factors"
}

test "a factor never changes sides, and is never deleted" {
  rule = "a factor never changes sides, and is never deleted"
  expect broken_rule("marta", db => db.factors.put(1, factor_on(:unfavorable))) == rule
  expect broken_rule("marta", db => db.factors.remove(2)) == rule
}

test "a case stays in the name of whoever opened it" {
  rule = "a case stays in the name of whoever opened it"
  expect broken_rule("bruno", db => db.cases.put(9, case_by("bruno"))) == ""
  expect broken_rule("bruno", db => db.cases.put(9, case_by("ana"))) == rule
  expect broken_rule("marta", db => db.cases.put(1, case_by("marta"))) == rule
  expect broken_rule("ana", db => db.cases.remove(1)) == rule
}

test "a case's factors are on the list, each on its own side" {
  facts = each(Facts { favorable: [1, 2] }, Facts { unfavorable: [1] }, Facts { favorable: [3] })
  expect broken_rule("ana", db => db.cases.put(9, case_by("ana", facts)))
    == "a case's factors are on the list, each on its own side"
}

test "a case has at least one factor" {
  expect broken_rule("ana", db => db.cases.put(9, case_by("ana", Facts {})))
    == "a case has at least one factor"
  expect broken_rule("ana", db => db.cases.put(9, case_by("ana", Facts { unfavorable: [2] }))) == ""
}

fn retire(edit db: State, id: FactorId) {
  _ = db.factors.update(id, factor => { factor.is_retired = true })
}

test "a retired factor isn't newly ticked" {
  expect broken_rule("marta", db => {
    retire(edit db, each(1, 2))
    db.cases.put(9, case_by("marta", both_factors))
  }) == "a retired factor isn't newly ticked"

  // Case 1 already has factor 1, and gains factor 2.
  for retired in [1, 2] {
    expect broken_rule("marta", db => {
      retire(edit db, retired)
      db.cases.put(1, case_by("ana", both_factors))
    }) == if retired == 1 { "" } else { "a retired factor isn't newly ticked" }
  }
}

test "nobody casts or changes another's vote" {
  rule = "nobody casts or changes another's vote"
  expect broken_rule("ana", db => force_vote(edit db, 1, "ana", :refuse)) == ""
  expect broken_rule("marta", db => force_vote(edit db, 1, each("ana", "bruno"), :refuse)) == rule
  expect broken_rule("marta", db => db.cases.put(1, case_by("ana"))) == rule
}

test "a case that's closed never changes" {
  expect broken_rule("ana", db => force_vote(edit db, 2, "ana", :approve))
    == "a case that's closed never changes"
}

test "a decided case has a decision" {
  expect broken_rule("marta", db => {
    _ = db.cases.update(1, case => { case.status = :decided })
  }) == "a decided case has a decision"
}

test "only a manager closes a vote, in their own name" {
  rule = "only a manager closes a vote, in their own name"
  expect broken_by_deciding(1, :approve, _ => {}) == ""
  expect broken_by_deciding(1, :approve, made => { made.closed_by = "ana" }) == rule
  expect broken_rule("ana", db => force_decision(edit db, 1, :approve, made => {
    made.closed_by = "ana"
  })) == rule
}

test "a decision has its case's facts and votes" {
  rule = "a decision has its case's facts and votes"
  expect broken_by_deciding(1, :approve, made => { made.tally.approve = 5 }) == rule
  expect broken_by_deciding(1, :approve, made => { made.precedent.facts.favorable = [] }) == rule
}

test "the manager was shown every governing decision" {
  expect broken_by_deciding(4, :refuse, _ => {}) == ""
  expect broken_by_deciding(4, :refuse, made => { made.shown = [] })
    == "the manager was shown every governing decision"
}

test "two cases can't be closed together if one would govern the other unseen" {
  expect broken_rule("marta", db => {
    force_decision(edit db, 3, :approve, _ => {})
    force_decision(edit db, 1, :approve, made => { made.shown = [] })
  }) == "the manager was shown every governing decision"
}

// Has Marta refuse case 6 and then case 7 in one change. Both have the same facts as case 2.
fn broken_by_closing_two(spoil_first: fn(edit Decision), spoil_second: fn(edit Decision)) -> Text {
  accounts = sample_accounts()
  var before = sample_state(ids_in(accounts))
  put_voted_case(edit before, 7, both_factors, Tally { refuse: 3 }, ids_in(accounts))
  broken_from(before, accounts, "marta", db => {
    force_decision(edit db, 6, :refuse, spoil_first)
    force_decision(edit db, 7, :refuse, spoil_second)
  })
}

test "of two followers that are closed together, the second cites the first, and not the reverse" {
  unseen = "the manager was shown every governing decision"
  miscited = "a decision cites only those that governed it, once each"
  expect broken_by_closing_two(_ => {}, _ => {}) == ""
  expect broken_by_closing_two(_ => {}, made => { made.shown = [2] }) == unseen
  expect broken_by_closing_two(_ => {}, made => { made.shown = [6] }) == unseen
  expect broken_by_closing_two(_ => {}, made => { made.place -= 1 }) == unseen
  expect broken_by_closing_two(_ => {}, made => { made.basis = :upheld }) == unseen
  expect broken_by_closing_two(made => { made.basis = :upheld }, _ => {}) == unseen
  expect broken_by_closing_two(made => made.shown.push(7), _ => {}) == miscited
  expect broken_by_closing_two(_ => {}, made => made.shown.push(6)) == miscited
}

test "a decision cites only those that governed it, once each" {
  rule = "a decision cites only those that governed it, once each"
  extra = each(2, 4, 99)
  expect broken_by_deciding(1, :approve, made => made.shown.push(extra)) == rule
  expect broken_by_deciding(4, :refuse, made => made.shown.push(extra)) == rule
}

test "overruling takes two-thirds and a reason" {
  rule = "overruling takes two-thirds and a reason"
  expect broken_by_deciding(3, :approve, _ => {}) == ""
  expect broken_by_deciding(3, :approve, made => { made.reason = " " }) == rule
  expect broken_by_deciding(4, :approve, _ => {}) == rule
}

// Has Marta overrule case 2 on these votes, which are by the sample's accounts in order. "A" is a
// vote to approve and "R" one to refuse, in lower case if it was cast before case 2 was decided.
fn broken_by_overruling(pattern: Str) -> Text {
  accounts = sample_accounts()
  ids = ids_in(accounts)
  var before = sample_state(ids), case = case_by("ana", both_factors)
  for i, letter in pattern.bytes {
    if letter == '-' { continue }
    case.votes[ids[i]] = Vote {
      outcome: if letter is 'A' | 'a' { :approve } else { :refuse },
      shown: if letter is 'A' | 'R' { [2] } else { [] },
    }
  }

  before.cases.put(3, case)
  broken_from(before, accounts, "marta", db => force_decision(edit db, 3, :approve, _ => {}))
}

test "overruling takes more than half of the team" {
  expect broken_by_overruling(each("AAA---", "AAr---")) == ""
  expect broken_by_overruling(each("A-----", "AA----", "AA--AA", "AAaa--"))
    == "overruling takes more than half of the team"
}

test "the two-thirds stands without the votes that predate a governing decision" {
  expect broken_by_overruling(each("AAAa--", "AARa--", "AARRAA")) == ""
  expect broken_by_overruling(each("AARRaa", "AArraa"))
    == "the two-thirds stands without the votes that predate a governing decision"
}

test "an overruling only puts in doubt the credits that the manager was shown" {
  // Case 6 has followed case 2.
  accounts = sample_accounts()
  var before = sample_state(ids_in(accounts))
  force_decision(edit before, 6, :refuse, _ => {})
  put_voted_case(edit before, 3, both_factors, Tally { approve: 3 }, ids_in(accounts))

  left_out = each(2, 6, 99)
  expect broken_from(before, accounts, "marta", db => force_decision(edit db, 3, :approve, made => {
    made.doubted = [2, 6].filter(number => number != left_out)
  }))
    == if left_out == 99 {
      ""
    } else {
      "an overruling only puts in doubt the credits that the manager was shown"
    }
}

test "only an earlier decision outweighs a majority" {
  expect broken_by_deciding(1, :refuse, _ => {}) == "only an earlier decision outweighs a majority"
}

test "no case is decided against two-thirds of its votes" {
  expect broken_by_deciding(4, :refuse, _ => {}) == ""
  expect broken_by_deciding(3, :refuse, _ => {})
    == "no case is decided against two-thirds of its votes"
}

test "a decision's basis is true of its votes and of what governed it" {
  rule = "a decision's basis is true of its votes and of what governed it"
  (number, outcome, true_basis) = each(
    (1, Outcome.approve, Basis.majority),
    (5, Outcome.refuse, Basis.tie_break),
    (6, Outcome.refuse, Basis.followed),
    (4, Outcome.refuse, Basis.upheld),
    (3, Outcome.approve, Basis.overruling),
  )

  for basis in Basis.all {
    expect broken_by_deciding(number, outcome, made => { made.basis = basis })
      == if basis == true_basis { "" } else { rule }
  }
}

test "breaking a tie takes a reason" {
  expect broken_by_deciding(5, each(:approve, :refuse), made => { made.reason = " " })
    == "breaking a tie takes a reason"
  expect broken_by_deciding(6, :refuse, made => { made.reason = "" }) == ""
}

test "a decision only changes by being overruled" {
  rule = "a decision only changes by being overruled"
  expect broken_rule("marta", db => db.decisions.remove(2)) == rule
  expect broken_rule("marta", db => db.decisions.put(2, decision_on(both_factors, :approve)))
    == rule
  expect broken_rule("marta", db => mark_overruled(edit db, 2, 3)) == rule

  // Case 1 is stronger than case 2, so approving it contradicts nothing.
  expect broken_rule("marta", db => {
    force_decision(edit db, 1, :approve, _ => {})
    mark_overruled(edit db, 2, 1)
  }) == rule
}

test "a new decision stands" {
  expect broken_by_deciding(1, :approve, made => { made.overruled_by = each(1, 2, 99) })
    == "a new decision stands"
}

test "no two standing decisions contradict each other" {
  expect broken_rule("marta", db => {
    force_decision(edit db, 3, :approve, _ => {})
    mark_overruled(edit db, 2, none)
  }) == "no two standing decisions contradict each other"
}

// A start runs the invariant from an empty State, on rows that any other release may have saved.
test "a start refuses saved decisions that contradict each other, unless one was overruled" {
  var saved = sample_state(ids_in(sample_accounts()))
  saved.decisions.put(1, decision_on(Facts { favorable: [1] }, :approve))
  expect decisions_agree(State {}, saved)

  saved.decisions.put(3, decision_on(each(both_factors, Facts { unfavorable: [2] }), :approve))
  expect not decisions_agree(State {}, saved)

  mark_overruled(edit saved, each(2, 3), 4)
  expect decisions_agree(State {}, saved)
}

test "an overruling that was saved without a quorum still stands, and breaks no rule" {
  accounts = sample_accounts()
  var saved = sample_state(ids_in(accounts))
  put_voted_case(edit saved, 3, both_factors, Tally { approve: 1 }, ids_in(accounts))
  force_decision(edit saved, 3, :approve, _ => {})
  expect decisions_agree(State {}, saved) and saved.governing(both_factors) == [3]
  expect broken_from(saved, accounts, "marta", db => force_decision(edit db, 4, :approve, _ => {}))
    == ""
}

fn force_edit(edit db: State, change: fn(edit Case)) { _ = db.cases.update(1, change) }

test "only its author or a manager edits or withdraws a case" {
  rule = "only its author or a manager edits or withdraws a case"
  user_id = each("ana", "marta", "bruno")
  expected = if user_id == "bruno" { rule } else { "" }
  expect broken_rule(user_id, db => force_edit(edit db, case => { case.description.title = "New" }))
    == expected
  expect broken_rule(user_id, db => force_edit(edit db, case => { case.status = :withdrawn }))
    == expected
}

test "a specialist leaves a colleague's vote and its case as they are" {
  (user_id, change) = (each("ana", "marta"), each("title", "amount", "withdrawal"))

  // Ana opened case 5, and two colleagues have voted on it.
  expect broken_rule(user_id, db => {
    _ = db.cases.update(5, case => match change {
      "title" => case.description.title = "New"
      "amount" => {
        case.description.amount = whole_reais(1)
        case.votes = Map()
      }
      else => case.status = :withdrawn
    })
  })
    == if user_id == "ana" {
      "a specialist leaves a colleague's vote and its case as they are"
    } else {
      ""
    }
}

test "a vote only counts for the facts that it was cast on" {
  rule = "a vote only counts for the facts that it was cast on"
  expect broken_rule("ana", db => force_edit(edit db, case => {
    case.description.facts = both_factors
  })) == rule

  expect broken_rule("ana", db => force_edit(edit db, case => { case.description.uf = :ba }))
    == rule
  expect broken_rule("ana", db => force_edit(edit db, case => {
    case.description.amount = whole_reais(1)
  })) == rule

  expect broken_rule("marta", db => db.cases.put(1, case_by("ana", both_factors))) == ""
}

test "a remark is in its writer's name, and never changes" {
  rule = "a remark is in its writer's name, and never changes"
  expect broken_rule("marta", db => db.remarks.put((1, "b"), remark_by("marta"))) == ""
  expect broken_rule("marta", db => db.remarks.put((1, "b"), remark_by("ana"))) == rule
  expect broken_rule("marta", db => db.remarks.put((1, "a"), remark_by("marta"))) == rule
  expect broken_rule("ana", db => db.remarks.remove((1, "a"))) == rule
}

// Ana's reconsideration of case 2.
fn second_look() -> Case { Case { ..case_by("ana", both_factors), reconsiders: 2 } }

// Has Ana make an edit while case 7 is a reconsideration of case 2, with this status.
fn broken_beside_second_look(status: Status, make_edit: fn(edit State)) -> Text {
  accounts = sample_accounts()
  var before = sample_state(ids_in(accounts))
  before.cases.put(7, Case { ..second_look(), status })
  broken_from(before, accounts, "ana", make_edit)
}

test "a reconsideration has the state, amount and factors of a decision" {
  change = each("title", "state", "amount", "factors", "an open case", "no case")
  var spoiled = second_look()
  match change {
    "title" => spoiled.description.title = "New"
    "state" => spoiled.description.uf = :ba
    "amount" => spoiled.description.amount = whole_reais(1)
    "factors" => spoiled.description.facts.unfavorable = []
    "an open case" => spoiled.reconsiders = 3
    else => spoiled.reconsiders = 99
  }

  rule = "a reconsideration has the state, amount and factors of a decision"
  expected = if change == "title" { "" } else { rule }
  expect broken_rule("ana", db => db.cases.put(7, spoiled)) == expected
  expect broken_beside_second_look(:open, db => db.cases.put(7, spoiled)) == expected
  expect broken_beside_second_look(:open, db => db.cases.put(7, case_by("ana", both_factors)))
    == rule
}

test "a decision has at most one reconsideration that wasn't withdrawn" {
  rule = "a decision has at most one reconsideration that wasn't withdrawn"
  for status in Status.all {
    expect broken_beside_second_look(status, db => db.cases.put(8, second_look()))
      == if status is :withdrawn { "" } else { rule }
  }

  expect broken_rule("ana", db => {
    for number in [7, 8] { db.cases.put(number, second_look()) }
  }) == rule
}

test "a reconsideration may copy a retired factor" {
  expect broken_rule("marta", db => {
    retire(edit db, each(1, 2))
    db.cases.put(7, Case { ..second_look(), author_id: "marta" })
  }) == ""
}

test "a case isn't newly given 0,00, but may keep it or copy it" {
  rule = "a case isn't newly given 0,00"
  var (worthless, second) = (case_by("ana", both_factors), second_look())
  worthless.description.amount = whole_reais(0)
  second.description.amount = whole_reais(0)
  expect broken_rule("ana", db => db.cases.put(7, worthless)) == rule
  expect broken_rule("ana", db => db.cases.put(1, worthless)) == rule

  accounts = sample_accounts()
  var before = sample_state(ids_in(accounts))
  before.cases.put(1, worthless)
  before.cases.put(2, Case { ..worthless, status: :decided })
  expect broken_from(before, accounts, "ana", db => db.cases.put(7, second)) == ""
  expect broken_from(before, accounts, "ana", db => force_edit(edit db, case => {
    case.description.title = "New"
  })) == ""
}
