// Plays a long random history against the real server, beside a plain model that's written from the
// spec and shares no code with it.
import random
import server/scenarios { TestClient, kill, move_clock, start }
import ../share/precedent { Outcome }
import ./cases
import ./decisions
import ./docket
import ./main { play }
import ./routine { Tick }
import ./helpers/team {
  close_as, joined, listed_on, manager_with_factors, open_case, reconsider, review_of, vote,
  withdraw_case,
}

// Each side's three factors are the bits of a number.
data ModelCase { number: Int, pros: Int, cons: Int, is_approved: Bool = false }

// What a decided case's screen should say about it.
data ModelRecord {
  basis: Text,
  cited: List<Int>,
  followed_by: List<Int> = [],
  overruled_by: Int? = none,
  undermined_by: Int? = none,
}

// A decision, and those that it cited which were sound when it was closed.
data ModelLink { number: Int, sound_cited: List<Int> }

// `links` is in the order of closing, and `undermined` has the overruling that did each.
data ModelDoubt { links: List<ModelLink> = [], undermined: Map<Int, Int> = Map() }

fn ModelDoubt.close(edit self, number: Int, cited: [Int], is_overruling: Bool) {
  if is_overruling {
    for link in @links {
      has_lost_all =
        not link.sound_cited.is_empty() and link.sound_cited.all(it => @undermined.has(it))
      if not @undermined.has(link.number) and (cited.has(link.number) or has_lost_all) {
        @undermined[link.number] = number
      }
    }
  }

  @links.push(ModelLink { number, sound_cited: cited.filter(it => not @undermined.has(it)) })
}

fn ModelCase.ticked(self) -> List<Int> {
  bits = @pros | (@cons << 3)
  [1, 2, 3, 4, 5, 6].filter(id => (bits >> (id - 1)) & 1 == 1)
}

fn is_within(part: Int, whole: Int) -> Bool { part & whole == part }

fn ModelCase.binds(self, later: ModelCase) -> Bool {
  if @is_approved {
    is_within(@pros, later.pros) and is_within(later.cons, @cons)
  } else {
    is_within(@cons, later.cons) and is_within(later.pros, @pros)
  }
}

// The manager breaks a tie by approving.
fn model_approves(binding: [ModelCase], yes: Int, no: Int) -> Bool {
  earlier = binding.first() else return yes >= no
  against = if earlier.is_approved { no } else { yes }
  if 3 * against >= 2 * (yes + no) { not earlier.is_approved } else { earlier.is_approved }
}

// Nobody leaves this team of five, and nobody votes early.
fn model_waits(binding: [ModelCase], yes: Int, no: Int) -> Bool {
  earlier = binding.first() else return false
  model_approves(binding, yes, no) != earlier.is_approved and yes + no < 3
}

fn model_basis(binding: [ModelCase], is_approved: Bool, yes: Int, no: Int) -> Text {
  earlier = binding.first()
    else return if yes == no { "Manager broke a tie" } else { "By majority" }
  if earlier.is_approved != is_approved { return "Overruled precedent" }
  if yes != no and is_approved != (yes > no) { "Precedent held" } else { "Followed precedent" }
}

fn record_of(reader: TestClient, number: Int) -> ModelRecord {
  file = reader.send(Server.cases.one(number))
  ruling = file.ruling else panic("it has been decided")
  ModelRecord {
    basis: ruling.basis.label,
    cited: file.findings.governing.map(it => it.number).sorted(),
    followed_by: file.followed_by,
    overruled_by: ruling.overruled_by,
    undermined_by: ruling.undermined_by,
  }
}

// Has from one to all of the team vote, and returns the votes to approve and to refuse.
fn cast_votes(team: [TestClient], number: Int, count: Int, pattern: Int) -> (Int, Int) {
  var yes = 0
  for i in 0..count {
    approves = (pattern >> i) & 1 == 1
    vote(team[i], number, if approves { :approve } else { :refuse })
    if approves { yes += 1 }
  }

  (yes, count - yes)
}

test "over a long history, the server finds, overrules and records what a plain model does"
    with scenarios {
  set_time_limit(2m)
  seed = each(1, 2, 3)
  play(() => {
    marta = manager_with_factors()
    team = [copy marta, joined("ana"), joined("bruno"), joined("caio"), joined("duda")]
    var rng = random.new(seed), standing = List<ModelCase>(), records = Map<Int, ModelRecord>()
    var doubt = ModelDoubt {}
    for number in 1..=60 {
      bits = 1 + rng.below(63)
      var case = ModelCase { number, pros: bits & 7, cons: bits >> 3 }
      expect open_case(marta, "A case", case.ticked()) == number
      (count, pattern) = (1 + rng.below(5), rng.below(32))
      var (yes, no) = cast_votes(team, number, count, pattern)

      binding = standing.filter(earlier => earlier.binds(case))
      expect listed_on(marta, number).sorted() == binding.map(it => it.number)

      if model_waits(binding, yes, no) {
        for outcome in Outcome.all {
          expect close_as(marta, number, outcome, reason: "Not yet") fails e
            and e.message == "The votes don't allow that outcome."
        }

        (yes, no) = cast_votes(team, number, 3, pattern)
      }

      case.is_approved = model_approves(binding, yes, no)
      if yes != no or not binding.is_empty() {
        expect close_as(
          marta,
          number,
          if case.is_approved { :refuse } else { :approve },
          reason: "No",
        ) fails e and e.message == "The votes don't allow that outcome."
      }

      close_as(marta, number, if case.is_approved { :approve } else { :refuse }, reason: "Yes")

      records[number] = ModelRecord {
        basis: model_basis(binding, case.is_approved, yes, no),
        cited: binding.map(it => it.number),
      }

      for earlier in binding {
        edit record = records[earlier.number]
        if earlier.is_approved == case.is_approved {
          record.followed_by.push(number)
        } else {
          record.overruled_by = number
        }
      }

      doubt.close(number, records[number].cited, records[number].basis == "Overruled precedent")
      standing.retain(earlier => earlier.is_approved == case.is_approved or not earlier.binds(case))
      standing.push(case)
    }

    kill()
    start([])
    for number, record in records {
      expect record_of(marta, number)
        == ModelRecord { ..record, undermined_by: doubt.undermined.get(number) }
    }

    // A history that lacked one of the five bases would show less.
    expect Set.of(records.values().map(it => it.basis)).size == 5
  })
}

// ## Credits

// `credit_of` has the first case of each one's credit, and `latest` each credit's latest decision.
data ModelDocket {
  open: List<ModelCase> = [],
  decided: List<ModelCase> = [],
  standing: List<ModelCase> = [],
  credit_of: Map<Int, Int> = Map(),
  latest: Map<Int, Int> = Map(),
  doubt: ModelDoubt = ModelDoubt {},
}

fn ModelDocket.in_doubt(self) -> List<Int> {
  @latest.values().filter(number => @doubt.undermined.has(number)).sorted()
}

fn ModelDocket.may_reconsider(self, number: Int) -> Bool {
  credit = @credit_of[number]
  @latest[credit] == number and not @open.any(case => @credit_of[case.number] == credit)
}

fn ModelCase.distance_to(self, other: ModelCase) -> Int {
  [1, 2, 3, 4, 5, 6].count(id => @ticked().has(id) != other.ticked().has(id))
}

// Those of these that bind the case. They're given in the order of closing.
fn closest_then_newest(decided: [ModelCase], case: ModelCase) -> List<Int> {
  binding = decided.filter(it => it.binds(case))
  binding.reversed().sorted_by(it => it.distance_to(case)).map(it => it.number)
}

fn ModelDocket.close(edit self, case: ModelCase) {
  binding = @standing.filter(earlier => earlier.binds(case))
  is_overruling = binding.any(earlier => earlier.is_approved != case.is_approved)
  @doubt.close(case.number, binding.map(it => it.number), is_overruling)
  @standing.retain(earlier => not (is_overruling and earlier.binds(case)))
  @standing.push(case)
  @decided.push(case)
  @latest[@credit_of[case.number]] = case.number
}

// Marta is the whole team, so her vote decides. She mostly follows precedent, so that there's
// something to undermine.
fn close_beside(edit model: ModelDocket, marta: TestClient, case: ModelCase, roll: Int) {
  earlier = model.standing.first_where(it => it.binds(case))
  is_approved = if earlier is some(it) { it.is_approved != (roll < 2) } else { roll < 5 }
  outcome: Outcome = if is_approved { :approve } else { :refuse }
  vote(marta, case.number, outcome)
  expect listed_on(marta, case.number) == closest_then_newest(model.standing, case)
  listed = review_of(marta, case.number).doubted

  // The order of closing is what counts, whatever the clock says.
  if roll == 9 { move_clock(-1m) }
  close_as(marta, case.number, outcome, reason: "Because")

  already = model.in_doubt()
  model.close(ModelCase { ..case, is_approved })
  expect listed == model.in_doubt().filter(number => not already.has(number))
}

fn expect_same_record(model: ModelDocket, reader: TestClient) {
  var counted = List<Int>(), in_doubt = List<Int>()
  for case in reader.send(Server.decisions.list()) {
    ruling = case.ruling else continue
    expect ruling.undermined_by == model.doubt.undermined.get(case.number)
    if ruling.replaced_by is none { counted.push(case.number) }
    if ruling.is_in_doubt { in_doubt.push(case.number) }
  }

  expect counted == model.latest.values().sorted() and in_doubt == model.in_doubt()
}

test "as credits are reconsidered and closed in any order, the record and each list match a model"
    with scenarios {
  set_time_limit(2m)
  seed = each(0..10)
  play(() => {
    marta = manager_with_factors()
    var rng = random.new(seed), model = ModelDocket {}, has_undermined_standing = false
    for _ in 0..200 {
      number = model.credit_of.size + 1
      match rng.below(10) {
        0..=4 if not model.open.is_empty() => {
          case = model.open.remove(rng.below(model.open.size))
          if rng.below(10) == 0 {
            withdraw_case(marta, case.number)
          } else {
            close_beside(edit model, marta, case, rng.below(10))
          }

          expect_same_record(model, marta)
          if model.standing.any(it => model.doubt.undermined.has(it.number)) {
            has_undermined_standing = true
          }
        }
        5 | 6 if not model.decided.is_empty() => {
          earlier = model.decided[rng.below(model.decided.size)]
          if model.may_reconsider(earlier.number) {
            expect reconsider(marta, earlier.number) == number
            model.credit_of[number] = model.credit_of[earlier.number]
            model.open.push(ModelCase { ..earlier, number })
          } else {
            expect reconsider(marta, earlier.number) fails e and e.kind is :invalid
          }
        }
        else => {
          bits = 1 + rng.below(if seed % 2 == 0 { 15 } else { 31 })
          case = ModelCase { number, pros: bits & 7, cons: bits >> 3 }
          expect open_case(marta, "A case", case.ticked()) == number
          model.credit_of[number] = number
          model.open.push(case)
        }
      }
    }

    // A history would show less if no credit were replaced, or none undermined as it stood.
    expect model.latest.size < model.decided.size
    expect has_undermined_standing
  })
}

// ## Routine cases

// In this team of two, both have to vote. `votes` has those to approve and to refuse.
fn ModelDocket.is_routine(self, case: ModelCase, votes: (Int, Int)) -> Bool {
  @standing.any(earlier => {
    earlier.binds(case)
      and not @doubt.undermined.has(earlier.number)
      and votes == if earlier.is_approved { (2, 0) } else { (0, 2) }
  })
}

// Has Marta close some of the routine cases in one go, while the model closes them one at a time.
// Returns how many followed another of them.
fn close_routine_beside(
  edit model: ModelDocket,
  marta: TestClient,
  votes: Map<Int, (Int, Int)>,
  skipped: Int,
) -> Int {
  expected = model.open.filter(case => model.is_routine(case, votes[case.number]))
  listed = marta.send(Server.routine.list()).cases.map(it => it.proposal)
  expect listed.map(it => it.number) == expected.map(it => it.number)
  expect marta.send(Server.docket.open_cases()).count(it => it.may_close_as_routine) == listed.size

  var ticks = List<Tick>(), citations = List<List<Int>>()
  for i, case in expected {
    if case.number % 4 == skipped { continue }
    cited = closest_then_newest(model.standing, case)
    alongside = cited.filter(number => ticks.any(it => it.proposal.number == number))
    ticks.push(Tick { proposal: listed[i], alongside })
    citations.push(cited)
    model.close(ModelCase { ..case, is_approved: votes[case.number].0 > 0 })
    model.open.retain(it => it.number != case.number)
  }

  expect marta.send(Server.routine.close(ticks, "")).all(it => it.obstacle is none)
  expect ticks.map(it => listed_on(marta, it.proposal.number)) == citations
  ticks.count(it => not it.alongside.is_empty())
}

test "the routine cases are those that a model finds, and closing them is like closing each in turn"
    with scenarios {
  set_time_limit(2m)
  seed = each(0..4)
  play(() => {
    team = [manager_with_factors(), joined("ana")]
    var rng = random.new(seed), model = ModelDocket {}, votes = Map<Int, (Int, Int)>(), chained = 0
    for number in 1..=120 {
      bits = 1 + rng.below(15)
      case = ModelCase { number, pros: bits & 7, cons: bits >> 3 }
      expect open_case(team[0], "A case", case.ticked()) == number
      model.credit_of[number] = number
      if rng.below(4) == 0 {
        // Both agree, so this one may overrule.
        is_approved = rng.below(2) == 0
        _ = cast_votes(team, number, 2, if is_approved { 3 } else { 0 })
        close_as(team[0], number, if is_approved { :approve } else { :refuse }, reason: "Because")
        model.close(ModelCase { ..case, is_approved })
      } else {
        votes[number] =
          cast_votes(team, number, min(2, rng.below(8)), [0, 0, 1, 3, 3][rng.below(5)])
        model.open.push(case)
      }

      if number % 10 == 0 {
        chained += close_routine_beside(edit model, team[0], votes, rng.below(4))
        expect_same_record(model, team[0])
      }
    }

    // A history would show less if none had followed another of the same go.
    expect chained > 0
  })
}
