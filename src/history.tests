// Plays a long random history against the real server, beside a plain model that's written from the
// spec and shares no code with it.
import random
import server/scenarios { TestClient, kill, start }
import ../share/precedent { Outcome }
import ./account { joined }
import ./cases
import ./closing { close_as }
import ./main { play }
import ./team { manager_with_factors, open_case }
import ./votes { vote }

// Each side's three factors are the bits of a number.
data ModelCase { number: Int, pros: Int, cons: Int, is_approved: Bool = false }

// What a decided case's screen should say about it.
data ModelRecord {
  basis: Text,
  cited: List<Int>,
  followed_by: List<Int> = [],
  overruled_by: Int? = none,
}

fn ModelCase.ticked(self) -> List<Int> {
  bits = @pros | (@cons << 3)
  [1, 2, 3, 4, 5, 6].filter(id => (bits >> (id - 1)) & 1 == 1)
}

fn is_within(part: Int, whole: Int) -> Bool { part & whole == part }

fn ModelCase.binds(self, later: ModelCase) -> Bool {
  if @is_approved {
    is_within(@pros, later.pros) and is_within(later.cons, @cons)
  } else {
    is_within(@cons, later.cons) and is_within(later.pros, @pros)
  }
}

// The manager breaks a tie by approving.
fn model_approves(binding: [ModelCase], yes: Int, no: Int) -> Bool {
  earlier = binding.first() else return yes >= no
  against = if earlier.is_approved { no } else { yes }
  if 3 * against >= 2 * (yes + no) { not earlier.is_approved } else { earlier.is_approved }
}

// Nobody leaves this team of five, and nobody votes early.
fn model_waits(binding: [ModelCase], yes: Int, no: Int) -> Bool {
  earlier = binding.first() else return false
  model_approves(binding, yes, no) != earlier.is_approved and yes + no < 3
}

fn model_basis(binding: [ModelCase], is_approved: Bool, yes: Int, no: Int) -> Text {
  earlier = binding.first()
    else return if yes == no { "Manager broke a tie" } else { "By majority" }
  if earlier.is_approved != is_approved { return "Overruled precedent" }
  if yes != no and is_approved != (yes > no) { "Precedent held" } else { "Followed precedent" }
}

fn record_of(reader: TestClient, number: Int) -> ModelRecord {
  file = reader.send(Server.cases.one(number))
  ruling = file.ruling else panic("it has been decided")
  ModelRecord {
    basis: ruling.basis.label,
    cited: file.findings.governing.map(it => it.number).sorted(),
    followed_by: file.followed_by,
    overruled_by: ruling.overruled_by,
  }
}

// Has from one to all of the team vote, and returns the votes to approve and to refuse.
fn cast_votes(team: [TestClient], number: Int, count: Int, pattern: Int) -> (Int, Int) {
  var yes = 0
  for i in 0..count {
    approves = (pattern >> i) & 1 == 1
    vote(team[i], number, if approves { :approve } else { :refuse })
    if approves { yes += 1 }
  }

  (yes, count - yes)
}

test "over a long history, the server finds, overrules and records what a plain model does"
    with scenarios {
  set_time_limit(2m)
  seed = each(1, 2, 3)
  play(() => {
    marta = manager_with_factors()
    team = [copy marta, joined("ana"), joined("bruno"), joined("caio"), joined("duda")]
    var rng = random.new(seed), standing = List<ModelCase>(), records = Map<Int, ModelRecord>()
    for number in 1..=60 {
      bits = 1 + rng.below(63)
      var case = ModelCase { number, pros: bits & 7, cons: bits >> 3 }
      expect open_case(marta, "A case", case.ticked()) == number
      (count, pattern) = (1 + rng.below(5), rng.below(32))
      var (yes, no) = cast_votes(team, number, count, pattern)

      binding = standing.filter(earlier => earlier.binds(case))
      found = marta.send(Server.cases.one(number)).findings.governing
      expect found.map(it => it.number).sorted() == binding.map(it => it.number)

      if model_waits(binding, yes, no) {
        for outcome in Outcome.all {
          expect close_as(marta, number, outcome, reason: "Not yet") fails e
            and e.message == "The votes don't allow that outcome."
        }

        (yes, no) = cast_votes(team, number, 3, pattern)
      }

      case.is_approved = model_approves(binding, yes, no)
      if yes != no or not binding.is_empty() {
        expect close_as(
          marta,
          number,
          if case.is_approved { :refuse } else { :approve },
          reason: "No",
        ) fails e and e.message == "The votes don't allow that outcome."
      }

      close_as(marta, number, if case.is_approved { :approve } else { :refuse }, reason: "Yes")

      records[number] = ModelRecord {
        basis: model_basis(binding, case.is_approved, yes, no),
        cited: binding.map(it => it.number),
      }

      for earlier in binding {
        edit record = records[earlier.number]
        if earlier.is_approved == case.is_approved {
          record.followed_by.push(number)
        } else {
          record.overruled_by = number
        }
      }

      standing.retain(earlier => earlier.is_approved == case.is_approved or not earlier.binds(case))
      standing.push(case)
    }

    kill()
    start([])
    for number, record in records { expect record_of(marta, number) == record }

    // A history that lacked one of the five bases would show less.
    expect Set.of(records.values().map(it => it.basis)).size == 5
  })
}
