// A team of six, for the scenes in which it matters how many have voted.
import server/scenarios { TestClient }
import ../../share/description { CaseNumber, Description }
import ../../share/factor { FactorId }
import ../../share/precedent { Outcome }
import ../cases
import ../decisions { Ruling }
import ./team {
  assessed, close_as, described, joined, late, manager_with_factors, reconsider, report, ruling,
  used_up, vote, whole_reais, withdraw_case,
}

// Marta and Rui are the managers.
pub data Six {
  marta: TestClient,
  rui: TestClient,
  ana: TestClient,
  bia: TestClient,
  caio: TestClient,
  duda: TestClient,
}

pub fn Six.new() -> Six {
  Six {
    marta: manager_with_factors(),
    rui: joined("rui", :manager),
    ana: joined("ana"),
    bia: joined("bia"),
    caio: joined("caio"),
    duda: joined("duda"),
  }
}

pub fn Six.everyone(self) -> List<TestClient> { [@marta, @rui, @ana, @bia, @caio, @duda] }

pub fn Six.open(self, title: Str, ticked: [FactorId], reais: Int) -> CaseNumber {
  typed = Description { ..described(title, ticked), amount: whole_reais(reais) }
  @duda.send(Server.cases.open(typed))
}

pub fn Six.all_vote(self, number: CaseNumber, outcome: Outcome) {
  for voter in @everyone() { vote(voter, number, outcome) }
}

pub fn Six.decide(self, number: CaseNumber, outcome: Outcome) {
  @all_vote(number, outcome)
  close_as(@marta, number, outcome, reason: "Because")
}

pub fn Six.ruling_on(self, number: CaseNumber) -> Ruling {
  @marta.send(Server.cases.one(number)).ruling else panic("it has been decided")
}

// They have approved #1 by majority, #2 because that precedent held, and #3 by following both.
pub fn six_with_history() -> Six {
  six = Six()
  six.decide(six.open("Oil", [used_up], 100_000), :approve)

  gloves = six.open("Gloves", [used_up, report], 20_000)
  for voter in [six.marta, six.rui] { vote(voter, gloves, :approve) }
  for voter in [six.ana, six.bia, six.caio] { vote(voter, gloves, :refuse) }
  close_as(six.marta, gloves, :approve)

  six.decide(six.open("Bricks", [used_up, report, ruling], 3_000), :approve)
  six
}

// The same, after #4 has reconsidered #1 and overruled it. #5 was withdrawn.
pub fn six_after_overruling() -> Six {
  six = six_with_history()
  six.decide(reconsider(six.ana, 1), :refuse)
  withdraw_case(six.duda, six.open("Freight", [late], 500))
  six
}

// #1 is approved and #2 refused. #3 and #4, which has four votes, follow #1, and #5 follows #2.
pub fn six_with_routine_cases() -> Six {
  six = Six()
  six.decide(six.open("Oil", [used_up], 100_000), :approve)
  six.decide(six.open("Freight", [late], 50_000), :refuse)
  six.all_vote(six.open("Gloves", [used_up, report], 20_000), :approve)
  bricks = six.open("Bricks", [used_up, ruling], 3_000)
  for voter in [six.ana, six.bia, six.caio, six.duda] { vote(voter, bricks, :approve) }
  six.all_vote(six.open("Diesel", [late, assessed], 500), :refuse)
  six
}

// The same, but all six have voted on #4 too.
pub fn six_all_agreed() -> Six {
  six = six_with_routine_cases()
  six.all_vote(4, :approve)
  six
}
