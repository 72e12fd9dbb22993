// A team of six, for the scenes in which it matters how many have voted.
import server/scenarios { TestClient }
import ../share/description { CaseNumber, Description }
import ../share/factor { FactorId }
import ../share/precedent { Outcome }
import ./account { joined }
import ./cases
import ./closing { close_as }
import ./decisions { Ruling }
import ./people { invited }
import ./team { described, manager_with_factors, report, ruling, used_up, whole_reais }
import ./votes { vote }

// Marta and Rui are the managers.
pub data Six {
  marta: TestClient,
  rui: TestClient,
  ana: TestClient,
  bia: TestClient,
  caio: TestClient,
  duda: TestClient,
}

pub fn Six.new() -> Six {
  Six {
    marta: manager_with_factors(),
    rui: invited("rui", :manager).0,
    ana: joined("ana"),
    bia: joined("bia"),
    caio: joined("caio"),
    duda: joined("duda"),
  }
}

pub fn Six.open(self, title: Str, ticked: [FactorId], reais: Int) -> CaseNumber {
  typed = Description { ..described(title, ticked), amount: whole_reais(reais) }
  @duda.send(Server.cases.open(typed))
}

pub fn Six.all_vote(self, number: CaseNumber, outcome: Outcome) {
  for voter in [@marta, @rui, @ana, @bia, @caio, @duda] { vote(voter, number, outcome) }
}

pub fn Six.decide(self, number: CaseNumber, outcome: Outcome) {
  @all_vote(number, outcome)
  close_as(@marta, number, outcome, reason: "Because")
}

pub fn Six.ruling_on(self, number: CaseNumber) -> Ruling {
  @marta.send(Server.cases.one(number)).ruling else panic("it has been decided")
}

pub fn reconsider(asker: TestClient, number: CaseNumber) -> CaseNumber {
  asker.send(Server.cases.reconsider(number, "The law has changed."))
}

// They have approved #1 by majority, #2 because that precedent held, and #3 by following both.
pub fn six_with_history() -> Six {
  six = Six()
  six.decide(six.open("Oil", [used_up], 100_000), :approve)

  gloves = six.open("Gloves", [used_up, report], 20_000)
  for voter in [six.marta, six.rui] { vote(voter, gloves, :approve) }
  for voter in [six.ana, six.bia, six.caio] { vote(voter, gloves, :refuse) }
  close_as(six.marta, gloves, :approve)

  six.decide(six.open("Bricks", [used_up, report, ruling], 3_000), :approve)
  six
}
