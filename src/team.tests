// A small team and its factors, which most scenes begin with.
import server/scenarios { TestClient }
import ../share/description { CaseNumber, Description }
import ../share/factor { FactorId, Side, Wording }
import ../share/precedent { Facts }
import ../share/reais { Reais }
import ./account { manager }
import ./factors
import ./cases

// The first three factors are favorable, and the rest are unfavorable.
pub const used_up = 1
pub const report = 2
pub const ruling = 3
pub const bad_invoice = 4
pub const assessed = 5
pub const late = 6

// Returns Marta, the manager, once she has listed those factors.
pub fn manager_with_factors() -> TestClient {
  marta = manager()
  for i, name in ["Used up", "Report", "Ruling", "Bad invoice", "Assessed", "Late"] {
    side: Side = if i < 3 { :favorable } else { :unfavorable }
    _ = marta.send(Server.factors.add(side, Wording { name }))
  }

  marta
}

pub fn facts_of(ticked: [FactorId]) -> Facts {
  Facts {
    favorable: ticked.filter(id => id <= ruling),
    unfavorable: ticked.filter(id => id > ruling),
  }
}

pub fn whole_reais(count: Int) -> Reais { Reais.read("{count}") else panic("that's an amount") }

pub fn described(title: Str, ticked: [FactorId]) -> Description {
  Description { title, uf: :sp, amount: whole_reais(1_000), facts: facts_of(ticked) }
}

pub fn open_case(author: TestClient, title: Str, ticked: [FactorId]) -> CaseNumber {
  author.send(Server.cases.open(described(title, ticked)))
}
