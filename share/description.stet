// What a specialist says about a case.
import ./factor { FactorId }
import ./precedent { Facts }
import ./reais { Reais }

pub type CaseNumber = Int

pub type Title = Text
  where not it.is_blank() and it.char_count() <= 120,
    "Give the case a title of up to 120 characters."

pub type Summary = Text where it.char_count() <= 5_000, "Keep the background to 5,000 characters."

// Why a decision should be reconsidered. They become the new case's background.
pub type Grounds = Text
  where not it.is_blank() and it.char_count() <= 5_000,
    "Give the grounds, in up to 5,000 characters."

pub data Description {
  title: Title,
  uf: Uf,
  amount: Reais,
  summary: Summary = "",
  facts: Facts = Facts {},
}

pub fn Description.in_order(self) -> Description {
  // The case that's compared with earlier decisions has just the factors that were ticked.
  claim every id: FactorId {
    result.facts.favorable.has(id) == @facts.favorable.has(id)
      and result.facts.unfavorable.has(id) == @facts.unfavorable.has(id)
  }

  Description { ..self, facts: @facts.in_order() }
}

// Whether a vote that was cast on one of these would be a vote on the other. Only their wording may
// differ.
pub fn Description.asks_the_same_as(self, other: Description) -> Bool {
  @facts == other.facts and @uf == other.uf and @amount == other.amount
}

// The state whose tax it is. Brazilians call one a UF, for "unidade federativa".
pub table Uf | label: Str {
  ac         | "Acre"
  al         | "Alagoas"
  ap         | "Amapá"
  am         | "Amazonas"
  ba         | "Bahia"
  ce         | "Ceará"
  df         | "Distrito Federal"
  es         | "Espírito Santo"
  go         | "Goiás"
  ma         | "Maranhão"
  mt         | "Mato Grosso"
  ms         | "Mato Grosso do Sul"
  mg         | "Minas Gerais"
  pa         | "Pará"
  pb         | "Paraíba"
  pr         | "Paraná"
  pe         | "Pernambuco"
  pi         | "Piauí"
  rj         | "Rio de Janeiro"
  rn         | "Rio Grande do Norte"
  rs         | "Rio Grande do Sul"
  ro         | "Rondônia"
  rr         | "Roraima"
  sc         | "Santa Catarina"
  sp         | "São Paulo"
  se         | "Sergipe"
  to         | "Tocantins"
}
