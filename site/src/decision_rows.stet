// A closed case, as the table of decisions shows it and searches it.
import fields
import ../../share/description { CaseNumber }
import ../../share/factor { FactorId }
import ../../share/precedent { Outcome }
import ../../share/voting { Tally }
import ../../src/decisions { ClosedCase }
import ../../src/factors { ListedFactor }
import ./facts { factor_name }
import ./setback { Setback }

pub const in_doubt = "In doubt"

// The fields that have defaults are left blank for a case that was withdrawn.
pub data Row {
  number: CaseNumber,
  label: Text,
  title: Text,
  uf: Text,
  amount: Text,
  centavos: Int,
  favorable: Text,
  unfavorable: Text,
  reconsiders: CaseNumber?,
  result: Text = "Withdrawn",
  outcome: Outcome? = none,
  basis: Text = "",
  tally: Tally? = none,
  reason: Text = "",
  setback: Setback? = none,
  replaced_by: CaseNumber? = none,
  is_in_doubt: Bool = false,
  closed_at: Moment? = none,

  // The table searches, sorts and filters by a field's text, so these say `setback` and
  // `is_in_doubt` in words. Code that needs the facts reads those.
  standing: Text = "",
  setback_in_words: Text = "",
  doubt: Text = "",
}

pub Row is fields.Fields

pub fn Row.new(case: ClosedCase, listed: [ListedFactor]) -> Row {
  row = Row {
    number: case.number,
    label: "#{case.number}",
    title: case.title,
    uf: case.uf.name.upper_ascii(),
    amount: "{case.amount}",
    centavos: case.amount.centavos,
    favorable: names(case.facts.favorable, listed),
    unfavorable: names(case.facts.unfavorable, listed),
    reconsiders: case.reconsiders,
  }

  ruling = case.ruling else return row
  setback = Setback.of(ruling.overruled_by, ruling.undermined_by)
  Row {
    ..row,
    result: ruling.outcome.past,
    outcome: ruling.outcome,
    basis: ruling.basis.label,
    tally: ruling.tally,
    reason: ruling.reason,
    setback,
    replaced_by: ruling.replaced_by,
    is_in_doubt: ruling.is_in_doubt,
    closed_at: ruling.closed_at,
    standing: if setback?.harm == :overruled { "Overruled" } else { "Stands" },
    setback_in_words: setback?.in_words() else "",
    doubt: if ruling.is_in_doubt { in_doubt } else { "" },
  }
}

// Gives "Overruled by #4" where `standing` has just "Overruled".
pub fn Row.standing_in_full(self) -> Text {
  if @setback is some(it) and it.harm is :overruled { it.in_words() } else { @standing }
}

fn names(ids: [FactorId], listed: [ListedFactor]) -> Text {
  ids.map(id => factor_name(listed, id)).join("; ")
}
