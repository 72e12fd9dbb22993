// A closed case in words, as the table of decisions shows it and searches it.
import fields
import ../../share/description { CaseNumber }
import ../../share/factor { FactorId }
import ../../share/precedent { Outcome }
import ../../share/voting { Tally }
import ../../src/decisions { ClosedCase }
import ../../src/factors { ListedFactor }
import ./facts { factor_name }

// The fields that have defaults are left blank for a case that was withdrawn.
pub data Row {
  number: CaseNumber,
  label: Text,
  title: Text,
  uf: Text,
  amount: Text,
  centavos: Int,
  favorable: Text,
  unfavorable: Text,
  reconsiders: CaseNumber?,
  result: Text = "Withdrawn",
  outcome: Outcome? = none,
  basis: Text = "",
  tally: Tally? = none,
  reason: Text = "",
  standing: Text = "",
  overruled_by: Text = "",
  undermined_by: Text = "",
  replaced_by: CaseNumber? = none,
  doubt: Text = "",
  closed_at: Moment? = none,
}

pub Row is fields.Fields

pub fn Row.new(case: ClosedCase, listed: [ListedFactor]) -> Row {
  row = Row {
    number: case.number,
    label: "#{case.number}",
    title: case.title,
    uf: case.uf.name.upper_ascii(),
    amount: "{case.amount}",
    centavos: case.amount.centavos,
    favorable: names(case.facts.favorable, listed),
    unfavorable: names(case.facts.unfavorable, listed),
    reconsiders: case.reconsiders,
  }

  ruling = case.ruling else return row
  Row {
    ..row,
    result: ruling.outcome.past,
    outcome: ruling.outcome,
    basis: ruling.basis.label,
    tally: ruling.tally,
    reason: ruling.reason,
    standing: if ruling.overruled_by is none { "Stands" } else { "Overruled" },
    overruled_by: if ruling.overruled_by is some(later) { " by #{later}" } else { "" },
    undermined_by: match (ruling.overruled_by, ruling.undermined_by) {
      (none, some(later)) => "Undermined by #{later}"
      else => ""
    },
    replaced_by: ruling.replaced_by,
    doubt: if ruling.is_in_doubt { "In doubt" } else { "" },
    closed_at: ruling.closed_at,
  }
}

fn names(ids: [FactorId], listed: [ListedFactor]) -> Text {
  ids.map(id => factor_name(listed, id)).join("; ")
}
