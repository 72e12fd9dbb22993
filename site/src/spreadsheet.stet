// The table of decisions as a CSV file, for an auditor or a report.
import browser
import csv
import locale
import ./decision_rows { Row }

const headings: List<Text> = [
  "Number",
  "Case",
  "State",
  "Credit (R$)",
  "Result",
  "Basis",
  "Votes to approve",
  "Votes to refuse",
  "Standing",
  "Decided",
  "Favorable factors",
  "Unfavorable factors",
  "Reason",
  "Reconsiders",
  "Replaced by",
  "In doubt",
]

// In Brazil a spreadsheet has a comma for its decimal mark, and so expects semicolons between
// cells.
pub fn download(rows: [Row]) {
  var sheet = csv.Writer.for_people(';')
  sheet.write_row(headings)
  for row in rows { sheet.write_row(cells(row)) }

  // Without the byte order mark, Excel shows accented letters wrongly.
  Files.download(File(["\u{feff}{sheet.take_text()}"], "decisions.csv"))
}

fn cells(row: Row) -> List<Text> {
  day = if row.closed_at is some(at) { locale.local_date(at) } else { none }
  [
    "{row.number}",
    row.title,
    row.uf,
    row.amount,
    row.result,
    row.basis,
    row.tally.map(it => "{it.approve}") else "",
    row.tally.map(it => "{it.refuse}") else "",
    row.standing_in_full(),
    day.map(it => "{it}") else "",
    row.favorable,
    row.unfavorable,
    row.reason,
    row.reconsiders.map(it => "{it}") else "",
    row.replaced_by.map(it => "{it}") else "",
    if row.is_in_doubt { "Yes" } else { "" },
  ]
}
