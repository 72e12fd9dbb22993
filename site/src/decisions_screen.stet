// Every case that has been closed, to search, sort and filter.
import icons { Icon }
import locale
import extra/data_table { DataTable, FilterOption, Query }
import ../../share/precedent { Outcome }
import ../../share/reais
import ../../src/decisions { ClosedCase }
import ../../src/factors
import ./decision_rows { Row, in_doubt }
import ./layout { Shell }
import ./spreadsheet

view DecisionsScreen(
  edit search: Text = "",
  edit filter: Text = "",
  edit sort: Text = "",
  edit page: Int = 1,
  edit page_size: Int = 25,
) at "/decisions" in Shell {
  live closed = await Server.decisions.list()
  live listed = await Server.factors.list()
  live rows = @closed.map(case => Row(case, @listed))
  live query = Query {
    search: @search,
    filter: @filter,
    sort: @sort,
    page: @page,
    page_size: @page_size,
  }

  live columns = [
    data_table.column("title", "Case", cell_class: "wrap", also_shows: [
      "label", "favorable", "unfavorable", "reason",
    ]),
    data_table.column("uf", "State", filter: true),
    data_table.column("centavos", "Credit (R$)", searchable: false),
    data_table.column("result", "Result", filter: true, also_shows: ["basis"]),
    data_table.column("standing", "Standing", filter: true, also_shows: ["setback_in_words"]),
    data_table.column("doubt", "Doubt", options: [
      FilterOption { value: in_doubt, label: in_doubt },
    ]),
    data_table.column("closed_at", "Decided"),
  ]
  live table = data_table.table(
    @rows,
    row => "{row.number}",
    @columns,
    @query,
    default_sort: "-closed_at",
    on.query: (@search, @filter, @sort, @page, @page_size) = value.parts(),
  )

  <title>"Decisions"</title>
  <header>
    <hgroup>
      <h1>"Decisions"</h1>
      <p>"Search by title, number, factor or reason."</p>
    </hgroup>
  </header>
  <Totals closed={@closed}/>
  <DataTable table={@table} label="Closed cases" empty="No case has been closed yet.">
    view buttons() {
      <button on.click={spreadsheet.download(@table.matching_rows())}>
        <Icon name={icons.download}/>"Download CSV"
      </button>
    }
    view cell(row, field) {
      match field {
        "title" => <TitleCell row={row}/>
        "centavos" => "{row.amount}"
        "result" => <ResultCell row={row}/>
        "standing" => <StandingCell row={row}/>
        "doubt" => if row.is_in_doubt { <span class="badge warning">{in_doubt}</span> }
        "closed_at" => if row.closed_at is some(at) { "{locale.moment_date(at)}" }
        else => "{@table.cell_text(row, field)}"
      }
    }
  </DataTable>
}

view TitleCell(row: Row) {
  <a class="row-link" href="/cases/{row.number}">"{row.label} {row.title}"</a>
  if row.reconsiders is some(earlier) { <small class="note muted">"Reconsiders #{earlier}"</small> }
  if row.replaced_by is some(later) { <small class="note muted">"Replaced by #{later}"</small> }
}

view StandingCell(row: Row) {
  <span>
    <span class.warning={row.setback?.harm == :overruled}>{row.standing_in_full()}</span>
    if row.setback is some(setback) and setback.harm is :undermined {
      <small class="note warning">{setback.in_words()}</small>
    }
  </span>
}

view ResultCell(row: Row) {
  <span class="result">
    <span
      class="badge"
      class.outcome={row.outcome is not none}
      class.approve={row.outcome == :approve}
      class.refuse={row.outcome == :refuse}
    >
      {row.result}
    </span>
    if row.outcome is some(outcome) and row.tally is some(tally) {
      <small class="muted">"{row.basis}, {tally.score(outcome)}"</small>
    }
  </span>
}

// A credit counts once, under its latest decision. One that was overruled still settled its own
// case, so it counts until it's replaced.
view Totals(closed: List<ClosedCase>) {
  live latest = closed.filter(case => case.ruling?.replaced_by is none)
  live overruled = closed.count(case => case.ruling?.overruled_by is not none)

  <dl class="stats">
    for outcome in Outcome.all {
      credits = @latest.filter(case => case.ruling?.outcome == outcome)
      doubted = credits.filter(case => case.ruling?.is_in_doubt == true)
      <div>
        <dt>{outcome.past}</dt>
        <dd>"R$ {reais.total(credits.map(it => it.amount))}"</dd>
        <dd>"in {credits.size.with_noun("credit", "credits")}"</dd>
        <dd class.warning={not doubted.is_empty()}>
          "R$ {reais.total(doubted.map(it => it.amount))} in doubt"
        </dd>
      </div>
    }
    <div>
      <dt>"Standing decisions"</dt>
      <dd>"{closed.count(case => case.ruling is not none) - @overruled}"</dd>
      <dd>"and {@overruled} overruled"</dd>
    </div>
  </dl>
}
