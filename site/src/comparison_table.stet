// A case's factors beside an earlier decision's, with what each difference means.
import fields
import icons { Icon }
import extra/data_table { Query }
import ../../share/description { CaseNumber }
import ../../share/factor { FactorId, Side }
import ../../share/precedent { Effect, Facts, Line, Precedent }
import ../../src/factors { ListedFactor }
import ./facts { SideIcon, factor_name }

data Row { id: FactorId, name: Text, side: Side, in_decision: Bool, in_case: Bool, effect: Effect }

Row is fields.Fields

fn rows_for(earlier: Precedent, facts: Facts, listed: [ListedFactor]) -> List<Row> {
  earlier.compare(facts).map(line => {
    Line { factor, side, in_decision, in_case } = line
    effect = line.effect(earlier.outcome)
    Row { id: factor, name: factor_name(listed, factor), side, in_decision, in_case, effect }
  })
}

pub view ComparisonTable(
  number: CaseNumber,
  earlier: Precedent,
  facts: Facts,
  listed: List<ListedFactor>,
) {
  live rows = rows_for(earlier, facts, listed)
  live columns = [
    data_table.column("name", "Factor", sortable: false, cell_class: "wrap"),
    data_table.column("in_decision", "#{number}", sortable: false),
    data_table.column("in_case", "This case", sortable: false),
    data_table.column("effect", "Effect", sortable: false, cell_class: "wrap"),
  ]

  // One page holds every row.
  live table =
    data_table.table(@rows, row => "{row.id}", @columns, Query { page_size: max(1, @rows.size) })

  <data_table.Table
    table={@table}
    label="Comparison with #{number}"
    cards={false}
    class="comparison"
  >
    view cell(row, field) {
      match field {
        "name" => <span class="factor {row.side.name}"><SideIcon side={row.side}/>{row.name}</span>
        "in_decision" => <Tick is_ticked={row.in_decision}/>
        "in_case" => <Tick is_ticked={row.in_case}/>
        else => <Meaning row={row}/>
      }
    }
  </data_table.Table>
}

view Tick(is_ticked: Bool) {
  if is_ticked {
    <Icon name={icons.check}/>
    <span class="sr-only">"Yes"</span>
  } else {
    <span class="muted">"No"</span>
  }
}

view Meaning(row: Row) {
  live is_stronger = row.in_case == (row.side is :favorable)
  live word = if @is_stronger { "Stronger" } else { "Weaker" }

  match row.effect {
    :same => <span class="muted">"The same"</span>
    :reinforces => <strong
      class="meaning"
      class.favorable={@is_stronger}
      class.unfavorable={not @is_stronger}
    >
      {@word}
    </strong>
    :distinguishes => <strong class="meaning warning sets-apart">"{@word}, and not bound"</strong>
  }
}
