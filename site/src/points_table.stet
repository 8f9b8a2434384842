// Both sides' points, side by side.
import fields
import extra/data_table
import ../../share/sides { Side }
import ./settlement_tabs { SettlementView }

data Row { title: Text, first: Int, second: Int, won_by: Text }
Row is fields.Fields

pub view PointsTable(shown: SettlementView) {
  live columns = [
    data_table.column("title", "Issue", cell_class: "wrap"),
    data_table.column("first", shown.names.first),
    data_table.column("second", shown.names.second),
    data_table.column("won_by", "Won by"),
  ]
  live rows = List.filled_by(shown.issues.size, i => row_at(shown, i))
  live highest = @rows.map(row => max(row.first, row.second)).max() else 100
  live table = data_table.table(@rows, row => row.title, @columns)

  <data_table.Table table={@table} label="Both sides' points">
    view cell(row, field) {
      match field {
        "first" => <PointsBar side={:first} amount={row.first} highest={@highest}/>
        "second" => <PointsBar side={:second} amount={row.second} highest={@highest}/>
        else => "{@table.cell_text(row, field)}"
      }
    }
  </data_table.Table>
}

fn row_at(shown: SettlementView, position: Int) -> Row {
  award = shown.settlement.awards[position]
  is_shared = shown.settlement.division is some(division) and division.position == position
  Row {
    title: shown.issues[position].title,
    first: award.bid.first,
    second: award.bid.second,
    won_by: if is_shared { "Shared" } else { shown.names.of(award.holder) },
  }
}

view PointsBar(side: Side, amount: Int, highest: Int) {
  <div class="points side-{side.name}">
    <div class="bar"><div style.width="{100 * amount / highest}%"></div></div>
    <span>"{amount}"</span>
  </div>
}
