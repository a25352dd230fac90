// The table of two maps' totals, and the differences between them.
import fields
import extra/data_table
import ../../trial/findings { Findings }
import ./totals { Total }

data Row { total: Text, first: Text, second: Text, difference: Text }

Row is fields.Fields

pub view Differences(first: Findings, second: Findings) {
  live columns = [
    data_table.column("total", "In all", sortable: false),
    data_table.column("first", "First", sortable: false, numeric: true, cell_class: "first"),
    data_table.column("second", "Second", sortable: false, numeric: true, cell_class: "second"),
    data_table.column("difference", "Difference", sortable: false, numeric: true),
  ]
  live rows: List<Row> = Total.all.map(total => Row {
    total: total.title,
    first: total.figure(first),
    second: total.figure(second),
    difference: total.difference(first, second),
  })

  live table = data_table.table(@rows, row => row.total, @columns)

  <data_table.Table table={@table} label="Totals" cards={false} class="figures differences"/>
}
