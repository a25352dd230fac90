// The table of who arrived and who stayed home, for each pair of towns.
import fields
import extra/data_table
import ../../trial/findings { Pair }

data Row { towns: Text, arrived: Int, no_road: Int, out_of_range: Int, long_lines: Int }

Row is fields.Fields

fn Row.new(pair: Pair) -> Row {
  Row {
    towns: "{pair.one.title} – {pair.other.title}",
    arrived: pair.turnout.arrived,
    no_road: pair.turnout.no_road,
    out_of_range: pair.turnout.out_of_range,
    long_lines: pair.turnout.long_lines,
  }
}

pub view Pairs(pairs: [Pair], label: Str) {
  live columns = [
    data_table.column("towns", "Between"),
    data_table.column("arrived", "Arrived", numeric: true),
    data_table.column("no_road", "No road", numeric: true),
    data_table.column("out_of_range", "Too far between plugs", numeric: true),
    data_table.column("long_lines", "Lines too long", numeric: true),
  ]
  live rows: List<Row> = pairs.map(it => Row(it))
  live table = data_table.table(@rows, row => row.towns, @columns)

  <data_table.Table table={@table} label={label} cards={false} class="figures pairs">
    view cell(row, field) {
      text = @table.cell_text(row, field)
      <span class.nil={text == "0"}>{text}</span>
    }
  </data_table.Table>
}
