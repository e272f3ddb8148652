// The working behind a stated range, with a row for each accepted sheet.
import extra/data_table { Column }
import ../../src/stock { AcceptedSheet }
import ./sheet_parts { StatusBadge }
import ./words

fn columns(has_allowances: Bool) -> List<Column> {
  [
    data_table.column("link", "Sheet", has_data: false),
    data_table.column("sheet.figures.measured_at", "Measured"),
    data_table.column("sheet.figures.moved_in", "In"),
    data_table.column("sheet.figures.moved_out", "Out"),
    data_table.column("allowance", "Allowance", hidden: not has_allowances),
    data_table.column("sheet.figures.depth", "Depth"),
    data_table.column("range.low", "Range then", cell_class: "wide-only"),
    data_table.column("carried.range.low", "Carried forward"),
  ]
}

pub view ReadingsTable(readings: List<AcceptedSheet>) {
  live has_allowances = readings.any(reading => reading.allowance > 0)
  live table = data_table.table(
    readings.reversed(),
    reading => "{reading.sheet.number}",
    columns(@has_allowances),
  )

  <data_table.Table table={@table} label="Accepted sheets" class="working">
    view cell(reading, field) { <Cell reading={reading} field={field}/> }
  </data_table.Table>
  if @table.page_count > 1 { <data_table.Footer table={@table}/> }
}

view Cell(reading: AcceptedSheet, field: Str) {
  (number, written) = (reading.sheet.number, reading.sheet.figures)

  match field {
    "link" => <a class="row-link" href="/sheets/{number}">"Sheet {number}"</a>
    "sheet.figures.measured_at" => "{words.when(written.measured_at)}"
    "sheet.figures.moved_in" => "{words.tonnes_or_dash(written.moved_in)}"
    "sheet.figures.moved_out" => "{words.tonnes_or_dash(written.moved_out)}"
    "allowance" => "{words.tonnes_or_dash(reading.allowance)}"
    "sheet.figures.depth" => "{words.meters(written.depth)}"
    "range.low" => "{words.range(reading.range)}"
    _ if reading.carried.is_set_aside => <StatusBadge status={:set_aside}/>
    else => "{words.range(reading.carried.range)}"
  }
}
