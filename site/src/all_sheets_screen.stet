// Every sheet that has ever been handed in, a page at a time.
import extra/data_table { Column, FilterOption, Query }
import ../../share/figures { Status }
import ../../src/sheet_list { ShownSheet }
import ./layout { Shell }
import ./sheet_parts { StatusBadge }
import ./words

view AllSheetsScreen(
  edit filter: Text = "",
  edit sort: Text = "",
  edit page: Int = 1,
  edit page_size: Int = 25,
) at "/sheets" in Shell {
  live query = Query { filter: @filter, sort: @sort, page: @page, page_size: @page_size }
  live found = await Server.sheet_list.find(Query {
    filter: @filter,
    sort: @sort,
    page: @page,
    page_size: @page_size,
  })

  live table = data_table.table(
    @found.page.rows,
    sheet => "{sheet.number}",
    columns(@found.silos, @found.authors),
    @query,
    default_sort: "-sheet",
    server_total: @found.page.total,
    is_loading: @found.page.query != @query,
    on.query: (@filter, @sort, @page, @page_size) =
      (value.filter, value.sort, value.page, value.page_size),
  )

  <title>"Sheets"</title>
  <main class="flow">
    <header>
      <h1>"Sheets"</h1>
      <div class="row">
        for field in ["silo", "author", "status"] {
          <data_table.Filter table={@table} field={field}/>
        }
      </div>
    </header>
    <data_table.Table table={@table} label="Sheets" empty="No sheet has been handed in yet.">
      view cell(sheet, field) { <Cell sheet={sheet} field={field}/> }
    </data_table.Table>
    <data_table.Footer table={@table}/>
  </main>
}

fn columns(silos: [FilterOption], authors: [FilterOption]) -> List<Column> {
  statuses = Status.all.map(it => FilterOption { value: it.name, label: words.status(it) })
  [
    data_table.column("sheet", "Sheet"),
    data_table.column("silo", "Silo", sortable: false, options: silos, cell_class: "name"),
    data_table.column("figures.measured_at", "Measured"),
    data_table.column("author", "Hand", sortable: false, options: authors, cell_class: "name"),
    data_table.column("figures.depth", "Depth", sortable: false, numeric: true),
    data_table.column("figures.moved_in", "In", sortable: false, numeric: true),
    data_table.column("figures.moved_out", "Out", sortable: false, numeric: true),
    data_table.column(
      "status",
      "Status",
      sortable: false,
      options: statuses,
      cell_class: "card-top",
    ),
  ]
}

view Cell(sheet: ShownSheet, field: Str) {
  match field {
    "sheet" => <a class="row-link" href="/sheets/{sheet.number}">"Sheet {sheet.number}"</a>
    "silo" => "{sheet.silo}"
    "figures.measured_at" => "{words.when(sheet.figures.measured_at)}"
    "author" => "{sheet.author}"
    "figures.depth" => "{words.meters(sheet.figures.depth)}"
    "figures.moved_in" => "{words.tonnes_or_dash(sheet.figures.moved_in)}"
    "figures.moved_out" => "{words.tonnes_or_dash(sheet.figures.moved_out)}"
    else => <StatusBadge status={sheet.status}/>
  }
}
