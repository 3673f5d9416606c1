// Everything that has been recorded, to search and filter.
import locale
import extra/data_table { DataTable, FilterOption, Query }
import ../../share/entry_kinds { EntryKind }
import ../../src/ledger
import ../../src/trims
import ../../src/worktables
import ./entries { CorrectButton, CorrectionDialog, KindBadge, StrikeOutButton, Subject }
import ./layout { Shell }
import ./swatch { trim_label }

view LedgerScreen(
  edit search: Text = "",
  edit filter: Text = "",
  edit page: Int = 1,
  edit page_size: Int = 25,
) at "/ledger" in Shell {
  live found = await Server.ledger.list(Query {
    search: @search,
    filter: @filter,
    page: @page,
    page_size: @page_size,
  })

  live all_tables = await Server.worktables.list()
  live all_trims = await Server.trims.list()
  var correcting: ledger.LedgerRow? = none

  live query = Query { search: @search, filter: @filter, page: @page, page_size: @page_size }
  live kind_options = EntryKind.all.map(it => FilterOption { value: it.name, label: it.label })
  live trim_options =
    @all_trims.map(it => FilterOption { value: it.trim.id, label: trim_label(it.trim) })
  live table_options = @all_tables.map(it => FilterOption { value: it.id, label: it.details.name })
  live columns = [
    data_table.column("trim", "Trim", sortable: false, options: @trim_options, cell_class: "wrap"),
    data_table.column(
      "kind",
      "What",
      sortable: false,
      options: @kind_options,
      cell_class: "card-top",
    ),
    data_table.column("table", "Table", sortable: false, options: @table_options),
    data_table.column("author", "Who", sortable: false),
    data_table.column("at", "When", sortable: false),
    data_table.actions_column("Actions", width: 190),
  ]
  live table = data_table.table(
    @found.rows,
    row => row.id,
    @columns,
    @query,
    server_total: @found.total,
    is_loading: @found.query != @query,
    on.query: (@search, @filter, @page, @page_size) =
      (value.search, value.filter, value.page, value.page_size),
  )

  <title>"Ledger"</title>
  <header>
    <hgroup><h1>"Ledger"</h1><p>"Everything that has been recorded, newest first."</p></hgroup>
  </header>
  <DataTable table={@table} label="Ledger" empty="Nothing has been recorded yet.">
    view cell(row, field) {
      match field {
        "trim" => <Subject row={row}/>
        "kind" => <KindBadge row={row}/>
        "table" => "{row.table_name}"
        "author" => "{row.author}"
        "at" => "{locale.date_time(row.at)}"
        else => {
          <CorrectButton row={row} on.open={@correcting = row}/>
          <StrikeOutButton row={row}/>
        }
      }
    }
  </DataTable>
  if @correcting is some(row) {
    <CorrectionDialog row={row} on.close={@correcting = none}/>
  }
}
