// One table. Its leaders record here, and everyone sees how its use compares.
import extra/data_table
import ../../share/forecast
import ../../src/ledger
import ../../src/overview { TableReport }
import ./batch_forms { BatchForms, BatchStatus }
import ./entries { LatestEntries }
import ./figures { EachCanHave, TablePace }
import ./layout { Shell }
import ./short_table { ShortTable }
import ./slip_forms { Recorder }
import ./swatch { TrimLink }
import ./tables_screen { led_by }

view TableScreen(id: Text) at "/tables/{id}" in Shell {
  live report = await Server.overview.of_table(id)
  live latest = await Server.ledger.latest_at(id)
  live worktable = @report.worktable

  <title>{@worktable.details.name}</title>
  <header>
    <hgroup>
      <h1>{@worktable.details.name}</h1>
      <p>
        "{led_by(@worktable)} · {@worktable.finished.with_noun("costume", "costumes")} finished"
      </p>
    </hgroup>
    <BatchStatus worktable={@worktable}/>
  </header>
  <div class="bench" class.mine={@worktable.is_mine}>
    if @worktable.is_mine {
      <div class="stack"><BatchForms worktable={@worktable}/><Recorder report={@report}/></div>
    }
    <div class="stack">
      <h2>"This table's use"</h2>
      <UseTable report={@report}/>
      <div class="row latest-heading">
        <h2>"Latest entries"</h2>
        <a class="end" href="/ledger?filter=table:{id}">"See them all"</a>
      </div>
      <LatestEntries rows={@latest}/>
    </div>
  </div>
}

view UseTable(report: TableReport) {
  live columns = [
    data_table.column("trim.name", "Trim"),
    data_table.column("used", "Used here", sortable: false),
    data_table.column("pace", "Pace here", numeric: true, has_data: false),
    data_table.column("suggested", "Each can have", numeric: true, has_data: false),
  ]
  live table = data_table.table(report.trims, row => row.trim.id, @columns)

  <ShortTable table={@table} label="This table's use" empty="No trims have been listed yet.">
    view cell(row, field) {
      unit = row.trim.unit
      match field {
        "trim.name" => <TrimLink trim={row.trim}/>
        "used" => "{unit.show(row.used)}"
        "pace" => <TablePace
          unit={unit}
          pace={forecast.real_pace(row.measured_use, row.measured)}
          prototype={row.trim.per_costume}
          used={row.used}
          finished={report.worktable.finished}
        />
        else => if row.trim.is_dropped {
          "Dropped"
        } else {
          <EachCanHave unit={unit} standing={row.standing}/>
        }
      }
    }
  </ShortTable>
}
