// What to buy, for a workroom that would rather not ration.
import icons { Icon }
import extra/data_table { Query }
import ../../share/forecast { Pace }
import ../../src/overview { TrimStanding }
import ./figures { InBatches, LowPaceWarnings, OnTablesNote, OnTables, per_costume }
import ./layout { Shell }
import ./short_table { ShortTable }
import ./swatch { TrimLink }

view ShoppingScreen() at "/shopping" in Shell {
  live workroom = await Server.overview.everything()
  live rows = @workroom.trims.filter(is_wanted)
  live left = (@workroom.costume?.copies else 0) - @workroom.finished

  <title>"To buy"</title>
  <header>
    <hgroup>
      <h1>"To buy"</h1>
      <p>
        "What the store lacks for the {@left.with_noun("costume", "costumes")} still to be made."
      </p>
    </hgroup>
    if not @rows.is_empty() {
      <button class="screen-only" on.click={Window.print()}>
        <Icon name={icons.printer}/>"Print"
      </button>
    }
  </header>
  <LowPaceWarnings rows={@rows}/>
  <ShoppingTable rows={@rows}/>
  <OnTablesNote rows={@rows}/>
}

// A trim that lasts only because the tables are skimping is listed too.
fn is_wanted(row: TrimStanding) -> Bool {
  standing = row.standing
  standing.to_buy(standing.pace()) > 0 or standing.to_buy(standing.prototype_pace()) > 0
}

view ShoppingTable(rows: List<TrimStanding>) {
  live columns = [
    data_table.column("trim.name", "Trim"),
    data_table.column("standing.in_store", "In the store", sortable: false),
    data_table.column("real", "To go on at this pace", numeric: true, has_data: false),
    data_table.column("prototype", "To match the prototype", numeric: true, has_data: false),
  ]

  // Only the page that's on show is printed, so every row goes on the first.
  var query = Query { page_size: 0xffff_ffff }
  live table =
    data_table.table(rows, row => row.trim.id, @columns, @query, on.query: @query = value)

  <ShortTable table={@table} label="To buy" empty="There's nothing to buy.">
    view cell(row, field) {
      match field {
        "trim.name" => <TrimLink trim={row.trim}/>
        "real" => <ToBuy row={row} pace={row.standing.pace()}/>
        "prototype" => <ToBuy row={row} pace={row.standing.prototype_pace()}/>
        else => {
          "{row.trim.unit.show(row.standing.in_store)}"
          <InBatches unit={row.trim.unit} standing={row.standing}/>
          <OnTables unit={row.trim.unit} standing={row.standing}/>
        }
      }
    }
  </ShortTable>
}

view ToBuy(row: TrimStanding, pace: Pace) {
  live amount = row.standing.to_buy(pace)

  if @amount == 0 { "Nothing" } else { <strong>"Buy {row.trim.unit.show(@amount)}"</strong> }
  " "
  <small class="muted">"at {per_costume(row.trim.unit, pace)} each"</small>
}
