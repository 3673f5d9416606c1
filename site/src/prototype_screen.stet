// The prototype, and the trims that go on it.
import icons { Icon }
import extra/data_table
import ../../src/account
import ../../src/trims { Trim }
import ./layout { Shell }
import ./short_table { ShortTable }
import ./swatch { TrimName }
import ./trim_forms { NewTrimDialog }

view PrototypeScreen() at "/" in Shell {
  live all_trims = await Server.trims.list()
  live is_designer = await Server.account.is_designer()
  var is_adding = false

  <title>"Prototype"</title>
  <header>
    <h1>"Prototype"</h1>
    if @is_designer {
      <button class="primary" on.click={@is_adding = true}>
        <Icon name={icons.plus}/>"Add a trim"
      </button>
    }
  </header>
  <TrimTable rows={@all_trims}/>
  if @is_adding { <NewTrimDialog on.close={@is_adding = false}/> }
}

view TrimTable(rows: List<Trim>) {
  live columns = [
    data_table.column("name", "Trim"),
    data_table.column("kind", "Kind"),
    data_table.column("per_costume", "On one costume", sortable: false),
  ]
  live table = data_table.table(rows, trim => trim.id, @columns)

  <ShortTable table={@table} label="Trims" empty="No trims have been listed yet.">
    view cell(trim, field) {
      match field {
        "name" => <TrimName trim={trim}/>
        "kind" => "{trim.kind.label}"
        else => "{trim.unit.show(trim.per_costume)}"
      }
    }
  </ShortTable>
}
