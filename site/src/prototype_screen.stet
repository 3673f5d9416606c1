// The prototype, and the trims that go on it.
import icons { Icon }
import locale
import extra/data_table
import ../../src/account
import ../../src/costume { Costume }
import ../../src/trims { ListedTrim }
import ./costume_form { CostumeDialog }
import ./layout { Shell }
import ./short_table { ShortTable }
import ./swatch { TrimLink, trim_label }
import ./trim_forms { EditTrimDialog, NewTrimDialog }

view PrototypeScreen() at "/prototype" in Shell {
  live prototype = await Server.costume.details()
  live all_trims = await Server.trims.list()
  live is_designer = await Server.account.is_designer()
  var is_describing = false
  var is_adding = false

  <title>"Prototype"</title>
  <header>
    <CostumeHeading prototype={@prototype}/>
    if @is_designer {
      <button on.click={@is_describing = true}>
        if @prototype is none { "Describe the costume" } else { "Edit the costume" }
      </button>
      <button class="primary" on.click={@is_adding = true}>
        <Icon name={icons.plus}/>"Add a trim"
      </button>
    }
  </header>
  <TrimTable rows={@all_trims} is_designer={@is_designer}/>
  if @is_describing {
    <CostumeDialog saved={@prototype} on.close={@is_describing = false}/>
  }
  if @is_adding { <NewTrimDialog on.close={@is_adding = false}/> }
}

view CostumeHeading(prototype: Costume?) {
  <hgroup>
    <h1>{prototype?.name else "Prototype"}</h1>
    <p>
      if prototype is some(Costume { copies, parade, .. }) {
        {copies.with_noun("copy", "copies")}
        if parade is some(day) { ", for the parade on {locale.date(day)}" }
      } else {
        "The designer hasn't yet said how many copies to make."
      }
    </p>
  </hgroup>
}

view TrimTable(rows: List<ListedTrim>, is_designer: Bool) {
  var editing_id: Text? = none
  live columns = [
    data_table.column("trim.name", "Trim"),
    data_table.column("trim.kind", "Kind"),
    data_table.column("trim.per_costume", "On one costume", sortable: false),
    data_table.column("supply", "Supply", sortable: false),
    data_table.column("in_store", "In the store", sortable: false),
    data_table.actions_column("Actions", width: 170),
  ].filter(column => is_designer or not column.is_actions)
  live table = data_table.table(rows, row => row.trim.id, @columns)

  <ShortTable table={@table} label="Trims" empty="No trims have been listed yet.">
    view cell(row, field) {
      trim = row.trim
      match field {
        "trim.name" => <TrimLink trim={trim}/>
        "trim.kind" => "{trim.kind.label}"
        "trim.per_costume" => if trim.is_dropped {
          <span class="badge">"Dropped"</span>
        } else {
          "{trim.unit.show(trim.per_costume)}"
        }
        "supply" => "{trim.unit.show(row.supply)}"
        "in_store" => "{trim.unit.show(row.in_store)}"
        else => <TrimButtons row={row} on.open={@editing_id = trim.id}/>
      }
    }
  </ShortTable>
  if rows.first_where(row => row.trim.id == @editing_id) is some(listed) {
    <EditTrimDialog listed={listed} on.close={@editing_id = none}/>
  }
}

view TrimButtons(row: ListedTrim, on.open) {
  live trim = row.trim
  live verb = if @trim.is_dropped { "Restore" } else { "Drop" }

  <button class="ghost small" aria-label="Edit {trim_label(@trim)}" on.click={on.open()}>
    "Edit"
  </button>
  <button
    class="ghost small"
    aria-label="{@verb} {@trim.name}"
    on.click={await Server.trims.set_dropped(@trim.id, not @trim.is_dropped)}
  >
    {@verb}
  </button>
}
