// All of the workroom's tables.
import icons { Icon }
import ../../src/account
import ../../src/worktables { Worktable }
import ./batch_forms { BatchStatus }
import ./layout { Shell }
import ./table_form { EditTableDialog, NewTableDialog }

view TablesScreen() at "/tables" in Shell {
  live tables = await Server.worktables.list()
  live is_designer = await Server.account.is_designer()
  var is_adding = false

  <title>"Tables"</title>
  <header>
    <h1>"Tables"</h1>
    if @is_designer {
      <button class="primary" on.click={@is_adding = true}>
        <Icon name={icons.plus}/>"Add a table"
      </button>
    }
  </header>
  if @tables.is_empty() {
    <p class="empty">"There are no tables yet."</p>
  } else if not @is_designer and not @tables.any(it => it.is_mine) {
    <p class="alert">"You don't lead a table yet. Ask the designer to add you to one."</p>
  }
  <ul class="table-cards">
    for worktable in @tables {
      <TableCard worktable={worktable} is_designer={@is_designer}/>
    }
  </ul>
  if @is_adding { <NewTableDialog on.close={@is_adding = false}/> }
}

view TableCard(worktable: Worktable, is_designer: Bool) {
  live name = worktable.details.name
  var is_editing = false

  <li class="card stack" class.mine={worktable.is_mine}>
    <div class="row">
      <h2><a href="/tables/{worktable.id}">{@name}</a></h2>
      if worktable.is_mine { <span class="badge primary">"Yours"</span> }
      if is_designer {
        <button class="ghost small end" aria-label="Edit {@name}" on.click={@is_editing = true}>
          "Edit"
        </button>
      }
    </div>
    <p class="muted leaders">{led_by(worktable)}</p>
    <p class="output">
      <strong>{worktable.finished.with_commas()}</strong>
      if worktable.finished == 1 { " costume finished" } else { " costumes finished" }
    </p>
    <BatchStatus worktable={worktable}/>
    if @is_editing {
      <EditTableDialog worktable={worktable} on.close={@is_editing = false}/>
    }
  </li>
}

pub fn led_by(worktable: Worktable) -> Text {
  if worktable.leaders.is_empty() {
    "No leader yet"
  } else {
    "Led by {worktable.leaders.join(", ")}"
  }
}
