// The designer's forms for a table and its leaders.
import calls
import editing { Draft }
import text_search
import widgets/combobox { Option }
import widgets/dialog
import ../../src/people { Person }
import ../../src/worktables { TableDetails, Worktable }
import ./layout { Field }

pub view NewTableDialog(on.close) {
  var draft = Draft<TableDetails>.blank()

  <dialog.Dialog aria-label="New table" on.close={on.close()}>
    <h2>"New table"</h2>
    <form
      edits={edit @draft}
      key={1}
      on.submit={
        _ = await Server.worktables.add(form)
        on.close()
      }
    >
      <TableFields details={edit @draft}/>
      <footer>
        <button type="button" on.click={on.close()}>"Cancel"</button>
        <button class="primary">"Add table"</button>
      </footer>
    </form>
  </dialog.Dialog>
}

pub view EditTableDialog(worktable: Worktable, on.close) {
  var draft = Draft.of(worktable.details)
  live decision = calls.deciding_on(worktable.details)

  <dialog.Dialog aria-label="Edit a table" on.close={on.close()}>
    <h2>"Edit a table"</h2>
    <form
      edits={edit @draft}
      key={worktable.id}
      on.submit={
        await Server.worktables.update(worktable.id, form)
        on.close()
      }
    >
      <TableFields details={edit @draft}/>
      <footer>
        <button
          type="button"
          class="ghost"
          on.click={
            if await dialog.confirm(
              "Remove {worktable.details.name}?",
              accept: "Remove",
              is_destructive: true,
            ) {
              await Server.worktables.remove(worktable.id, @decision.seen)
            }
          }
        >
          "Remove table"
        </button>
        <button type="button" on.click={on.close()}>"Cancel"</button>
        <button class="primary">"Save"</button>
      </footer>
    </form>
  </dialog.Dialog>
}

// Two people may have been invited under one name, but never with one address.
fn label_of(person: Person) -> Text { "{person.name} ({person.email})" }

view TableFields(edit details: Draft<TableDetails>) {
  var search = ""
  live everyone = Server.people.list()
  live chosen = (@details.leader_ids.value() else []).map(id => Option {
    value: id,
    label: (@everyone else []).first_where(person => person.id == id).map(label_of) else "…",
  })

  live offered = (@everyone else [])
    .filter(person => not person.is_disabled and text_search.contains(person.name, @search))
    .map(person => Option { value: person.id, label: label_of(person) })

  <Field label="Name" value={edit @details.name} placeholder="Table 1" required autofocus/>
  <div class="stack" style.gap=".35rem">
    <label for="leaders">"Leaders"</label>
    <combobox.MultiSelect
      id="leaders"
      chosen={@chosen}
      options={@offered}
      no_options="Nobody else by that name. Invite them under People."
      on.search={@search = value}
      on.change={@details.leader_ids.set(value.map(option => option.value))}
    />
    <small class="muted">"Only they can record for this table."</small>
  </div>
}
