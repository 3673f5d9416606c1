// A table's batch, and the forms with which its leaders start, resize and close one.
import editing { Draft }
import locale
import widgets/dialog
import widgets/toasts
import ../../share/amounts { Copies }
import ../../src/batches { Batch }
import ../../src/overview { TableReport, TableTrim }
import ../../src/worktables { Worktable }
import ./layout { Field }

pub view BatchStatus(worktable: Worktable) {
  if worktable.batch is some(batch) {
    <p class="badge hue-1 batch-status">
      "Batch of {batch.size.with_commas()}, {batch.to_go.with_commas()} to go"
    </p>
  }
}

pub view BatchForms(worktable: Worktable) {
  <div class="card stack">
    if worktable.batch is some(batch) {
      // The key drops what was typed or asked about one batch, if another takes its place.
      <OpenBatchForms key={batch.id} table_id={worktable.id} batch={batch}/>
    } else {
      <StartForm table_id={worktable.id}/>
    }
  </div>
}

// Names each trim that would count as used once the table starts a batch, or closes its open one.
// Give it a report that's fresh from the server, since the screen's may be behind.
fn trim_warning(report: TableReport) -> Text? {
  amounts = report.trims
    .filter(row => not row.trim.is_dropped and unsewn(row) > 0)
    .map(row => Text("{row.trim.unit.show(unsewn(row))} of {row.trim.name}"))
  if amounts.is_empty() { return none }
  "{locale.list(amounts)} will count as used unless they're handed back first."
}

fn unsewn(row: TableTrim) -> Int {
  if row.batch is some(batch) { batch.held(row.standing.pace()) } else { row.on_table }
}

view StartForm(table_id: Text) {
  action start(size: Copies) {
    skip if running

    if not await Server.batches.start_if_clear(table_id, size) {
      report = await Server.overview.of_table(table_id)
      if report.worktable.batch is none and trim_warning(report) is some(detail) {
        title = "Start a batch with trim on the table?"
        if not await dialog.confirm(title, detail: detail, accept: "Start it") { return }
      }

      await Server.batches.start(table_id, size)
    }

    toasts.show("The batch is started.", kind: :success)
  }

  <form class="one-line" key={table_id} on.submit={start(form)}>
    <Field label="Size of a new batch" name="size" inputmode="numeric" autocomplete="off" required/>
    <button>"Start a batch"</button>
  </form>
  <small class="muted">
    "Start one before you draw, so that the forecast knows which costumes the trim is for."
  </small>
}

view OpenBatchForms(table_id: Text, batch: Batch) {
  var size = Draft.of(batch.size)

  fn close() {
    report = await Server.overview.of_table(table_id)

    // A batch with none to go holds nothing.
    if report.worktable.batch is some(now) and now.id == batch.id and now.to_go > 0 {
      var detail: Text =
        "It has {now.to_go.with_noun("costume", "costumes")} to go, and can't be reopened."
      if trim_warning(report) is some(warning) { detail += " {warning}" }
      if not await dialog.confirm("Close this batch?", detail: detail, accept: "Close it") {
        return
      }
    }

    await Server.batches.close(table_id, batch.id)
    toasts.show("The batch is closed.", kind: :success)
  }

  if batch.to_go == 0 {
    <p class="alert">
      "This batch has none to go. Hand back what's left over, and then close the batch."
    </p>
  }
  <form
    class="one-line"
    edits={edit @size}
    key={batch.id}
    on.submit={await Server.batches.resize(table_id, batch.id, form)}
  >
    <Field label="Size of this batch" inputmode="numeric" value={edit @size} required/>
    <button>"Change the size"</button>
  </form>
  <button on.click={await close()}>"Close the batch"</button>
}
