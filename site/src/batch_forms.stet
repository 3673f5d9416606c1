// A table's batch, and the forms with which its leaders start, resize and close one.
import editing { Draft }
import widgets/dialog
import widgets/toasts
import ../../src/batches { Batch }
import ../../src/worktables { Worktable }
import ./layout { Field }

pub view BatchStatus(worktable: Worktable) {
  if worktable.batch is some(batch) {
    <p class="badge hue-1 batch-status">
      "Batch of {batch.size.with_commas()}, {batch.to_go.with_commas()} to go"
    </p>
  }
}

pub view BatchForms(worktable: Worktable) {
  <div class="card stack">
    if worktable.batch is some(batch) {
      // The key drops what was typed or asked about one batch, if another takes its place.
      <OpenBatchForms key={batch.id} table_id={worktable.id} batch={batch}/>
    } else {
      <StartForm table_id={worktable.id}/>
    }
  </div>
}

view StartForm(table_id: Text) {
  <form
    class="one-line"
    key={table_id}
    on.submit={
      await Server.batches.start(table_id, form)
      toasts.show("The batch is started.", kind: :success)
    }
  >
    <Field label="Size of a new batch" name="size" inputmode="numeric" autocomplete="off" required/>
    <button>"Start a batch"</button>
  </form>
  <small class="muted">
    "Start one before you draw, so that the forecast knows which costumes the trim is for."
  </small>
}

view OpenBatchForms(table_id: Text, batch: Batch) {
  var size = Draft.of(batch.size)

  if batch.to_go == 0 {
    <p class="alert">
      "This batch has none to go. Hand back what's left over, and then close the batch."
    </p>
  }
  <form
    class="one-line"
    edits={edit @size}
    key={batch.id}
    on.submit={await Server.batches.resize(table_id, batch.id, form)}
  >
    <Field label="Size of this batch" inputmode="numeric" value={edit @size} required/>
    <button>"Change the size"</button>
  </form>
  <button
    on.click={
      detail: Text =
        "It has {batch.to_go.with_noun("costume", "costumes")} to go, and can't be reopened."
      if batch.to_go == 0
          or await dialog.confirm("Close this batch?", detail: detail, accept: "Close it") {
        await Server.batches.close(table_id, batch.id)
        toasts.show("The batch is closed.", kind: :success)
      }
    }
  >
    "Close the batch"
  </button>
}
