// The designer's forms for changing a trim's supply.
import widgets/dialog
import ../../src/recording
import ../../src/trims { Trim }
import ./layout { Field }

pub view DeliveryButton(trim: Trim) {
  var is_open = false

  <button class="primary" on.click={@is_open = true}>"Add a delivery"</button>
  if @is_open {
    <dialog.Dialog aria-label="A delivery" on.close={@is_open = false}>
      <h2>"A delivery of {trim.name}"</h2>
      <form
        key={trim.id}
        on.submit={
          // allow(unchecked-edit): This adds to the ledger, and replaces nothing.
          await Server.recording.deliver(trim.id, form)
          @is_open = false
        }
      >
        <SupplyFields trim={trim} verb="Add to the store" on.cancel={@is_open = false}/>
      </form>
    </dialog.Dialog>
  }
}

pub view WriteOffButton(trim: Trim) {
  var is_open = false

  <button on.click={@is_open = true}>"Write some off"</button>
  if @is_open {
    <dialog.Dialog aria-label="A write-off" on.close={@is_open = false}>
      <h2>"Write off {trim.name}"</h2>
      <form
        key={trim.id}
        on.submit={
          // allow(unchecked-edit): This adds to the ledger, and replaces nothing.
          await Server.recording.write_off(trim.id, form)
          @is_open = false
        }
      >
        <p class="muted">
          "For what's spoiled or missing in the store. It doesn't count toward the pace."
        </p>
        <SupplyFields trim={trim} verb="Write off" on.cancel={@is_open = false}/>
      </form>
    </dialog.Dialog>
  }
}

view SupplyFields(trim: Trim, verb: Str, on.cancel) {
  <Field
    label={trim.unit.label}
    name="quantity"
    inputmode="decimal"
    autocomplete="off"
    required
    autofocus
  />
  <Field label="Note (optional)" name="note" autocomplete="off"/>
  <footer>
    <button type="button" on.click={on.cancel()}>"Cancel"</button>
    <button class="primary">{verb}</button>
  </footer>
}
