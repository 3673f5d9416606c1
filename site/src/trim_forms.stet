// The designer's forms for a trim.
import editing { Draft }
import widgets/dialog
import ../../share/amounts { Unit }
import ../../share/looks { Color, TrimKind }
import ../../src/trims { ListedTrim, TrimDetails }
import ./layout { Field }
import ./swatch { Swatch }

pub view NewTrimDialog(on.close) {
  var draft = Draft<TrimDetails>.blank().preset((edit new) => {
    new.kind.set(:feathers)
    new.color.set(:gold)
  })

  <dialog.Dialog aria-label="New trim" on.close={on.close()}>
    <h2>"New trim"</h2>
    <form
      edits={edit @draft}
      key={1}
      on.submit={
        _ = await Server.trims.add(form)
        on.close()
      }
    >
      <LookFields trim={edit @draft}/>
      <div class="field-row">
        <label>
          "Counted in"
          <select name="unit">
            for unit in Unit.all { <option value={unit.name}>{unit.label}</option> }
          </select>
        </label>
        <Field label="On one costume" inputmode="decimal" value={edit @draft.per_costume} required/>
        <Field label="Supply" name="quantity" inputmode="decimal"/>
      </div>
      <footer>
        <button type="button" on.click={on.close()}>"Cancel"</button>
        <button class="primary">"Add trim"</button>
      </footer>
    </form>
  </dialog.Dialog>
}

pub view EditTrimDialog(listed: ListedTrim, on.close) {
  live trim = listed.trim
  var draft = Draft.of(listed.details)

  <dialog.Dialog aria-label="Edit a trim" on.close={on.close()}>
    <h2>"Edit a trim"</h2>
    <form
      edits={edit @draft}
      key={@trim.id}
      on.submit={
        await Server.trims.update(@trim.id, form)
        on.close()
      }
    >
      <LookFields trim={edit @draft}/>
      <Field
        label="{@trim.unit.label} on one costume"
        inputmode="decimal"
        value={edit @draft.per_costume}
        required
      />
      <footer>
        <button type="button" on.click={on.close()}>"Cancel"</button>
        <button class="primary">"Save"</button>
      </footer>
    </form>
  </dialog.Dialog>
}

view LookFields(edit trim: Draft<TrimDetails>) {
  <div class="field-row">
    <Field label="Name" value={edit @trim.name} placeholder="Ostrich plumes" required autofocus/>
    <label>
      "Kind"
      <select value={edit @trim.kind}>
        for kind in TrimKind.all { <option value={kind.name}>{kind.label}</option> }
      </select>
    </label>
  </div>
  <fieldset class="colors">
    <legend>"Color"</legend>
    for color in Color.all {
      <label title={color.name}>
        <input type="radio" aria-label={color.name} value={color.name} checked={edit @trim.color}/>
        <Swatch kind={@trim.kind.value() else :other} color={color}/>
      </label>
    }
  </fieldset>
}
