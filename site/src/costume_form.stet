import editing { Draft }
import widgets/dialog
import ../../src/costume { Costume }
import ./layout { Field }

pub view CostumeDialog(saved: Costume?, on.close) {
  var draft = Draft.of(saved)

  <dialog.Dialog aria-label="The costume" on.close={on.close()}>
    <h2>"The costume"</h2>
    <form
      edits={edit @draft}
      key={1}
      on.submit={
        await Server.costume.describe(form)
        on.close()
      }
    >
      <Field
        label="Name"
        value={edit @draft.name}
        placeholder="Birds of Paradise"
        required
        autofocus
      />
      <div class="field-row">
        <Field label="Copies to make" inputmode="numeric" value={edit @draft.copies} required/>
        <Field label="Parade day (optional)" type="date" value={edit @draft.parade}/>
      </div>
      <footer>
        <button type="button" on.click={on.close()}>"Cancel"</button>
        <button class="primary">"Save"</button>
      </footer>
    </form>
  </dialog.Dialog>
}
