// The forms with which a leader records for their table.
import form_state
import widgets/tabs
import widgets/toasts
import ../../share/amounts { Copies }
import ../../src/overview { TableReport, TableTrim }
import ../../src/recording { Line }
import ./layout { Field }
import ./swatch { Swatch, trim_label }

table Job   | label: Str {
  draw      | "Draw"
  hand_back | "Hand back"
  finish    | "Finish"
}

pub view Recorder(report: TableReport) {
  var job = Job.draw
  live table_id = report.worktable.id

  <div class="card stack">
    <tabs.Tabs
      id="job"
      aria-label="What to record"
      items={Job.all}
      selected={@job}
      on.select={@job = value}
    >
      view label(choice) { {choice.label} }
    </tabs.Tabs>
    <tabs.Panel id="job">
      // Each form stays in the page, so a look at another tab doesn't lose what was typed.
      <div class="stack" hidden={@job is not :draw}>
        <DrawForm table_id={@table_id} rows={report.trims.filter(row => not row.trim.is_dropped)}/>
      </div>
      <div hidden={@job is not :hand_back}>
        <HandBackForm table_id={@table_id} rows={report.trims.filter(row => row.used > 0)}/>
      </div>
      <div hidden={@job is not :finish}><FinishForm table_id={@table_id} left={report.left}/></div>
    </tabs.Panel>
  </div>
}

view DrawForm(table_id: Text, rows: List<TableTrim>) {
  // Only a table with no open batch says how many costumes it's drawing for.
  action fill_in(costumes: Copies?) {
    skip if running

    for i, row in rows {
      amount = match (row.batch, costumes) {
        (some(batch), _) => row.standing.for_batch(batch)
        (none, some(wanted)) => row.standing.for_costumes(wanted)
        (none, none) => return
      }

      quantity = row.trim.unit.as_typed(amount)
      await form_state.enter("draw", "lines[{i}].quantity", quantity)
    }
  }

  if rows.is_empty() {
    <p class="empty">"The designer hasn't listed any trims yet."</p>
    return
  }

  if rows[0].batch is none {
    <form class="one-line" on.submit={fill_in(form)}>
      <Field label="Costumes to draw for" name="costumes" inputmode="numeric" required/>
      <button>"Fill in the amounts"</button>
    </form>
  } else {
    <button on.click={fill_in(none)}>"Fill in the amounts"</button>
  }
  <form
    id="draw"
    key={table_id}
    on.submit={
      // allow(unchecked-edit): This adds to the ledger, and replaces nothing.
      await Server.recording.draw(table_id, form)
      form.reset()
      toasts.show("The draw is recorded.", kind: :success)
    }
  >
    <div>
      for i, row in rows key row.trim.id {
        unit = row.trim.unit
        ration = row.standing.ration()
        <SlipLine position={i} row={row} verb="Draw">
          if ration < row.standing.prototype {
            <strong class="warning">"Only {unit.show(ration)} each"</strong>
            hope = row.standing.at_best().ration()
            if hope > ration {
              " " <span>"({unit.show(hope)} at best)"</span>
            }
          } else {
            <span>"{unit.show(ration)} each"</span>
          }
          " "
          <span>"{unit.show(row.standing.in_store)} in the store"</span>
        </SlipLine>
      }
    </div>
    <button class="primary">"Record the draw"</button>
  </form>
}

view HandBackForm(table_id: Text, rows: List<TableTrim>) {
  if rows.is_empty() {
    <p class="empty">"This table has nothing to hand back."</p>
    return
  }

  <form
    key={table_id}
    on.submit={
      // allow(unchecked-edit): This adds to the ledger, and replaces nothing.
      await Server.recording.hand_back(table_id, form)
      form.reset()
      toasts.show("It's back in the store.", kind: :success)
    }
  >
    <p class="muted">
      "Whatever stays on the table counts as used, so hand back what's left over."
    </p>
    <div>
      for i, row in rows key row.trim.id {
        <SlipLine position={i} row={row} verb="Hand back">
          "{row.trim.unit.show(row.used)} drawn and kept"
        </SlipLine>
      }
    </div>
    <button class="primary">"Record the hand-back"</button>
  </form>
}

view SlipLine(position: Int, row: TableTrim, verb: Str, children: view()) {
  <div class="slip-line">
    <Swatch kind={row.trim.kind} color={row.trim.color}/>
    <div><strong>{trim_label(row.trim)}</strong><small class="muted hint">children()</small></div>
    <input type="hidden" name="lines[{position}].trim_id" value={row.trim.id}/>
    <label class="input">
      <input
        name="lines[{position}].quantity"
        aria-label="{verb} {trim_label(row.trim)}"
        inputmode="decimal"
        autocomplete="off"
      />
      <span>{row.trim.unit.symbol}</span>
    </label>
  </div>
}

view FinishForm(table_id: Text, left: Int) {
  <form
    key={table_id}
    on.submit={
      await Server.recording.finish(table_id, form)
      form.reset()
      toasts.show("Recorded. If any trim is left over, hand it back.", kind: :success)
    }
  >
    <Field
      label="Costumes just finished"
      name="costumes"
      inputmode="numeric"
      autocomplete="off"
      required
    />
    <p class="muted">"The workroom has {left.with_noun("costume", "costumes")} left to make."</p>
    <button class="primary">"Record the costumes"</button>
  </form>
}
