// The parts with which several screens show the ledger's entries.
import widgets/dialog
import widgets/relative_time { RelativeTime }
import ../../src/ledger { LedgerRow }
import ./layout { Field }
import ./swatch { trim_label }

// Gives a text such as "50 pcs of Plumes" or "3 costumes".
pub fn subject(row: LedgerRow) -> Text {
  amount = in_unit(row, row.amount)
  if row.trim is some(trim) { "{amount} of {trim_label(trim)}" } else { amount }
}

fn in_unit(row: LedgerRow, amount: Int) -> Text {
  if row.trim is some(trim) {
    trim.unit.show(amount)
  } else {
    amount.with_noun("costume", "costumes")
  }
}

pub view KindBadge(row: LedgerRow) {
  <span
    class="badge"
    class.success={row.kind is :finish}
    class.primary={row.kind is :delivery}
    class.warning={row.kind is :write_off}
    class.hue-1={row.kind is :hand_back}
  >
    {row.kind.label}
  </span>
}

pub view Subject(row: LedgerRow) {
  if row.struck_out_by is some(name) {
    <del>{subject(row)}</del>
    " "
    <small class="muted">"Struck out by {name}"</small>
  } else {
    <span>{subject(row)}</span>
  }
  if row.corrects is some(wrong) {
    " " <small class="muted">"Correction of {in_unit(row, wrong)}"</small>
  }
  if not row.note.is_blank() { " " <small class="muted">{row.note}</small> }
}

pub view CorrectButton(row: LedgerRow, on.open) {
  if row.may_mend and row.kind is :draw | :hand_back | :finish {
    <button
      class="ghost small"
      aria-label="Correct {row.kind.label}: {subject(row)}"
      on.click={on.open()}
    >
      "Correct"
    </button>
  }
}

// Draw this outside the list, since other people's entries may push its row off the page.
pub view CorrectionDialog(row: LedgerRow, on.close) {
  <dialog.Dialog
    aria-label={if row.trim is none { "Correct a count" } else { "Correct an amount" }}
    on.close={on.close()}
  >
    <h2>"Correct {subject(row)} at {row.table_name}"</h2>
    if row.trim is some(trim) {
      <form
        key={row.id}
        on.submit={
          // allow(unchecked-edit): The field starts blank, and an entry can only be corrected once.
          await Server.ledger.correct_slip(row.id, form)
          on.close()
        }
      >
        <CorrectionFields
          label="{row.kind.label} ({trim.unit.symbol})"
          name="quantity"
          inputmode="decimal"
          verb="Correct the amount"
          on.cancel={on.close()}
        />
      </form>
    } else {
      <form
        key={row.id}
        on.submit={
          await Server.ledger.correct(row.id, form)
          on.close()
        }
      >
        <CorrectionFields
          label="Costumes finished"
          name="costumes"
          inputmode="numeric"
          verb="Correct the count"
          on.cancel={on.close()}
        />
      </form>
    }
  </dialog.Dialog>
}

view CorrectionFields(label: Str, verb: Str, on.cancel, ...input) {
  <p class="muted">"The old entry will be struck out, and the new one will count in its place."</p>
  <Field label={label} autocomplete="off" required autofocus .../>
  <footer>
    <button type="button" on.click={on.cancel()}>"Cancel"</button>
    <button class="primary">{verb}</button>
  </footer>
}

pub view StrikeOutButton(row: LedgerRow) {
  live description: Text = "{row.kind.label}: {subject(row)}"

  if row.may_mend {
    <button
      class="ghost small"
      aria-label="Strike out {@description}"
      on.click={
        detail: Text = "{@description}. It will stay in the ledger, but no longer count."
        if await dialog.confirm(
          "Strike out this entry?",
          detail: detail,
          accept: "Strike it out",
          is_destructive: true,
        ) {
          await Server.ledger.strike_out(row.id)
        }
      }
    >
      "Strike out"
    </button>
  }
}

pub view LatestEntries(rows: List<LedgerRow>) {
  var correcting: LedgerRow? = none

  if rows.is_empty() { <p class="empty">"Nothing has been recorded yet."</p> }
  <ul class="list latest">
    for row in rows {
      <li>
        <div>
          <Subject row={row}/>
          <small class="muted">
            "{row.kind.label} by {row.author}, " <RelativeTime at={row.at} is_past={true}/>
          </small>
        </div>
        <CorrectButton row={row} on.open={@correcting = row}/>
        <StrikeOutButton row={row}/>
      </li>
    }
  </ul>
  if @correcting is some(row) {
    <CorrectionDialog row={row} on.close={@correcting = none}/>
  }
}
