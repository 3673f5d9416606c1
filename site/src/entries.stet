// The parts with which several screens show the ledger's entries.
import widgets/dialog
import widgets/relative_time { RelativeTime }
import ../../src/ledger { LedgerRow }
import ./swatch { trim_label }

// Gives a text such as "50 pcs of Plumes" or "3 costumes".
pub fn subject(row: LedgerRow) -> Text {
  trim = row.trim else return row.amount.with_noun("costume", "costumes")
  "{trim.unit.show(row.amount)} of {trim_label(trim)}"
}

pub view KindBadge(row: LedgerRow) {
  <span
    class="badge"
    class.success={row.kind is :finish}
    class.primary={row.kind is :delivery}
    class.warning={row.kind is :write_off}
    class.hue-1={row.kind is :hand_back}
  >
    {row.kind.label}
  </span>
}

pub view Subject(row: LedgerRow) {
  if row.struck_out_by is some(name) {
    <del>{subject(row)}</del>
    " "
    <small class="muted">"Struck out by {name}"</small>
  } else {
    <span>{subject(row)}</span>
  }
  if not row.note.is_blank() { " " <small class="muted">{row.note}</small> }
}

pub view StrikeOutButton(row: LedgerRow) {
  live description: Text = "{row.kind.label}: {subject(row)}"

  if row.may_strike_out {
    <button
      class="ghost small"
      aria-label="Strike out {@description}"
      on.click={
        detail: Text = "{@description}. It will stay in the ledger, but no longer count."
        if await dialog.confirm(
          "Strike out this entry?",
          detail: detail,
          accept: "Strike it out",
          is_destructive: true,
        ) {
          await Server.ledger.strike_out(row.id)
        }
      }
    >
      "Strike out"
    </button>
  }
}

pub view LatestEntries(rows: List<LedgerRow>) {
  if rows.is_empty() { <p class="empty">"Nothing has been recorded yet."</p> }
  <ul class="list latest">
    for row in rows {
      <li>
        <div>
          <Subject row={row}/>
          <small class="muted">
            "{row.kind.label} by {row.author}, " <RelativeTime at={row.at} is_past={true}/>
          </small>
        </div>
        <StrikeOutButton row={row}/>
      </li>
    }
  </ul>
}
