// The trims that the prototype uses.
import calls { Edit }
import fields
import unicode
import server/backend { Staff, Tx, User }
import ../share/amounts { Amount, Portion, Quantity, Unit }
import ../share/looks { Color, TrimKind }
import ./recording
import ./state { Name, State }

// A trim as the page shows it.
pub data Trim {
  key id: Text,
  name: Name,
  kind: TrimKind,
  color: Color,
  unit: Unit,
  per_costume: Portion,
  is_dropped: Bool,
}

pub Trim is fields.Fields

// What the designer types about a trim.
pub data TrimDetails { name: Name, kind: TrimKind, color: Color, per_costume: Quantity }

// `details` is what the form for editing it starts from.
pub data ListedTrim { trim: Trim, details: TrimDetails, supply: Amount, in_store: Amount }

pub ListedTrim is fields.Fields

pub fn shown(id: Str, saved: state.Trim) -> Trim {
  state.Trim { name, kind, color, unit, per_costume, is_dropped, .. } = saved
  Trim { id, name, kind, color, unit, per_costume, is_dropped }
}

fn details_of(saved: state.Trim) -> TrimDetails {
  per_costume =
    Quantity.of(saved.unit.quantity(saved.per_costume)) else panic("it was typed as one")
  TrimDetails { name: saved.name, kind: saved.kind, color: saved.color, per_costume }
}

// Gives the trims in the order that they were added.
export query list(_: User, db: State) -> List<ListedTrim> {
  db.trims.all().map(row => {
    (id, saved) = (row.key(), row.value())
    stock = db.stock_of(id)
    ListedTrim {
      trim: shown(id, saved),
      details: details_of(saved),
      supply: stock.supply,
      in_store: stock.in_store(),
    }
  })
}

// `quantity` is the first supply, which is none if nothing has come yet.
export mutation add(
  _: Staff,
  edit db: State,
  edit tx: Tx,
  details: TrimDetails,
  unit: Unit,
  quantity: Quantity?,
) -> Text {
  claim if succeeds {
    db.trims.row(result) is some(saved)
      and saved.unit == unit
      and unit.quantity(saved.per_costume) == details.per_costume
      and not saved.is_dropped
  }

  claim if succeeds and quantity is some(supply) {
    unit.steps(supply) == db.stock_of(result).in_store() - (old db).stock_of(result).in_store()
  }

  id = tx.new_id()
  check_name_is_free(db, id, details.name)
  TrimDetails { name, kind, color, per_costume } = details
  portion = steps(unit, per_costume, "per_costume")
  db.start_new_design()
  db.trims.insert(id, state.Trim {
    name,
    kind,
    color,
    unit,
    per_costume: portion,
    past_designs: [],
  })

  if quantity is some(supply) {
    recording.record_supply(edit db, edit tx, :delivery, id, supply, "First supply")
  }

  id
}

export mutation update(
  _: Staff,
  edit db: State,
  edit tx: Tx,
  id: Text,
  change: Edit<TrimDetails>,
) -> TrimDetails {
  claim if succeeds {
    db.trims.row(id) is some(changed)
      and changed.unit.quantity(changed.per_costume) == result.per_costume
  }

  // With a new amount, no earlier costume counts, unless the pace is one that this amount had.
  claim if succeeds
      and (old db).is_valid()
      and db.trims.row(id) is some(changed)
      and changed.per_costume != old db.trims.row(id)?.per_costume {
    match (old db).restorable_pace(id, changed.per_costume) {
      some(start) => identical(db.pace_start(id), start)
      none => every entry_id: Text {
        if db.ledger.row(entry_id) is some(entry) { not db.would_count(entry, id) }
      }
    }
  }

  saved = find(db, id)
  details = change.over(details_of(saved))
  if not saved.is_dropped { check_name_is_free(db, id, details.name) }
  TrimDetails { name, kind, color, per_costume } = details
  portion = steps(saved.unit, per_costume, "per_costume")
  if portion != saved.per_costume { db.restart_pace(id, saved.per_costume, portion, tx.new_id()) }

  // A new design changes the row, so it's read again.
  db.trims.put(id, state.Trim { ..find(db, id), name, kind, color, per_costume: portion })
  details
}

export mutation set_dropped(_: Staff, edit db: State, id: Text, is_dropped: Bool) {
  db.start_new_design()
  saved = find(db, id)
  if not is_dropped { check_name_is_free(db, id, saved.name) }
  db.trims.put(id, state.Trim { ..saved, is_dropped })
}

pub fn find(db: State, id: Str) -> state.Trim {
  db.trims.get(id) else fail calls.not_found("There's no such trim.")
}

// Reads a quantity that was typed in `field`.
pub fn steps(unit: Unit, quantity: Quantity, field: Str) -> Portion {
  unit.steps(quantity) else fail calls.invalid("Enter a whole number of {unit.name}.", field: field)
}

// A dropped trim gives up its name, so one that was added with the wrong unit can be replaced.
fn check_name_is_free(db: State, id: Str, name: Str) {
  claim succeeds == every other_id: Text {
    if other_id != id and db.trims.row(other_id) is some(other) and not other.is_dropped {
      unicode.name_key(other.name) != unicode.name_key(name)
    }
  }

  for row in db.trims.all() {
    other = row.value()
    if row.key() == id or other.is_dropped { continue }
    if unicode.name_key(other.name) == unicode.name_key(name) {
      prove identical(db.trims.row(row.key()), some(other))
      fail calls.invalid("There's already a trim with that name.", field: "name")
    }
  }
}
