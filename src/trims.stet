// The trims that the prototype uses.
import calls
import fields
import unicode
import server/backend { Staff, Tx, User }
import ../share/amounts { Portion, Quantity, Unit }
import ../share/looks { Color, TrimKind }
import ./state { Name, State }

// A trim as the page shows it.
pub data Trim {
  key id: Text,
  name: Name,
  kind: TrimKind,
  color: Color,
  unit: Unit,
  per_costume: Portion,
}

pub Trim is fields.Fields

// What the designer types about a trim.
pub data TrimDetails { name: Name, kind: TrimKind, color: Color, per_costume: Quantity }

fn shown(id: Str, saved: state.Trim) -> Trim {
  state.Trim { name, kind, color, unit, per_costume } = saved
  Trim { id, name, kind, color, unit, per_costume }
}

// Gives the trims in the order that they were added.
export query list(_: User, db: State) -> List<Trim> {
  db.trims.all().map(row => shown(row.key(), row.value()))
}

export mutation add(
  _: Staff,
  edit db: State,
  edit tx: Tx,
  details: TrimDetails,
  unit: Unit,
) -> Text {
  id = tx.new_id()
  check_name_is_free(db, id, details.name)
  TrimDetails { name, kind, color, per_costume } = details
  db.trims.insert(id, state.Trim {
    name,
    kind,
    color,
    unit,
    per_costume: steps(unit, per_costume, "per_costume"),
  })

  id
}

// Reads a quantity that was typed in `field`.
pub fn steps(unit: Unit, quantity: Quantity, field: Str) -> Portion {
  unit.steps(quantity) else fail calls.invalid("Enter a whole number of {unit.name}.", field: field)
}

fn check_name_is_free(db: State, id: Str, name: Str) {
  for row in db.trims.all() {
    if row.key() != id and unicode.name_key(row.value().name) == unicode.name_key(name) {
      fail calls.invalid("There's already a trim with that name.", field: "name")
    }
  }
}
