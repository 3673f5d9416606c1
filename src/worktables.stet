// The tables at which costumes are made, and who leads each.
import calls { Edit, Seen }
import unicode
import server/backend { Staff, Tx, User }
import ../share/amounts { Count }
import ./access
import ./account
import ./batches
import ./state { Name, State }

pub data TableDetails { name: Name, leader_ids: List<Text> }

// `leaders` has their names, and `is_mine` says whether the user is one of them.
pub data Worktable {
  key id: Text,
  details: TableDetails,
  leaders: List<Text>,
  is_mine: Bool,
  finished: Count,
  batch: batches.Batch?,
}

fn details_of(saved: state.Worktable) -> TableDetails {
  TableDetails { name: saved.name, leader_ids: saved.leader_ids }
}

pub fn shown(db: State, user: User, id: Str) -> Worktable {
  saved = access.worktable(db, id)
  Worktable {
    id,
    details: details_of(saved),
    leaders: saved.leader_ids.map(leader_id => account.name_of(db, leader_id)),
    is_mine: access.leads(db, user, id),
    finished: db.finished_at(id),
    batch: batches.shown(db, id),
  }
}

// Gives the user's own tables first, and otherwise the order in which they were added.
export query list(user: User, db: State) -> List<Worktable> {
  db.worktables.all().keys().map(id => shown(db, user, id)).sorted_by(it => not it.is_mine)
}

export mutation add(_: Staff, edit db: State, edit tx: Tx, details: TableDetails) -> Text {
  id = tx.new_id()
  db.worktables.insert(id, checked(db, id, details))
  id
}

export mutation update(
  _: Staff,
  edit db: State,
  id: Text,
  change: Edit<TableDetails>,
) -> TableDetails {
  changed = checked(db, id, change.over(details_of(access.worktable(db, id))))
  db.worktables.put(id, changed)
  details_of(changed)
}

export mutation remove(_: Staff, edit db: State, id: Text, seen: Seen<TableDetails>) {
  seen.check_unchanged(details_of(access.worktable(db, id)))
  if db.ledger.count_by(it => it.by_table, id) > 0 {
    fail calls.invalid(
      "This table is in the ledger, so it has to stay. You can take off its leaders."
    )
  }

  if db.open_batches.has(id) {
    fail calls.invalid("This table has an open batch. One of its leaders has to close that first.")
  }

  db.worktables.remove(id)
}

fn checked(db: State, id: Str, details: TableDetails) -> state.Worktable {
  check_name_is_free(db, id, details.name)
  var leader_ids = List<Text>()
  for leader_id in details.leader_ids {
    if not db.names.has(leader_id) {
      fail calls.invalid("One of those leaders isn't in the workroom.")
    }

    if not leader_ids.has(leader_id) { leader_ids.push(leader_id) }
  }

  state.Worktable { name: details.name, leader_ids }
}

fn check_name_is_free(db: State, id: Str, name: Str) {
  claim succeeds == every other_id: Text {
    if other_id != id and db.worktables.row(other_id) is some(other) {
      unicode.name_key(other.name) != unicode.name_key(name)
    }
  }

  for row in db.worktables.all() {
    (other_id, other) = (row.key(), row.value())
    if other_id != id and unicode.name_key(other.name) == unicode.name_key(name) {
      prove identical(db.worktables.row(other_id), some(other))
      fail calls.invalid("There's already a table with that name.", field: "name")
    }
  }
}

// For someone whose account is being removed.
pub fn remove_leader(edit db: State, leader_id: Str) {
  for id in db.worktables.all().keys() {
    _ = db.worktables.update(id, saved => saved.leader_ids.retain(other => other != leader_id))
  }
}
