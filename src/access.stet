// Who may do what. Everyone who is signed in may read the workroom's figures, and an export that
// takes `Staff` is only for designers. The rest is decided here.
import calls
import server/backend { User }
import ./entry { Entry }
import ./roles { Role }
import ./state { State, Worktable }

pub fn worktable(db: State, id: Str) -> Worktable {
  db.worktables.get(id) else fail calls.not_found("There's no such table.")
}

// The page asks this too, so it offers only what the server would allow.
pub fn leads(db: State, user: User, table_id: Str) -> Bool {
  db.worktables.get(table_id) is some(found) and found.leader_ids.has(user.id)
}

pub fn check_leads(db: State, user: User, table_id: Str) {
  claim succeeds == (db.worktables.get(table_id) is some(found) and found.leader_ids.has(user.id))

  if not leads(db, user, table_id) {
    fail calls.forbidden("Only this table's leaders can record for it.")
  }
}

// Whoever could have recorded an entry may strike it out, or correct it.
pub fn could_record(db: State, user: User, entry: Entry) -> Bool {
  claim result
    == if entry.kind is :delivery | :write_off {
      user.role >= Role.designer.rank()
    } else {
      db.worktables.get(entry.table_key()) is some(found) and found.leader_ids.has(user.id)
    }

  match entry.table_id {
    some(table_id) => leads(db, user, table_id)
    none => user.role >= Role.designer.rank()
  }
}

pub fn check_could_record(db: State, user: User, entry: Entry, verb: Str) {
  if could_record(db, user, entry) { return }
  who = if entry.table_id is none { "a designer" } else { "that table's leaders" }
  fail calls.forbidden("Only {who} can {verb} that entry.")
}
