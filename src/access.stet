// Who may do what. Everyone who is signed in may read the workroom's figures, and an export that
// takes `Staff` is only for designers. The rest is decided here.
import calls
import server/backend { User }
import ./state { State, Worktable }

pub fn worktable(db: State, id: Str) -> Worktable {
  db.worktables.get(id) else fail calls.not_found("There's no such table.")
}

// The page asks this too, so it offers only what the server would allow.
pub fn leads(db: State, user: User, table_id: Str) -> Bool {
  db.worktables.get(table_id) is some(found) and found.leader_ids.has(user.id)
}

pub fn check_leads(db: State, user: User, table_id: Str) {
  claim succeeds == (db.worktables.get(table_id) is some(found) and found.leader_ids.has(user.id))

  if not leads(db, user, table_id) {
    fail calls.forbidden("Only this table's leaders can record for it.")
  }
}
