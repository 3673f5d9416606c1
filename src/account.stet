// Signing in, and a user's own account.
import calls
import unicode
import server/backend { Password, Session, User }
import ./roles { Role }
import ./state { database, State }

pub type UserName = state.UserName

pub fn name_of(db: State, user_id: Str) -> Text { db.names.get(user_id) else "" }

export query my_name(user: User, db: State) -> Text { name_of(db, user.id) }

export mutation rename(user: User, edit db: State, change: calls.Edit<UserName>) -> UserName {
  claim if succeeds { db.names.row(user.id) == result }

  saved = db.names.get(user.id) else fail calls.not_found()
  name = change.over(saved)

  // Two people may have been invited under one name, and both keep it.
  if unicode.name_key(name) != unicode.name_key(saved) { check_name_is_free(db, name) }
  db.names.put(user.id, name)
  name
}

fn check_name_is_free(db: State, name: Str) {
  claim succeeds == every id: Text {
    if db.names.row(id) is some(other) { unicode.name_key(other) != unicode.name_key(name) }
  }

  for row in db.names.all() {
    if unicode.name_key(row.value()) == unicode.name_key(name) {
      prove identical(db.names.row(row.key()), some(row.value()))
      fail calls.invalid("Someone else already has that name.", field: "name")
    }
  }
}

export query is_designer(user: User) -> Bool { user.role >= Role.designer.rank() }
export query is_admin(user: User) -> Bool { user.role >= Role.admin.rank() }

// The page never calls this. It keeps its address so that whoever does is told why they're refused.
// allow(unread): The parameters' names are part of the call, so they stay as they were.
export mutation join(
  edit session: Session,
  name: UserName,
  email: Text,
  password: Password,
  code: Text?,
) by anyone {
  safe to repeat

  // Everyone who is signed in sees the whole workroom, so nobody may join without an invitation.
  claim fails

  fail calls.forbidden("You need an invitation to join.")
}

export mutation sign_in(edit session: Session, email: Text, password: Password) by anyone {
  safe to repeat

  backend.sign_in(edit session, email, password, database)
}

export mutation change_password(
  edit session: Session,
  user: User,
  old_password: Password,
  new_password: Password,
) {
  backend.change_password(edit session, user, old_password, new_password, database, (_, _) => {})
}
