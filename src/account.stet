// Signing in, and a user's own account.
import calls { Edit }
import server/backend { Password, Session, Tx, User }
import ./access
import ./spelling
import ./state { database, State }

pub type UserName = state.UserName

pub fn saved_name_of(db: State, user_id: Str) -> Text { db.names.get(user_id) else "" }

pub data Me { id: Text, name: Text, is_head_guide: Bool }

export query me(user: User, db: State) -> Me {
  Me {
    id: user.id,
    name: saved_name_of(db, user.id),
    is_head_guide: access.is_head_guide(user.role),
  }
}

// Closures and the history show who made them by name, so nobody may take another's.
export mutation rename(edit db: State, edit tx: Tx, change: Edit<UserName>) -> UserName {
  was = db.names.get(tx.user_id) else fail calls.not_found()
  name = change.over(was)
  check_name(db, name, tx.user_id)
  db.names.put(tx.user_id, name)
  name
}

pub fn is_name_free(db: State, name: Str, user_id: Str) -> Bool {
  key = spelling.key(name)
  for row in db.names.all() {
    if row.key() != user_id and spelling.key(row.value()) == key { return false }
  }

  true
}

// Anyone may keep their name, even one that an earlier release saved and this would refuse.
pub fn check_name(db: State, name: Str, user_id: Str) {
  if db.names.get(user_id) == name { return }
  spelling.check_legible(name)
  if not is_name_free(db, name, user_id) {
    fail calls.invalid("Someone else is already called {name}.")
  }
}

// Nobody joins by themselves, since anyone who is in can close a path. `people.invite` is the way
// in. The page never calls this, and it's here only to tell a caller so.
export mutation join(
  edit _session: Session,
  name: UserName,
  email: Text,
  password: Password,
  code: Text?,
) by anyone {
  safe to repeat

  _ = (name, email, password, code)  // A caller sends these by name, so the names have to stay.
  fail calls.forbidden("You need an invitation to join.")
}

export mutation sign_in(edit session: Session, email: Text, password: Password) by anyone {
  safe to repeat

  backend.sign_in(edit session, email, password, database)
}

export mutation change_password(
  edit session: Session,
  user: User,
  old_password: Password,
  new_password: Password,
) {
  backend.change_password(edit session, user, old_password, new_password, database, (_, _) => {})
}
