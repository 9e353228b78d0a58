// Joining, signing in, and a user's own account.
import calls { Edit }
import error
import server/backend { Password, Session, Tx, User }
import ../share/joining { anyone_may_join }
import ./access
import ./account_mail
import ./spelling
import ./state { database, State }

pub type UserName = state.UserName

pub fn name_of(db: State, user_id: Str) -> Text { db.names.get(user_id) else "" }

pub data Me { id: Text, name: Text, is_head_guide: Bool }

export query me(user: User, db: State) -> Me {
  Me { id: user.id, name: name_of(db, user.id), is_head_guide: access.is_head_guide(user.role) }
}

// Closures and the history show who made them by name, so nobody may take another's.
export mutation rename(edit db: State, edit tx: Tx, change: Edit<UserName>) -> UserName {
  was = db.names.get(tx.user_id) else fail calls.not_found()
  name = change.over(was)
  check_name(db, name, tx.user_id)
  db.names.put(tx.user_id, name)
  name
}

pub fn is_name_free(db: State, name: Str, user_id: Str) -> Bool {
  key = spelling.key(name)
  for row in db.names.all() {
    if row.key() != user_id and spelling.key(row.value()) == key { return false }
  }

  true
}

// Anyone may keep their name, even one that an earlier release saved and this would refuse.
pub fn check_name(db: State, name: Str, user_id: Str) {
  if db.names.get(user_id) == name { return }
  spelling.check_legible(name)
  if not is_name_free(db, name, user_id) {
    fail calls.invalid("Someone else is already called {name}.")
  }
}

// The page calls this twice: the first call mails a code, and the second brings it. Without that, a
// stranger could take someone's address, and be given their records by staff who go by it. The
// function that's passed last runs in the transaction that adds the user. It can refuse them or
// save rows.
export mutation join(
  edit session: Session,
  name: UserName,
  email: Text,
  password: Password,
  code: Text?,
) by anyone {
  safe to repeat

  if not anyone_may_join { fail calls.forbidden("You need an invitation to join.") }
  account_mail.check_can_send()
  spelling.check_legible(name)
  backend.sign_up_with_code(edit session, email, password, code, database, (draft, user) => {
    if not is_name_free(draft.state, name, user.id) {
      fail error.conflict("Someone else already has that name.")
    }

    draft.state.names.insert(user.id, name)
  })
}

export mutation sign_in(edit session: Session, email: Text, password: Password) by anyone {
  safe to repeat

  backend.sign_in(edit session, email, password, database)
}

export mutation change_password(
  edit session: Session,
  user: User,
  old_password: Password,
  new_password: Password,
) {
  backend.change_password(edit session, user, old_password, new_password, database, (_, _) => {})
}
