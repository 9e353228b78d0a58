// What the server saves, and the rules that every change has to follow. Rows are held in memory,
// and each change is synced to a log on disk before the reply is sent.
import server/members
import server/saved_state
import server/store
import ../share/plan { Name, Plan }
import ./roles { Role }

pub type UserName = Text
  where not it.is_blank() and it.char_count() <= 100, "Enter a name of up to 100 characters."

pub data Traverse { name: Name, plan: Plan }

// Every guide may see all of these rows, so none of them is private.
pub type State {
  pub names: store.Table<Text, UserName> = store.Table(),      // by user id
  pub traverses: store.Table<Text, Traverse> = store.Table(),  // by id
}

pub State is store.Tables

pub const database = saved_state.Database<State>.new()

// Users sign in with an email address that they've shown is theirs. Their session is in a cookie.
pub const store_options: saved_state.Options = saved_state.Options {
  members: members.Options {
    token_transport: :cookie,
    names: :confirmed_emails,
    top_role: Role.head_guide.rank(),  // So that a head guide who leaves can be removed by another.
  },
}

pub State is saved_state.Stored {
  keeps_members = true
  keeps_jobs = true
  staff_role = Role.head_guide.rank()

  // This runs after every change, whichever mutation made it. If a rule is broken, nothing is
  // saved.
  fn rules(before: State, after: State, edit tx: saved_state.Tx) {
    State { names, traverses } = after
    is_head_guide = tx.role >= Role.head_guide.rank()

    only_own_name = names.all_changes(before.names, (member_id, _, _) => member_id == tx.user_id)
    tx.guard_rule("only a head guide sets someone else's name", only_own_name or is_head_guide)

    same_traverses = traverses.all_changes(before.traverses, (_, was, now) => {
      was is not none and now is not none
    })

    tx.guard_rule("only a head guide starts or deletes a traverse", same_traverses or is_head_guide)
  }
}
