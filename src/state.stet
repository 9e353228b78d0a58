// What the server saves, and the rules that every change has to follow. Rows are held in memory,
// and each change is synced to a log on disk before the reply is sent.
import server/members
import server/saved_state
import server/store
import ../share/plan { Name, Plan }
import ./roles { Role }
import ./rules

pub type UserName = Text
  where not it.is_blank() and it.char_count() <= 100, "Enter a name of up to 100 characters."

// `revision` goes up with each change, and is the number of the newest entry in the history.
pub data Traverse { name: Name, plan: Plan, revision: Int = 0 }

pub type Topic = planning | times | closing | reopening | exits | approval
pub data Entry { by: Text, at: Moment, topic: Topic, summary: Text }

// Every guide may see all of these rows, so none of them is private.
pub type State {
  pub names: store.Table<Text, UserName> = store.Table(),        // by user id
  pub traverses: store.Table<Text, Traverse> = store.Table(),    // by id
  pub history: store.Table<(Text, Int), Entry> = store.Table(),  // by traverse and revision
}

pub State is store.Tables

pub const database = saved_state.Database<State>.new()

// Users sign in with an email address that they've shown is theirs. Their session is in a cookie.
pub const store_options: saved_state.Options = saved_state.Options {
  members: members.Options {
    token_transport: :cookie,
    names: :confirmed_emails,
    top_role: Role.head_guide.rank(),  // So that a head guide who leaves can be removed by another.
  },
}

pub State is saved_state.Stored {
  keeps_members = true
  keeps_jobs = true
  staff_role = Role.head_guide.rank()

  // This runs after every change, whichever mutation made it. If a rule is broken, nothing is
  // saved.
  fn rules(before: State, after: State, edit tx: saved_state.Tx) {
    State { names, traverses, history } = after
    is_head_guide = tx.role >= Role.head_guide.rank()

    only_own_name = names.all_changes(before.names, (member_id, _, _) => member_id == tx.user_id)
    tx.guard_rule("only a head guide sets someone else's name", only_own_name or is_head_guide)

    same_traverses = traverses.all_changes(before.traverses, (_, was, now) => {
      was is not none and now is not none
    })

    tx.guard_rule("only a head guide starts or deletes a traverse", same_traverses or is_head_guide)

    same_sections = traverses.all_changes(before.traverses, (_, was, now) => {
      was?.plan.sections == now?.plan.sections
    })

    tx.guard_rule("only a head guide gives out sections", same_sections or is_head_guide)

    only_own_work = traverses.all_changes(before.traverses, (_, was, now) => {
      (some(old_row), some(new_row)) = (was, now) else return true
      rules.only_own_paths_change(old_row.plan, new_row.plan, tx.user_id)
        and rules.only_own_waypoints_change(old_row.plan, new_row.plan, tx.user_id)
    })

    tx.guard_rule("only a section's guide enters its waypoints, paths and times", only_own_work)

    closures_stay = traverses.all_changes(before.traverses, (_, was, now) => {
      (some(old_row), some(new_row)) = (was, now) else return true
      rules.others_closures_stay(old_row.plan, new_row.plan, tx.user_id)
    })

    tx.guard_rule("only a section's guide reopens its paths", closures_stay)

    closes_as_self = traverses.all_changes(before.traverses, (_, was, now) => {
      (some(old_row), some(new_row)) = (was, now) else return true
      rules.new_closures_are_own(old_row.plan, new_row.plan, tx.user_id)
    })

    tx.guard_rule("nobody closes a path in someone else's name", closes_as_self)

    is_recorded = traverses.all_changes(before.traverses, (id, was, now) => {
      traverse = now else return true
      traverse.revision > (was?.revision else 0)
        and history.get((id, traverse.revision))?.by == tx.user_id
    })

    tx.guard_rule("every change is in the history, under its author's name", is_recorded)

    only_added = history.all_changes(before.history, (key, was, _) => {
      was is none or not traverses.has(key.0)
    })

    tx.guard_rule("the history is never rewritten", only_added)
  }

  // These are true of every saved traverse, and a release tests them on the rows that it starts
  // with.
  fn invariants(before: State, after: State, edit checks: saved_state.Checks) {
    is_whole = after.traverses.all_changes(before.traverses, (_, _, now) => {
      now?.plan.is_well_formed() != false
    })

    checks.guard_rule("a route is one unbroken line", is_whole)
  }
}
