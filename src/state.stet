// What the server saves, and the rules that every change has to follow. Rows are held in memory,
// and each change is synced to a log on disk before the reply is sent.
import server/members
import server/saved_state
import server/store
import ../share/outing { AuthoredOuting, OutingId }
import ../share/plan { Name, Plan }
import ../share/readiness
import ./roles { Role }
import ./rules/approving
import ./rules/closing
import ./rules/naming
import ./rules/outings
import ./rules/planning
import ./rules/recording

pub type UserName = Text
  where not it.is_blank() and it.char_count() <= 100, "Enter a name of up to 100 characters."

pub data Traverse {
  name: Name,
  plan: Plan,
  revision: Int = 0,  // Goes up with each change, apart from those to outings.
  approval: Approval? = none,
  outings: Map<OutingId, AuthoredOuting> = Map(),
  // These are counted apart, so that an outing never stops the head guide's approving.
  outing_changes: Int = 0,
}

// The number of the newest entry in its history.
pub fn Traverse.entries(self) -> Int { @revision + @outing_changes }

pub data Approval { by: Text, at: Moment }

pub type Topic = planning | times | closing | reopening | exits | approval | outings
pub data Entry { by: Text, at: Moment, topic: Topic, summary: Text, ended_approval: Bool = false }

// Every guide may see all of these rows, so none of them is private.
pub type State {
  pub names: store.Table<Text, UserName> = store.Table(),        // by user id
  pub traverses: store.Table<Text, Traverse> = store.Table(),    // by id
  pub history: store.Table<(Text, Int), Entry> = store.Table(),  // by traverse and number
}

pub State is store.Tables

pub const database = saved_state.Database<State>.new()

// Users sign in with an email address that they've shown is theirs. Their session is in a cookie.
pub const store_options: saved_state.Options = saved_state.Options {
  members: members.Options {
    token_transport: :cookie,
    names: :confirmed_emails,
    top_role: Role.head_guide.rank(),  // So that a head guide who leaves can be removed by another.
  },
}

pub State is saved_state.Stored {
  keeps_members = true
  keeps_jobs = true
  staff_role = Role.head_guide.rank()

  // This runs after every change, whichever mutation made it and whatever access.stet has allowed.
  // If a rule is broken, nothing is saved. `stet prove` shows that no mutation can break those that
  // say `keeps_rule`.
  //
  // A new rule goes in its subject's file in rules/. There, `was` and `now` are one row before and
  // after the change. A row is none before it's added, and after it's removed.
  fn rules(before: State, after: State, edit tx: saved_state.Tx) {
    State { names: _, traverses: _, history: _ } = after  // A new table has to be listed here.

    naming.check(before, after, edit tx)
    planning.check(before, after, edit tx)
    closing.check(before, after, edit tx)
    approving.check(before, after, edit tx)
    outings.check(before, after, edit tx)
    recording.check(before, after, edit tx)

    // The lines that say `proved require` in those files are passed on for each mutation to prove,
    // but only if this function has such a line too.
    proved require true
  }

  // These are true of every saved traverse. A release tests them on the rows that it starts with.
  fn invariants(before: State, after: State, edit checks: saved_state.Checks) {
    is_whole = after.traverses.all_changes(before.traverses, (_, _, now) => {
      now?.plan.is_well_formed() != false
    })

    checks.guard_rule("a route is one unbroken line", is_whole)
    if not is_whole { return }

    are_at_exits = after.traverses.all_changes(before.traverses, (_, _, now) => {
      traverse = now else return true
      traverse.plan.hours.all((id, _) => traverse.plan.exits.has(id))
    })

    checks.guard_rule("only an exit has hours", are_at_exits)

    is_safe = after.traverses.all_new_values(
      before.traverses,
      traverse => if traverse.approval is none { none } else { some(copy traverse.plan) },
      approved => approved.map(plan => readiness.obstacles_to_retreat(plan).is_empty()) else true,
    )
    kept_is_safe = checks.keeps_rule("an approved route is within its limit everywhere", is_safe)
    proved require kept_is_safe
  }
}
