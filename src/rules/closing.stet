// The store's rules about closing a path, taking back a reason, and reopening.
import server/saved_state
import ../state { State, Traverse }
import ./common { guides, has_same_ground }

pub fn check(before: State, after: State, edit tx: saved_state.Tx) {
  user_id = Text(tx.user_id)

  reopens_only_own = after.traverses.all_changes(before.traverses, (_, was, now) => {
    others_paths_stay_closed(was, now, user_id)
  })

  kept_reopens_only_own =
    tx.keeps_rule("only a section's guide reopens its paths", reopens_only_own)
  proved require kept_reopens_only_own

  takes_back_only_own = after.traverses.all_changes(before.traverses, (_, was, now) => {
    others_reasons_stay(was, now, user_id)
  })

  kept_takes_back_only_own =
    tx.keeps_rule("nobody takes back someone else's reason", takes_back_only_own)
  proved require kept_takes_back_only_own

  enters_no_twin = after.traverses.all_changes(before.traverses, (_, was, now) => {
    nothing_is_beside_others_closed(was, now, user_id)
  })

  kept_enters_no_twin =
    tx.keeps_rule("only a section's guide adds a path beside its closed one", enters_no_twin)
  proved require kept_enters_no_twin

  carries_over = after.traverses.all_changes(before.traverses, (_, was, now) => {
    new_legs_stay_closed(was, now)
  })

  kept_carries_over =
    tx.keeps_rule("a closed leg that's divided or joined stays closed", carries_over)
  proved require kept_carries_over

  closes_as_self = after.traverses.all_changes(before.traverses, (_, was, now) => {
    new_closures_are_own(was, now, user_id)
  })

  kept_closes_as_self = tx.keeps_rule("nobody closes a path in someone else's name", closes_as_self)
  proved require kept_closes_as_self
}

// The guide is whoever had the section before the change, so one change can't take it and reopen.
fn others_paths_stay_closed(was: Traverse?, now: Traverse?, user_id: Str) -> Bool {
  (some(before), some(after)) = (was, now) else return true
  before.plan.paths.all((id, path) => {
    guides(before.plan, user_id, path.section)
      or path.closures.is_empty()
      or (after.plan.paths.get(id) is some(kept) and not kept.closures.is_empty())
  })
}

// Someone else's reason goes only along with all the rest, when the path is reopened or removed.
// The rule above says who may do that.
fn others_reasons_stay(was: Traverse?, now: Traverse?, user_id: Str) -> Bool {
  (some(before), some(after)) = (was, now) else return true
  before.plan.paths.all((id, path) => {
    kept = after.plan.paths.get(id) else return true
    kept.closures.is_empty() or path.closures.all(it => it.by == user_id or kept.closures.has(it))
  })
}

// Entering a closed path a second time, in either direction, would reopen it in all but name. A
// path to a new waypoint can't be one of those.
fn nothing_is_beside_others_closed(was: Traverse?, now: Traverse?, user_id: Str) -> Bool {
  (some(before), some(after)) = (was, now) else return true
  after.plan.paths.all((id, path) => {
    has_same_ground(before.plan, id, path)
      or not (before.plan.waypoints.has(path.from) and before.plan.waypoints.has(path.to))
      or before.plan.paths.all((_, other) => {
        other.closures.is_empty()
          or ((other.from, other.to) != (path.from, path.to)
            and (other.to, other.from) != (path.from, path.to))
          or guides(before.plan, user_id, other.section)
      })
  })
}

// Dividing or joining legs never reopens any ground, even if the section's own guide does it. The
// legs that take a closed one's place have all of its closures.
fn new_legs_stay_closed(was: Traverse?, now: Traverse?) -> Bool {
  (some(before), some(after)) = (was, now) else return true
  before.plan.paths.all((id, gone) => {
    gone.kind is not :leg
      or has_same_ground(after.plan, id, gone)
      or after.plan.paths.all((new_id, leg) => {
        leg.kind is not :leg
          or has_same_ground(before.plan, new_id, leg)
          or gone.closures.all(closure => leg.closures.has(closure))
      })
  })
}

// A closure is carried over to the new legs when one is divided, or when two are joined.
fn new_closures_are_own(was: Traverse?, now: Traverse?, user_id: Str) -> Bool {
  after = now else return true
  after.plan.paths.all((_, path) => {
    path.closures.all(
      closure => closure.by == user_id or (was is some(before) and before.plan.has_closure(closure))
    )
  })
}
