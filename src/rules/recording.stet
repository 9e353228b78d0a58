// The store's rules about a traverse's history, and its revisions.
import server/saved_state
import ../state { State, Traverse }

pub fn check(before: State, after: State, edit tx: saved_state.Tx) {
  user_id = Text(tx.user_id)

  is_recorded = after.traverses.all_changes(before.traverses, (id, was, now) => {
    traverse = now else return true
    traverse.entries() > (was?.entries() else 0)
      and after.history.get((id, traverse.entries()))?.by == user_id
  })

  kept_is_recorded =
    tx.keeps_rule("every change is in the history, under its author's name", is_recorded)
  proved require kept_is_recorded

  is_revised = after.traverses.all_changes(before.traverses, (_, was, now) => {
    is_revision_or_only_outings(was, now)
  })

  kept_is_revised =
    tx.keeps_rule("a change is either a new revision, or just to the outings", is_revised)
  proved require kept_is_revised

  only_adds = after.history.all_changes(before.history, (key, was, _) => {
    was is none or not after.traverses.has(key.0)
  })

  kept_only_adds = tx.keeps_rule("the history is never rewritten", only_adds)
  proved require kept_only_adds

  writes_as_self =
    after.history.all_changes(before.history, (_, _, now) => now is none or now?.by == user_id)
  kept_writes_as_self =
    tx.keeps_rule("nobody adds to the history in another's name", writes_as_self)
  proved require kept_writes_as_self
}

// So a revision stands for one plan, and a change to an outing leaves the plan and its approval.
fn is_revision_or_only_outings(was: Traverse?, now: Traverse?) -> Bool {
  (some(before), some(after)) = (was, now) else return true
  if after.revision > before.revision { return after.outings == before.outings }
  after.revision == before.revision
    and after.name == before.name
    and after.plan == before.plan
    and after.approval == before.approval
}
