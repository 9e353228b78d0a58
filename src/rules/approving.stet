// The store's rules about how an approval comes and goes.
import server/saved_state
import ../../share/crossing
import ../state { State, Traverse }
import ./common

pub fn check(before: State, after: State, edit tx: saved_state.Tx) {
  (user_id, is_head_guide) = (Text(tx.user_id), common.is_by_head_guide(tx))

  change_ends_approval = after.traverses.all_changes(before.traverses, (_, was, now) => {
    changed_plan_is_unapproved(was, now)
  })

  kept_change_ends_approval =
    tx.keeps_rule("any change to a plan removes its approval", change_ends_approval)
  proved require kept_change_ends_approval

  approves_as_self = after.traverses.all_changes(before.traverses, (_, was, now) => {
    new_approval_is_own(was, now, user_id, is_head_guide)
  })

  kept_approves_as_self =
    tx.keeps_rule("only a head guide approves, and in their own name", approves_as_self)
  proved require kept_approves_as_self

  can_be_crossed = after.traverses.all_changes(before.traverses, (_, was, now) => {
    newly_approved_route_is_open(was, now)
  })

  kept_can_be_crossed =
    tx.keeps_rule("a route is only approved with an open way from end to end", can_be_crossed)
  proved require kept_can_be_crossed

  withdraws_nothing = after.traverses.all_changes(before.traverses, (_, was, now) => {
    approval_goes_only_with_a_change(was, now)
  })

  kept_withdraws_nothing =
    tx.keeps_rule("only a head guide withdraws an approval", withdraws_nothing or is_head_guide)
  proved require kept_withdraws_nothing
}

fn changed_plan_is_unapproved(was: Traverse?, now: Traverse?) -> Bool {
  now?.approval is none or was?.plan == now?.plan
}

fn new_approval_is_own(was: Traverse?, now: Traverse?, user_id: Str, is_head_guide: Bool) -> Bool {
  approval = now?.approval else return true
  approval == was?.approval or (is_head_guide and approval.by == user_id)
}

// This can't be an invariant, since an earlier release may have approved a route that's cut.
fn newly_approved_route_is_open(was: Traverse?, now: Traverse?) -> Bool {
  traverse = now else return true
  traverse.approval is none or traverse.approval == was?.approval or crossing.is_open(traverse.plan)
}

fn approval_goes_only_with_a_change(was: Traverse?, now: Traverse?) -> Bool {
  was?.approval is none or now?.approval is not none or was?.plan != now?.plan
}
