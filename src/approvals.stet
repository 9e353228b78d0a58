// The head guide marks the safe exits, and approves the plan.
import calls { Seen }
import server/backend { Tx }
import ../share/crossing
import ../share/plan { Place, WaypointId }
import ../share/readiness
import ./access
import ./history
import ./roles { Role }
import ./state { State }

export mutation set_exit(
  edit db: State,
  edit tx: Tx,
  id: Text,
  waypoint_id: WaypointId,
  seen: Seen<Place>,
  is_exit: Bool,
) {
  access.check_head_guide(tx, "say which exits are safe")
  var plan = access.traverse(db, id).plan
  place = access.waypoint(plan, waypoint_id).place
  seen.check_unchanged(place)
  if is_exit { plan.exits.add(waypoint_id) } else { _ = plan.exits.swap_remove(waypoint_id) }

  verb = if is_exit { "Marked" } else { "Unmarked" }
  history.save_plan(edit db, tx, id, plan, :exits, "{verb} {place.name} as a safe exit")
}

// `seen` is the revision that was on the head guide's screen.
export mutation approve(edit db: State, edit tx: Tx, id: Text, seen: Seen<Int>) {
  // The head guide approves only the plan that they saw. `State.rules` has the revision go up with
  // every change, so no other plan of this traverse has had that one.
  claim if succeeds {
    (old db).traverses.row(id) is some(was)
      and db.traverses.row(id) is some(now)
      and was.revision == seen.value
      and identical(now.plan, was.plan)
      and now.approval is not none
  }

  // No party is sent out towards closed ground that there's no way round.
  claim if succeeds and db.traverses.row(id) is some(now) {
    crossing.can_reach(now.plan, now.plan.finish())
  }

  claim db.traverses.differs_only_at((old db).traverses, id)

  // And a plan that's ready is never refused.
  claim if (old db).traverses.row(id) is some(was) and was.revision == seen.value {
    if tx.role >= Role.head_guide.rank() and readiness.obstacles(was.plan).is_empty() { succeeds }
  }

  access.check_head_guide(tx, "approve a traverse")
  var traverse = access.traverse(db, id)
  seen.check_unchanged(traverse.revision, "The plan has changed since you saw it. Look again.")
  if readiness.obstacles(traverse.plan).first() is some(obstacle) {
    fail calls.invalid("This traverse can't be approved. {obstacle.sentence()}")
  }

  if traverse.approval is not none { return }
  traverse.approval = state.Approval { by: tx.user_id, at: tx.now }
  history.record(edit db, tx, id, traverse, :approval, "Approved the plan")
}

// This errs on the safe side, so it doesn't matter if the screen is out of date.
export mutation withdraw(edit db: State, edit tx: Tx, id: Text) {
  access.check_head_guide(tx, "withdraw an approval")
  var traverse = access.traverse(db, id)
  if traverse.approval is none { return }
  traverse.approval = none
  history.record(edit db, tx, id, traverse, :approval, "Withdrew the approval")
}
