// The head guide marks the safe exits, gives them their hours, and approves the plan.
import calls { Edit, Seen }
import server/backend { Tx }
import ../share/crossing
import ../share/hours { Hours }
import ../share/plan { Place, WaypointId }
import ../share/readiness
import ../share/words
import ./access
import ./history
import ./roles { Role }
import ./state { State }

export mutation set_exit(
  edit db: State,
  edit tx: Tx,
  id: Text,
  waypoint_id: WaypointId,
  seen: Seen<Place>,
  is_exit: Bool,
) {
  access.check_head_guide(tx, "say which exits are safe")
  var plan = access.traverse(db, id).plan
  place = access.waypoint(plan, waypoint_id).place
  seen.check_unchanged(place)

  verb = if is_exit { "Marked" } else { "Unmarked" }
  loss = if plan.hours.has(waypoint_id) { ", which dropped its hours" } else { "" }
  if is_exit { plan.exits.add(waypoint_id) } else { plan.unmark_exit(waypoint_id) }
  history.save_plan(edit db, tx, id, plan, :exits, "{verb} {place.name} as a safe exit{loss}")
}

// None clears them.
export mutation set_hours(
  edit db: State,
  edit tx: Tx,
  id: Text,
  waypoint_id: WaypointId,
  change: Edit<Hours?>,
) -> Hours? {
  access.check_head_guide(tx, "change an exit's hours")
  var plan = access.traverse(db, id).plan
  name = access.waypoint(plan, waypoint_id).place.name
  if not plan.exits.has(waypoint_id) {
    fail calls.invalid("{name} isn't a safe exit, so it can't have hours.")
  }

  was = copy plan.hours.get(waypoint_id)
  now = change.over(was)
  if now is some(open) {
    plan.hours[waypoint_id] = open
  } else {
    _ = plan.hours.swap_remove(waypoint_id)
  }

  history.save_plan(edit db, tx, id, plan, :exits, describe_hours(name, was, now))
  now
}

fn describe_hours(name: Str, was: Hours?, now: Hours?) -> Text {
  deed =
    now.map(it => "Gave {name} the hours {words.opening_hours(it)}") else "Cleared {name}'s hours"
  was.map(it => "{deed}. They were {words.opening_hours(it)}") else deed
}

// `seen` is the revision that was on the head guide's screen.
export mutation approve(edit db: State, edit tx: Tx, id: Text, seen: Seen<Int>) {
  // The head guide approves only the plan that they saw. `State.rules` has the revision go up with
  // every change to the plan, so no other plan of this traverse has had that one.
  claim if succeeds {
    (old db).traverses.row(id) is some(was)
      and db.traverses.row(id) is some(now)
      and was.revision == seen.value
      and identical(now.plan, was.plan)
      and now.approval is not none
  }

  // No party is sent out towards closed ground that there's no way round.
  claim if succeeds and db.traverses.row(id) is some(now) {
    crossing.can_reach(now.plan, now.plan.finish())
  }

  claim db.traverses.differs_only_at((old db).traverses, id)

  // And a plan that's ready is never refused.
  claim if (old db).traverses.row(id) is some(was) and was.revision == seen.value {
    if tx.role >= Role.head_guide.rank() and readiness.obstacles(was.plan).is_empty() { succeeds }
  }

  access.check_head_guide(tx, "approve a traverse")
  var traverse = access.traverse(db, id)
  seen.check_unchanged(traverse.revision, "The plan has changed since you saw it. Look again.")
  if readiness.obstacles(traverse.plan).first() is some(obstacle) {
    fail calls.invalid("This traverse can't be approved. {obstacle.sentence()}")
  }

  if traverse.approval is not none { return }
  traverse.approval = state.Approval { by: tx.user_id, at: tx.now }
  history.record(edit db, tx, id, traverse, :approval, "Approved the plan")
}

// This errs on the safe side, so it doesn't matter if the screen is out of date.
export mutation withdraw(edit db: State, edit tx: Tx, id: Text) {
  access.check_head_guide(tx, "withdraw an approval")
  var traverse = access.traverse(db, id)
  if traverse.approval is none { return }
  traverse.approval = none
  history.record(edit db, tx, id, traverse, :approval, "Withdrew the approval")
}
