// A section's guide adds waypoints along it, and edits or removes them.
import calls { Edit, Seen }
import server/backend { Tx }
import ../share/plan { Closure, Minutes, Path, PathId, Place, Plan, Times, WaypointId }
import ./access
import ./drafting
import ./history
import ./state { State }

// Puts a waypoint on a leg. Both halves get new ids, so that someone who is still looking at the
// whole leg can't act on just half of it. If it was closed, both halves are.
export mutation add(
  edit db: State,
  edit tx: Tx,
  id: Text,
  leg_id: PathId,
  place: Place,
  before: Times,
  after: Times?,
) {
  var plan = access.traverse(db, id).plan
  leg = access.own_path(db, tx, plan, leg_id, "add a waypoint to it")
  if leg.kind is not :leg {
    fail calls.invalid("That's a side path, and not a leg of the route.")
  }

  middle = drafting.add_waypoint(edit plan, place, leg.section)
  _ = plan.paths.swap_remove(leg_id)
  drafting.add_path(edit plan, Path { ..leg, to: middle, times: before })
  drafting.add_path(edit plan, Path { ..leg, from: middle, times: after })
  summary = "Added {place.name}, after {plan.place(leg.from).name}"
  history.save_plan(edit db, tx, id, plan, :planning, summary)
}

export mutation update(
  edit db: State,
  edit tx: Tx,
  id: Text,
  waypoint_id: WaypointId,
  change: Edit<Place>,
) -> Place {
  var plan = access.traverse(db, id).plan
  var waypoint = access.waypoint_to_edit(tx, plan, waypoint_id)
  place = change.over(waypoint.place)
  access.check_exit_stays(tx, plan, waypoint_id, place)
  if place.name != waypoint.place.name {
    drafting.check_new_waypoint_name(plan, place.name, except: waypoint_id)
  }

  summary = describe_change(waypoint.place, place)
  waypoint.place = place
  plan.waypoints[waypoint_id] = waypoint
  history.save_plan(edit db, tx, id, plan, :planning, summary)
  place
}

fn describe_change(was: Place, now: Place) -> Text {
  var sentences = List<Text>()
  if now.name != was.name { sentences.push("Renamed {was.name} to {now.name}") }
  if Place { ..was, name: now.name } != now { sentences.push("Edited {now.name}") }
  sentences.join(". ")
}

export mutation remove(
  edit db: State,
  edit tx: Tx,
  id: Text,
  waypoint_id: WaypointId,
  seen: Seen<Place>,
) {
  var plan = access.traverse(db, id).plan
  waypoint = access.waypoint_to_edit(tx, plan, waypoint_id)
  seen.check_unchanged(waypoint.place)
  if waypoint.section is none {
    fail calls.invalid("A section starts or ends here, so this waypoint has to stay.")
  }

  if plan.exits.has(waypoint_id) {
    fail calls.invalid(
      "{waypoint.place.name} is a safe exit. Ask the head guide to unmark it first."
    )
  }

  if plan.paths.any((_, path) => path.kind is not :leg and path.touches(waypoint_id)) {
    fail calls.invalid("A side path joins {waypoint.place.name}. That has to be removed first.")
  }

  if plan.legs_around(waypoint_id) is (some(first_id), some(second_id)) {
    first = access.own_path(db, tx, plan, first_id, "remove a waypoint from it")
    second = access.own_path(db, tx, plan, second_id, "remove a waypoint from it")
    deed = "reopen its closed path, and the joined leg would run beside that"
    access.check_reopens_nothing(db, tx, plan, first.from, second.to, deed)
    join_legs(edit plan, first_id, second_id)
  }

  _ = plan.waypoints.swap_remove(waypoint_id)
  history.save_plan(edit db, tx, id, plan, :planning, "Removed {waypoint.place.name}")
}

fn join_legs(edit plan: Plan, first_id: PathId, second_id: PathId) {
  // It closes nothing in anyone's name that they hadn't closed.
  claim every _, path in plan.paths {
    every closure in path.closures { (old plan).has_closure(closure) }
  }

  (first, second) = (plan.path(first_id), plan.path(second_id))
  prove every _, path in plan.paths {
    every closure in path.closures { plan.has_closure(closure) }
  }

  whole = joined(first, second)
  prove every closure in whole.closures { plan.has_closure(closure) }
  _ = plan.paths.swap_remove(first_id)
  _ = plan.paths.swap_remove(second_id)
  drafting.add_path(edit plan, whole)
}

// The whole leg is closed if either half was.
fn joined(first: Path, second: Path) -> Path {
  claim result.from == first.from and result.to == second.to and result.section == first.section
  claim result.kind == first.kind
  claim first.closures.all(closure => result.closures.has(closure))
  claim second.closures.all(closure => result.closures.has(closure))
  claim every closure: Closure {
    result.closures.has(closure) == (first.closures.has(closure) or second.closures.has(closure))
  }

  closures = first.closures + second.closures.filter(closure => not first.closures.has(closure))
  Path { ..first, to: second.to, times: total(first.times, second.times), closures }
}

// If the total is more than one path may take, the guide has to enter it again.
fn total(first: Times?, second: Times?) -> Times? {
  (one, other) = (try first, try second)
  Times { out: try Minutes.of(one.out + other.out), back: try Minutes.of(one.back + other.back) }
}
