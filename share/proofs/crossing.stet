// Why spreading from the start finds just the places that can be reached.
part of crossing

// No open path leads out of these places.
spec fn is_shut_in(plan: Plan, places: Set<WaypointId>) -> Bool {
  every _, path in plan.paths {
    path.closures.size > 0 or places.has(path.from) == places.has(path.to)
  }
}

proof fn one_path_further(plan: Plan, near: WaypointId, far: WaypointId) {
  require can_reach(plan, near) and is_open_between(plan, near, far)
  claim can_reach(plan, far)

  prove every length: Length {
    if is_open_way(plan, length.paths, near) { can_reach(plan, far) }
  } by {
    way_reaches(plan, Length { paths: max(length.paths, 0) + 1 }, far)
  }
}

proof fn way_reaches(plan: Plan, length: Length, end: WaypointId) {
  require is_open_way(plan, length.paths, end)
  claim can_reach(plan, end)
}

proof fn no_way_leaves(plan: Plan, places: Set<WaypointId>, paths: Int, end: WaypointId) {
  require places.has(plan.start) and is_shut_in(plan, places)
  claim if is_open_way(plan, paths, end) { places.has(end) }

  if paths > 0 {
    prove every last: WaypointId {
      if is_open_way(plan, paths - 1, last) { places.has(last) }
    } by {
      no_way_leaves(plan, places, paths - 1, last)
    }
  }
}
