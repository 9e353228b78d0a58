// Whether a party can get from the route's start to its end.
import ./plan { Plan, WaypointId }

part proofs/crossing

// Missing times are another obstacle, so here a path needs none.
spec fn is_open_between(plan: Plan, one: WaypointId, other: WaypointId) -> Bool {
  any _, path in plan.paths {
    path.closures.is_empty()
      and ((path.from == one and path.to == other) or (path.from == other and path.to == one))
  }
}

// A party can walk from the route's start to `end`, along this many open paths.
spec fn is_open_way(plan: Plan, paths: Int, end: WaypointId) -> Bool {
  if paths <= 0 { return end == plan.start }
  any last: WaypointId {
    is_open_way(plan, paths - 1, last) and is_open_between(plan, last, end)
  }
}

// Unlike a plain Int, this has no upper limit.
spec data Length { paths: Int }

pub spec fn can_reach(plan: Plan, end: WaypointId) -> Bool {
  any length: Length { is_open_way(plan, length.paths, end) }
}

pub fn is_open(plan: Plan) -> Bool {
  claim result == can_reach(plan, plan.finish())

  prove is_open_way(plan, 0, plan.start)
  var reached = Set.of([plan.start])
  while spread(plan, edit reached) {
    invariant reached.has(plan.start) and every id in reached { can_reach(plan, id) }
  }

  prove every length: Length {
    if is_open_way(plan, length.paths, plan.finish()) { reached.has(plan.finish()) }
  } by {
    no_way_leaves(plan, reached, length.paths, plan.finish())
  }

  reached.has(plan.finish())
}

// Follows the open paths that lead out of `reached`, and returns whether there were any.
fn spread(plan: Plan, edit reached: Set<WaypointId>) -> Bool {
  proved require every id in reached { can_reach(plan, id) }
  claim every id in reached { can_reach(plan, id) }
  claim every id in old reached { reached.has(id) }
  claim result or is_shut_in(plan, reached)

  var has_grown = false
  for _, path in plan.paths {
    invariant every id in reached { can_reach(plan, id) }
    invariant has_grown or every id, done in plan.paths {
      _rest.has(id) or done.closures.size > 0 or reached.has(done.from) == reached.has(done.to)
    }

    if path.is_closed() or reached.has(path.from) == reached.has(path.to) { continue }
    (near, far) = if reached.has(path.from) { (path.from, path.to) } else { (path.to, path.from) }
    proof one_path_further(plan, near, far)
    reached.add(far)
    has_grown = true
  }

  has_grown
}
