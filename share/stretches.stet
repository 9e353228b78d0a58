// The parts of a route that are too far from safety, and the closures that are to blame.
import ./plan { PathId, Plan, WaypointId }
import ./retreats { Retreats }

pub type Cause =
  | another_guide  // A closure by someone other than the stretch's own guide.
  | own_guide
  | distance  // It would be too far even with every path open.

// Neighbouring waypoints of the route, which are too far from an exit for the same kind of reason.
pub data Stretch { waypoints: List<WaypointId>, cause: Cause, culprits: List<PathId> }

pub fn is_too_far(plan: Plan, found: Retreats, id: WaypointId) -> Bool {
  claim result == not (found.get(id) is some(retreat) and retreat.minutes <= plan.limit)

  minutes = found.get(id)?.minutes else return true
  minutes > plan.limit
}

// Why one waypoint is too far.
pub data Blame { cause: Cause, culprits: List<PathId> }

pub type Blames = Map<WaypointId, Blame>

// The waypoints follow each other on the route, with none between them.
spec fn are_neighbours(route: [WaypointId], ids: [WaypointId]) -> Bool {
  ids.size > 0 and any end in ids.size..=route.size { ids == route[end - ids.size..end] }
}

pub fn find(plan: Plan, found: Retreats) -> List<Stretch> {
  // The stretches have just those waypoints of the route that are too far, in order.
  claim result.flat_map(stretch => stretch.waypoints)
    == plan.route().filter(id => is_too_far(plan, found, id))

  claim every stretch in result { are_neighbours(plan.route(), stretch.waypoints) }

  gather(plan.route(), blame(plan, found))
}

// Has each waypoint of the route that's too far.
pub fn blame(plan: Plan, found: Retreats) -> Blames {
  claim every id: WaypointId {
    result.has(id) == (plan.route().has(id) and is_too_far(plan, found, id))
  }

  var blames = Blames(), trials = Trials()
  for id in plan.route() {
    if not is_too_far(plan, found, id) { continue }
    culprits = culprits_at(plan, id, edit trials)
    blames[id] = Blame { cause: cause_at(plan, id, culprits), culprits }
  }

  blames
}

// A stretch has its waypoints' one cause, and all of their culprits but no others.
spec fn Stretch.sums_up(self, blames: Blames) -> Bool {
  (every id in @waypoints {
    blames.get(id) is some(one)
      and one.cause == @cause
      and every path in one.culprits { @culprits.has(path) }
  })
    and every path in @culprits {
      any id in @waypoints { blames.get(id) is some(one) and one.culprits.has(path) }
    }
}

// Joins neighbours that have the same cause.
pub fn gather(route: [WaypointId], blames: Blames) -> List<Stretch> {
  claim result.flat_map(stretch => stretch.waypoints) == route.filter(id => blames.has(id))
  claim every stretch in result {
    are_neighbours(route, stretch.waypoints) and stretch.sums_up(blames)
  }

  var stretches = List<Stretch>(), follows_on = false
  for done, id in route {
    invariant stretches.flat_map(stretch => stretch.waypoints)
      == route[..done].filter(it => blames.has(it))
    invariant every stretch in stretches {
      are_neighbours(route, stretch.waypoints) and stretch.sums_up(blames)
    }

    invariant if follows_on {
      stretches.last() is some(last)
        and last.waypoints.size <= done
        and last.waypoints == route[done - last.waypoints.size..done]
    }

    Blame { cause, culprits } = blames.get(id) else {
      follows_on = false
      continue
    }

    var stretch = Stretch { waypoints: [id], cause, culprits }
    prove stretch.sums_up(blames)
    if follows_on and stretches.last()?.cause == cause and stretches.pop() is some(last) {
      proof joining_sums_up(last, stretch, blames)
      stretch = joined(last, stretch)
    }

    prove stretch.waypoints.size <= done + 1
      and stretch.waypoints == route[done + 1 - stretch.waypoints.size..done + 1]
    prove are_neighbours(route, stretch.waypoints)
    stretches.push(stretch)
    follows_on = true
  }

  stretches
}

proof fn joining_sums_up(first: Stretch, second: Stretch, blames: Blames) {
  require first.sums_up(blames) and second.sums_up(blames) and first.cause == second.cause
  claim if joined(first, second) returns both { both.sums_up(blames) }
}

fn joined(take first: Stretch, take second: Stretch) -> Stretch {
  Stretch {
    waypoints: first.waypoints + second.waypoints,
    cause: first.cause,
    culprits: first.culprits + second.culprits.filter(id => not first.culprits.has(id)),
  }
}

fn cause_at(plan: Plan, id: WaypointId, culprits: [PathId]) -> Cause {
  if culprits.is_empty() { return :distance }
  own = own_closures(plan, id)
  if culprits.all(culprit => own.has(culprit)) { :own_guide } else { :another_guide }
}

// The paths that nobody but this waypoint's guide has closed. A waypoint between two sections has
// two guides, so either one's closure is another's to the other.
fn own_closures(plan: Plan, id: WaypointId) -> List<PathId> {
  guides = plan.sections_at(id).map(section => section.guide_id)
  plan.paths.keys().filter(path => {
    closures = plan.path(path).closures
    not closures.is_empty() and closures.all(closure => guides.all(guide => guide == closure.by))
  })
}

// What the retreats would be if only these paths were closed. Neighbours ask for the same ones.
type Trials = Map<List<PathId>, Retreats>

// Each way costs a search. With no bound, a large plan with every side path closed takes seconds.
const ways_to_blame = 3

// Blames the closures on the way that would be quickest if nothing were closed, and then on the
// next ways round those. So each culprit is on a way within the limit, and is never merely nearby.
fn culprits_at(plan: Plan, id: WaypointId, edit trials: Trials) -> List<PathId> {
  var culprits = List<PathId>()
  for _ in 0..ways_to_blame { culprits.append(in_the_way(plan, id, culprits, edit trials)) }

  // However many ways its own guide has closed, they don't hide one that another guide has.
  own = own_closures(plan, id)
  if culprits.all(culprit => own.has(culprit)) {
    culprits.append(in_the_way(plan, id, own, edit trials))
  }

  culprits
}

// The closed paths on the quickest way that avoids `still_closed`, if that's within the limit.
fn in_the_way(
  plan: Plan,
  id: WaypointId,
  still_closed: List<PathId>,
  edit trials: Trials,
) -> List<PathId> {
  if not trials.has(still_closed) {
    trials[still_closed] = retreats.find(closed_only(copy plan, still_closed))
  }

  way = trials.get(still_closed)?.get(id) else return []
  if way.minutes > plan.limit { return [] }
  way.steps.map(step => step.path).filter(path => plan.path(path).is_closed())
}

fn closed_only(take plan: Plan, still_closed: [PathId]) -> Plan {
  for id in plan.paths.keys() {
    if edit plan.paths.get(id) is some(path) and not still_closed.has(id) { path.closures.clear() }
  }

  plan
}
