// The parts of a route that are too far from safety, and the closures that are to blame.
import ./plan { PathId, Plan, WaypointId }
import ./retreats { Retreats }

pub type Cause =
  | another_guide  // A closure by someone other than the stretch's own guide.
  | own_guide
  | distance  // It would be too far even with every path open.

// Neighbouring waypoints of the route, which are too far from an exit for the same kind of reason.
pub data Stretch { waypoints: List<WaypointId>, cause: Cause, culprits: List<PathId> }

pub fn is_too_far(plan: Plan, found: Retreats, id: WaypointId) -> Bool {
  claim result == not (found.get(id) is some(retreat) and retreat.minutes <= plan.limit)

  minutes = found.get(id)?.minutes else return true
  minutes > plan.limit
}

pub fn find(plan: Plan, found: Retreats) -> List<Stretch> {
  // The stretches have just those waypoints of the route that are too far, in order.
  claim result.flat_map(stretch => stretch.waypoints)
    == plan.route().filter(id => is_too_far(plan, found, id))

  var stretches = List<Stretch>(), trials = Trials(), follows_on = false
  for id in plan.route() {
    if not is_too_far(plan, found, id) {
      follows_on = false
      continue
    }

    culprits = culprits_at(plan, id, edit trials)
    var stretch = Stretch { waypoints: [id], cause: cause_at(plan, id, culprits), culprits }
    if follows_on and stretches.last()?.cause == stretch.cause and stretches.pop() is some(last) {
      stretch = joined(last, stretch)
    }

    stretches.push(stretch)
    follows_on = true
  }

  stretches
}

fn joined(take first: Stretch, take second: Stretch) -> Stretch {
  Stretch {
    waypoints: first.waypoints + second.waypoints,
    cause: first.cause,
    culprits: first.culprits + second.culprits.filter(id => not first.culprits.has(id)),
  }
}

// A waypoint between two sections has two guides, so either one's closure is another's to the
// other.
fn cause_at(plan: Plan, id: WaypointId, culprits: [PathId]) -> Cause {
  if culprits.is_empty() { return :distance }
  closers = culprits.flat_map(culprit => plan.path(culprit).closures.map(closure => closure.by))
  is_anothers = plan.sections_at(id).any(section => closers.any(by => by != section.guide_id))
  if is_anothers { :another_guide } else { :own_guide }
}

// What the retreats would be if only these paths were closed. Neighbours ask for the same ones.
type Trials = Map<List<PathId>, Retreats>

// Finds the way that would be quickest if nothing were closed, blames the closures on it, and looks
// for another way round those. So each culprit is on a way that's within the limit, and each such
// way has a culprit on it. A closure that's merely nearby is never named.
fn culprits_at(plan: Plan, id: WaypointId, edit trials: Trials) -> List<PathId> {
  var culprits = List<PathId>()
  loop {
    if not trials.has(culprits) {
      trials[culprits] = retreats.find(closed_only(copy plan, culprits))
    }

    way = trials.get(culprits)?.get(id) else return culprits
    blocked = way.steps.map(step => step.path).filter(path => plan.path(path).is_closed())
    if way.minutes > plan.limit or blocked.is_empty() { return culprits }
    culprits.extend(blocked)
  }
}

fn closed_only(take plan: Plan, still_closed: [PathId]) -> Plan {
  for id in plan.paths.keys() {
    if edit plan.paths.get(id) is some(path) and not still_closed.has(id) { path.closures.clear() }
  }

  plan
}
