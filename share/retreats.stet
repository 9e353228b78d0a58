// The quickest way off from every waypoint.
import ./pace { Pace, as_entered, at_pace }
import ./plan { Minutes, Path, PathId, Plan, WaypointId }

// One path, walked in one direction.
pub data Step { path: PathId, from: WaypointId, to: WaypointId, minutes: Minutes }

// At an exit, there are no steps.
pub data Retreat { minutes: Int, steps: List<Step> }

pub fn Retreat.end(self, start: WaypointId) -> WaypointId { end_of(start, @steps) }

// A waypoint that has no way off is left out.
pub type Retreats = Map<WaypointId, Retreat>

// The step is along an open path, and takes the time for the direction that it's walked in.
pub spec fn can_walk(plan: Plan, step: Step) -> Bool {
  plan.paths.get(step.path) is some(path)
    and path.closures.is_empty()
    and path.times is some(times)
    and ((step.from == path.from and step.to == path.to and step.minutes == times.out)
      or (step.from == path.to and step.to == path.from and step.minutes == times.back))
}

// The steps lead on from each other, from `start` to an exit.
pub spec fn is_way_off(plan: Plan, start: WaypointId, steps: [Step]) -> Bool {
  first = steps.first() else return plan.exits.has(start)
  first.from == start and can_walk(plan, first) and is_way_off(plan, first.to, steps[1..])
}

pub spec fn walking_time(steps: [Step]) -> Int { steps.sum(step => step.minutes) }

// Each retreat can really be walked, and takes as long as it says.
pub spec fn are_real(plan: Plan, found: Retreats) -> Bool {
  every start, retreat in found {
    is_way_off(plan, start, retreat.steps) and retreat.minutes == walking_time(retreat.steps)
  }
}

// If there's any way off from a waypoint, it has a retreat, and no way is quicker.
pub spec fn are_quickest(plan: Plan, found: Retreats) -> Bool {
  every start: WaypointId {
    every way: List<Step> {
      if is_way_off(plan, start, way) {
        found.get(start) is some(retreat) and retreat.minutes <= walking_time(way)
      }
    }
  }
}

pub fn find(plan: Plan) -> Retreats {
  claim are_real(plan, result) and are_quickest(plan, result)

  prove every start: WaypointId {
    every way: List<Step> {
      is_way_off(plan, start, way) == is_way_to(plan, plan.exits, start, way)
        and walking_time(way) == paced_time(way, as_entered)
    }
  } by {
    is_way_to_an_exit(plan, start, way)
  }

  towards(plan, plan.exits, as_entered)
}

// The steps lead on from each other, from `start`.
pub spec fn is_walk(plan: Plan, start: WaypointId, steps: [Step]) -> Bool {
  first = steps.first() else return true
  first.from == start and can_walk(plan, first) and is_walk(plan, first.to, steps[1..])
}

pub fn end_of(start: WaypointId, steps: [Step]) -> WaypointId { steps.last()?.to else start }

pub spec fn is_way_to(
  plan: Plan,
  goals: Set<WaypointId>,
  start: WaypointId,
  steps: [Step],
) -> Bool {
  is_walk(plan, start, steps) and goals.has(end_of(start, steps))
}

pub spec fn paced_time(steps: [Step], pace: Pace) -> Int {
  steps.sum(step => at_pace(step.minutes, pace))
}

// The quickest way from each waypoint to any of `goals`, which are taken for the exits. This is
// Dijkstra's search, outward from them.
pub fn towards(plan: Plan, goals: Set<WaypointId>, pace: Pace) -> Retreats {
  claim every start, way in result {
    is_way_to(plan, goals, start, way.steps)
      and way.minutes == paced_time(way.steps, pace)
      and way.minutes >= 0
  }

  claim every start: WaypointId {
    every way: List<Step> {
      if is_way_to(plan, goals, start, way) {
        result.get(start) is some(found) and found.minutes <= paced_time(way, pace)
      }
    }
  }

  steps = open_steps(plan)
  var search = from_goals(plan, goals, pace)
  while not search.pending.is_empty() {
    // So once nothing is pending, every step has been tried.
    invariant every step in steps { search.pending.has(step.to) or search.has_tried(step) }

    search.spread_from(search.nearest(), plan, goals, steps)
  }

  prove every start: WaypointId {
    every way: List<Step> {
      if is_way_to(plan, goals, start, way) {
        search.found.get(start) is some(found) and found.minutes <= paced_time(way, pace)
      }
    }
  } by {
    nothing_is_quicker(plan, goals, search, start, way)
  }

  search.found
}

pub fn open_steps(plan: Plan) -> List<Step> {
  claim every step: Step { result.has(step) == can_walk(plan, step) }

  var steps = List<Step>()
  for id, path in plan.paths {
    invariant every step: Step {
      steps.has(step) == (can_walk(plan, step) and not _rest.has(step.path))
    }

    if path.is_closed() { continue }
    times = path.times else continue
    steps.push(Step { path: id, from: path.from, to: path.to, minutes: times.out })
    steps.push(Step { path: id, from: path.to, to: path.from, minutes: times.back })
  }

  steps
}

// `pending` has the waypoints whose retreats haven't yet been offered to their neighbours.
type Search { pace: Pace, found: Retreats = Map(), pending: Set<WaypointId> = Set() }

spec fn Search.is_sound(self, plan: Plan, goals: Set<WaypointId>) -> Bool {
  (every goal in goals { @found.get(goal)?.minutes == 0 })
    and (every id in @pending { @found.has(id) })
    and every start, retreat in @found {
      is_way_to(plan, goals, start, retreat.steps)
        and retreat.minutes == paced_time(retreat.steps, @pace)
        and retreat.minutes >= 0
    }
}

// Starting with this step wouldn't be any quicker than what has been found.
spec fn Search.has_tried(self, step: Step) -> Bool {
  onward = @found.get(step.to) else return true
  @found.get(step.from) is some(known)
    and known.minutes <= at_pace(step.minutes, @pace) + onward.minutes
}

fn from_goals(plan: Plan, goals: Set<WaypointId>, pace: Pace) -> Search {
  claim result.is_sound(plan, goals) and result.pace == pace
  claim every id, _ in result.found { result.pending.has(id) }

  var search = Search { pace }
  for goal in goals {
    search.found[goal] = Retreat { minutes: 0, steps: [] }
    search.pending.add(goal)
  }

  search
}

fn Search.nearest(self) -> WaypointId {
  var nearest: (Int, WaypointId)? = none
  for id in @pending {
    minutes = @found.get(id)?.minutes else panic("a pending waypoint has a retreat")
    if nearest is none or (nearest is some((least, _)) and minutes < least) {
      nearest = (minutes, id)
    }
  }

  (nearest else panic("a waypoint is pending")).1
}

fn Search.spread_from(
  edit self,
  reached: WaypointId,
  plan: Plan,
  goals: Set<WaypointId>,
  steps: [Step],
) {
  proved require @is_sound(plan, goals) and every step in steps { can_walk(plan, step) }
  proved require every step in steps { @pending.has(step.to) or @has_tried(step) }
  claim @is_sound(plan, goals) and @pace == old @pace
  claim every step in steps { @pending.has(step.to) or @has_tried(step) }

  _ = @pending.swap_remove(reached)
  for done, step in steps {
    invariant every i in 0..steps.size {
      @pending.has(steps[i].to) or @has_tried(steps[i]) or (i >= done and steps[i].to == reached)
    }

    if step.to == reached { @try_step(step, plan, goals) }
  }
}

fn Search.try_step(edit self, step: Step, plan: Plan, goals: Set<WaypointId>) {
  proved require @is_sound(plan, goals) and can_walk(plan, step)
  claim @is_sound(plan, goals) and @pace == old @pace and @has_tried(step)
  claim every id in old @pending { @pending.has(id) }
  claim every other: Step {
    if (old self).has_tried(other) { @pending.has(other.to) or @has_tried(other) }
  }

  onward = @found.get(step.to) else return
  minutes = at_pace(step.minutes, @pace) + onward.minutes
  if @found.get(step.from) is some(known) and known.minutes <= minutes { return }
  @found[step.from] = Retreat { minutes, steps: [step] + onward.steps }
  @pending.add(step.from)
}

// Once every step has been tried, no way beats what has been found, by induction on its steps.
proof fn nothing_is_quicker(
  plan: Plan,
  goals: Set<WaypointId>,
  search: Search,
  start: WaypointId,
  way: [Step],
) {
  require every goal in goals { search.found.get(goal)?.minutes == 0 }
  require every step: Step {
    if can_walk(plan, step) { search.has_tried(step) }
  }

  claim if is_way_to(plan, goals, start, way) {
    search.found.get(start) is some(retreat) and retreat.minutes <= paced_time(way, search.pace)
  }

  if way.size > 0 { nothing_is_quicker(plan, goals, search, way[0].to, way[1..]) }
}

pub proof fn each_step_leads_on(plan: Plan, start: WaypointId, way: [Step]) {
  require is_walk(plan, start, way)
  claim every i, step in way {
    can_walk(plan, step) and step.from == end_of(start, way[..i])
  }

  if way.size > 0 { each_step_leads_on(plan, way[0].to, way[1..]) }
}

proof fn is_way_to_an_exit(plan: Plan, start: WaypointId, way: [Step]) {
  claim is_way_off(plan, start, way) == is_way_to(plan, plan.exits, start, way)
  claim walking_time(way) == paced_time(way, as_entered)

  if way.size > 0 { is_way_to_an_exit(plan, way[0].to, way[1..]) }
}
