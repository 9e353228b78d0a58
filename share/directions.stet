// What to tell someone who is standing on the route: which way to go, and what else they could do.
import ./plan { PathId, Plan, Times, WaypointId }
import ./retreats { Retreats, Step, is_way_off }
import ./stretches

pub table Direction | label: Str {
  forward           | "Forward"
  back              | "Back"
  side_path         | "Side path"
  at_exit           | "Safe exit"
  wait              | "Wait"
  no_way            | "No way off"
}

// Walking this path, from one of its ends to the other, is going in this direction. Forward is to
// the route's next waypoint, and back is to the one before.
pub spec fn Direction.describes(
  self,
  plan: Plan,
  id: PathId,
  from: WaypointId,
  to: WaypointId,
) -> Bool {
  route = plan.route()
  match self {
    :forward => any i, leg in plan.legs() { leg == id and route[i] == from and route[i + 1] == to }
    :back => any i, leg in plan.legs() { leg == id and route[i + 1] == from and route[i] == to }
    :side_path => plan.paths.get(id)?.kind is some(:side_path(_))
    :at_exit | :wait | :no_way => false
  }
}

pub fn of_retreat(plan: Plan, found: Retreats, at: WaypointId) -> Direction {
  proved require retreats.are_real(plan, found) and retreats.are_quickest(plan, found)

  // It's the way that the retreat sets out.
  claim if plan.is_well_formed() and found.get(at) is some(retreat) and retreat.steps.size > 0 {
    result.describes(plan, retreat.steps[0].path, at, retreat.steps[0].to)
  }

  // Nobody is told that they're safe when they aren't, or that they're trapped when they aren't.
  claim (result is :at_exit) == plan.exits.has(at)
  claim (result is :no_way) == every way: List<Step> { not is_way_off(plan, at, way) }

  prove is_way_off(plan, at, []) == plan.exits.has(at)
  steps = found.get(at)?.steps else return :no_way
  first = steps.first() else return :at_exit
  setting_out(plan, first.path, first.from)
}

pub fn setting_out(plan: Plan, id: PathId, from: WaypointId) -> Direction {
  claim result is :forward | :back | :side_path
  claim if plan.is_well_formed() and plan.paths.get(id) is some(path) and path.touches(from) {
    result.describes(plan, id, from, if from == path.from { path.to } else { path.from })
  }

  path = plan.path(id)
  if path.kind is not :leg { return :side_path }
  if path.from == from { :forward } else { :back }
}

// One of the paths that meet at a waypoint. `minutes` is the quickest way off that starts along it,
// and `exit` is where that ends.
pub data Choice {
  key path: PathId,
  direction: Direction,
  next: WaypointId,
  minutes: Int?,
  exit: WaypointId?,
}

// The quickest comes first. None of them turns round and comes back through the same waypoint.
pub fn choices(plan: Plan, at: WaypointId) -> List<Choice> {
  claim if plan.is_well_formed() {
    every choice in result {
      choice.direction.describes(plan, choice.path, at, choice.next)
    }
  }

  var elsewhere = copy plan
  elsewhere.paths.retain((_, path) => not path.touches(at))
  onward = retreats.find(elsewhere)
  steps = retreats.open_steps(plan).filter(step => step.from == at)

  var found = List<Choice>()
  for id, path in plan.paths {
    if not path.touches(at) { continue }
    next = if path.from == at { path.to } else { path.from }
    minutes = time_off(steps.first_where(step => step.path == id), onward)
    found.push(Choice {
      path: id,
      direction: setting_out(plan, id, at),
      next,
      minutes,
      exit: if minutes is none { none } else { onward.get(next)?.end(next) },
    })
  }

  found.sorted_by(choice => (choice.minutes is none, choice.minutes else 0, choice.path))
}

fn time_off(first: Step?, onward: Retreats) -> Int? {
  step = try first
  step.minutes + (try onward.get(step.to)).minutes
}

// The point of a leg that's furthest from safety, where turning back stops being the quicker way.
// It's `after` minutes along the leg. This is an estimate, which takes the pace to be even.
pub data TurningPoint { after: Int, minutes: Int }

// It's none unless the leg can be walked, and has a way off.
pub fn turning_point(plan: Plan, found: Retreats, id: PathId) -> TurningPoint? {
  leg = plan.path(id)
  if leg.is_closed() { return none }
  Times { out, back } = try leg.times
  (behind, ahead) = ((try found.get(leg.from)).minutes, (try found.get(leg.to)).minutes)

  // At the leg's start, turning back is quicker by `lead`. Over its length that falls by `swing`.
  lead: Int = out + ahead - behind
  swing: Int = out + back
  TurningPoint { after: out * lead / swing, minutes: behind + (back * lead).ceil_div(swing) }
}

// The legs whose ends are both within the limit, though somewhere between them isn't.
pub fn long_legs(plan: Plan, found: Retreats) -> List<(PathId, TurningPoint)> {
  plan.legs().filter_map(id => {
    (leg, point) = (plan.path(id), try turning_point(plan, found, id))
    ends_are_near = [leg.from, leg.to].all(end => not stretches.is_too_far(plan, found, end))
    if ends_are_near and point.minutes > plan.limit { some((id, point)) } else { none }
  })
}
