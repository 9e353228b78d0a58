// What stands between a plan and the head guide's approval.
import ./crossing
import ./plan { Name, Plan, WaypointId }
import ./retreats { Step, is_way_off, walking_time }
import ./stretches
import ./shown

pub type Obstacle =
  | no_sections
  | untimed(paths: Int)
  | no_exits
  | too_far(waypoints: Int)
  | cut(start: Name, end: Name)

spec fn is_near_safety(plan: Plan, id: WaypointId) -> Bool {
  any way: List<Step> {
    is_way_off(plan, id, way) and walking_time(way) <= plan.limit
  }
}

pub fn obstacles(plan: Plan) -> List<Obstacle> {
  // There are none just when a party can get off the route, and can also get along it.
  claim result.is_empty()
    == (obstacles_to_retreat(plan).is_empty() and crossing.can_reach(plan, plan.finish()))

  var found = obstacles_to_retreat(plan)
  if not crossing.is_open(plan) {
    found.push(:cut(plan.place(plan.start).name, plan.place(plan.finish()).name))
  }

  found
}

pub fn obstacles_to_retreat(plan: Plan) -> List<Obstacle> {
  // There are none just when a route has all its times, and a way off from each of its waypoints
  // that's within the limit.
  claim result.is_empty()
    == (plan.sections.size > 0
      and plan.exits.size > 0
      and (every _, path in plan.paths { path.times is not none })
      and every id in plan.route() {
        retreats.find(plan).get(id) is some(retreat) and retreat.minutes <= plan.limit
      })

  // So nobody is left too far from safety at either end of any leg, however the route was listed.
  claim if result.is_empty() and plan.is_well_formed() {
    every _, path in plan.paths {
      if path.kind is :leg {
        is_near_safety(plan, path.from) and is_near_safety(plan, path.to)
      }
    }
  }

  if plan.sections.is_empty() { return [:no_sections] }

  var found = List<Obstacle>()
  untimed = plan.paths.count((_, path) => path.times is none)
  if untimed > 0 { found.push(:untimed(untimed)) }

  quickest = retreats.find(plan)
  too_far = plan.route().count(id => stretches.is_too_far(plan, quickest, id))
  if plan.exits.size == 0 {
    found.push(:no_exits)
  } else if too_far > 0 {
    found.push(:too_far(too_far))
  }

  found
}

pub fn Obstacle.sentence(self) -> Text {
  match self {
    :no_sections => "It has no sections yet."
    :untimed(paths) => "{paths.with_noun("path has", "paths have")} no times yet."
    :no_exits => "No exit has been marked."
    :too_far(count) => "{count.with_noun("waypoint is", "waypoints are")} too far from an exit."
    :cut(start, end) => "There's no open way from {shown.name(start)} to {shown.name(end)}."
  }
}
