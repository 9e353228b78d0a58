// What stands between a plan and the head guide's approval.
import ./plan { Plan, WaypointId }
import ./retreats { Step, is_way_off, walking_time }
import ./stretches

pub type Obstacle = no_sections | untimed(paths: Int) | no_exits | too_far(waypoints: Int)

spec fn is_near_safety(plan: Plan, id: WaypointId) -> Bool {
  any way: List<Step> {
    is_way_off(plan, id, way) and walking_time(way) <= plan.limit
  }
}

// Missing times are another obstacle, so here a path needs none.
spec fn is_open_between(plan: Plan, one: WaypointId, other: WaypointId) -> Bool {
  any _, path in plan.paths {
    path.closures.is_empty()
      and ((path.from == one and path.to == other) or (path.from == other and path.to == one))
  }
}

// A party can walk from the route's start to `end`, by way of each of these stops in turn.
spec fn is_open_way(plan: Plan, stops: [WaypointId], end: WaypointId) -> Bool {
  last = stops.last() else return end == plan.start
  is_open_between(plan, last, end) and is_open_way(plan, stops[..stops.size - 1], last)
}

pub spec fn can_reach(plan: Plan, end: WaypointId) -> Bool {
  any stops: List<WaypointId> { is_open_way(plan, stops, end) }
}

pub fn obstacles(plan: Plan) -> List<Obstacle> {
  // There are none just when a route has all its times, an open way from its start to its end,
  // and a way off from each of its waypoints that's within the limit.
  claim result.is_empty()
    == (plan.sections.size > 0
      and plan.exits.size > 0
      and (every _, path in plan.paths { path.times is not none })
      and can_reach(plan, plan.finish())
      and every id in plan.route() {
        retreats.find(plan).get(id) is some(retreat) and retreat.minutes <= plan.limit
      })

  // So nobody is left too far from safety at either end of any leg, however the route was listed.
  claim if result.is_empty() and plan.is_well_formed() {
    every _, path in plan.paths {
      if path.kind is :leg {
        is_near_safety(plan, path.from) and is_near_safety(plan, path.to)
      }
    }
  }

  if plan.sections.is_empty() { return [:no_sections] }

  var found = List<Obstacle>()
  untimed = plan.paths.count((_, path) => path.times is none)
  if untimed > 0 { found.push(:untimed(untimed)) }

  quickest = retreats.find(plan)
  too_far = plan.route().count(id => stretches.is_too_far(plan, quickest, id))
  if plan.exits.size == 0 {
    found.push(:no_exits)
  } else if too_far > 0 {
    found.push(:too_far(too_far))
  }

  found
}

pub fn Obstacle.sentence(self) -> Text {
  match self {
    :no_sections => "It has no sections yet."
    :untimed(paths) => "{paths.with_noun("path has", "paths have")} no times yet."
    :no_exits => "No exit has been marked."
    :too_far(count) => "{count.with_noun("waypoint is", "waypoints are")} too far from an exit."
  }
}
