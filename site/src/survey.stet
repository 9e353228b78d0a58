// A sheet, with all that follows from its plan. The page works this out with the same code as the
// server, so it can also show what a change would do before it's made.
import ../../share/directions { Direction }
import ../../share/plan { Plan, WaypointId }
import ../../share/retreats { Retreats }
import ../../share/stretches { Stretch }
import ../../share/words

pub type Survey {
  pub readonly plan: Plan,
  pub readonly retreats: Retreats,
  pub readonly stretches: List<Stretch>,
}
  // So the page never shows one plan with the retreats or the stretches of another.
  claim retreats.are_real(@plan, @retreats) and retreats.are_quickest(@plan, @retreats)
  claim @stretches == stretches.find(@plan, @retreats)

pub fn Survey.new(plan: Plan) -> Survey {
  found = retreats.find(plan)
  Survey { plan, stretches: stretches.find(plan, found), retreats: found }
}

pub fn Survey.minutes(self, id: WaypointId) -> Int? { @retreats.get(id)?.minutes }

// Where a waypoint's retreat ends.
pub fn Survey.exit(self, id: WaypointId) -> WaypointId? { @retreats.get(id)?.end(id) }

pub fn Survey.is_too_far(self, id: WaypointId) -> Bool {
  stretches.is_too_far(@plan, @retreats, id)
}

pub fn Survey.direction(self, id: WaypointId) -> Direction {
  directions.of_retreat(@plan, @retreats, id)
}

// The longest retreat from any of these waypoints, or none if one of them has no way off.
pub fn Survey.longest(self, ids: [WaypointId]) -> Int? {
  times = ids.filter_map(id => @minutes(id))
  if times.size == ids.size { times.max() } else { none }
}

pub fn time_or_no_way(minutes: Int?) -> Text {
  minutes.map(it => words.duration(it)) else "No way off"
}
