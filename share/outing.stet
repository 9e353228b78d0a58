// One party's trip along the route, and the way that it takes.
import ./hours { ClockTime }
import ./pace { Pace }
import ./plan { Name, Plan, WaypointId }
import ./retreats { Retreat, Step, end_of, is_walk, is_way_to, paced_time }

pub const max_outings = 20

pub type OutingId = distinct Int

// It isn't part of the plan, so its waypoints may since have been removed.
pub data Outing { name: Name, first: WaypointId, last: WaypointId, start: ClockTime, pace: Pace }

pub data AuthoredOuting { author_id: Text, outing: Outing }

// The party's steps, which stop short if there's no way on. It's none if either end has gone.
pub fn Outing.way(self, plan: Plan) -> List<Step>? {
  claim (result is not none) == (plan.route().has(@first) and plan.route().has(@last))
  claim if result is some(steps) { is_walk(plan, @first, steps) }

  (route, legs) = (plan.route(), plan.legs())
  last = try route.find(@last)
  var at: Int = try route.find(@first), steps = List<Step>()
  while at < last {
    leg = plan.path(legs[at])
    if leg.times is some(times) and not leg.is_closed() {
      steps.push(Step { path: legs[at], from: leg.from, to: leg.to, minutes: times.out })
      at += 1
    } else {
      detour = way_round(plan, @pace, route[at], route[at + 1..last + 1]) else break
      steps.extend(detour.way.steps)
      at += detour.skipped + 1
    }
  }

  steps
}

// A way to one of the waypoints ahead, which leaves out this many of them.
data Detour { way: Retreat, skipped: Int }

// The quickest way to whichever of `ahead` can be reached soonest, or the earliest on a tie.
fn way_round(plan: Plan, pace: Pace, from: WaypointId, ahead: [WaypointId]) -> Detour? {
  var best = try way_to_any(plan, pace, from, ahead)

  // The search settles a tie either way, so this halves the waypoints that might be in one.
  var slower = 0
  while slower < best.skipped {
    middle = (slower + best.skipped + 1) / 2
    if way_to_any(plan, pace, from, ahead[..middle]) is some(earlier)
        and earlier.way.minutes <= best.way.minutes {
      best = earlier
    } else {
      slower = middle
    }
  }

  best
}

fn way_to_any(plan: Plan, pace: Pace, from: WaypointId, ahead: [WaypointId]) -> Detour? {
  way = try retreats.towards(plan, Set.of(ahead), pace).get(from)
  Detour { way, skipped: ahead.find(way.end(from)) else panic("a way ends at one of its goals") }
}
