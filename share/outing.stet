// One party's trip along the route, and the way that it takes.
import ./hours { ClockTime }
import ./pace { Pace }
import ./plan { Name, PathId, Plan, WaypointId }
import ./retreats { Retreat, Step, end_of, is_walk, paced_time }

pub const max_outings = 20

pub type OutingId = distinct Int

// It isn't part of the plan, so its waypoints may since have been removed.
pub data Outing { name: Name, first: WaypointId, last: WaypointId, start: ClockTime, pace: Pace }

pub data AuthoredOuting { author_id: Text, outing: Outing }

pub data Way {
  steps: List<Step>,  // They stop short if there's no way on.
  // The closed or untimed legs that turn the party aside or stop it, after so many steps.
  blocked_legs: Map<Int, PathId>,
}

// It's none if either end has gone.
pub fn Outing.way(self, plan: Plan) -> Way? {
  claim (result is not none) == (plan.route().has(@first) and plan.route().has(@last))
  claim if result is some(way) { is_walk(plan, @first, way.steps) }

  (route, legs) = (plan.route(), plan.legs())
  last = try route.find(@last)
  var at: Int = try route.find(@first), steps = List<Step>()
  var blocked_legs = Map<Int, PathId>()
  while at < last {
    invariant 0 <= at < route.size
      and is_walk(plan, @first, steps)
      and end_of(@first, steps) == route[at]

    leg = plan.path(legs[at])
    if leg.times is some(times) and not leg.is_closed() {
      step = Step { path: legs[at], from: leg.from, to: leg.to, minutes: times.out }
      proof walks_join(plan, @first, steps, [step])
      steps.push(step)
      at += 1
    } else {
      blocked_legs[steps.size] = legs[at]
      detour = way_round(plan, @pace, route[at], route[at + 1..last + 1]) else break
      proof walks_join(plan, @first, steps, detour.way.steps)
      steps.extend(detour.way.steps)
      at += detour.skipped + 1
    }
  }

  Way { steps, blocked_legs }
}

// A way to one of the waypoints ahead, which leaves out this many of them.
data Detour { way: Retreat, skipped: Int }

// It can be walked, and no way to any of `ahead` is quicker. It's none only if there's no such way.
spec fn is_quickest(
  plan: Plan,
  pace: Pace,
  from: WaypointId,
  ahead: [WaypointId],
  found: Detour?,
) -> Bool {
  detour = found else return every way: List<Step> { not leads_to(plan, from, ahead, way) }
  0 <= detour.skipped < ahead.size
    and is_walk(plan, from, detour.way.steps)
    and end_of(from, detour.way.steps) == ahead[detour.skipped]
    and detour.way.minutes == paced_time(detour.way.steps, pace)
    and all_take_longer(plan, pace, from, ahead, detour.way.minutes - 1)
}

spec fn leads_to(plan: Plan, from: WaypointId, goals: [WaypointId], way: [Step]) -> Bool {
  is_walk(plan, from, way) and goals.has(end_of(from, way))
}

spec fn all_take_longer(
  plan: Plan,
  pace: Pace,
  from: WaypointId,
  goals: [WaypointId],
  minutes: Int,
) -> Bool {
  every way: List<Step> {
    if leads_to(plan, from, goals, way) { paced_time(way, pace) > minutes }
  }
}

// The quickest way to whichever of `ahead` can be reached soonest, or the earliest on a tie.
fn way_round(plan: Plan, pace: Pace, from: WaypointId, ahead: [WaypointId]) -> Detour? {
  claim is_quickest(plan, pace, from, ahead, result)
  claim if result is some(detour) {
    all_take_longer(plan, pace, from, ahead[..detour.skipped], detour.way.minutes)
  }

  var best = try way_to_any(plan, pace, from, ahead)

  // The search settles a tie either way, so this halves the waypoints that might be in one.
  var slower = 0
  while slower < best.skipped {
    invariant is_quickest(plan, pace, from, ahead, best) and 0 <= slower <= best.skipped
    invariant all_take_longer(plan, pace, from, ahead[..slower], best.way.minutes)

    middle = (slower + best.skipped + 1) / 2
    if way_to_any(plan, pace, from, ahead[..middle]) is some(earlier)
        and earlier.way.minutes <= best.way.minutes {
      best = earlier
    } else {
      slower = middle
    }
  }

  best
}

fn way_to_any(plan: Plan, pace: Pace, from: WaypointId, ahead: [WaypointId]) -> Detour? {
  claim is_quickest(plan, pace, from, ahead, result)

  way = try retreats.towards(plan, Set.of(ahead), pace).get(from)
  Detour { way, skipped: ahead.find(way.end(from)) else panic("a way ends at one of its goals") }
}

proof fn walks_join(plan: Plan, start: WaypointId, before: [Step], after: [Step]) {
  require is_walk(plan, start, before) and is_walk(plan, end_of(start, before), after)
  claim is_walk(plan, start, before + after)

  if before.size > 0 { walks_join(plan, before[0].to, before[1..], after) }
}
