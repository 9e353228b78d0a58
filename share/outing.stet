// One party's trip along the route, and the way that it takes.
import ./hours { ClockTime }
import ./pace { Pace }
import ./plan { Name, PathId, Plan, WaypointId }
import ./retreats { Retreat, Step, end_of, is_walk, paced_time }

pub const max_outings = 20

pub type OutingId = distinct Int

// It isn't part of the plan, so its waypoints may since have been removed.
pub data Outing { name: Name, first: WaypointId, last: WaypointId, start: ClockTime, pace: Pace }

pub data AuthoredOuting { author_id: Text, outing: Outing }

pub data Way {
  steps: List<Step>,  // They stop short if there's no way on.
  // The closed or untimed legs that turn the party aside or stop it, after so many steps.
  blocked_legs: Map<Int, PathId>,
}

// Every outing does when it's saved, and waypoints never change places.
spec fn Outing.runs_forward(self, plan: Plan) -> Bool {
  plan.route().find(@first) is some(first)
    and plan.route().find(@last) is some(last)
    and first <= last
}

// After these steps the party wants the next leg, if it's further along its route than it has been
// before. Otherwise it's partway round, or has arrived.
spec fn Outing.wanted_leg(self, plan: Plan, steps: [Step]) -> PathId? {
  opaque

  route = plan.route()
  (at, last) = (try route.find(end_of(@first, steps)), try route.find(@last))
  if at >= last or steps.any(step => route[at..last + 1].has(step.from)) { return none }
  plan.legs()[at]
}

// After these steps the party takes the leg that it wants, unless that's closed or untimed. Just
// then, it's `blocked`.
pub spec fn Outing.goes_on_or_is_warned(
  self,
  plan: Plan,
  steps: [Step],
  next: Step?,
  blocked: PathId?,
) -> Bool {
  id = @wanted_leg(plan, steps) else return blocked is none
  if plan.paths.get(id) is some(leg) and leg.closures.is_empty() and leg.times is not none {
    blocked is none and next?.path == id
  } else {
    blocked == id
  }
}

// It's none if either end has gone.
pub fn Outing.way(self, plan: Plan) -> Way? {
  claim (result is not none) == (plan.route().has(@first) and plan.route().has(@last))
  claim if result is some(way) { is_walk(plan, @first, way.steps) }
  claim if result is some(way) {
    every done in 0..=way.steps.size {
      @goes_on_or_is_warned(
        plan,
        way.steps[..done],
        way.steps.get(done),
        way.blocked_legs.get(done),
      )
    }
  }

  // So a party that can't get to its last waypoint is always told why.
  claim if result is some(way) and end_of(@first, way.steps) != @last {
    way.blocked_legs.has(way.steps.size) or not @runs_forward(plan)
  }

  (route, legs) = (plan.route(), plan.legs())
  last = try route.find(@last)
  var at: Int = try route.find(@first), steps = List<Step>()
  var blocked_legs = Map<Int, PathId>()
  prove every i in 0..=last { route.find(route[i]) == i }
  while at < last {
    invariant 0 <= at < route.size
      and is_walk(plan, @first, steps)
      and end_of(@first, steps) == route[at]
      and route.find(route[at]) == at
    invariant every step in steps { at > last or not route[at..last + 1].has(step.from) }
    invariant at <= last or not @runs_forward(plan)
    invariant every done, _ in blocked_legs { done < steps.size }
    invariant every done, step in steps {
      @goes_on_or_is_warned(plan, steps[..done], step, blocked_legs.get(done))
    }

    prove @wanted_leg(plan, steps) == legs[at]
    leg = plan.path(legs[at])
    if leg.times is some(times) and not leg.is_closed() {
      step = Step { path: legs[at], from: leg.from, to: leg.to, minutes: times.out }
      proof walks_join(plan, @first, steps, [step])
      steps.push(step)
      at += 1
    } else {
      blocked_legs[steps.size] = legs[at]
      detour = way_round(plan, @pace, route[at], route[at + 1..last + 1]) else break
      proof walks_join(plan, @first, steps, detour.way.steps)
      spec began = steps.size
      steps.extend(detour.way.steps)

      // Partway round, the party is nowhere further along its route than where it began.
      prove every done in began + 1..steps.size { @wanted_leg(plan, steps[..done]) is none } by {
        stopping_short_is_quicker(plan, @pace, route[at], detour.way.steps, done - began)
        prove steps[..done][began].from == route[at]
        prove not route[at + 1..last + 1].has(end_of(@first, steps[..done]))
      }

      at += detour.skipped + 1
    }
  }

  prove @goes_on_or_is_warned(plan, steps, none, blocked_legs.get(steps.size))
  Way { steps, blocked_legs }
}

// A way to one of the waypoints ahead, which leaves out this many of them.
data Detour { way: Retreat, skipped: Int }

// It can be walked, and no way to any of `ahead` is quicker. It's none only if there's no such way.
spec fn is_quickest(
  plan: Plan,
  pace: Pace,
  from: WaypointId,
  ahead: [WaypointId],
  found: Detour?,
) -> Bool {
  detour = found else return every way: List<Step> { not leads_to(plan, from, ahead, way) }
  0 <= detour.skipped < ahead.size
    and is_walk(plan, from, detour.way.steps)
    and end_of(from, detour.way.steps) == ahead[detour.skipped]
    and detour.way.minutes == paced_time(detour.way.steps, pace)
    and all_take_longer(plan, pace, from, ahead, detour.way.minutes - 1)
}

spec fn leads_to(plan: Plan, from: WaypointId, goals: [WaypointId], way: [Step]) -> Bool {
  is_walk(plan, from, way) and goals.has(end_of(from, way))
}

spec fn all_take_longer(
  plan: Plan,
  pace: Pace,
  from: WaypointId,
  goals: [WaypointId],
  minutes: Int,
) -> Bool {
  every way: List<Step> {
    if leads_to(plan, from, goals, way) { paced_time(way, pace) > minutes }
  }
}

// The quickest way to whichever of `ahead` can be reached soonest, or the earliest on a tie.
fn way_round(plan: Plan, pace: Pace, from: WaypointId, ahead: [WaypointId]) -> Detour? {
  claim is_quickest(plan, pace, from, ahead, result)
  claim if result is some(detour) {
    all_take_longer(plan, pace, from, ahead[..detour.skipped], detour.way.minutes)
  }

  // It passes none of them on the way.
  claim if result is some(detour) {
    every step in detour.way.steps { not ahead.has(step.from) }
  }

  var best = try way_to_any(plan, pace, from, ahead)

  // The search settles a tie either way, so this halves the waypoints that might be in one.
  var slower = 0
  while slower < best.skipped {
    invariant is_quickest(plan, pace, from, ahead, best) and 0 <= slower <= best.skipped
    invariant all_take_longer(plan, pace, from, ahead[..slower], best.way.minutes)

    middle = (slower + best.skipped + 1) / 2
    if way_to_any(plan, pace, from, ahead[..middle]) is some(earlier)
        and earlier.way.minutes <= best.way.minutes {
      best = earlier
    } else {
      slower = middle
    }
  }

  prove every i, step in best.way.steps { not ahead.has(step.from) } by {
    stopping_short_is_quicker(plan, pace, from, best.way.steps, i)
  }

  best
}

fn way_to_any(plan: Plan, pace: Pace, from: WaypointId, ahead: [WaypointId]) -> Detour? {
  claim is_quickest(plan, pace, from, ahead, result)

  way = try retreats.towards(plan, Set.of(ahead), pace).get(from)
  Detour { way, skipped: ahead.find(way.end(from)) else panic("a way ends at one of its goals") }
}

proof fn stopping_short_is_quicker(
  plan: Plan,
  pace: Pace,
  start: WaypointId,
  way: [Step],
  done: Int,
) {
  require is_walk(plan, start, way) and 0 <= done < way.size
  claim is_walk(plan, start, way[..done]) and end_of(start, way[..done]) == way[done].from
  claim paced_time(way[..done], pace) < paced_time(way, pace)

  if done > 0 {
    stopping_short_is_quicker(plan, pace, way[0].to, way[1..], done - 1)
  }
}

proof fn walks_join(plan: Plan, start: WaypointId, before: [Step], after: [Step]) {
  require is_walk(plan, start, before) and is_walk(plan, end_of(start, before), after)
  claim is_walk(plan, start, before + after)

  if before.size > 0 { walks_join(plan, before[0].to, before[1..], after) }
}
