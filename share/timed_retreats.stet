// A party's retreats, which go by its pace and by when the exits are open.
import ./directions { Direction }
import ./hours { Hours, is_open, next_open }
import ./pace { Pace }
import ./plan { Plan, WaypointId }
import ./retreats { Retreats, Step, end_of, is_way_to, paced_time }

// Where a party is, and when.
pub data Arrival { place: WaypointId, minute: Int }

// The party takes the steps to `exit`, and then waits for it to open. `minutes` includes `waiting`.
pub data TimedRetreat { steps: List<Step>, exit: WaypointId, minutes: Int, waiting: Int }

// A party that takes these steps can be at an exit, while it's open, this long after it arrived.
pub spec fn is_safe_after(
  plan: Plan,
  pace: Pace,
  from: Arrival,
  steps: [Step],
  minutes: Int,
) -> Bool {
  is_way_to(plan, plan.exits, from.place, steps)
    and paced_time(steps, pace) <= minutes
    and is_open(plan.hours.get(end_of(from.place, steps)), from.minute + minutes)
}

// The retreat can be walked, takes as long as it says, and doesn't end until its exit is open.
pub spec fn is_real(plan: Plan, pace: Pace, from: Arrival, found: TimedRetreat?) -> Bool {
  retreat = found else return true
  is_safe_after(plan, pace, from, retreat.steps, retreat.minutes)
    and retreat.exit == end_of(from.place, retreat.steps)
    and retreat.minutes == paced_time(retreat.steps, pace) + retreat.waiting
}

// If there's any way to safety, one was found, and none is quicker, however long it waits.
pub spec fn is_quickest(plan: Plan, pace: Pace, from: Arrival, found: TimedRetreat?) -> Bool {
  every way: List<Step> {
    every minutes: Int {
      if is_safe_after(plan, pace, from, way, minutes) { takes_at_most(found, minutes) }
    }
  }
}

spec fn takes_at_most(found: TimedRetreat?, minutes: Int) -> Bool {
  found is some(retreat) and retreat.minutes <= minutes
}

// The retreat from each of the arrivals. Of the exits that have the same hours, the nearest is
// always the best, so one search serves all of those, and all of the arrivals.
pub fn find(plan: Plan, pace: Pace, arrivals: [Arrival]) -> List<TimedRetreat?> {
  claim result.size == arrivals.size
  claim every i, from in arrivals {
    is_real(plan, pace, from, result[i]) and is_quickest(plan, pace, from, result[i])
  }

  var best = List<TimedRetreat?>.filled(arrivals.size, none)
  all_hours = different_hours(plan)
  for done, hours in all_hours {
    invariant best.size == arrivals.size
    invariant every i, from in arrivals {
      is_real(plan, pace, from, best[i])
        and every k in 0..done { beats(plan, pace, from, best[i], all_hours[k]) }
    }

    try_exits(edit best, plan, pace, arrivals, hours)
  }

  best
}

// No exit that has these hours offers anything quicker.
spec fn beats(plan: Plan, pace: Pace, from: Arrival, found: TimedRetreat?, hours: Hours?) -> Bool {
  every way: List<Step> {
    every minutes: Int {
      if is_safe_after(plan, pace, from, way, minutes)
          and plan.hours.get(end_of(from.place, way)) == hours {
        takes_at_most(found, minutes)
      }
    }
  }
}

// Keeps each arrival's retreat, unless an exit that has these hours offers a quicker one.
fn try_exits(
  edit best: List<TimedRetreat?>,
  plan: Plan,
  pace: Pace,
  arrivals: [Arrival],
  hours: Hours?,
) {
  proved require best.size == arrivals.size
    and every i, from in arrivals { is_real(plan, pace, from, best[i]) }
  claim best.size == arrivals.size
  claim every i, from in arrivals { is_improved(plan, pace, from, (old best)[i], best[i], hours) }

  ways = retreats.towards(plan, exits_with(plan, hours), pace)
  for done, from in arrivals { keep_quicker(edit best[done], from, ways, hours) }
}

spec fn is_improved(
  plan: Plan,
  pace: Pace,
  from: Arrival,
  was: TimedRetreat?,
  now: TimedRetreat?,
  hours: Hours?,
) -> Bool {
  is_real(plan, pace, from, now)
    and beats(plan, pace, from, now, hours)
    and (was is not some(earlier) or takes_at_most(now, earlier.minutes))
}

fn different_hours(plan: Plan) -> List<Hours?> {
  claim every exit in plan.exits { result.has(plan.hours.get(exit)) }

  var found = List<Hours?>()
  for exit in plan.exits {
    hours: Hours? = plan.hours.get(exit)
    if not found.has(hours) { found.push(hours) }
  }

  found
}

fn exits_with(plan: Plan, hours: Hours?) -> Set<WaypointId> {
  claim every id: WaypointId {
    result.has(id) == (plan.exits.has(id) and plan.hours.get(id) == hours)
  }

  var found = Set<WaypointId>()
  for exit in plan.exits {
    if plan.hours.get(exit) == hours { found.add(exit) }
  }

  found
}

// `ways` lead to the exits that have these hours.
fn keep_quicker(edit best: TimedRetreat?, from: Arrival, ways: Retreats, hours: Hours?) {
  way = ways.get(from.place) else return
  minutes = next_open(hours, from.minute + way.minutes) - from.minute
  if best is some(known) and known.minutes <= minutes { return }
  best = TimedRetreat {
    steps: way.steps,
    exit: way.end(from.place),
    minutes,
    waiting: minutes - way.minutes,
  }
}

pub fn direction(plan: Plan, found: TimedRetreat?) -> Direction {
  // Nobody is told that they're safe while they still have to walk or wait.
  claim (result is :at_exit)
    == (found is some(retreat) and retreat.steps.is_empty() and retreat.waiting <= 0)

  retreat = found else return :no_way
  first = retreat.steps.first() else return if retreat.waiting > 0 { :wait } else { :at_exit }
  directions.setting_out(plan, first.path, first.from)
}

// The last minute at which the party could set out, and still get in on the same day. It's none
// unless the retreat walks to an exit that has hours.
pub fn TimedRetreat.leave_by(self, plan: Plan, from: Arrival) -> Int? {
  // A party that sets out then finds the exit open.
  claim if result is some(minute) { is_open(plan.hours.get(@exit), minute + @minutes - @waiting) }

  if @steps.is_empty() { return none }
  (try plan.hours.get(@exit)).closing(from.minute + @minutes) - (@minutes - @waiting)
}
