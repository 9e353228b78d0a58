// Small plans for the tests of retreats, in which a waypoint is just a number.
import time
import ./hours { ClockTime, Hours }
import ./plan {
  Closure, Path, PathId, PathKind, Place, Plan, Section, SectionId, Times, Waypoint, WaypointId,
}

// A route from waypoint 0, with a leg for each pair of times. Ann's section has the first
// `anns_legs` of them, and Bo's has the rest.
pub fn line(legs: [(Int, Int)], exits: [Int], limit: Int = 120, anns_legs: Int = 2) -> Plan {
  var plan = Plan(Place { name: "0", altitude: 0 }, limit)
  plan.sections = [
    Section { id: SectionId(0), name: "West", guide_id: "ann", end: WaypointId(anns_legs) },
    Section { id: SectionId(1), name: "East", guide_id: "bo", end: WaypointId(legs.size) },
  ]

  for from, (out, back) in legs {
    section = SectionId(if from < anns_legs { 0 } else { 1 })
    _ = join(edit plan, section, :leg, from, from + 1, Times { out, back })
  }

  for exit in exits { plan.exits.add(WaypointId(exit)) }
  plan
}

// Paths are numbered from 0, so a leg has the number of the waypoint that it leaves.
pub fn side_path(edit plan: Plan, from: Int, to: Int, out: Int, back: Int) -> PathId {
  section = plan.sections_at(WaypointId(from)).first()?.id else SectionId(0)
  join(edit plan, section, :side_path("Track {from}"), from, to, Times { out, back })
}

fn join(
  edit plan: Plan,
  section: SectionId,
  kind: PathKind,
  from: Int,
  to: Int,
  times: Times,
) -> PathId {
  for number in [from, to] {
    id = WaypointId(number)
    owner = if plan.sections.any(part => part.end == id) { none } else { some(section) }
    _ = plan.waypoints.get_or_insert(id, Waypoint {
      place: Place { name: "{number}", altitude: 0 },
      section: owner,
    })
  }

  id = PathId(plan.paths.size)
  plan.paths[id] = Path { section, from: WaypointId(from), to: WaypointId(to), kind, times }
  id
}

pub fn close(edit plan: Plan, id: PathId, by: Str) {
  edit path = plan.paths.get(id) else never
  path.closures.push(Closure { by, at: Moment.epoch(), reason: "Ice" })
}

pub fn clock_time(text: Str) -> ClockTime { time.TimeOfDay.parse(text) else panic("not a time") }

pub fn open_between(opens: Str, closes: Str) -> Hours {
  Hours { opens: clock_time(opens), closes: clock_time(closes) }
}

pub type Spot = Int where 0 <= it < 8
pub type Walk = Int where 1 <= it <= 90
pub data Link { from: Spot, to: Spot, out: Walk, back: Walk, closed_by: Closer }
pub type Closer = nobody | ann | bo

// A route through waypoints 0 to 4, with generated side paths among those and three more.
pub fn tangle(links: [Link], exits: [Spot], limit: Int = 120) -> Plan {
  var plan = line([(60, 40), (70, 50), (80, 100), (90, 150)], exits.map(exit => Int(exit)), limit)
  for link in links {
    id = if link.from == link.to {
      PathId(link.from % 4)
    } else {
      side_path(edit plan, link.from, link.to, link.out, link.back)
    }

    if link.closed_by is not :nobody { close(edit plan, id, link.closed_by.name) }
  }

  plan
}

// An exit is always open if it opens and closes at the same hour.
pub type Hour = Int where 0 <= it < 24
pub data Gate { at: Spot, one: Hour, other: Hour }

// A tangle whose exits have generated hours.
pub fn gated(links: [Link], gates: [Gate], limit: Int = 120) -> Plan {
  var plan = tangle(links, gates.map(gate => gate.at), limit)
  for gate in gates.filter(it => it.one != it.other) {
    (opens, closes) = (min(gate.one, gate.other), max(gate.one, gate.other))
    plan.hours[WaypointId(gate.at)] =
      open_between("{opens.zero_pad(2)}:00", "{closes.zero_pad(2)}:00")
  }

  plan
}

// Every place at which a walk from `at` can end without crossing itself, and how long it takes.
pub fn every_walk(
  plan: Plan,
  pace: Int,
  at: WaypointId,
  passed: [WaypointId],
) -> List<(WaypointId, Int)> {
  var ends: List<(WaypointId, Int)> = [(at, 0)]
  for _, path in plan.paths {
    if not path.touches(at) or path.closures.size > 0 { continue }
    times = path.times else continue
    (next, minutes) = if path.from == at { (path.to, times.out) } else { (path.from, times.back) }
    if passed.has(next) { continue }
    for (end, rest) in every_walk(plan, pace, next, passed + [at]) {
      ends.push((end, (minutes * pace + 99) / 100 + rest))
    }
  }

  ends
}
