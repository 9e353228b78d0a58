import ./sketch { Gate, Link, Spot, every_walk, gated, line, open_between }
import ./words

// Waypoint 1 is an exit from 08:00 to 10:00. It's 30 minutes on from 0, and `onward` from 2, which
// is always open.
fn with_gate(onward: Int) -> Plan {
  var plan = line([(30, 30), (onward, onward)], exits: [1, 2], anns_legs: 1)
  plan.hours[WaypointId(1)] = open_between("08:00", "10:00")
  plan
}

// The direction, the exit, the duration, the wait, and when to leave by.
fn retreat_at(plan: Plan, place: Int, hour: Int, minute: Int) -> (Direction, Int, Int, Int, Text) {
  from = Arrival { place: WaypointId(place), minute: 60 * hour + minute }
  [some(retreat)] = find(plan, 100, [from]) else never
  leave_by = retreat.leave_by(plan, from).map(it => words.clock(it)) else ""
  (direction(plan, retreat), Int(retreat.exit), retreat.minutes, retreat.waiting, leave_by)
}

test "an exit is open at both of its minutes, and a retreat passes through it while it's shut" {
  plan = with_gate(onward: 60)
  expect retreat_at(plan, 0, 7, 29) == (:forward, 1, 31, 1, "09:30")
  expect retreat_at(plan, 0, 7, 30) == (:forward, 1, 30, 0, "09:30")
  expect retreat_at(plan, 0, 9, 30) == (:forward, 1, 30, 0, "09:30")
  expect retreat_at(plan, 0, 9, 31) == (:forward, 2, 90, 0, "")
}

test "a party at a shut exit waits there, unless walking on is quicker" {
  plan = with_gate(onward: 60)
  expect retreat_at(plan, 1, 6, 59) == (:forward, 2, 60, 0, "")
  expect retreat_at(plan, 1, 7, 1) == (:wait, 1, 59, 59, "")
  expect retreat_at(plan, 1, 8, 0) == (:at_exit, 1, 0, 0, "")
}

test "a retreat may wait for tomorrow's opening, and then goes by tomorrow's closing" {
  plan = with_gate(onward: 1_440)
  expect retreat_at(plan, 0, 9, 31) == (:forward, 1, 1_349, 1_319, "09:30 +1 day")
  expect retreat_at(plan, 0, 47, 50) == (:forward, 1, 490, 460, "09:30 +2 days")
}

test "with no exit in reach, there's no retreat" {
  plan = line([(10, 10)], exits: [])
  expect find(plan, 100, [Arrival { place: WaypointId(0), minute: 0 }]) == [none]
  expect direction(plan, none) is :no_way
}

// Tries every walk, and waits at its end a minute at a time.
fn slowly(plan: Plan, pace: Int, from: Arrival) -> Int? {
  every_walk(plan, pace, from.place, [])
    .filter_map(((end, walk)) => {
      if not plan.exits.has(end) { return none }
      open = plan.hours.get(end) else return walk
      var minutes = walk
      while not (60 * open.opens.hour <= (from.minute + minutes) % 1_440 <= 60 * open.closes.hour) {
        minutes += 1
      }

      some(minutes)
    })
    .min()
}

test "the search agrees with trying every walk" (
  links: [Link; 8],
  gates: [Gate; 3],
  pace: Pace,
  places: [(Spot, u16); 4],
) {
  plan = gated(links, gates)
  arrivals = places.map(((spot, minute)) => Arrival { place: WaypointId(spot), minute })
  expect find(plan, pace, arrivals).map(found => found?.minutes)
    == arrivals.map(from => slowly(plan, pace, from))
}
