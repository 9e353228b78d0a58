import ./sketch { Link, Spot, close, line, side_path, tangle }

// The waypoints that a retreat passes, and how long it takes.
fn way(plan: Plan, from: Int) -> (List<Int>, Int)? {
  find(plan)
    .get(WaypointId(from))
    .map(retreat => { (retreat.steps.map(step => Int(step.to)), retreat.minutes) })
}

test "a retreat goes by the time for the direction walked" {
  // Going back from 1 is a climb of 100 minutes, though coming down took only 10.
  plan = line([(10, 100), (60, 5)], exits: [0, 2])
  expect way(plan, 1) == some(([2], 60))
  expect way(plan, 0) == some(([], 0))
}

test "a side path is taken only while it's quickest and open" {
  var plan = line([(60, 50), (60, 50), (200, 200)], exits: [0, 9])
  track = side_path(edit plan, 2, 9, out: 30, back: 300)
  expect way(plan, 1) == some(([0], 50)) and way(plan, 3) == some(([2, 9], 230))
  close(edit plan, track, "bo")
  expect way(plan, 3) == some(([2, 1, 0], 300))
}

test "a closure blocks both directions, and so does a missing time" {
  var plan = line([(10, 10), (10, 10), (10, 10)], exits: [0, 3])
  close(edit plan, PathId(0), "ann")
  plan.paths[PathId(2)] = Path { ..plan.path(PathId(2)), times: none }
  expect way(plan, each(1, 2)) is none
}

test "with no exits, there's no way off" { expect find(line([(10, 10)], exits: [])).size == 0 }

// Tries every walk that doesn't cross itself.
fn slowly(plan: Plan, at: WaypointId, passed: [WaypointId]) -> Int? {
  if plan.exits.has(at) { return 0 }
  var totals = List<Int>()
  for _, path in plan.paths {
    if not path.touches(at) or path.closures.size > 0 { continue }
    times = path.times else continue
    (next, minutes) = if path.from == at { (path.to, times.out) } else { (path.from, times.back) }
    if passed.has(next) { continue }
    if slowly(plan, next, passed + [at]) is some(rest) { totals.push(minutes + rest) }
  }

  totals.min()
}

test "the search agrees with trying every walk" (links: [Link; 12], exits: [Spot; 2]) {
  plan = tangle(links, exits)
  found = find(plan)
  for id, _ in plan.waypoints { expect found.get(id)?.minutes == slowly(plan, id, []) }
}

test "at another pace, each path's time is rounded up, which can make another way the quickest" {
  var plan = line([(3, 3); 3], exits: [])
  _ = side_path(edit plan, 0, 3, out: 10, back: 10)
  (pace, steps, minutes) = each((100, 3, 9), (50, 1, 5), (300, 3, 27))
  found = towards(plan, Set.of([WaypointId(3)]), pace)[WaypointId(0)]
  expect found.steps.size == steps and found.minutes == minutes
}
