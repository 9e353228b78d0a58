import ./sketch { line, side_path }

test "a way off says \"by side path\" beside a leg, whichever way it was entered or is walked" {
  var plan = line([(60, 60); 4], exits: [2])
  (from, to) = each((1, 2), (2, 1), (3, 2), (2, 3))
  _ = side_path(edit plan, from, to, out: 5, back: 5)
  steps = retreats.find(plan)[WaypointId(if from == 2 { to } else { from })].steps
  expect way(plan, steps) == "2 by side path Track {from}"
}

test "a side path that skips a waypoint is beside no leg" {
  var plan = line([(60, 60); 4], exits: [3])
  _ = side_path(edit plan, 1, 3, out: 5, back: 5)
  expect way(plan, retreats.find(plan)[plan.start].steps) == "1 → 3 by Track 1"
}
