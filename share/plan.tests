import ./sketch { close, line, side_path }

fn ridge() -> Plan { line([(10, 10); 4], exits: [0, 4]) }

test "the route is in walking order, however its legs are stored, and leaves out side paths" {
  var plan = ridge()
  _ = side_path(edit plan, 1, 9, out: 5, back: 5)
  id = PathId(each(0..4))
  leg = plan.paths.swap_remove(id) else never
  plan.paths[id] = leg
  expect plan.is_well_formed()
  expect plan.route().map(it => Int(it)) == [0, 1, 2, 3, 4] and plan.off_route() == [WaypointId(9)]
}

test "closed paths go section by section, with the legs first" {
  var plan = ridge()
  for from in [3, 1, 0] { _ = side_path(edit plan, from, 9, out: 5, back: 5) }
  for number in [6, 5, 4, 3, 2, 1] { close(edit plan, PathId(number), "ann") }
  expect plan.closed_paths().map(it => Int(it)) == [1, 5, 6, 2, 3, 4]
}

test "a route with a gap or a fork isn't well formed" {
  var broken = ridge(), forked = ridge()
  id = PathId(each(0..4))
  _ = broken.paths.swap_remove(id)
  forked.paths[PathId(9)] = forked.path(id)
  expect not broken.is_well_formed() and not forked.is_well_formed()
}

test "nor is one that comes back to its start" {
  var plan = ridge()
  plan.paths[PathId(3)] = Path { ..plan.path(PathId(3)), to: plan.start }
  plan.sections[1].end = plan.start
  expect not plan.is_well_formed()
}

test "nor is one with a waypoint in the wrong section" {
  // Sections meet at 0, 2 and 4. Section 0 has waypoint 1, and 9 is off the route.
  var plan = ridge()
  _ = side_path(edit plan, 1, 9, out: 5, back: 5)
  (number, section) = each((0, some(0)), (1, some(1)), (1, none), (2, some(0)), (9, some(7)))
  edit waypoint = plan.waypoints.get(WaypointId(number)) else never
  waypoint.section = section.map(it => SectionId(it))
  expect not plan.is_well_formed()
}
