import ./sketch { Link, Spot, close, line, side_path, tangle }

test "a retreat's direction is that of its first step" {
  var plan = line([(60, 40), (70, 50), (80, 100), (90, 150), (5, 5)], exits: [0, 4, 9])
  _ = side_path(edit plan, 2, 9, out: 60, back: 110)
  close(edit plan, PathId(4), "bo")
  found = retreats.find(plan)
  expect plan.route().map(id => of_retreat(plan, found, id))
    == [:at_exit, :back, :side_path, :forward, :at_exit, :no_way]
}

test "the choices at a waypoint don't double back through it" {
  // From 1, going forward to 2 and turning round would take 30 minutes. Carrying on takes 210.
  var plan = line([(10, 10), (10, 10), (200, 200)], exits: [0, 3, 9])
  close(edit plan, side_path(edit plan, 1, 9, out: 1, back: 1), "bo")
  expect choices(plan, WaypointId(1)).map(choice => (choice.direction, choice.minutes))
    == [(:back, some(10)), (:forward, some(210)), (:side_path, none)]
}

test "the best choice takes as long as the retreat" (links: [Link; 10], exits: [Spot; 2]) {
  plan = tangle(links, exits)
  found = retreats.find(plan)
  for id, _ in plan.waypoints {
    if not plan.exits.has(id) {
      expect choices(plan, id)[0].minutes == found.get(id)?.minutes
    }
  }
}

test "the middle of a leg can be too far, though both its ends are exits" {
  // Two thirds of the way up, it takes 100 minutes whether you go on or back.
  plan = line([(300, 150), (10, 10)], exits: [0, 1], limit: 99)
  expect long_legs(plan, retreats.find(plan))
    == [(PathId(0), TurningPoint { after: 200, minutes: 100 })]
  expect long_legs(Plan { ..plan, limit: 100 }, retreats.find(plan)).is_empty()
}

test "a turning point is on its leg, and no nearer to safety than either end" (
  links: [Link; 10],
  exits: [Spot; 2],
) {
  plan = tangle(links, exits)
  found = retreats.find(plan)
  for id in plan.legs() {
    (leg, point) = (plan.path(id), turning_point(plan, found, id) else continue)
    expect 0 <= point.after <= (leg.times?.out else never)
    for end in [leg.from, leg.to] { expect point.minutes >= (found.get(end)?.minutes else never) }
  }
}
