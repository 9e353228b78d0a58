import ./outing { between }
import ./plan { PathId, WaypointId }
import ./sketch { close, line, open_between, side_path }
import ./words

fn stops(timetable: Timetable) -> List<Text> {
  timetable.rows.map(row => "{Int(row.arrival.place)} at {words.clock(row.arrival.minute)}")
}

test "each path's time is scaled and rounded by itself, and the limit isn't" {
  plan = line([(55, 55), (55, 55)], exits: [0, 2], limit: 60, anns_legs: 1)
  expect of(plan, true, between(0, 2, pace: 109)).verdict()
    == Verdict { is_good: true, text: "Good to go" }

  slow = of(plan, true, between(0, 2, pace: 110, start: "22:30"))
  expect stops(slow) == ["0 at 22:30", "1 at 23:31", "2 at 00:32 +1 day"]
  expect slow.verdict() == Verdict { is_good: false, text: "1 place is too far from an open exit." }
}

test "a place off the route has a row and counts, and so does each return to one" {
  // Only 0 and 3 are within 5 minutes of an exit.
  var plan = line([(10, 10); 3], exits: [0, 3], limit: 5)
  close(edit plan, PathId(2), "bo")
  _ = side_path(edit plan, 1, 9, out: 20, back: 20)
  _ = side_path(edit plan, 3, 9, out: 99, back: 30)
  timetable = of(plan, true, between(0, 3))
  expect stops(timetable)
    == ["0 at 05:00", "1 at 05:10", "2 at 05:20", "1 at 05:30", "9 at 05:50", "3 at 06:20"]
  expect timetable.verdict().text == "4 places are too far from an open exit."
}

test "a party that ends at an exit after it has shut isn't safe there" {
  var plan = line([(200, 200), (10, 10)], exits: [0, 2], anns_legs: 1)
  plan.hours[WaypointId(2)] = open_between("05:00", "08:30")
  expect of(plan, true, between(0, 2, start: "05:00")).problems == []
  expect of(plan, true, between(0, 2, start: "05:01")).problems == [:too_far(2)]
}

test "the verdict has each problem in order, unless an end has been removed" {
  var plan = line([(10, 10); 3], exits: [3])
  close(edit plan, PathId(1), "bo")
  expect of(plan, false, between(0, 3)).verdict().text
    == "The plan isn't approved. 2 places are too far from an open exit. There's no open way on from 1."

  removed = of(plan, false, each(between(0, 9), between(9, 3)))
  expect removed.rows == []
    and removed.verdict().text == "Its first or last waypoint has been removed."
}

test "an approval that an earlier release gave to a cut route doesn't send a party out" {
  var plan = line([(10, 10); 3], exits: [0, 3])
  close(edit plan, PathId(1), "bo")
  expect of(plan, true, between(0, 3)).verdict().text == "There's no open way on from 1."
}
