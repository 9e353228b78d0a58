import ./plan { Path, PathId }
import ./sketch { Link, clock_time, close, every_walk, line, side_path, tangle }

pub fn between(first: Int, last: Int, pace: Int = 100, start: Str = "05:00") -> Outing {
  Outing {
    name: "Party",
    first: WaypointId(first),
    last: WaypointId(last),
    start: clock_time(start),
    pace,
  }
}

// The places after the first.
fn places(plan: Plan, outing: Outing) -> List<Int> {
  (outing.way(plan) else never).steps.map(step => Int(step.to))
}

fn ridge() -> Plan { line([(10, 10); 5], exits: [0]) }

test "a party keeps to open legs, even beside a short cut" {
  var plan = ridge()
  _ = side_path(edit plan, 1, 4, out: 1, back: 1)
  expect places(plan, between(1, 4)) == [2, 3, 4]
}

test "it stops at a closed or untimed leg that there's no way round" {
  var plan = ridge()
  if each(true, false) {
    close(edit plan, PathId(2), "bo")
  } else {
    plan.paths[PathId(2)] = Path { ..plan.path(PathId(2)), times: none }
  }

  expect places(plan, between(0, 5)) == [1, 2] and places(plan, between(2, 3)) == []
}

test "a way round may turn back past the first waypoint, and go beyond the last" {
  var plan = ridge()
  close(edit plan, PathId(2), "bo")
  _ = side_path(edit plan, 0, 5, out: 10, back: 10)
  expect places(plan, between(1, 3)) == [2, 1, 0, 5, 4, 3]
  expect places(plan, between(1, 4)) == [2, 1, 0, 5, 4]
}

test "it rejoins the route where it can soonest, and at the earlier waypoint on a tie" {
  // The way to each later waypoint is through a place of its own, and the last step to a later one
  // is shorter, so that the search meets that first.
  var plan = ridge()
  close(edit plan, PathId(0), "bo")
  earliest = each(1..=5)
  for to in 1..=5 {
    _ = side_path(
      edit plan,
      0,
      10 + to,
      out: if to < earliest { 21 + to } else { 20 + to },
      back: 99,
    )
    _ = side_path(edit plan, 10 + to, to, out: 10 - to, back: 99)
  }

  expect places(plan, between(0, 5))[..2] == [10 + earliest, earliest]
}

test "there's no way once either end has gone" {
  expect between(0, 9).way(ridge()) is none and between(9, 5).way(ridge()) is none
}

// Where the party is on the route after each leg or way round, and when. Legs 0 to 3 have the
// numbers of the waypoints that they leave.
fn slowly(plan: Plan, pace: Int, at: Int, last: Int, minute: Int) -> List<(Int, Int)> {
  if at == last { return [] }
  leg = plan.path(PathId(at))
  (minutes, next) = if leg.closures.is_empty() {
    (((leg.times else never).out * pace + 99) / 100, at + 1)
  } else {
    walks = every_walk(plan, pace, WaypointId(at), []).map(((end, time)) => (time, Int(end)))
    walks.filter(((_, end)) => at < end <= last).min() else return []
  }

  [(next, minute + minutes)] + slowly(plan, pace, next, last, minute + minutes)
}

test "the way agrees with trying every walk" (links: [Link; 10], pace: Pace, is_coarse: Bool) {
  // Coarse times make ties common.
  plan = tangle(
    links.map(it => if is_coarse {
      Link { ..it, out: it.out % 2 + 1, back: it.back % 2 + 1 }
    } else {
      copy it
    }),
    [],
  )
  (first, last) = each((0, 4), (1, 3))
  var rejoined = List<(Int, Int)>(), minute = 0
  for step in (between(first, last, pace: pace).way(plan) else never).steps {
    minute += (step.minutes * pace + 99) / 100
    if (rejoined.last()?.0 else first) < Int(step.to) <= last {
      rejoined.push((Int(step.to), minute))
    }
  }

  expect rejoined == slowly(plan, pace, first, last, 0)
}
