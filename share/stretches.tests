import ./plan { Path }
import ./sketch { Link, Spot, Walk, close, line, side_path, tangle }

fn outline(plan: Plan) -> List<(List<Int>, Cause, List<Int>)> {
  find(plan, retreats.find(plan)).map(stretch => {
    (stretch.waypoints.map(id => Int(id)), stretch.cause, stretch.culprits.map(id => Int(id)))
  })
}

// Ann has waypoint 1, and Bo has 3 and 4. They meet at 2. Every leg takes 100 minutes, so the
// middle three rely on the tracks from 2 and 4, which are paths 6 and 7.
fn ridge() -> Plan {
  var plan = line([(100, 100); 6], exits: [0, 6, 8, 9])
  _ = side_path(edit plan, 2, 8, out: 20, back: 60)
  _ = side_path(edit plan, 4, 9, out: 30, back: 60)
  plan
}

test "exactly at the limit is within it" {
  var plan = ridge()
  expect outline(plan).is_empty()
  plan.limit = 119
  expect outline(plan) == [([3], :distance, [])]
}

test "a closure is another guide's in every section but the closer's own" {
  var plan = ridge()
  close(edit plan, PathId(6), "bo")
  expect outline(plan) == [([2], :another_guide, [6]), ([3], :own_guide, [6])]

  close(edit plan, PathId(6), "ann")
  expect outline(plan) == [([2, 3], :another_guide, [6])]
}

test "stretches that don't touch are kept apart, each with its own culprit" {
  var plan = ridge()
  _ = side_path(edit plan, 3, 9, out: 110, back: 200)
  for track in [6, 7] { close(edit plan, PathId(track), "head") }
  expect outline(plan) == [([2], :another_guide, [6]), ([4], :another_guide, [7])]
}

test "a second way within the limit gets a culprit, and a way that's too slow doesn't" {
  var plan = line([(500, 500), (500, 500)], exits: [0, 2, 9], anns_legs: 2)
  for minutes, by in Map.of([(30, "ann"), (120, "bo"), (121, "bo")], pair => pair) {
    close(edit plan, side_path(edit plan, 1, 9, minutes, 200), by)
  }

  expect outline(plan) == [([1], :another_guide, [2, 3])]
}

test "a guide's own closures don't hide another's, however many they are" {
  var plan = line([(500, 500), (500, 500)], exits: [0, 2, 9])
  for minutes in 1..=5 {
    close(edit plan, side_path(edit plan, 1, 9, minutes, 200), "ann")
  }

  close(edit plan, side_path(edit plan, 1, 9, 100, 200), "bo")
  expect outline(plan) == [([1], :another_guide, [2, 3, 4, 7])]
}

test "nor do they where two sections meet" {
  var plan = line([(500, 500); 4], exits: [0, 1, 3, 4, 9])
  (first, second) = each(("ann", "bo"), ("bo", "ann"))
  for minutes in 1..=5 {
    close(edit plan, side_path(edit plan, 2, 9, minutes, 200), first)
  }

  close(edit plan, side_path(edit plan, 2, 9, 100, 200), second)
  expect outline(plan) == [([2], :another_guide, [4, 5, 6, 9])]
}

test "each step of naming culprits finds some that the others miss, and they come in that order" {
  var plan = line([(500, 500), (500, 500)], exits: [0, 2, 9])
  tracks: List<(Int, List<Str>)> = [
    (70, ["ann", "ed"]),  // 2: the third step's, since it counts as Ed's.
    (60, ["di"]),         // 3: the third step's.
    (55, ["bo", "di"]),   // 4: neither's alone, and not the quickest of the others'.
    (50, ["bo", "cy"]),   // 5: the second step's.
    (4, ["ann"]),         // 6: only the fourth quickest.
    (3, ["ann"]),         // 7 to 9: the first step's.
    (2, ["ann"]),
    (1, ["ann"]),
  ]

  for (minutes, closers) in tracks {
    track = side_path(edit plan, 1, 9, minutes, 200)
    for by in closers { close(edit plan, track, by) }
  }

  expect outline(plan) == [([1], :another_guide, [9, 8, 7, 5, 2, 3])]
}

test "two closures on one way are both named, though reopening either isn't enough" {
  var plan = line([(500, 500), (500, 500)], exits: [0, 2, 9])
  for (from, to) in [(1, 8), (8, 9)] {
    close(edit plan, side_path(edit plan, from, to, 10, 10), "bo")
  }

  expect outline(plan) == [([1], :another_guide, [2, 3])]
}

test "reopening the culprits is enough, and nothing mends distance" (
  links: [Link; 10],
  exits: [Spot; 2],
) {
  plan = tangle(links, exits)
  for stretch in find(plan, retreats.find(plan)) {
    var mended = copy plan
    for id, path in plan.paths {
      if stretch.cause is :distance or stretch.culprits.has(id) {
        mended.paths[id] = Path { ..path, closures: [] }
      }
    }

    found = retreats.find(mended)
    for id in stretch.waypoints {
      expect is_too_far(plan, found, id) == (stretch.cause is :distance)
    }
  }
}

test "a waypoint that only other guides' closures put too far is highlighted as theirs" (
  links: [Link; 10],
  exits: [Spot; 2],
) {
  plan = tangle(links, exits)
  var without_bos = copy plan
  for id, path in plan.paths {
    without_bos.paths[id] = Path { ..path, closures: path.closures.filter(it => it.by != "bo") }
  }

  anns = WaypointId(1)
  for stretch in find(plan, retreats.find(plan)) {
    if stretch.waypoints.has(anns) and not is_too_far(plan, retreats.find(without_bos), anns) {
      expect stretch.cause is :another_guide
    }
  }
}

// Whether the waypoint would be too far if just this guide's closures stood.
fn is_too_far_by(plan: Plan, at: WaypointId, guide_id: Str) -> Bool {
  var alone = copy plan
  for id, path in plan.paths {
    alone.paths[id] = Path { ..path, closures: path.closures.filter(it => it.by == guide_id) }
  }

  is_too_far(plan, retreats.find(alone), at)
}

test "a guide is alerted just when the other's closures make a difference" (
  links: [Link; 10],
  exit: Spot,
) {
  plan = tangle(links, [exit], limit: 180)
  (guide, other) = each(("ann", "bo"), ("bo", "ann"))
  found = retreats.find(plan)

  // A path that both have closed counts as the other's.
  var parted = copy plan
  for id, path in plan.paths {
    others = path.closures.filter(it => it.by == other)
    if not others.is_empty() { parted.paths[id] = Path { ..path, closures: others } }
  }

  expected = plan.route().filter(at => {
    plan.is_guide_at(guide, at)
      and is_too_far(plan, found, at)
      and not is_too_far_by(parted, at, "nobody")
      and (is_too_far_by(parted, at, other) or not is_too_far_by(parted, at, guide))
  })

  expect find_for_guide(plan, found, guide).flat_map(stretch => stretch.waypoints) == expected
}

const guides: List<Text> = ["ann", "bo", "cy", "di"]

// Who has closed a path. Bo is favoured, so that his closures crowd out the others'.
table Closers | ids: List<Text> {
  bo          | ["bo"]
  bo_twice    | ["bo", "bo"]
  ann         | ["ann"]
  cy          | ["cy"]
  di          | ["di"]
  ann_and_cy  | ["ann", "cy"]
  bo_and_di   | ["bo", "di"]
}

// A way down in two stages, of which at least the upper is closed.
data Descent { minutes: Walk, upper: Closers, lower: Closers? }

// Whether it would be within the limit if just these paths were reopened.
fn is_mended(plan: Plan, at: WaypointId, paths: [PathId]) -> Bool {
  var mended = copy plan
  for id in paths { mended.paths[id].closures.clear() }

  not is_too_far(plan, retreats.find(mended), at)
}

fn named_at(stretches: [Stretch], at: WaypointId) -> List<PathId> {
  stretches.filter(it => it.waypoints.has(at)).flat_map(it => it.culprits)
}

test "if one other guide's closures alone block a way, reopening those that are named is enough" (
  descents: [Descent; 8],
) {
  // Waypoint 1 is Ann's, and she shares 2 with Bo.
  from = each(1, 2)
  var plan = line([(500, 500); 4], exits: [9], limit: 80)
  for number, descent in descents {
    upper = side_path(edit plan, from, 10 + number, descent.minutes, 200)
    lower = side_path(edit plan, 10 + number, 9, 1, 200)
    for by in descent.upper.ids { close(edit plan, upper, by) }
    if descent.lower is some(closers) {
      for by in closers.ids { close(edit plan, lower, by) }
    }
  }

  (at, found) = (WaypointId(from), retreats.find(plan))
  for guide in plan.sections_at(at).map(it => it.guide_id) {
    for named in [
      named_at(find(plan, found), at),
      named_at(find_for_guide(plan, found, guide), at),
    ] {
      expect Set.of(named).size == named.size
      for other in guides.filter(it => it != guide) {
        // A path that both have closed counts as the other's, but doesn't hide one that's just
        // theirs.
        for also in [copy other, copy guide] {
          theirs = plan.paths.keys().filter(id => {
            closers = plan.path(id).closures.map(it => it.by)
            closers.has(other) and closers.all(by => by == other or by == also)
          })

          expect is_mended(plan, at, theirs.filter(id => named.has(id)))
            == is_mended(plan, at, theirs)
        }
      }
    }
  }
}
