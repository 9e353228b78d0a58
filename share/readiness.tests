import ./plan { Path, PathId }
import ./sketch { close, line, side_path }

fn sentences(plan: Plan) -> List<Text> { obstacles(plan).map(obstacle => obstacle.sentence()) }

const no_open_way = "There's no open way from 0 to 3."

test "a cut comes after any other obstacle, and missing times don't make one" {
  var plan = line([(30, 30); 3], exits: [])
  plan.paths[PathId(0)] = Path { ..plan.path(PathId(0)), times: none }
  others: List<Text> = ["1 path has no times yet.", "No exit has been marked."]
  expect sentences(plan) == others
  close(edit plan, PathId(each(0..3)), "bo")
  expect sentences(plan) == others + [no_open_way]
}

test "the open way may skip waypoints" {
  var plan = line([(30, 30); 3], exits: [0, 1, 3])
  for leg in [0, 2] { close(edit plan, PathId(leg), "bo") }
  expect sentences(plan) == [no_open_way]
  _ = side_path(edit plan, 3, 0, out: 1_440, back: 1_440)
  expect sentences(plan) == []
}
