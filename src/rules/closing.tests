import ../../share/plan { Path }
import ../drafting
import ../state { add_beside_first_leg, broken_by_edit, place, sample, set_closures }

test "anyone closes a path, but only in their own name" {
  guide = each("ann", "bo", "head")
  expect broken_by_edit(guide, it => set_closures(edit it, [guide])) == ""
  expect broken_by_edit(guide, it => set_closures(edit it, ["cy"])).contains("someone else's name")
}

test "only a section's guide reopens its paths" {
  var closed = sample()
  set_closures(edit closed, ["bo"])
  expect broken_by_edit("ann", closed, it => set_closures(edit it, [])) == ""
  expect broken_by_edit("head", closed, it => set_closures(edit it, ["bo", "head"])) == ""
  expect broken_by_edit(each("bo", "head"), closed, it => set_closures(edit it, []))
    .contains("reopens")
  expect broken_by_edit("head", closed, it => set_closures(edit it, ["head"]))
    .contains("someone else's reason")

  taken_and_reopened = broken_by_edit("head", closed, it => {
    it.plan.sections[0].guide_id = "head"
    set_closures(edit it, [])
  })

  expect taken_and_reopened.contains("reopens")
}

test "a guide takes back only their own reason, even in their own section" {
  guides: List<Str> = ["ann", "bo", "head"]
  var closed = sample()
  set_closures(edit closed, guides)
  (user_id, author) = (each("ann", "bo", "head"), each("ann", "bo", "head"))
  broken =
    broken_by_edit(user_id, closed, it => set_closures(edit it, guides.filter(by => by != author)))
  if user_id == author {
    expect broken == ""
  } else {
    expect broken.contains("someone else's reason")
  }
}

test "only a section's guide adds a path beside its closed one" {
  var closed = sample()
  set_closures(edit closed, ["bo"])
  is_reversed = each(false, true)
  expect broken_by_edit("bo", it => add_beside_first_leg(edit it, 1, is_reversed)) == ""
  expect broken_by_edit("ann", closed, it => add_beside_first_leg(edit it, 0, is_reversed)) == ""
  expect broken_by_edit("bo", closed, it => add_beside_first_leg(edit it, 1, is_reversed))
    .contains("beside its closed one")
}

// Divides Ann's leg, and keeps its closures on the halves that are listed.
fn divide_first_leg(edit traverse: Traverse, closed_halves: [Int], keeps_id: Bool = false) {
  id = traverse.plan.legs()[0]
  leg = traverse.plan.paths.swap_remove(id) else never
  middle = drafting.add_waypoint(edit traverse.plan, place("Col"), leg.section)
  var halves = [Path { ..leg, to: middle }, Path { ..leg, from: middle }]
  for number, edit half in halves {
    if not closed_halves.has(number) { half.closures.clear() }
  }

  if keeps_id {
    traverse.plan.paths[id] = halves[0]
  } else {
    drafting.add_path(edit traverse.plan, halves[0])
  }

  drafting.add_path(edit traverse.plan, halves[1])
}

test "a closed leg that's divided stays closed in both halves" {
  var closed = sample()
  set_closures(edit closed, ["bo"])
  keeps_id = each(false, true)
  expect broken_by_edit("ann", closed, it => divide_first_leg(edit it, [0, 1], keeps_id: keeps_id))
    == ""
  half = each(0, 1)
  expect broken_by_edit("ann", closed, it => divide_first_leg(edit it, [half], keeps_id: keeps_id))
    .contains("stays closed")
}

// Undoes that division, and keeps the closures of just one half.
fn join_first_legs(edit traverse: Traverse, closures_from: Int) {
  halves = traverse.plan.legs()[..2].map(id => traverse.plan.path(id))
  traverse.plan.paths.retain((_, path) => not halves.has(path))
  _ = traverse.plan.waypoints.swap_remove(halves[0].to)
  closures = halves[closures_from].closures
  drafting.add_path(edit traverse.plan, Path { ..halves[0], to: halves[1].to, closures })
}

test "legs that are joined stay closed if either was" {
  var divided = sample()
  half = each(0, 1)
  set_closures(edit divided, ["bo"])
  divide_first_leg(edit divided, [half])
  expect broken_by_edit("ann", divided, it => join_first_legs(edit it, half)) == ""
  expect broken_by_edit("ann", divided, it => join_first_legs(edit it, 1 - half))
    .contains("stays closed")
}
