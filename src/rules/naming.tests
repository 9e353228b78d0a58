import ../../share/plan { Path, Times, Waypoint }
import ../drafting
import ../state { add_beside_first_leg, broken_by, broken_by_edit, place, sample }

test "only a head guide sets someone else's name" {
  expect broken_by(each("ann", "head"), db => db.names.put("ann", "Ann")) == ""
  expect broken_by("bo", db => db.names.put("ann", "Ann")).contains("someone else's name")
}

test "nobody is given a name that someone else has" {
  broken = broken_by("head", db => {
    db.names.put("ann", "Ann Berg")
    db.names.put("bo", each("Ann Berg", "ann  berg"))
  })

  expect broken.contains("someone else has")
}

test "a new name for a person, a place or a side path is legible" {
  name: Text = each("\u{3164}", "\u{202e}nnA")
  expect broken_by("ann", db => db.names.put("ann", name)).contains("legible")
  expect broken_by_edit("head", it => {
    it.plan.waypoints[it.plan.start] = Waypoint { place: place(name), section: none }
  }).contains("legible")

  expect broken_by_edit("ann", it => {
    side = Path { ..it.plan.path(it.plan.legs()[0]), kind: :side_path(name) }
    drafting.add_path(edit it.plan, side)
  }).contains("legible")
}

test "side paths with the same ends have different names, unless they were saved that way" {
  var single = sample()
  add_beside_first_leg(edit single, 0, false)
  is_reversed = each(false, true)
  expect broken_by_edit("bo", single, it => add_beside_first_leg(edit it, 1, is_reversed))
    .contains("different names")

  var pair = copy single
  add_beside_first_leg(edit pair, 1, is_reversed)
  id = pair.plan.side_paths()[1]
  expect broken_by_edit("bo", pair, it => { it.plan.paths[id].times = Times { out: 5, back: 5 } })
    == ""
  expect broken_by_edit("bo", pair, it => { it.plan.paths[id].kind = :side_path("Gully") }) == ""
  expect broken_by_edit("bo", pair, it => { it.plan.paths[id].kind = :side_path("TWIN") })
    .contains("different names")
}
