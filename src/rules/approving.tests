import ../../share/readiness
import ../state { approve, broken_by_edit, ready, set_closures, time_first_leg }

test "only a head guide approves, in their own name, and only a route that's within its limit" {
  expect broken_by_edit("head", ready(), it => approve(edit it, "head")) == ""
  expect broken_by_edit(each("ann", "head"), ready(), it => approve(edit it, "ann"))
    .contains("approves")

  var strict = ready()
  strict.plan.limit = 59
  expect broken_by_edit("head", strict, it => approve(edit it, "head")).contains("within its limit")
}

test "a route that's cut isn't approved, but an approval that was saved that way stays" {
  var cut = ready()
  set_closures(edit cut, ["bo"])
  expect broken_by_edit("head", cut, it => approve(edit it, "head")).contains("an open way")

  approve(edit cut, "head")
  expect broken_by_edit("head", cut, it => { it.name = "Crest" }) == ""

  // A release only starts on an approved plan that passes this.
  expect readiness.obstacles_to_retreat(cut.plan).is_empty()
}

test "any change to a plan removes its approval" {
  var approved = ready()
  approve(edit approved, "head")
  expect broken_by_edit("head", approved, it => { it.name = "Crest" }) == ""
  expect broken_by_edit("ann", approved, it => time_first_leg(edit it)).contains("removes its")
  expect broken_by_edit("bo", approved, it => set_closures(edit it, ["bo"])).contains("removes its")
}

test "only a head guide withdraws an approval, though a guide's change removes it" {
  var approved = ready()
  approve(edit approved, "head")
  expect broken_by_edit("head", approved, it => { it.approval = none }) == ""
  expect broken_by_edit("ann", approved, it => { it.approval = none }).contains("withdraws")

  closed_a_leg = broken_by_edit("ann", approved, it => {
    set_closures(edit it, ["ann"])
    it.approval = none
  })

  expect closed_a_leg == ""
}
