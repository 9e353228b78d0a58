import ../../share/outing { OutingId }
import ../state { broken_by, broken_by_edit, broken_by_outing, entry_by, outing_by, sample }

test "nobody adds to the history in another's name" {
  expect broken_by(each("ann", "head"), db => db.history.insert(("ridge", 2), entry_by("bo")))
    .contains("another's name")
}

test "every change is in the history, which is never rewritten" {
  renamed = Traverse { ..sample(), name: "Crest", revision: each(1, 2) }
  expect broken_by("head", db => db.traverses.put("ridge", renamed)).contains("in the history")
  expect broken_by("head", db => db.history.remove(("ridge", 1))).contains("rewritten")
  expect broken_by("head", db => db.history.put(("ridge", 1), entry_by("bo"))).contains("rewritten")
}

test "a change to an outing leaves the plan and its approval, and a revision leaves the outings" {
  expect broken_by_outing("head", it => { it.approval = none }).contains("a new revision")
  expect broken_by_edit("head", it => { it.outings[OutingId(0)] = outing_by("head") })
    .contains("a new revision")
  unrevised = broken_by_edit("head", it => {
    it = Traverse { ..it, revision: 1, outing_changes: 1 }
    it.plan.limit = 999
  })

  expect unrevised.contains("a new revision")
}
