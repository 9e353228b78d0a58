// With these helpers, the tests in rules/ break each rule on purpose. The mutations never do, so
// nothing else would notice if a rule were weakened or removed.
import ../share/outing { between }
import ../share/plan { Closure, Path, Place, Times }
import ./drafting

pub fn place(name: Str) -> Place { Place { name, altitude: 2_000 } }

// Ann's section is one leg, and Bo's is the next.
pub fn sample() -> Traverse {
  var plan = Plan(place("Start"), 120)
  drafting.add_section(edit plan, "West", "ann", place("Hut"))
  drafting.add_section(edit plan, "East", "bo", place("End"))
  Traverse { name: "Ridge", plan, revision: 1 }
}

pub fn entry_by(user_id: Str) -> Entry {
  Entry { by: user_id, at: Moment.epoch(), topic: :planning, summary: "" }
}

// Returns the name of the rule that this edit breaks, or "". The head guide's id is "head".
pub fn broken_by(user_id: Str, from: Traverse = sample(), make_edit: fn(edit State)) -> Text {
  var before = State {}
  before.traverses.insert("ridge", from)
  before.history.insert(("ridge", 1), entry_by("head"))
  role = if user_id == "head" { Role.head_guide } else { Role.guide }
  var after = copy before, tx = saved_state.fake_tx(user_id, Moment.epoch(), role.rank())
  make_edit(edit after)
  saved_state.run_rules(before, after, edit tx)
  tx.broken_rule.map(rule => "{rule.text()}") else ""
}

// The same for an edit of the traverse, which is recorded in the history as it should be.
pub fn broken_by_edit(user_id: Str, from: Traverse = sample(), change: fn(edit Traverse)) -> Text {
  var changed = Traverse { ..from, revision: 2 }
  change(edit changed)
  broken_by(user_id, from, db => {
    db.traverses.put("ridge", changed)
    db.history.insert(("ridge", 2), entry_by(user_id))
  })
}

pub fn time_first_leg(edit traverse: Traverse) {
  id = traverse.plan.legs()[0]
  edit leg = traverse.plan.paths.get(id) else never
  leg.times = Times { out: 60, back: 40 }
}

pub fn set_closures(edit traverse: Traverse, guide_ids: [Str]) {
  id = traverse.plan.legs()[0]
  edit leg = traverse.plan.paths.get(id) else never
  leg.closures = guide_ids.map(by => Closure { by, at: Moment.epoch(), reason: "Ice" })
}

// Adds a side path to a section, with the same ends as Ann's leg.
pub fn add_beside_first_leg(edit traverse: Traverse, section: Int, is_reversed: Bool) {
  leg = traverse.plan.path(traverse.plan.legs()[0])
  (from, to) = if is_reversed { (leg.to, leg.from) } else { (leg.from, leg.to) }
  drafting.add_path(edit traverse.plan, Path {
    section: traverse.plan.sections[section].id,
    from,
    to,
    kind: :side_path("Twin"),
    times: Times { out: 60, back: 40 },
  })
}

// Both legs are timed, and both ends are exits.
pub fn ready() -> Traverse {
  var traverse = sample()
  for id in traverse.plan.legs() {
    traverse.plan.paths[id] = Path { ..traverse.plan.path(id), times: Times { out: 60, back: 60 } }
  }

  traverse.plan.exits = Set.of([traverse.plan.start, traverse.plan.finish()])
  traverse
}

pub fn approve(edit traverse: Traverse, by: Str) {
  traverse.approval = Approval { by, at: Moment.epoch() }
}

// For an edit of the outings of an approved traverse, in which Ann has the first.
pub fn broken_by_outing(user_id: Str, change: fn(edit Traverse)) -> Text {
  var from = ready()
  approve(edit from, "head")
  from.outings[OutingId(0)] = outing_by("ann")
  var changed = Traverse { ..from, outing_changes: 1 }
  change(edit changed)
  broken_by(user_id, from, db => {
    db.traverses.put("ridge", changed)
    db.history.insert(("ridge", 2), entry_by(user_id))
  })
}

pub fn outing_by(author_id: Str, pace: Int = 100) -> AuthoredOuting {
  AuthoredOuting { author_id, outing: between(0, 2, pace: pace) }
}

test "a route is one unbroken line" {
  expect broken_by_edit("head", it => it.plan.sections.reverse()).contains("unbroken")
  expect broken_by_edit("head", it => { it.plan.start = it.plan.finish() }).contains("unbroken")
}
