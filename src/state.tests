// These tests break each rule on purpose. The mutations never do, so nothing else would notice if a
// rule were weakened or removed.
import ../share/plan { Place }

fn sample() -> Traverse {
  Traverse { name: "Ridge", plan: Plan(Place { name: "Trailhead", altitude: 1_000 }, 120) }
}

// Returns the name of the rule that this edit breaks, if any. The head guide's id is "head".
fn broken_by(user_id: Str, make_edit: fn(edit State)) -> Text? {
  var before = State {}
  before.traverses.insert("ridge", sample())
  role = if user_id == "head" { Role.head_guide } else { Role.guide }
  var after = copy before, tx = saved_state.fake_tx(user_id, Moment.epoch(), role.rank())
  make_edit(edit after)
  saved_state.run_rules(before, after, edit tx)
  tx.broken_rule.map(rule => "{rule.text()}")
}

test "only a head guide sets someone else's name" {
  expect broken_by(each("ann", "head"), db => db.names.put("ann", "Ann")) is none
  expect broken_by("bo", db => db.names.put("ann", "Ann")) is not none
}

test "only a head guide starts or deletes a traverse" {
  rule = "only a head guide starts or deletes a traverse"
  expect broken_by("head", db => db.traverses.remove("ridge")) is none
  expect broken_by("ann", db => db.traverses.remove("ridge")) == rule
  expect broken_by("ann", db => db.traverses.put("other", sample())) == rule
}
