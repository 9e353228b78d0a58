import ../../share/plan { Path, Plan, WaypointId }
import ../../share/sketch { Link, Spot, tangle }

fn reopening_all_but(plan: Plan, stays_closed: fn(Path) -> Bool) -> Survey {
  var changed = copy plan
  for id, path in plan.paths {
    if not stays_closed(path) { changed.paths[id] = Path { ..path, closures: [] } }
  }

  Survey(changed)
}

// A path that another guide has closed too counts as theirs.
fn is_own(plan: Plan, at: WaypointId, path: Path) -> Bool {
  plan.sections_at(at).all(section => path.closures.all(it => it.by == section.guide_id))
}

// What a guide would take each sentence to mean. One that isn't listed counts as false.
fn is_true(sentence: Str, plan: Plan, at: WaypointId) -> Bool {
  open = reopening_all_but(plan, _ => false)
  own = reopening_all_but(plan, path => is_own(plan, at, path))
  others = reopening_all_but(plan, path => not is_own(plan, at, path))
  match sentence {
    "Another guide's closure has put safety too far away" =>
      not open.is_too_far(at) and (others.is_too_far(at) or not own.is_too_far(at))
    "Its own guide's closure has put safety too far away" =>
      own.is_too_far(at) and not others.is_too_far(at)
    "Too far from safety even with every path open" => open.is_too_far(at)
    else => false
  }
}

test "what's said of a stretch is true of each of its waypoints" (links: [Link; 10], exit: Spot) {
  plan = tangle(links, [exit])
  for stretch in Survey(plan).stretches {
    for at in stretch.waypoints { expect is_true(explanation(stretch.cause), plan, at) }
  }
}
