// Every closed path, since a party in trouble may take any way that it can see.
import ../../share/plan { Path, Plan }
import ../../share/shown
import ../../share/words

pub view ClosedPaths(plan: Plan) {
  live closed = plan.closed_paths()

  if not @closed.is_empty() {
    <section class="closed-paths">
      <h2>"Closed paths"</h2>
      <ul>
        for id in @closed key id { <ClosedPath plan={plan} path={plan.path(id)}/> }
      </ul>
    </section>
  }
}

view ClosedPath(plan: Plan, path: Path) {
  <li>
    <strong>{plan.title(path)}</strong>
    if path.kind is not :leg { " (side path, {words.span(plan, [path.from, path.to])})" }
    <Reasons path={path}/>
  </li>
}

// The oldest comes first.
pub view Reasons(path: Path) {
  <ul class="reasons">
    for i, closure in path.closures.sorted_by(it => it.at) key i {
      <li>{shown.breakable(closure.reason)}</li>
    }
  </ul>
}
