// Any guide can close a path, and only its section's guide can reopen it.
import calls { Seen }
import server/backend { Tx }
import ../share/plan { Closure, PathId, Reason }
import ./access
import ./history
import ./state { State }

// A path that's closed already takes a second guide's reason too. Otherwise it could be reopened
// once the first danger had passed, by someone who had never heard of the second.
export mutation close(edit db: State, edit tx: Tx, id: Text, path_id: PathId, reason: Reason) {
  var plan = access.traverse(db, id).plan
  var path = access.path(plan, path_id)
  if path.closures.any(closure => closure.by == tx.user_id) {
    fail calls.invalid("You've already closed {plan.title(path)}.")
  }

  summary = "Closed {plan.title(path)}: {reason}"
  path.closures.push(Closure { by: tx.user_id, at: tx.now, reason })
  plan.paths[path_id] = path
  history.save_plan(edit db, tx, id, plan, :closing, summary)
}

export mutation reopen(
  edit db: State,
  edit tx: Tx,
  id: Text,
  path_id: PathId,
  seen: Seen<List<Closure>>,
) {
  var plan = access.traverse(db, id).plan
  var path = access.own_path(db, tx, plan, path_id, "reopen its paths")
  if not path.is_closed() { return }
  seen.check_unchanged(path.closures, "It has been closed for another reason. Read that first.")

  summary = "Reopened {plan.title(path)}"
  path.closures.clear()
  plan.paths[path_id] = path
  history.save_plan(edit db, tx, id, plan, :reopening, summary)
}
