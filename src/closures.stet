// Any guide can close a path or take back their reason, and only its section's guide can reopen it.
import calls { Seen }
import server/backend { Tx }
import ../share/plan { Closure, Path, PathId, Reason }
import ./access
import ./history
import ./state { State }

spec fn saved_path(db: State, id: Text, path_id: PathId) -> Path? {
  (try db.traverses.row(id)).plan.paths.get(path_id)
}

// A path that's closed already takes further reasons, from anyone. Otherwise it could be reopened
// once the first danger had passed, by someone who had never heard of the second.
export mutation close(edit db: State, edit tx: Tx, id: Text, path_id: PathId, reason: Reason) {
  // Nobody is ever stopped from reporting a danger, unless they've given that very reason already.
  claim succeeds
    == (saved_path(old db, id, path_id) is some(was)
      and every closure in was.closures { closure.by != tx.user_id or closure.reason != reason })

  // It has its own time, and takes no earlier reason's place.
  claim if succeeds {
    saved_path(old db, id, path_id) is some(was)
      and saved_path(db, id, path_id) is some(now)
      and now.closures == was.closures + [Closure { by: tx.user_id, at: tx.now, reason }]
  }

  var plan = access.traverse(db, id).plan
  var path = access.path(plan, path_id)
  if path.closures.any(closure => closure.by == tx.user_id and closure.reason == reason) {
    fail calls.invalid("You've already closed {plan.title(path)} for that reason.")
  }

  summary = "Closed {plan.title(path)}: {reason}"
  path.closures.push(Closure { by: tx.user_id, at: tx.now, reason })
  plan.paths[path_id] = path
  history.save_plan(edit db, tx, id, plan, :closing, summary)
}

// The reason is sent with its time, which tells it from the same words given later. `is_last` is
// whether the guide was told that the path would reopen.
export mutation take_back(
  edit db: State,
  edit tx: Tx,
  id: Text,
  path_id: PathId,
  closure: Closure,
  is_last: Seen<Bool>,
) {
  // A guide can always take back their own reason, short of reopening a path, and never another's.
  claim succeeds
    == (closure.by == tx.user_id
      and (old db).traverses.row(id) is some(traverse)
      and traverse.plan.paths.get(path_id) is some(was)
      and (not was.closures.has(closure)
        or was.closures.any(it => it != closure)
        or (traverse.plan.section(was.section)?.guide_id == tx.user_id and is_last.value)))

  // Only that reason goes, and the rest keep their order.
  claim if succeeds {
    saved_path(old db, id, path_id) is some(was)
      and saved_path(db, id, path_id) is some(now)
      and now == Path { ..was, closures: was.closures.filter(it => it != closure) }
  }

  claim every other_id: Text, other_path: PathId {
    (other_id == id and other_path == path_id)
      or saved_path(db, other_id, other_path) == saved_path(old db, other_id, other_path)
  }

  // If it has already gone, the approval stays and the history gains nothing.
  claim if saved_path(old db, id, path_id) is some(was) and not was.closures.has(closure) {
    identical(db, old db)
  }

  // No party is sent along a path on which someone else has reported a danger.
  claim if saved_path(old db, id, path_id) is some(was) {
    every report in was.closures {
      report.by == tx.user_id or saved_path(db, id, path_id)?.is_closed() == true
    }
  }

  var plan = access.traverse(db, id).plan
  var path = access.path(plan, path_id)
  access.check_own_reason(db, tx, closure)
  if not path.closures.has(closure) { return }

  title = plan.title(path)
  path.closures.retain(it => it != closure)
  if not path.is_closed() {
    deed = "reopen {title}, so you can't take back its last reason"
    access.check_own_section(db, tx, plan, path.section, deed)

    // Two guides who gave the same warning might each be counting on the other's to stay.
    is_last.check_unchanged(true, "That's now the last reason, so this would reopen {title}.")
  }

  topic: history.Topic = if path.is_closed() { :closing } else { :reopening }
  plan.paths[path_id] = path
  summary = "Took back a reason for closing {title}: {closure.reason}"
  history.save_plan(edit db, tx, id, plan, topic, summary)
}

export mutation reopen(
  edit db: State,
  edit tx: Tx,
  id: Text,
  path_id: PathId,
  seen: Seen<List<Closure>>,
) {
  // Its section's guide can always reopen it, but never lifts a closure that they haven't seen.
  claim succeeds
    == ((old db).traverses.row(id) is some(traverse)
      and traverse.plan.paths.get(path_id) is some(was)
      and traverse.plan.section(was.section)?.guide_id == tx.user_id
      and (was.closures.is_empty() or was.closures == seen.value))

  claim if succeeds {
    saved_path(db, id, path_id) is some(now) and now.closures.is_empty()
  }

  var plan = access.traverse(db, id).plan
  var path = access.own_path(db, tx, plan, path_id, "reopen its paths")
  if not path.is_closed() { return }
  news = if path.closures.all(closure => seen.value.has(closure)) {
    "One of its reasons has been taken back. Read the rest first."
  } else {
    "It has been closed for another reason. Read that first."
  }

  seen.check_unchanged(path.closures, news)

  summary = "Reopened {plan.title(path)}"
  path.closures.clear()
  plan.paths[path_id] = path
  history.save_plan(edit db, tx, id, plan, :reopening, summary)
}
