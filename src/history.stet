// Every change to a traverse is saved through here, with an entry in its history.
import server/backend { Tx }
import ../share/plan { Plan }
import ./access
import ./state { Entry, State, Topic, Traverse }

pub fn record(
  edit db: State,
  tx: Tx,
  id: Str,
  take traverse: Traverse,
  topic: Topic,
  summary: Str,
) {
  traverse.revision += 1
  db.history.insert((id, traverse.revision), Entry { by: tx.user_id, at: tx.now, topic, summary })
  db.traverses.put(id, traverse)
}

// Saving a plan just as it was isn't a change.
pub fn save_plan(edit db: State, tx: Tx, id: Str, take plan: Plan, topic: Topic, summary: Str) {
  saved = access.traverse(db, id)
  if plan == saved.plan { return }
  record(edit db, tx, id, Traverse { ..saved, plan }, topic, summary)
}
