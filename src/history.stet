// Every change to a traverse is saved through here, with an entry in its history.
import server/backend { Tx }
import ../share/plan { Plan }
import ./access
import ./state { Entry, State, Topic, Traverse }

pub fn record(
  edit db: State,
  tx: Tx,
  id: Str,
  take traverse: Traverse,
  topic: Topic,
  summary: Str,
) {
  ended_approval = db.traverses.get(id)?.approval is not none and traverse.approval is none
  traverse.revision += 1
  entry = Entry { by: tx.user_id, at: tx.now, topic, summary, ended_approval }
  db.history.insert((id, traverse.revision), entry)
  db.traverses.put(id, traverse)
}

// Saves a new traverse, and returns its id.
pub fn begin(edit db: State, edit tx: Tx, take traverse: Traverse, summary: Str) -> Text {
  id = tx.new_id()
  if db.traverses.has(id) { panic("a new id isn't in use") }
  record(edit db, tx, id, traverse, :planning, summary)
  id
}

// Any change removes the approval, but saving a plan just as it was isn't a change.
pub fn save_plan(edit db: State, tx: Tx, id: Str, take plan: Plan, topic: Topic, summary: Str) {
  saved = access.traverse(db, id)
  if plan == saved.plan { return }
  record(edit db, tx, id, Traverse { ..saved, plan, approval: none }, topic, summary)
}
