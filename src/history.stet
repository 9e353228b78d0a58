// Every change to a traverse is saved through here, with an entry in its history.
import server/backend { Tx, User }
import ../share/plan { Plan }
import ./access
import ./account
import ./state { Entry, State, Traverse }

pub type Topic = state.Topic

// An entry, as the page is sent it. `author` is their name as it's saved.
pub data Line {
  key number: Int,
  author: Text,
  at: Moment,
  topic: Topic,
  summary: Text,
  ended_approval: Bool,
}

fn line_of(db: State, number: Int, entry: Entry) -> Line {
  Entry { by, at, topic, summary, ended_approval } = entry
  Line { number, author: account.saved_name_of(db, by), at, topic, summary, ended_approval }
}

const page_size = 50

// The newest entries, or the newest of those from before the one with this number.
export query list(_user: User, db: State, id: Text, before: Int?) -> List<Line> {
  _ = access.traverse(db, id)
  earlier = db.history.all().under(id).before((id, before else Int.max_value()))
  earlier.reversed().limit(page_size).map(row => line_of(db, row.key().1, row.value()))
}

// The change that last took a traverse's approval away.
pub fn last_lapse(db: State, id: Str) -> Line? {
  for row in db.history.all().under(id).reversed() {
    entry = row.value()
    if entry.ended_approval { return line_of(db, row.key().1, entry) }
  }

  none
}

pub fn record(
  edit db: State,
  tx: Tx,
  id: Str,
  take traverse: Traverse,
  topic: Topic,
  summary: Str,
) {
  ended_approval = db.traverses.get(id)?.approval is not none and traverse.approval is none
  if topic is :outings { traverse.outing_changes += 1 } else { traverse.revision += 1 }
  entry = Entry { by: tx.user_id, at: tx.now, topic, summary, ended_approval }
  db.history.insert((id, traverse.entries()), entry)
  db.traverses.put(id, traverse)
}

// Saves a new traverse, and returns its id.
pub fn begin(edit db: State, edit tx: Tx, take traverse: Traverse, summary: Str) -> Text {
  id = tx.new_id()
  if db.traverses.has(id) { panic("a new id isn't in use") }
  record(edit db, tx, id, traverse, :planning, summary)
  id
}

// Any change removes the approval, but saving a plan just as it was isn't a change.
pub fn save_plan(edit db: State, tx: Tx, id: Str, take plan: Plan, topic: Topic, summary: Str) {
  saved = access.traverse(db, id)
  if plan == saved.plan { return }
  record(edit db, tx, id, Traverse { ..saved, plan, approval: none }, topic, summary)
}
