// Traverses as a whole: reading one, starting one, setting its limit and deleting it.
import calls { Edit, Seen }
import server/backend { Tx, User }
import ../share/outing { AuthoredOuting, OutingId }
import ../share/plan { Minutes, Name, Place, Plan }
import ../share/words
import ./access { Rights }
import ./history
import ./spelling
import ./state { Approval, State, Traverse }

// All that a traverse's screen needs. Its names are as they're saved, since forms edit them, so the
// page has to pass each through `shown.name`.
pub data Sheet {
  id: Text,
  name: Name,
  plan: Plan,
  revision: Int,
  entries: Int,  // In its history.
  outings: Map<OutingId, AuthoredOuting>,
  approval: Approval?,
  lapse: history.Line?,    // What ended its last approval, if it has none now.
  names: Map<Text, Text>,  // Everyone's, by user id.
  rights: Rights,
}

export query get(user: User, db: State, id: Text) -> Sheet {
  traverse = access.traverse(db, id)
  Traverse { name, plan, revision, approval, outings, .. } = traverse
  var names = Map<Text, Text>()
  for row in db.names.all() { names[row.key()] = row.value() }
  lapse = if approval is none { history.last_lapse(db, id) } else { none }
  (entries, rights) = (traverse.entries(), access.rights(user, traverse))
  Sheet { id, name, plan, revision, entries, outings, approval, lapse, names, rights }
}

export mutation create(
  edit db: State,
  edit tx: Tx,
  name: Name,
  limit: Minutes,
  start: Place,
) -> Text {
  access.check_head_guide(tx, "start a traverse")
  spelling.check_legible(start.name)
  traverse = Traverse { name, plan: Plan(start, limit) }
  history.begin(edit db, edit tx, traverse, "Started the traverse at {start.name}")
}

pub data Settings { name: Name, limit: Minutes }

export mutation update(edit db: State, edit tx: Tx, id: Text, change: Edit<Settings>) -> Settings {
  access.check_head_guide(tx, "rename a traverse or set its limit")
  was = access.traverse(db, id)
  Settings { name, limit } = change.over(Settings { name: was.name, limit: was.plan.limit })
  if name != was.name {
    summary = "Renamed {was.name} to {name}"
    history.record(edit db, tx, id, Traverse { ..was, name }, :planning, summary)
  }

  summary =
    "Set the retreat limit to {words.duration(limit)}, from {words.duration(was.plan.limit)}"
  history.save_plan(edit db, tx, id, Plan { ..was.plan, limit }, :exits, summary)
  Settings { name, limit }
}

// `seen` is how many entries its history had, so that nobody's new work is deleted unseen.
export mutation delete(edit db: State, edit tx: Tx, id: Text, seen: Seen<Int>) {
  access.check_head_guide(tx, "delete a traverse")
  if not db.traverses.has(id) { return }
  seen.check_unchanged(access.traverse(db, id).entries())
  db.traverses.remove(id)
  _ = db.history.remove_range(:under(id))
}
