// Listing traverses, and starting one.
import server/backend { Tx, User }
import ../share/plan { Minutes, Name, Place, Plan }
import ./access
import ./state { State, Traverse }

pub data Summary { key id: Text, name: Text, limit: Minutes }

// The newest comes first.
export query list(user: User, db: State) -> List<Summary> {
  access.all_traverses(db, user).map(((id, traverse)) => {
    Summary { id, name: traverse.name, limit: traverse.plan.limit }
  })
}

export mutation create(
  edit db: State,
  edit tx: Tx,
  name: Name,
  limit: Minutes,
  start: Place,
) -> Text {
  access.check_head_guide(tx, "start a traverse")
  id = tx.new_id()
  db.traverses.insert(id, Traverse { name, plan: Plan(start, limit) })
  id
}
