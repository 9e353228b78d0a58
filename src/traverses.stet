// Traverses as a whole: listing them, reading one and starting one.
import server/backend { Tx, User }
import ../share/plan { Minutes, Name, Place, Plan }
import ./access
import ./history
import ./state { State, Traverse }

pub data Summary { key id: Text, name: Text, limit: Minutes }

// The newest comes first.
export query list(user: User, db: State) -> List<Summary> {
  access.all_traverses(db, user).map(((id, traverse)) => {
    Summary { id, name: traverse.name, limit: traverse.plan.limit }
  })
}

// All that a traverse's screen shows.
pub data Sheet { id: Text, name: Name, plan: Plan, revision: Int }

export query get(_user: User, db: State, id: Text) -> Sheet {
  Traverse { name, plan, revision } = access.traverse(db, id)
  Sheet { id, name, plan, revision }
}

export mutation create(
  edit db: State,
  edit tx: Tx,
  name: Name,
  limit: Minutes,
  start: Place,
) -> Text {
  access.check_head_guide(tx, "start a traverse")
  id = tx.new_id()
  traverse = Traverse { name, plan: Plan(start, limit) }
  history.record(edit db, tx, id, traverse, :planning, "Started the traverse at {start.name}")
  id
}
