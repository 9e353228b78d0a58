// Anyone adds an outing, and its author or a head guide changes or deletes it.
import calls { Edit, Seen }
import server/backend { Tx }
import ../share/outing { AuthoredOuting, Outing, OutingId, max_outings }
import ../share/plan { Plan }
import ../share/words
import ./access
import ./history
import ./state { State }

export mutation add(edit db: State, edit tx: Tx, id: Text, outing: Outing) -> OutingId {
  var traverse = access.traverse(db, id)
  check_ends(traverse.plan, outing)
  if traverse.outings.size >= max_outings {
    fail calls.invalid("A traverse can have up to {max_outings} outings.")
  }

  outing_id = OutingId(traverse.outing_changes)
  if traverse.outings.has(outing_id) { panic("ids aren't reused") }
  traverse.outings[outing_id] = AuthoredOuting { author_id: tx.user_id, outing }
  summary = "Added the outing {outing.name}: {words.trip(traverse.plan, outing)}"
  history.record(edit db, tx, id, traverse, :outings, summary)
  outing_id
}

export mutation update(
  edit db: State,
  edit tx: Tx,
  id: Text,
  outing_id: OutingId,
  change: Edit<Outing>,
) -> Outing {
  var traverse = access.traverse(db, id)
  was = access.outing_to_change(db, tx, traverse, outing_id)
  outing = change.over(was.outing)
  check_ends(traverse.plan, outing)
  if outing == was.outing { return outing }

  traverse.outings[outing_id] = AuthoredOuting { ..was, outing }
  summary = describe_change(traverse.plan, was.outing, outing)
  history.record(edit db, tx, id, traverse, :outings, summary)
  outing
}

fn describe_change(plan: Plan, was: Outing, now: Outing) -> Text {
  var sentences = List<Text>()
  if now.name != was.name {
    sentences.push("Renamed the outing {was.name} to {now.name}")
  }

  if Outing { ..was, name: now.name } != now {
    sentences.push("Changed the outing {now.name}: {words.trip(plan, now)}")
    sentences.push("It was {words.trip(plan, was)}")
  }

  sentences.join(". ")
}

export mutation remove(
  edit db: State,
  edit tx: Tx,
  id: Text,
  outing_id: OutingId,
  seen: Seen<Outing>,
) {
  var traverse = access.traverse(db, id)
  outing = access.outing_to_change(db, tx, traverse, outing_id).outing
  seen.check_unchanged(outing)
  _ = traverse.outings.swap_remove(outing_id)
  history.record(edit db, tx, id, traverse, :outings, "Deleted the outing {outing.name}")
}

fn check_ends(plan: Plan, outing: Outing) {
  route = plan.route()
  first =
    route.find(outing.first) else fail calls.invalid("Choose a first waypoint that's on the route.")
  if not route[first + 1..].has(outing.last) {
    fail calls.invalid("Choose a last waypoint that's further along the route than the first.")
  }
}
