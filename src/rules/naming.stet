// The store's rules about the names of people, places and side paths.
import server/saved_state
import ../spelling
import ../state { State, Traverse }
import ./common { has_same_ground }

pub fn check(before: State, after: State, edit tx: saved_state.Tx) {
  (user_id, is_head_guide) = (Text(tx.user_id), common.is_by_head_guide(tx))

  only_own_name = after.names.all_changes(before.names, (member_id, _, _) => member_id == user_id)
  kept_only_own_name =
    tx.keeps_rule("only a head guide sets someone else's name", only_own_name or is_head_guide)
  proved require kept_only_own_name

  people_differ = after.names.all_changes(before.names, (_, was, now) => {
    key = spelling.key(now else return true)
    was == now or after.names.all().values().count(name => spelling.key(name) == key) == 1
  })

  tx.guard_rule("nobody is given a name that someone else has", people_differ)

  plans_are_legible = after.traverses.all_changes(before.traverses, (_, was, now) => {
    new_names_are_legible(was, now)
  })

  people_are_legible = after.names.all_changes(before.names, (_, was, now) => {
    was == now or spelling.is_legible(now else return true)
  })

  tx.guard_rule(
    "a new name for a person, a place or a side path is legible",
    plans_are_legible and people_are_legible,
  )

  side_paths_differ = after.traverses.all_changes(before.traverses, (_, was, now) => {
    side_paths_can_be_told_apart(was, now)
  })

  kept_side_paths_differ =
    tx.keeps_rule("side paths with the same ends have different names", side_paths_differ)
  proved require kept_side_paths_differ
}

// A name that was saved earlier stops no change.
fn new_names_are_legible(was: Traverse?, now: Traverse?) -> Bool {
  after = now else return true
  are_places_legible = after.plan.waypoints.all((id, waypoint) => {
    (was is some(before) and before.plan.waypoints.get(id)?.place.name == waypoint.place.name)
      or spelling.is_legible(waypoint.place.name)
  })

  are_places_legible and after.plan.paths.all((id, path) => {
    :side_path(name) = path.kind else return true
    (was is some(before) and before.plan.paths.get(id)?.kind == path.kind)
      or spelling.is_legible(name)
  })
}

// A party knows a side path by its name and its ends. If two had the same, then closing one would
// leave a retreat that reads as if it went that way. A pair that was saved earlier stops no change.
fn side_paths_can_be_told_apart(was: Traverse?, now: Traverse?) -> Bool {
  (some(before), some(after)) = (was, now) else return true
  after.plan.paths.all((id, path) => {
    :side_path(name) = path.kind else return true
    (has_same_ground(before.plan, id, path) and before.plan.paths.get(id)?.kind == path.kind)
      or after.plan.paths.all((other_id, other) => {
        :side_path(other_name) = other.kind else return true
        other_id == id
          or not (other.touches(path.from) and other.touches(path.to))
          or spelling.key(other_name) != spelling.key(name)
      })
  })
}
