// The store's rules about who may change each part of a plan, apart from its closures.
import server/saved_state
import ../../share/plan { Path, Plan }
import ../state { State, Traverse }
import ./common { guides }

pub fn check(before: State, after: State, edit tx: saved_state.Tx) {
  (user_id, is_head_guide) = (Text(tx.user_id), common.is_by_head_guide(tx))

  same_settings = after.traverses.all_changes(before.traverses, (_, was, now) => {
    head_guides_part_stays(was, now)
  })

  kept_same_settings = tx.keeps_rule(
    "only a head guide starts or deletes a traverse, or sets its name, sections, exits, hours or limit",
    same_settings or is_head_guide,
  )
  proved require kept_same_settings

  same_exit_places = after.traverses.all_changes(before.traverses, (_, was, now) => {
    exits_stay_the_same_places(was, now)
  })

  kept_same_exit_places = tx.keeps_rule(
    "only a head guide changes an exit's name or altitude",
    same_exit_places or is_head_guide,
  )
  proved require kept_same_exit_places

  only_own_work = after.traverses.all_changes(before.traverses, (_, was, now) => {
    only_own_work_changes(was, now, user_id)
  })

  kept_only_own_work =
    tx.keeps_rule("only a section's guide enters its waypoints, paths and times", only_own_work)
  proved require kept_only_own_work

  only_own_borders = after.traverses.all_changes(before.traverses, (_, was, now) => {
    only_neighbours_edit_shared(was, now, user_id)
  })

  kept_only_own_borders = tx.keeps_rule(
    "only a head guide, or a guide on either side, edits a waypoint where sections meet",
    only_own_borders or is_head_guide,
  )
  proved require kept_only_own_borders
}

fn head_guides_part_stays(was: Traverse?, now: Traverse?) -> Bool {
  (some(before), some(after)) = (was, now) else return false
  before.name == after.name
    and before.plan.start == after.plan.start
    and before.plan.sections == after.plan.sections
    and before.plan.exits == after.plan.exits
    and before.plan.hours == after.plan.hours
    and before.plan.limit == after.plan.limit
}

// A party knows an exit by its name and altitude, so with others it would be another place.
fn exits_stay_the_same_places(was: Traverse?, now: Traverse?) -> Bool {
  (some(before), some(after)) = (was, now) else return true
  before.plan.waypoints.all((id, waypoint) => {
    not before.plan.exits.has(id)
      or (after.plan.waypoints.get(id) is some(kept)
        and kept.place.name == waypoint.place.name
        and kept.place.altitude == waypoint.place.altitude)
  })
}

fn only_own_work_changes(was: Traverse?, now: Traverse?, user_id: Str) -> Bool {
  (some(before), some(after)) = (was, now) else return true
  are_paths_kept_or_own(before.plan, after.plan, user_id)
    and are_paths_kept_or_own(after.plan, before.plan, user_id)
    and are_waypoints_kept_or_own(before.plan, after.plan, user_id)
    and are_waypoints_kept_or_own(after.plan, before.plan, user_id)
}

// A section's first leg comes and goes with the section, which is the head guide's doing.
fn are_paths_kept_or_own(plan: Plan, other: Plan, user_id: Str) -> Bool {
  plan.paths.all((id, path) => {
    (other.paths.get(id) is some(same) and differ_only_in_closures(path, same))
      or guides(plan, user_id, path.section)
      or (path.times is none and other.section(path.section) is none)
  })
}

fn differ_only_in_closures(one: Path, other: Path) -> Bool {
  Path { ..one, closures: [] } == Path { ..other, closures: [] }
}

// The waypoints between sections are shared, so this is about the rest.
fn are_waypoints_kept_or_own(plan: Plan, other: Plan, user_id: Str) -> Bool {
  plan.waypoints.all((id, waypoint) => {
    section = waypoint.section else return true
    other.waypoints.get(id) == waypoint or guides(plan, user_id, section)
  })
}

// The head guide adds and removes the waypoints where sections start and end. The guides on either
// side of one may edit its place, and that's all.
fn only_neighbours_edit_shared(was: Traverse?, now: Traverse?, user_id: Str) -> Bool {
  (some(before), some(after)) = (was, now) else return true
  are_kept = before.plan.waypoints.all((id, waypoint) => {
    waypoint.section is not none
      or (after.plan.waypoints.get(id) is some(kept)
        and kept.section is none
        and (kept.place == waypoint.place or before.plan.is_guide_at(user_id, id)))
  })

  are_kept and after.plan.waypoints.all((id, waypoint) => {
    waypoint.section is not none
      or (before.plan.waypoints.get(id) is some(earlier) and earlier.section is none)
  })
}
