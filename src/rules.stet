// What one change may do to one plan. `State.rules` asks these of every change. They share no code
// with access.stet, so that one slip can't be in both.
import ../share/plan { Path, Plan, SectionId }

fn guides(plan: Plan, user_id: Str, id: SectionId) -> Bool { plan.section(id)?.guide_id == user_id }

// A section's first leg comes and goes with the section, which is the head guide's doing.
pub fn only_own_paths_change(was: Plan, now: Plan, user_id: Str) -> Bool {
  are_paths_kept_or_own(was, now, user_id) and are_paths_kept_or_own(now, was, user_id)
}

fn are_paths_kept_or_own(plan: Plan, other: Plan, user_id: Str) -> Bool {
  plan.paths.all((id, path) => {
    other.paths.get(id) == path
      or guides(plan, user_id, path.section)
      or (path.times is none and other.section(path.section) is none)
  })
}

// The waypoints between sections are shared, so this is about the rest.
pub fn only_own_waypoints_change(was: Plan, now: Plan, user_id: Str) -> Bool {
  are_waypoints_kept_or_own(was, now, user_id) and are_waypoints_kept_or_own(now, was, user_id)
}

fn are_waypoints_kept_or_own(plan: Plan, other: Plan, user_id: Str) -> Bool {
  plan.waypoints.all((id, waypoint) => {
    section = waypoint.section else return true
    other.waypoints.get(id) == waypoint or guides(plan, user_id, section)
  })
}
