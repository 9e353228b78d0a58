// What one change may do to one plan. `State.rules` asks these of every change. They share no code
// with access.stet, so that one slip can't be in both.
import ../share/plan { Path, Plan, SectionId }

fn guides(plan: Plan, user_id: Str, id: SectionId) -> Bool { plan.section(id)?.guide_id == user_id }

// A section's first leg comes and goes with the section, which is the head guide's doing.
pub fn only_own_paths_change(was: Plan, now: Plan, user_id: Str) -> Bool {
  are_paths_kept_or_own(was, now, user_id) and are_paths_kept_or_own(now, was, user_id)
}

fn are_paths_kept_or_own(plan: Plan, other: Plan, user_id: Str) -> Bool {
  plan.paths.all((id, path) => {
    (other.paths.get(id) is some(same) and differ_only_in_closures(path, same))
      or guides(plan, user_id, path.section)
      or (path.times is none and other.section(path.section) is none)
  })
}

fn differ_only_in_closures(one: Path, other: Path) -> Bool {
  Path { ..one, closures: [] } == Path { ..other, closures: [] }
}

// The waypoints between sections are shared, so this is about the rest.
pub fn only_own_waypoints_change(was: Plan, now: Plan, user_id: Str) -> Bool {
  are_waypoints_kept_or_own(was, now, user_id) and are_waypoints_kept_or_own(now, was, user_id)
}

fn are_waypoints_kept_or_own(plan: Plan, other: Plan, user_id: Str) -> Bool {
  plan.waypoints.all((id, waypoint) => {
    section = waypoint.section else return true
    other.waypoints.get(id) == waypoint or guides(plan, user_id, section)
  })
}

// The guide is whoever had the section before the change, so one change can't take it and reopen.
pub fn others_closures_stay(was: Plan, now: Plan, user_id: Str) -> Bool {
  was.paths.all((id, path) => {
    guides(was, user_id, path.section)
      or path.closures.is_empty()
      or (now.paths.get(id) is some(kept) and kept.closures.starts_with(path.closures))
  })
}

// A closure is carried over to the new legs when one is divided, or when two are joined.
pub fn new_closures_are_own(was: Plan, now: Plan, user_id: Str) -> Bool {
  now.paths.all((_, path) => {
    path.closures.all(closure => {
      closure.by == user_id or was.paths.any((_, earlier) => earlier.closures.has(closure))
    })
  })
}
