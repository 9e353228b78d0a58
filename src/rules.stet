// What one change may do to one traverse, which is none before it's started and after it's deleted.
// `State.rules` asks these of every change, whatever access.stet has allowed.
import ../share/plan { Path, PathId, Plan, SectionId }
import ./spelling
import ./state { Traverse }

fn guides(plan: Plan, user_id: Str, id: SectionId) -> Bool { plan.section(id)?.guide_id == user_id }

pub fn head_guides_part_stays(was: Traverse?, now: Traverse?) -> Bool {
  (some(before), some(after)) = (was, now) else return false
  before.name == after.name
    and before.plan.start == after.plan.start
    and before.plan.sections == after.plan.sections
    and before.plan.exits == after.plan.exits
    and before.plan.hours == after.plan.hours
    and before.plan.limit == after.plan.limit
}

// A party knows an exit by its name and altitude, so with others it would be another place.
pub fn exits_stay_the_same_places(was: Traverse?, now: Traverse?) -> Bool {
  (some(before), some(after)) = (was, now) else return true
  before.plan.waypoints.all((id, waypoint) => {
    not before.plan.exits.has(id)
      or (after.plan.waypoints.get(id) is some(kept)
        and kept.place.name == waypoint.place.name
        and kept.place.altitude == waypoint.place.altitude)
  })
}

pub fn only_own_work_changes(was: Traverse?, now: Traverse?, user_id: Str) -> Bool {
  (some(before), some(after)) = (was, now) else return true
  are_paths_kept_or_own(before.plan, after.plan, user_id)
    and are_paths_kept_or_own(after.plan, before.plan, user_id)
    and are_waypoints_kept_or_own(before.plan, after.plan, user_id)
    and are_waypoints_kept_or_own(after.plan, before.plan, user_id)
}

// A section's first leg comes and goes with the section, which is the head guide's doing.
fn are_paths_kept_or_own(plan: Plan, other: Plan, user_id: Str) -> Bool {
  plan.paths.all((id, path) => {
    (other.paths.get(id) is some(same) and differ_only_in_closures(path, same))
      or guides(plan, user_id, path.section)
      or (path.times is none and other.section(path.section) is none)
  })
}

fn differ_only_in_closures(one: Path, other: Path) -> Bool {
  Path { ..one, closures: [] } == Path { ..other, closures: [] }
}

// The waypoints between sections are shared, so this is about the rest.
fn are_waypoints_kept_or_own(plan: Plan, other: Plan, user_id: Str) -> Bool {
  plan.waypoints.all((id, waypoint) => {
    section = waypoint.section else return true
    other.waypoints.get(id) == waypoint or guides(plan, user_id, section)
  })
}

// The head guide adds and removes the waypoints where sections start and end. The guides on either
// side of one may edit its place, and that's all.
pub fn only_neighbours_edit_shared(was: Traverse?, now: Traverse?, user_id: Str) -> Bool {
  (some(before), some(after)) = (was, now) else return true
  are_kept = before.plan.waypoints.all((id, waypoint) => {
    waypoint.section is not none
      or (after.plan.waypoints.get(id) is some(kept)
        and kept.section is none
        and (kept.place == waypoint.place or before.plan.is_guide_at(user_id, id)))
  })

  are_kept and after.plan.waypoints.all((id, waypoint) => {
    waypoint.section is not none
      or (before.plan.waypoints.get(id) is some(earlier) and earlier.section is none)
  })
}

// The guide is whoever had the section before the change, so one change can't take it and reopen.
pub fn others_paths_stay_closed(was: Traverse?, now: Traverse?, user_id: Str) -> Bool {
  (some(before), some(after)) = (was, now) else return true
  before.plan.paths.all((id, path) => {
    guides(before.plan, user_id, path.section)
      or path.closures.is_empty()
      or (after.plan.paths.get(id) is some(kept) and not kept.closures.is_empty())
  })
}

// Someone else's reason goes only along with all the rest, when the path is reopened or removed.
// The rule above says who may do that.
pub fn others_reasons_stay(was: Traverse?, now: Traverse?, user_id: Str) -> Bool {
  (some(before), some(after)) = (was, now) else return true
  before.plan.paths.all((id, path) => {
    kept = after.plan.paths.get(id) else return true
    kept.closures.is_empty() or path.closures.all(it => it.by == user_id or kept.closures.has(it))
  })
}

// Whether this plan has the path too, under the same id and between the same waypoints.
fn has_same_ground(plan: Plan, id: PathId, path: Path) -> Bool {
  plan.paths.get(id) is some(same) and same.from == path.from and same.to == path.to
}

// Entering a closed path a second time, in either direction, would reopen it in all but name. A
// path to a new waypoint can't be one of those.
pub fn nothing_is_beside_others_closed(was: Traverse?, now: Traverse?, user_id: Str) -> Bool {
  (some(before), some(after)) = (was, now) else return true
  after.plan.paths.all((id, path) => {
    has_same_ground(before.plan, id, path)
      or not (before.plan.waypoints.has(path.from) and before.plan.waypoints.has(path.to))
      or before.plan.paths.all((_, other) => {
        other.closures.is_empty()
          or ((other.from, other.to) != (path.from, path.to)
            and (other.to, other.from) != (path.from, path.to))
          or guides(before.plan, user_id, other.section)
      })
  })
}

// A party knows a side path by its name and its ends. If two had the same, then closing one would
// leave a retreat that reads as if it went that way. A pair that was saved earlier stops no change.
pub fn side_paths_can_be_told_apart(was: Traverse?, now: Traverse?) -> Bool {
  (some(before), some(after)) = (was, now) else return true
  after.plan.paths.all((id, path) => {
    :side_path(name) = path.kind else return true
    (has_same_ground(before.plan, id, path) and before.plan.paths.get(id)?.kind == path.kind)
      or after.plan.paths.all((other_id, other) => {
        :side_path(other_name) = other.kind else return true
        other_id == id
          or not (other.touches(path.from) and other.touches(path.to))
          or spelling.key(other_name) != spelling.key(name)
      })
  })
}

// A name that was saved earlier stops no change.
pub fn new_names_are_legible(was: Traverse?, now: Traverse?) -> Bool {
  after = now else return true
  are_places_legible = after.plan.waypoints.all((id, waypoint) => {
    (was is some(before) and before.plan.waypoints.get(id)?.place.name == waypoint.place.name)
      or spelling.is_legible(waypoint.place.name)
  })

  are_places_legible and after.plan.paths.all((id, path) => {
    :side_path(name) = path.kind else return true
    (was is some(before) and before.plan.paths.get(id)?.kind == path.kind)
      or spelling.is_legible(name)
  })
}

// Dividing or joining legs never reopens any ground, even if the section's own guide does it. The
// legs that take a closed one's place have all of its closures.
pub fn new_legs_stay_closed(was: Traverse?, now: Traverse?) -> Bool {
  (some(before), some(after)) = (was, now) else return true
  before.plan.paths.all((id, gone) => {
    gone.kind is not :leg
      or has_same_ground(after.plan, id, gone)
      or after.plan.paths.all((new_id, leg) => {
        leg.kind is not :leg
          or has_same_ground(before.plan, new_id, leg)
          or gone.closures.all(closure => leg.closures.has(closure))
      })
  })
}

// A closure is carried over to the new legs when one is divided, or when two are joined.
pub fn new_closures_are_own(was: Traverse?, now: Traverse?, user_id: Str) -> Bool {
  after = now else return true
  after.plan.paths.all((_, path) => {
    path.closures.all(
      closure => closure.by == user_id or (was is some(before) and before.plan.has_closure(closure))
    )
  })
}

pub fn others_outings_stay(was: Traverse?, now: Traverse?, user_id: Str) -> Bool {
  (some(before), some(after)) = (was, now) else return true
  before.outings.all((id, it) => it.author_id == user_id or after.outings.get(id) == it)
}

// An outing stays in its author's list, even once a head guide has changed it.
pub fn outings_keep_their_authors(was: Traverse?, now: Traverse?, user_id: Str) -> Bool {
  after = now else return true
  after.outings.all((id, it) => {
    if was is some(before) and before.outings.get(id) is some(earlier) {
      it.author_id == earlier.author_id
    } else {
      it.author_id == user_id
    }
  })
}

// So a revision stands for one plan, and a change to an outing leaves the plan and its approval.
pub fn is_revision_or_only_outings(was: Traverse?, now: Traverse?) -> Bool {
  (some(before), some(after)) = (was, now) else return true
  if after.revision > before.revision { return after.outings == before.outings }
  after.revision == before.revision
    and after.name == before.name
    and after.plan == before.plan
    and after.approval == before.approval
}
