// Who may do what. Queries and mutations get their rows from these functions, and don't test the
// caller themselves. A mutation's caller is read from its `tx`, which is what the rules see.
import calls
import server/backend { Tx, User }
import ../share/outing { AuthoredOuting, OutingId }
import ../share/plan {
  Closure, Path, PathId, Place, Plan, Section, SectionId, Waypoint, WaypointId,
}
import ./account
import ./roles { Role }
import ./state { State, Traverse }

pub fn is_head_guide(rank: Int) -> Bool { rank >= Role.head_guide.rank() }

// `deed` completes the refusal's sentence.
pub fn check_head_guide(tx: Tx, deed: Str) {
  if not is_head_guide(tx.role) { fail calls.forbidden("Only the head guide can {deed}.") }
}

// Everyone who can sign in is a guide at the company, and may see every traverse.
pub fn all_traverses(db: State, _user: User) -> List<(Text, Traverse)> {
  db.traverses.all().reversed().map(row => (row.key(), row.value()))
}

pub fn traverse(db: State, id: Str) -> Traverse {
  db.traverses.get(id) else fail calls.not_found("That traverse doesn't exist any more.")
}

pub fn section(plan: Plan, id: SectionId) -> Section {
  plan.section(id) else fail calls.not_found("That section has been removed.")
}

// Being head guide makes no difference here.
pub fn check_own_section(db: State, tx: Tx, plan: Plan, id: SectionId, deed: Str) {
  claim succeeds == (plan.section(id)?.guide_id == tx.user_id)

  Section { name, guide_id, .. } = section(plan, id)
  if guide_id != tx.user_id {
    fail calls.forbidden(
      "{name} is {account.saved_name_of(db, guide_id)}'s section. Only they can {deed}."
    )
  }
}

pub fn path(plan: Plan, id: PathId) -> Path {
  plan.paths.get(id)
    else fail calls.not_found("That path has just been divided, joined or removed.")
}

pub fn own_path(db: State, tx: Tx, plan: Plan, id: PathId, deed: Str) -> Path {
  found = path(plan, id)
  check_own_section(db, tx, plan, found.section, deed)
  found
}

// Being head guide, or the section's guide, makes no difference here.
pub fn check_own_reason(db: State, tx: Tx, closure: Closure) {
  if closure.by != tx.user_id {
    fail calls.forbidden("Only {account.saved_name_of(db, closure.by)} can take back that reason.")
  }
}

// Entering a closed path a second time would reopen it in all but name.
pub fn check_reopens_nothing(
  db: State,
  tx: Tx,
  plan: Plan,
  from: WaypointId,
  to: WaypointId,
  deed: Str,
) {
  claim succeeds == every _, other in plan.paths {
    if other.is_closed() and other.touches(from) and other.touches(to) {
      plan.section(other.section)?.guide_id == tx.user_id
    }
  }

  for _, other in plan.paths {
    if other.is_closed() and other.touches(from) and other.touches(to) {
      check_own_section(db, tx, plan, other.section, deed)
    }
  }
}

pub fn waypoint(plan: Plan, id: WaypointId) -> Waypoint {
  plan.waypoints.get(id) else fail calls.not_found("That waypoint has been removed.")
}

// Where sections meet, both their guides may edit the waypoint, and so may the head guide.
fn may_edit_waypoint(user_id: Str, rank: Int, plan: Plan, id: WaypointId) -> Bool {
  match plan.waypoints.get(id)?.section {
    some(owner) => plan.section(owner)?.guide_id == user_id
    none => is_head_guide(rank) or plan.is_guide_at(user_id, id)
  }
}

pub fn waypoint_to_edit(tx: Tx, plan: Plan, id: WaypointId) -> Waypoint {
  found = waypoint(plan, id)
  if not may_edit_waypoint(tx.user_id, tx.role, plan, id) {
    fail calls.forbidden("Only its section's guide can change {found.place.name}.")
  }

  found
}

// With another name or altitude, an exit would be a place that the head guide never called safe.
pub fn check_exit_stays(tx: Tx, plan: Plan, id: WaypointId, edited: Place) {
  if not plan.exits.has(id) or is_head_guide(tx.role) { return }
  Place { name, altitude, .. } = plan.place(id)
  if edited.name != name or edited.altitude != altitude {
    fail calls.forbidden(
      "{name} is a safe exit. The head guide must unmark it first, for you to change its name or altitude."
    )
  }
}

fn may_change_outing(user_id: Str, rank: Int, authored: AuthoredOuting) -> Bool {
  authored.author_id == user_id or is_head_guide(rank)
}

pub fn outing_to_change(db: State, tx: Tx, saved: Traverse, id: OutingId) -> AuthoredOuting {
  found = saved.outings.get(id) else fail calls.not_found("That outing has been deleted.")
  if not may_change_outing(tx.user_id, tx.role, found) {
    author = account.saved_name_of(db, found.author_id)
    fail calls.forbidden("Only {author} or a head guide can change or delete {found.outing.name}.")
  }

  found
}

// The page goes by these in offering its buttons.
pub data Rights {
  user_id: Text,
  is_head_guide: Bool,
  sections: List<SectionId>,    // Those that the user guides.
  waypoints: List<WaypointId>,  // Those that they may edit.
  outings: List<OutingId>,      // Those that they may change or delete.
}

pub fn rights(user: User, saved: Traverse) -> Rights {
  Traverse { plan, outings, .. } = saved
  Rights {
    user_id: user.id,
    is_head_guide: is_head_guide(user.role),
    sections: plan.sections.filter(part => part.guide_id == user.id).map(part => part.id),
    waypoints: plan.waypoints.keys().filter(id => may_edit_waypoint(user.id, user.role, plan, id)),
    outings: outings.keys().filter(id => may_change_outing(user.id, user.role, outings[id])),
  }
}
