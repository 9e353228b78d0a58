// What the rules share. They ask nothing of access.stet, so that one slip can't change both.
import server/saved_state
import ../../share/plan { Path, PathId, Plan, SectionId }
import ../roles { Role }

pub fn is_by_head_guide(tx: saved_state.Tx) -> Bool { tx.role >= Role.head_guide.rank() }

pub fn guides(plan: Plan, user_id: Str, id: SectionId) -> Bool {
  plan.section(id)?.guide_id == user_id
}

// Whether this plan has the path too, under the same id and between the same waypoints.
pub fn has_same_ground(plan: Plan, id: PathId, path: Path) -> Bool {
  plan.paths.get(id) is some(same) and same.from == path.from and same.to == path.to
}
