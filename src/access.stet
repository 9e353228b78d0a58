// Who may do what. Queries and mutations get their rows from these functions, and don't test the
// caller themselves. A mutation's caller is read from its `tx`, which is what the rules see.
import calls
import server/backend { Tx, User }
import ../share/plan { Plan, Section, SectionId }
import ./roles { Role }
import ./state { State, Traverse }

pub fn is_head_guide(rank: Int) -> Bool { rank >= Role.head_guide.rank() }

// `deed` completes the refusal's sentence.
pub fn check_head_guide(tx: Tx, deed: Str) {
  if not is_head_guide(tx.role) { fail calls.forbidden("Only the head guide can {deed}.") }
}

// Everyone who can sign in is a guide at the company, and may see every traverse.
pub fn all_traverses(db: State, _user: User) -> List<(Text, Traverse)> {
  db.traverses.all().reversed().map(row => (row.key(), row.value()))
}

pub fn traverse(db: State, id: Str) -> Traverse {
  db.traverses.get(id) else fail calls.not_found("That traverse doesn't exist any more.")
}

pub fn section(plan: Plan, id: SectionId) -> Section {
  plan.section(id) else fail calls.not_found("That section has been removed.")
}
