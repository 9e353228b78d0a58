// The head guide divides a traverse into sections, and gives each to a guide.
import calls { Edit, Seen }
import server/backend { Tx, User }
import ../share/plan { Name, Place, Plan, Section, SectionId, WaypointId }
import ./access
import ./account
import ./drafting
import ./history
import ./state { database, State }

pub data Guide { key id: Text, name: Text, is_disabled: Bool }
pub data Assignment { name: Name, guide_id: Text }

export query guides(_user: User) -> List<Guide> {
  everyone = database.members().list().items.map(member => {
    name = account.saved_name_of(database.state(), member.id)
    Guide { id: member.id, name, is_disabled: member.disabled }
  })

  everyone.sorted_by(guide => guide.name)
}

fn check_can_guide(tx: Tx, guide_id: Str) {
  if tx.members.get(guide_id)?.disabled != false {
    fail calls.invalid("Choose a guide who still has an account.")
  }
}

// Adds a section at the end of the route. `from` is where the head guide saw it end.
export mutation add(
  edit db: State,
  edit tx: Tx,
  id: Text,
  from: Seen<WaypointId>,
  assignment: Assignment,
  end: Place,
) {
  access.check_head_guide(tx, "add a section")
  var plan = access.traverse(db, id).plan
  from.check_unchanged(plan.finish(), "The route now ends somewhere else. Look again.")

  Assignment { name, guide_id } = assignment
  check_can_guide(tx, guide_id)
  drafting.add_section(edit plan, name, guide_id, end)
  summary = "Added the section {name}, for {account.saved_name_of(db, guide_id)}"
  history.save_plan(edit db, tx, id, plan, :planning, summary)
}

export mutation update(
  edit db: State,
  edit tx: Tx,
  id: Text,
  section_id: SectionId,
  change: Edit<Assignment>,
) -> Assignment {
  access.check_head_guide(tx, "rename a section or hand it over")
  var plan = access.traverse(db, id).plan
  was = access.section(plan, section_id)
  Assignment { name, guide_id } = change.over(Assignment { name: was.name, guide_id: was.guide_id })

  var sentences = List<Text>()
  if name != was.name { sentences.push("Renamed the section {was.name} to {name}") }
  if guide_id != was.guide_id {
    check_can_guide(tx, guide_id)
    (old_guide, new_guide) =
      (account.saved_name_of(db, was.guide_id), account.saved_name_of(db, guide_id))
    sentences.push("Handed {name} from {old_guide} to {new_guide}")
  }

  plan.sections = plan.sections.map(section => {
    if section.id == section_id { Section { ..section, name, guide_id } } else { copy section }
  })

  history.save_plan(edit db, tx, id, plan, :planning, sentences.join(". "))
  Assignment { name, guide_id }
}

// This is for a section that was added by mistake, so it never takes a guide's work with it.
export mutation remove(edit db: State, edit tx: Tx, id: Text, seen: Seen<Section>) {
  access.check_head_guide(tx, "remove a section")
  var plan = access.traverse(db, id).plan
  section = access.section(plan, seen.value.id)
  seen.check_unchanged(section)
  leg = plan.only_leg_of_blank(section)
    else fail calls.invalid("Only the last section can be removed, and only while it's blank.")

  _ = plan.paths.swap_remove(leg)
  _ = plan.waypoints.swap_remove(section.end)
  plan.unmark_exit(section.end)
  plan.sections.retain(other => other.id != section.id)
  history.save_plan(edit db, tx, id, plan, :planning, "Removed the section {section.name}")
}
