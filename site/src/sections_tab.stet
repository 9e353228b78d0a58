// The plan, section by section. Each guide works on their own, and can read the rest.
import avatar { Avatar }
import icons { Icon }
import ../../share/plan { Section }
import ../../src/traverses { Sheet }
import ./names { name_of }
import ./section_forms { NewSectionForm, SectionEditor }

pub view SectionsTab(sheet: Sheet) {
  var is_adding = false

  <div class="stack sections">
    for section in sheet.plan.sections { <SectionCard sheet={sheet} section={section}/> }
    if sheet.plan.sections.is_empty() {
      <div class="empty">
        <h2>"No sections yet"</h2>
        <p>
          "The head guide divides the route into sections, and gives each to the guide who knows it best."
        </p>
      </div>
    }
    if sheet.rights.is_head_guide {
      <button class="add-section" on.click={@is_adding = true}>
        <Icon name={icons.plus}/>"Add a section from {sheet.plan.place(sheet.plan.finish()).name}"
      </button>
    }
  </div>
  if @is_adding {
    <NewSectionForm sheet={sheet} on.close={@is_adding = false}/>
  }
}

view SectionCard(sheet: Sheet, section: Section) {
  live guide = name_of(sheet, section.guide_id)
  live is_own = sheet.rights.sections.has(section.id)
  var is_editing = false

  <section class="card section" class.own={@is_own} aria-label={section.name}>
    <header class="row">
      <Avatar name={@guide}/>
      <hgroup><h2>{section.name}</h2><p>{@guide}</p></hgroup>
      if @is_own { <span class="badge primary">"Your section"</span> }
      if sheet.rights.is_head_guide {
        <button
          class="ghost small end"
          aria-label="Edit or hand over {section.name}"
          on.click={@is_editing = true}
        >
          "Edit or hand over"
        </button>
      }
    </header>
  </section>
  if @is_editing {
    <SectionEditor sheet={sheet} section={section} on.close={@is_editing = false}/>
  }
}
