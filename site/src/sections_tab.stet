// The plan, section by section. Each guide works on their own, and can read the rest.
import avatar { Avatar }
import icons { Icon }
import ../../share/plan { Section }
import ../../share/shown
import ../../src/traverses { Sheet }
import ./names { saved_name_of }
import ./path_forms { NewSidePathForm }
import ./plan_rows { PathRow, WaypointRow }
import ./section_forms { NewSectionForm, SectionEditor }

pub view SectionsTab(sheet: Sheet) {
  var is_adding = false

  <div class="stack sections">
    for section in sheet.plan.sections { <SectionCard sheet={sheet} section={section}/> }
    if sheet.plan.sections.is_empty() {
      <div class="empty">
        <h2>"No sections yet"</h2>
        <p>
          "The head guide divides the route into sections, and gives each to the guide who knows it best."
        </p>
      </div>
    }
    if sheet.rights.is_head_guide {
      <button class="add-button" on.click={@is_adding = true}>
        <Icon name={icons.plus}/>"Add a section from {sheet.plan.label(sheet.plan.finish())}"
      </button>
    }
  </div>
  if @is_adding {
    <NewSectionForm sheet={sheet} on.close={@is_adding = false}/>
  }
}

view SectionCard(sheet: Sheet, section: Section) {
  live guide = saved_name_of(sheet, section.guide_id)
  live is_own = sheet.rights.sections.has(section.id)
  var is_editing = false

  <section class="card section" class.own={@is_own} aria-label={section.name}>
    <header class="row">
      <Avatar name={@guide}/>
      <hgroup><h2>{shown.name(section.name)}</h2><p>{shown.name(@guide)}</p></hgroup>
      if @is_own { <span class="badge primary">"Your section"</span> }
      if sheet.rights.is_head_guide {
        <button
          class="ghost small end"
          aria-label="Edit or hand over {section.name}"
          on.click={@is_editing = true}
        >
          "Edit or hand over"
        </button>
      }
    </header>
    <div class="side-by-side">
      <Timeline sheet={sheet} section={section}/>
      <SidePaths sheet={sheet} section={section}/>
    </div>
  </section>
  if @is_editing {
    <SectionEditor sheet={sheet} section={section} on.close={@is_editing = false}/>
  }
}

view Timeline(sheet: Sheet, section: Section) {
  live legs = sheet.plan.legs().filter(id => sheet.plan.path(id).section == section.id)

  <ol class="timeline" aria-label="The route through {section.name}">
    // A waypoint outlasts the leg that leaves it, and so does a form that's open in its row.
    for id in @legs key sheet.plan.path(id).from {
      <WaypointRow sheet={sheet} id={sheet.plan.path(id).from}/>
      <PathRow key={id} sheet={sheet} id={id}/>
    }
    <WaypointRow sheet={sheet} id={section.end}/>
  </ol>
}

view SidePaths(sheet: Sheet, section: Section) {
  live paths = sheet.plan.side_paths().filter(id => sheet.plan.path(id).section == section.id)
  live places = sheet.plan.off_route().filter(id => sheet.plan.sections_at(id).has(section))
  var is_adding = false

  <div class="titled-list side-paths">
    <header class="row">
      <h3>"Side paths"</h3>
      if sheet.rights.sections.has(section.id) {
        <button
          class="small end"
          aria-label="Add a side path to {section.name}"
          on.click={@is_adding = true}
        >
          <Icon name={icons.plus}/>"Side path"
        </button>
      }
    </header>
    if @paths.is_empty() { <p class="muted">"None yet."</p> }
    <ul>
      for id in @paths key id { <PathRow sheet={sheet} id={id}/> }
    </ul>
    if not @places.is_empty() {
      <h3>"Places off the route"</h3>
      <ul>
        for id in @places key id { <WaypointRow sheet={sheet} id={id}/> }
      </ul>
    }
  </div>
  if @is_adding {
    <NewSidePathForm sheet={sheet} section={section} on.close={@is_adding = false}/>
  }
}
