// The head guide's forms for a section.
import calls
import editing { Draft }
import ../../share/plan { Section }
import ../../share/shown
import ../../src/sections { Assignment, Guide }
import ../../src/traverses { Sheet }
import ./form_parts { ApprovalWarning, Field, FormButtons, FormDialog }

pub view NewSectionForm(sheet: Sheet, on.close) {
  live guides = Server.sections.guides()
  live from = sheet.plan.finish()
  live decision = calls.deciding_on(@from)

  <FormDialog title="New section from {sheet.plan.label(@from)}" on.close={on.close()}>
    <form
      on.submit={
        await Server.sections.add(sheet.id, @decision.seen, form)
        await on.close()
      }
    >
      <Field label="Section name" name="assignment.name" required autofocus autocomplete="off"/>
      <label>
        "Guide"
        <select name="assignment.guide_id" required>
          <option value="">"Choose a guide"</option>
          <GuideOptions guides={@guides else []}/>
        </select>
      </label>
      <div class="field-pair">
        <Field label="Ends at" name="end.name" required autocomplete="off"/>
        <Field label="Altitude (m)" name="end.altitude" type="number" required/>
      </div>
      <p class="muted">"Its guide adds the waypoints in between, and the walking times."</p>
      <ApprovalWarning sheet={sheet}/>
      <FormButtons submit="Add section" on.cancel={on.close()}/>
    </form>
  </FormDialog>
}

pub view SectionEditor(sheet: Sheet, section: Section, on.close) {
  live guides = Server.sections.guides()
  live decision = calls.deciding_on(section)
  var draft = Draft.of(Assignment { name: section.name, guide_id: section.guide_id })

  <FormDialog title="Edit {shown.name(section.name)}" on.close={on.close()}>
    <form
      edits={edit @draft}
      key={section.id}
      on.submit={
        await Server.sections.update(sheet.id, section.id, form)
        await on.close()
      }
    >
      <Field label="Section name" value={edit @draft.name} required autofocus/>
      <label>
        "Guide"
        <select value={edit @draft.guide_id}>
          <GuideOptions guides={@guides else []} current={section.guide_id}/>
        </select>
      </label>
      <p class="muted">"Only this guide can change the section's times, or reopen its paths."</p>
      <ApprovalWarning sheet={sheet}/>
      <FormButtons submit="Save" on.cancel={on.close()}>
        if sheet.plan.only_leg_of_blank(section) is not none {
          <button
            type="button"
            class="ghost danger"
            on.click={await Server.sections.remove(sheet.id, @decision.seen)}
          >
            "Remove section"
          </button>
        }
      </FormButtons>
    </form>
  </FormDialog>
}

view GuideOptions(guides: [Guide], current: Str = "") {
  for guide in guides if not guide.is_disabled or guide.id == current {
    <option value={guide.id}>{guide.name}</option>
  }
}
