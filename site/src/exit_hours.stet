// An exit's hours, and the head guide's form for them.
import editing { Draft }
import ../../share/plan { Plan, WaypointId }
import ../../share/words
import ../../src/approvals
import ../../src/traverses { Sheet }
import ./form_parts { ApprovalWarning, Field, FormButtons, FormDialog }

// Draws nothing unless the place has hours.
pub view ExitHours(plan: Plan, id: WaypointId?) {
  if id is some(exit) and plan.hours.get(exit) is some(open) {
    " "<span class="hours">"(open {words.opening_hours(open)})"</span>
  }
}

pub view HoursForm(sheet: Sheet, id: WaypointId, on.close) {
  var draft = Draft.of(sheet.plan.hours.get(id))

  <FormDialog title="Hours for {sheet.plan.label(id)}" on.close={on.close()}>
    <form
      edits={edit @draft}
      key={id}
      on.submit={
        await Server.approvals.set_hours(sheet.id, id, form)
        await on.close()
      }
    >
      <label>
        <input type="checkbox" checked={edit @draft}/>"Only open at these times each day"
      </label>
      <div class="field-pair">
        <Field label="Opens" type="time" value={edit @draft.opens} autofocus/>
        <Field label="Closes" type="time" value={edit @draft.closes}/>
      </div>
      <p class="muted">"Both minutes count as open. Untick the box if it's always open."</p>
      <ApprovalWarning sheet={sheet}/>
      <FormButtons submit="Save" on.cancel={on.close()}/>
    </form>
  </FormDialog>
}
