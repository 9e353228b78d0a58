// The forms and buttons for a waypoint.
import calls
import editing { Draft }
import icons { Icon }
import widgets/dialog
import ../../share/plan { PathId, WaypointId }
import ../../share/words
import ../../src/approvals
import ../../src/traverses { Sheet }
import ../../src/waypoints
import ./exit_hours { HoursForm }
import ./form_parts { ApprovalWarning, Field, FormButtons, FormDialog }

// Offers what this person may do to a waypoint.
pub view WaypointButtons(sheet: Sheet, id: WaypointId) {
  live place = sheet.plan.place(id)
  live is_exit = sheet.plan.exits.has(id)
  live decision = calls.deciding_on(@place)
  var is_editing = false
  var is_setting_hours = false

  fn set_exit(is_safe: Bool) {
    if sheet.approval is not none {
      detail = "This will remove the approval."
      if not await dialog.confirm("Change the exits?", detail: detail, accept: "Change") { return }
    }

    await Server.approvals.set_exit(sheet.id, id, @decision.seen, is_safe)
  }

  <div class="buttons">
    if sheet.rights.is_head_guide {
      verb = if @is_exit { "Unmark" } else { "Mark" }
      <button
        class="ghost small"
        aria-label="{verb} {@place.name} as an exit"
        on.click={await set_exit(not @is_exit)}
      >
        <Icon name={icons.door_open}/>"{verb} exit"
      </button>
    }
    if sheet.rights.is_head_guide and @is_exit {
      <button
        class="ghost small"
        aria-label="Hours for {@place.name}"
        on.click={@is_setting_hours = true}
      >
        <Icon name={icons.clock}/>"Hours"
      </button>
    }
    if sheet.rights.waypoints.has(id) {
      <button class="ghost small" aria-label="Edit {@place.name}" on.click={@is_editing = true}>
        <Icon name={icons.pencil}/>"Edit"
      </button>
    }
  </div>
  if @is_editing {
    <WaypointEditor sheet={sheet} id={id} on.close={@is_editing = false}/>
  }
  if @is_setting_hours {
    <HoursForm sheet={sheet} id={id} on.close={@is_setting_hours = false}/>
  }
}

view WaypointEditor(sheet: Sheet, id: WaypointId, on.close) {
  live place = sheet.plan.place(id)
  live decision = calls.deciding_on(@place)
  var draft = Draft.of(@place)

  <FormDialog title="Edit {sheet.plan.label(id)}" on.close={on.close()}>
    <form
      edits={edit @draft}
      key={id}
      on.submit={
        await Server.waypoints.update(sheet.id, id, form)
        await on.close()
      }
    >
      <div class="field-pair">
        <Field label="Name" value={edit @draft.name} required autofocus/>
        <Field label="Altitude (m)" value={edit @draft.altitude} type="number" required/>
      </div>
      <Field label="Note" value={edit @draft.note} placeholder="Shelter, water, phone signal"/>
      <ApprovalWarning sheet={sheet}/>
      <FormButtons submit="Save" on.cancel={on.close()}>
        if sheet.plan.waypoints.get(id)?.section is not none {
          <button
            type="button"
            class="ghost danger"
            on.click={await Server.waypoints.remove(sheet.id, id, @decision.seen)}
          >
            "Remove waypoint"
          </button>
        }
      </FormButtons>
    </form>
  </FormDialog>
}

pub view NewWaypointForm(sheet: Sheet, leg_id: PathId, on.close) {
  live leg = sheet.plan.path(leg_id)
  live from = sheet.plan.label(@leg.from)
  live to = sheet.plan.label(@leg.to)

  <FormDialog title="New waypoint between {@from} and {@to}" on.close={on.close()}>
    <form
      on.submit={
        await Server.waypoints.add(sheet.id, leg_id, form)
        await on.close()
      }
    >
      <div class="field-pair">
        <Field label="Name" name="place.name" required autofocus autocomplete="off"/>
        <Field label="Altitude (m)" name="place.altitude" type="number" required/>
      </div>
      <Field label="Note" name="place.note" placeholder="Shelter, water, phone signal"/>
      <div class="field-pair">
        <Field label="Minutes from {@from}" name="before.out" inputmode="numeric" required/>
        <Field label="Minutes back to {@from}" name="before.back" inputmode="numeric" required/>
        <Field label="Minutes on to {@to}" name="after.out" inputmode="numeric"/>
        <Field label="Minutes back from {@to}" name="after.back" inputmode="numeric"/>
      </div>
      if @leg.times is some(times) {
        <p>"These replace the whole leg's times, which are {words.times(times)}."</p>
      }
      <p class="muted">
        "Leave the last two blank if there are more waypoints to come before {@to}."
      </p>
      <ApprovalWarning sheet={sheet}/>
      <FormButtons submit="Add waypoint" on.cancel={on.close()}/>
    </form>
  </FormDialog>
}
