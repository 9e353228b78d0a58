// The forms for an outing.
import calls
import editing { Draft }
import widgets/dialog
import ../../share/outing { Outing, OutingId }
import ../../share/pace { as_entered }
import ../../share/plan { WaypointId }
import ../../share/shown
import ../../src/outings
import ../../src/traverses { Sheet }
import ./form_parts { Field, FormButtons, FormDialog, WaypointOptions }

pub view NewOutingForm(sheet: Sheet, on.add: OutingId, on.close) {
  var draft = Draft<Outing>.blank().preset((edit new) => {
    new.first.set(sheet.plan.start)
    new.last.set(sheet.plan.finish())
    new.pace.set(as_entered)
  })

  <FormDialog title="New outing" on.close={on.close()}>
    <form
      edits={edit @draft}
      key={sheet.id}
      on.submit={
        id = await Server.outings.add(sheet.id, form)
        await on.add(id)
      }
    >
      <OutingFields sheet={sheet} outing={edit @draft}/>
      <FormButtons submit="Add outing" on.cancel={on.close()}/>
    </form>
  </FormDialog>
}

pub view OutingEditor(sheet: Sheet, id: OutingId, outing: Outing, on.close) {
  live decision = calls.deciding_on(outing)
  var draft = Draft.of(outing)

  fn delete() {
    if await dialog.confirm(
      "Delete {shown.name(outing.name)}?",
      accept: "Delete",
      is_destructive: true,
    ) {
      await Server.outings.remove(sheet.id, id, @decision.seen)
    }
  }

  <FormDialog title="Edit {shown.name(outing.name)}" on.close={on.close()}>
    <form
      edits={edit @draft}
      key={id}
      on.submit={
        await Server.outings.update(sheet.id, id, form)
        await on.close()
      }
    >
      <OutingFields sheet={sheet} outing={edit @draft}/>
      <FormButtons submit="Save" on.cancel={on.close()}>
        <button type="button" class="ghost danger" on.click={await delete()}>
          "Delete outing"
        </button>
      </FormButtons>
    </form>
  </FormDialog>
}

view OutingFields(sheet: Sheet, edit outing: Draft<Outing>) {
  <Field label="Name" value={edit @outing.name} required autofocus autocomplete="off"/>
  <div class="field-pair">
    <EndField label="First waypoint" sheet={sheet} end={edit @outing.first}/>
    <EndField label="Last waypoint" sheet={sheet} end={edit @outing.last}/>
    <Field label="Start time" type="time" value={edit @outing.start} required/>
    <Field label="Pace (%)" value={edit @outing.pace} inputmode="numeric" required/>
  </div>
  <p class="muted">
    "At 100%, the party takes the times that were entered. A slower one takes more."
  </p>
}

view EndField(label: Str, sheet: Sheet, edit end: Draft<WaypointId>) {
  <label>
    {label}
    <select value={edit @end}>
      if @end.value() is some(id) and not sheet.plan.waypoints.has(id) {
        <option value="{Int(id)}">"(removed)"</option>
      }
      <WaypointOptions sheet={sheet} ids={sheet.plan.route()}/>
    </select>
  </label>
}
