// The forms and buttons for a leg or a side path.
import calls
import editing { Draft }
import icons { Icon }
import widgets/dialog
import ../../share/plan { Name, PathId, Place, Section, Times, WaypointId }
import ../../share/shown
import ../../src/paths { Destination, Details, SidePath }
import ../../src/traverses { Sheet }
import ./closure_controls { ClosureButtons }
import ./form_parts { ApprovalWarning, Field, FormButtons, FormDialog, WaypointOptions }
import ./waypoint_forms { NewWaypointForm }

// Offers what this person may do to a path.
pub view PathButtons(sheet: Sheet, id: PathId) {
  live path = sheet.plan.path(id)
  live title = sheet.plan.title(@path)
  live is_own = sheet.rights.sections.has(@path.section)
  var is_editing = false
  var is_dividing = false

  <div class="buttons">
    if @is_own and @path.kind is :leg {
      <button
        class="ghost small"
        aria-label="Add a waypoint on {@title}"
        on.click={@is_dividing = true}
      >
        <Icon name={icons.map_pin_plus}/>"Waypoint"
      </button>
      <button class="ghost small" aria-label="Times for {@title}" on.click={@is_editing = true}>
        <Icon name={icons.timer}/>"Times"
      </button>
    }
    if @is_own and @path.kind is not :leg {
      <button class="ghost small" aria-label="Edit path {@title}" on.click={@is_editing = true}>
        <Icon name={icons.pencil}/>"Edit"
      </button>
    }
    <ClosureButtons sheet={sheet} id={id}/>
  </div>
  if @is_editing {
    <PathEditor sheet={sheet} id={id} on.close={@is_editing = false}/>
  }
  if @is_dividing {
    <NewWaypointForm sheet={sheet} leg_id={id} on.close={@is_dividing = false}/>
  }
}

view PathEditor(sheet: Sheet, id: PathId, on.close) {
  live path = sheet.plan.path(id)
  live from = sheet.plan.label(@path.from)
  live to = sheet.plan.label(@path.to)
  live decision = calls.deciding_on(@path)
  var draft = Draft.of(Details { name: @path.name(), times: @path.times })

  fn remove() {
    question = "Remove {sheet.plan.title(@path)}?"
    detail = "If it's only unusable for now, close it instead."
    if await dialog.confirm(question, detail: detail, accept: "Remove", is_destructive: true) {
      await Server.paths.remove(sheet.id, id, @decision.seen)
    }
  }

  <FormDialog title={sheet.plan.title(@path)} on.close={on.close()}>
    <form
      edits={edit @draft}
      key={id}
      on.submit={
        await Server.paths.update(sheet.id, id, form)
        await on.close()
      }
    >
      if @path.kind is not :leg {
        <Field label="Path name" value={edit @draft.name} required/>
      }
      <div class="field-pair">
        <Field
          label="Minutes to {@to}"
          value={edit @draft.times.out}
          inputmode="numeric"
          required
          autofocus
        />
        <Field
          label="Minutes back to {@from}"
          value={edit @draft.times.back}
          inputmode="numeric"
          required
        />
      </div>
      <ApprovalWarning sheet={sheet}/>
      <FormButtons submit="Save" on.cancel={on.close()}>
        if @path.kind is not :leg {
          <button type="button" class="ghost danger" on.click={await remove()}>
            "Remove side path"
          </button>
        }
      </FormButtons>
    </form>
  </FormDialog>
}

pub view NewSidePathForm(sheet: Sheet, section: Section, on.close) {
  live everywhere = sheet.plan.route() + sheet.plan.off_route()
  live starts = @everywhere.filter(id => sheet.plan.sections_at(id).has(section))
  var is_to_new_place = true

  fn save(name: Name, from: WaypointId, to: WaypointId?, end: Place?, times: Times) {
    destination: Destination = match (to, end) {
      (some(known), _) => :known(known)
      (none, some(place)) => :new(place)
      (none, none) => fail calls.invalid("Say where the path leads.")
    }

    await Server.paths.add(sheet.id, section.id, SidePath { name, from, to: destination, times })
    await on.close()
  }

  <FormDialog title="New side path in {shown.name(section.name)}" on.close={on.close()}>
    <form on.submit={await save(form)}>
      <Field label="Path name" name="name" required autofocus autocomplete="off"/>
      <div class="field-pair">
        <label>
          "Starts at"
          <select name="from"><WaypointOptions sheet={sheet} ids={@starts}/></select>
        </label>
        <label>
          "Leads to"
          <select name="to" on.change={@is_to_new_place = value.is_empty()}>
            <option value="">"A new place"</option>
            <WaypointOptions sheet={sheet} ids={@everywhere}/>
          </select>
        </label>
        if @is_to_new_place {
          <Field label="Name of the place" name="end.name" required autocomplete="off"/>
          <Field label="Altitude (m)" name="end.altitude" type="number" required/>
        }
        <Field label="Minutes there" name="times.out" inputmode="numeric" required/>
        <Field label="Minutes back" name="times.back" inputmode="numeric" required/>
      </div>
      <ApprovalWarning sheet={sheet}/>
      <FormButtons submit="Add side path" on.cancel={on.close()}/>
    </form>
  </FormDialog>
}
