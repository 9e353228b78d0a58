// The head guide's forms for a traverse as a whole.
import calls
import editing { Draft }
import router
import widgets/dialog
import ../../share/shown
import ../../src/traverses { Settings, Sheet }
import ./form_parts { ApprovalWarning, Field, FormButtons, FormDialog }

pub view NewTraverseForm(on.close) {
  <FormDialog title="New traverse" on.close={on.close()}>
    <form
      on.submit={
        id = await Server.traverses.create(form)
        router.push("/traverses/{id}?tab=sections")
      }
    >
      <Field label="Name" name="name" required autofocus autocomplete="off"/>
      <div class="field-pair">
        <Field label="Starting point" name="start.name" required autocomplete="off"/>
        <Field label="Altitude (m)" name="start.altitude" type="number" required/>
      </div>
      <Field label="Retreat limit (minutes)" name="limit" inputmode="numeric" value="120" required/>
      <FormButtons submit="Start planning" on.cancel={on.close()}/>
    </form>
  </FormDialog>
}

pub view SettingsForm(sheet: Sheet, on.close) {
  live decision = calls.deciding_on(sheet.entries)
  var draft = Draft.of(Settings { name: sheet.name, limit: sheet.plan.limit })

  fn delete() {
    detail = "Every guide's work on it goes too, and so does its history. This can't be undone."
    if await dialog.confirm(
      "Delete {shown.name(sheet.name)}?",
      detail: detail,
      accept: "Delete",
      is_destructive: true,
    ) {
      await Server.traverses.delete(sheet.id, @decision.seen)
      router.replace("/")
    }
  }

  <FormDialog title="Name and limit" on.close={on.close()}>
    <form
      edits={edit @draft}
      key={sheet.id}
      on.submit={
        await Server.traverses.update(sheet.id, form)
        await on.close()
      }
    >
      <Field label="Name" value={edit @draft.name} required/>
      <Field
        label="Retreat limit (minutes)"
        value={edit @draft.limit}
        inputmode="numeric"
        required
        autofocus
      />
      if @draft.limit.value() != sheet.plan.limit { <ApprovalWarning sheet={sheet}/> }
      <FormButtons submit="Save" on.cancel={on.close()}>
        <button type="button" class="ghost danger" on.click={await delete()}>
          "Delete traverse"
        </button>
      </FormButtons>
    </form>
  </FormDialog>
}
