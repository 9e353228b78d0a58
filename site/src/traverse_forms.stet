// The head guide's forms for a traverse as a whole.
import ./layout { Field, FormButtons, FormDialog }
import ../../src/traverses

pub view NewTraverseForm(on.close) {
  <FormDialog title="New traverse" on.close={on.close()}>
    <form
      on.submit={
        _ = await Server.traverses.create(form)
        on.close()
      }
    >
      <Field label="Name" name="name" required autofocus autocomplete="off"/>
      <div class="field-pair">
        <Field label="Starting point" name="start.name" required autocomplete="off"/>
        <Field label="Altitude (m)" name="start.altitude" type="number" required/>
      </div>
      <Field label="Retreat limit (minutes)" name="limit" inputmode="numeric" value="120" required/>
      <FormButtons submit="Start planning" on.cancel={on.close()}/>
    </form>
  </FormDialog>
}
