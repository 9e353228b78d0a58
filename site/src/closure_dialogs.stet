// Which closure form is open. That isn't kept in the path's row, where it would vanish along with
// the row when someone else changed the plan, and the guide might take the path to be closed.
import ../../share/plan { Closure, PathId }
import ../../src/traverses { Sheet }
import ./closure_forms { CloseForm, TakeBackForm }
import ./form_parts { FormDialog }

// The traverse and the path that this guide has chosen to close.
var closing: (Text, PathId)? = none

// The same for the reason that they've chosen to take back.
var taking_back: (Text, PathId, Closure)? = none

pub fn ask_to_close(traverse_id: Text, id: PathId) { @closing = (traverse_id, id) }

pub fn ask_to_take_back(traverse_id: Text, id: PathId, closure: Closure) {
  @taking_back = (traverse_id, id, closure)
}

// Draw this once on a traverse's screen.
pub view ClosureDialogs(sheet: Sheet) {
  if @closing is some((traverse_id, id)) and traverse_id == sheet.id {
    <UnlessPathHasGone
      sheet={sheet}
      id={id}
      outcome="The path hasn't been closed"
      on.close={@closing = none}
    >
      <CloseForm sheet={sheet} id={id} on.close={@closing = none}/>
    </UnlessPathHasGone>
  }
  if @taking_back is some((traverse_id, id, closure)) and traverse_id == sheet.id {
    <UnlessPathHasGone
      sheet={sheet}
      id={id}
      outcome="The reason hasn't been taken back"
      on.close={@taking_back = none}
    >
      <TakeBackForm
        sheet={sheet}
        id={id}
        closure={closure}
        on.add_reason={ask_to_close(sheet.id, id)}
        on.close={@taking_back = none}
      />
    </UnlessPathHasGone>
  }
}

// Draws a path's form, or else tells the guide the `outcome` of its having gone.
view UnlessPathHasGone(sheet: Sheet, id: PathId, outcome: Str, on.close, children: view()) {
  if sheet.plan.paths.has(id) {
    children()
  } else {
    <FormDialog title={outcome} on.close={on.close()}>
      <p>
        "Its guide has just divided, joined or removed it. Find it again in the plan as it is now."
      </p>
      <footer><button class="primary" on.click={on.close()}>"Look again"</button></footer>
    </FormDialog>
  }
}
