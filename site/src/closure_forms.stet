// The forms for closing a path and for taking back a reason, which closure_dialogs.stet opens.
import calls
import ../../share/plan { Closure, PathId }
import ../../share/shown
import ../../src/closures
import ../../src/traverses { Sheet }
import ./closure_preview { Consequences }
import ./form_parts { ApprovalWarning, FormButtons, FormDialog }
import ./names { shown_guide_of }

pub view CloseForm(sheet: Sheet, id: PathId, on.close) {
  live path = sheet.plan.path(id)

  <FormDialog title="Close {sheet.plan.title(@path)}" on.close={on.close()}>
    // allow(unchecked-edit): the reason starts blank, and is added to any that the path has.
    <form
      on.submit={
        await Server.closures.close(sheet.id, id, form)
        await on.close()
      }
    >
      <label>
        "Why is it unusable?"
        <textarea name="reason" required autofocus placeholder="What you saw, and when"></textarea>
      </label>
      if not @path.is_closed() { <Consequences plan={sheet.plan} id={id}/> }
      if not sheet.rights.sections.has(@path.section) {
        <p>
          "It's in {shown_guide_of(sheet, @path)}'s section, so only they will be able to reopen it."
        </p>
      }
      <ApprovalWarning sheet={sheet}/>
      <FormButtons submit="Close the path" on.cancel={on.close()}/>
    </form>
  </FormDialog>
}

pub view TakeBackForm(sheet: Sheet, id: PathId, closure: Closure, on.add_reason, on.close) {
  live path = sheet.plan.path(id)
  live title = sheet.plan.title(@path)
  live is_last = @path.closures == [closure]
  live decision = calls.deciding_on(@is_last)

  if @is_last and not sheet.rights.sections.has(@path.section) {
    <FormDialog title="The last reason has to stay" on.close={on.close()}>
      <form
        on.submit={
          on.add_reason()
          on.close()
        }
      >
        <p>
          "Taking back “{shown.breakable(closure.reason)}” would reopen {@title}, and only "
          "{shown_guide_of(sheet, @path)} can do that. To correct it, add the right reason first."
        </p>
        <FormButtons submit="Add a reason" on.cancel={on.close()}/>
      </form>
    </FormDialog>
  } else {
    <FormDialog title="Take back your reason?" on.close={on.close()}>
      <form
        on.submit={
          await Server.closures.take_back(sheet.id, id, closure, @decision.seen)
          await on.close()
        }
      >
        <p>"You closed {@title} for “{shown.breakable(closure.reason)}”."</p>
        if @is_last {
          <p class="alert warning">
            "It's the last reason, so the path will reopen, and retreats will use it again."
          </p>
        }
        if @path.closures.has(closure) {
          <ApprovalWarning sheet={sheet}/>
        } else {
          <p>"That reason has already gone."</p>
        }
        <FormButtons submit="Take back" on.cancel={on.close()}/>
      </form>
    </FormDialog>
  }
}
