// Closing a path, with a look at what that would do, taking back a reason, and reopening it.
import calls
import icons { Icon }
import locale
import widgets/dialog
import ../../share/plan { Closure, PathId, Plan, WaypointId }
import ../../share/typed
import ../../share/words
import ../../src/closures
import ../../src/traverses { Sheet }
import ./exit_hours { ExitHours }
import ./form_parts { ApprovalWarning, FormButtons, FormDialog }
import ./names { guide_of, name_of }
import ./survey { Survey, time_or_no_way }

// The traverse and the path that this guide has chosen to close.
var closing: (Text, PathId)? = none

// The same for the reason that they've chosen to take back.
var taking_back: (Text, PathId, Closure)? = none

pub view ClosureNotes(sheet: Sheet, id: PathId) {
  live path = sheet.plan.path(id)

  for i, closure in @path.closures key i {
    <small class="closure">
      "Closed by {name_of(sheet, closure.by)}: "<bdi>{typed.breakable(closure.reason)}</bdi>" "
      <span class="muted">{locale.date_time(closure.at)}</span>
      if closure.by == sheet.rights.user_id {
        " "
        <button
          class="ghost small"
          aria-label="Take back “{closure.reason}”: {sheet.plan.title(@path)}"
          on.click={@taking_back = (sheet.id, id, closure)}
        >
          <Icon name={icons.undo_2}/>"Take back"
        </button>
      }
    </small>
  }
  if @path.is_closed() and not sheet.rights.sections.has(@path.section) {
    <small class="muted">"Only {guide_of(sheet, @path)} can reopen it."</small>
  }
}

pub view ClosureButtons(sheet: Sheet, id: PathId) {
  live path = sheet.plan.path(id)
  live title = sheet.plan.title(@path)
  live is_own = sheet.rights.sections.has(@path.section)
  live decision = calls.deciding_on(@path.closures)

  fn reopen() {
    reasons = @path.closures.map(
      closure => "{name_of(sheet, closure.by)}: “{typed.breakable(closure.reason)}”"
    )
    var detail = "Retreats will use it again. It was closed by {reasons.join(", and by ")}"
    if sheet.approval is not none { detail.add(" This will remove the head guide's approval.") }
    if await dialog.confirm("Reopen {@title}?", detail: detail, accept: "Reopen") {
      await Server.closures.reopen(sheet.id, id, @decision.seen)
    }
  }

  label = if @path.is_closed() { "Add a reason" } else { "Close" }

  <button class="ghost small" aria-label="{label}: {@title}" on.click={@closing = (sheet.id, id)}>
    <Icon name={icons.ban}/>{label}
  </button>
  if @path.is_closed() and @is_own {
    <button class="small" aria-label="Reopen: {@title}" on.click={await reopen()}>"Reopen"</button>
  }
}

// Draw this once on a traverse's screen. If it were in the path's row, it would vanish along with
// that when someone else changed the plan, and the guide might take the path to be closed.
pub view CloseDialog(sheet: Sheet) {
  if @closing is some((traverse_id, id)) and traverse_id == sheet.id {
    if sheet.plan.paths.has(id) {
      <CloseForm sheet={sheet} id={id} on.close={@closing = none}/>
    } else {
      <PathHasGone title="The path hasn't been closed" on.close={@closing = none}/>
    }
  }
}

view PathHasGone(title: Str, on.close) {
  <FormDialog title={title} on.close={on.close()}>
    <p>
      "Its guide has just divided, joined or removed it. Find it again in the plan as it is now."
    </p>
    <footer><button class="primary" on.click={on.close()}>"Look again"</button></footer>
  </FormDialog>
}

view CloseForm(sheet: Sheet, id: PathId, on.close) {
  live path = sheet.plan.path(id)

  <FormDialog title="Close {sheet.plan.title(@path)}" on.close={on.close()}>
    // allow(unchecked-edit): the reason starts blank, and is added to any that the path has.
    <form
      on.submit={
        await Server.closures.close(sheet.id, id, form)
        await on.close()
      }
    >
      <label>
        "Why is it unusable?"
        <textarea name="reason" required autofocus placeholder="What you saw, and when"></textarea>
      </label>
      if not @path.is_closed() { <Consequences plan={sheet.plan} id={id}/> }
      if not sheet.rights.sections.has(@path.section) {
        <p>"It's in {guide_of(sheet, @path)}'s section, so only they will be able to reopen it."</p>
      }
      <ApprovalWarning sheet={sheet}/>
      <FormButtons submit="Close the path" on.cancel={on.close()}/>
    </form>
  </FormDialog>
}

view Consequences(plan: Plan, id: PathId) {
  live before = Survey(plan)
  live after = Survey(with_closed(plan, id))
  live affected =
    (plan.route() + plan.off_route()).filter(it => @before.minutes(it) != @after.minutes(it))

  <div class="consequences">
    if @affected.is_empty() {
      <p class="muted">"No waypoint's retreat gets longer."</p>
    } else {
      <h3>"These retreats get longer. The limit is {words.duration(plan.limit)}."</h3>
      <ul>
        for waypoint in @affected key waypoint {
          <Consequence before={@before} after={@after} id={waypoint}/>
        }
      </ul>
    }
  </div>
}

view Consequence(before: Survey, after: Survey, id: WaypointId) {
  <li>
    <span>{after.plan.label(id)}</span>
    <span class="muted">"{time_or_no_way(before.minutes(id))} →"</span>
    <strong class.over={after.is_too_far(id)}>{time_or_no_way(after.minutes(id))}</strong>
    <ExitHours plan={after.plan} id={after.exit(id)}/>
  </li>
}

fn with_closed(take plan: Plan, id: PathId) -> Plan {
  if edit plan.paths.get(id) is some(path) {
    path.closures.push(Closure { by: "", at: Moment.epoch(), reason: "Not closed yet" })
  }

  plan
}

// Draw this once on a traverse's screen too, so that the question outlasts its row.
pub view TakeBackDialog(sheet: Sheet) {
  if @taking_back is some((traverse_id, id, closure)) and traverse_id == sheet.id {
    if sheet.plan.paths.has(id) {
      <TakeBackForm sheet={sheet} id={id} closure={closure} on.close={@taking_back = none}/>
    } else {
      <PathHasGone title="The reason hasn't been taken back" on.close={@taking_back = none}/>
    }
  }
}

view TakeBackForm(sheet: Sheet, id: PathId, closure: Closure, on.close) {
  live path = sheet.plan.path(id)
  live title = sheet.plan.title(@path)
  live is_last = @path.closures == [closure]
  live decision = calls.deciding_on(@is_last)

  if @is_last and not sheet.rights.sections.has(@path.section) {
    <FormDialog title="The last reason has to stay" on.close={on.close()}>
      <form
        on.submit={
          @closing = (sheet.id, id)
          on.close()
        }
      >
        <p>
          "Taking back “{typed.breakable(closure.reason)}” would reopen {@title}, and only "
          "{guide_of(sheet, @path)} can do that. To correct it, add the right reason first."
        </p>
        <FormButtons submit="Add a reason" on.cancel={on.close()}/>
      </form>
    </FormDialog>
  } else {
    <FormDialog title="Take back your reason?" on.close={on.close()}>
      <form
        on.submit={
          await Server.closures.take_back(sheet.id, id, closure, @decision.seen)
          await on.close()
        }
      >
        <p>"You closed {@title} for “{typed.breakable(closure.reason)}”."</p>
        if @is_last {
          <p class="alert warning">
            "It's the last reason, so the path will reopen, and retreats will use it again."
          </p>
        }
        if @path.closures.has(closure) {
          <ApprovalWarning sheet={sheet}/>
        } else {
          <p>"That reason has already gone."</p>
        }
        <FormButtons submit="Take back" on.cancel={on.close()}/>
      </form>
    </FormDialog>
  }
}
