// What a path's row shows of its closures, and its buttons for changing them.
import calls
import icons { Icon }
import locale
import widgets/dialog
import ../../share/plan { PathId }
import ../../share/shown
import ../../src/closures
import ../../src/traverses { Sheet }
import ./closure_dialogs { ask_to_close, ask_to_take_back }
import ./names { shown_guide_of, shown_name_of }

pub view ClosureNotes(sheet: Sheet, id: PathId) {
  live path = sheet.plan.path(id)

  for i, closure in @path.closures key i {
    <small class="closure">
      "Closed by {shown_name_of(sheet, closure.by)}: "
      <bdi>{shown.breakable(closure.reason)}</bdi>" "
      <span class="muted">{locale.date_time(closure.at)}</span>
      if closure.by == sheet.rights.user_id {
        " "
        <button
          class="ghost small"
          aria-label="Take back “{closure.reason}”: {sheet.plan.title(@path)}"
          on.click={ask_to_take_back(sheet.id, id, closure)}
        >
          <Icon name={icons.undo_2}/>"Take back"
        </button>
      }
    </small>
  }
  if @path.is_closed() and not sheet.rights.sections.has(@path.section) {
    <small class="muted">"Only {shown_guide_of(sheet, @path)} can reopen it."</small>
  }
}

pub view ClosureButtons(sheet: Sheet, id: PathId) {
  live path = sheet.plan.path(id)
  live title = sheet.plan.title(@path)
  live is_own = sheet.rights.sections.has(@path.section)
  live decision = calls.deciding_on(@path.closures)

  fn reopen() {
    reasons = @path.closures.map(
      closure => "{shown_name_of(sheet, closure.by)}: “{shown.breakable(closure.reason)}”"
    )
    var detail = "Retreats will use it again. It was closed by {reasons.join(", and by ")}"
    if sheet.approval is not none { detail.add(" This will remove the head guide's approval.") }
    if await dialog.confirm("Reopen {@title}?", detail: detail, accept: "Reopen") {
      await Server.closures.reopen(sheet.id, id, @decision.seen)
    }
  }

  label = if @path.is_closed() { "Add a reason" } else { "Close" }

  <button class="ghost small" aria-label="{label}: {@title}" on.click={ask_to_close(sheet.id, id)}>
    <Icon name={icons.ban}/>{label}
  </button>
  if @path.is_closed() and @is_own {
    <button class="small" aria-label="Reopen: {@title}" on.click={await reopen()}>"Reopen"</button>
  }
}
