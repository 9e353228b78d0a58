// Whether a traverse is approved, and if not, what took the approval away or stands in its way.
import calls
import icons { Icon }
import locale
import widgets/dialog
import ../../share/directions
import ../../share/plan { Plan }
import ../../share/readiness
import ../../share/retreats
import ../../share/shown
import ../../share/words
import ../../src/approvals
import ../../src/traverses { Sheet }
import ./names { shown_name_of }
import ./out_of_date { OutOfDateWarning }

pub view ApprovalBanner(sheet: Sheet) {
  live obstacles = readiness.obstacles(sheet.plan)
  live decision = calls.deciding_on(sheet.revision)

  fn approve() {
    if await dialog.confirm(
      "Approve {shown.name(sheet.name)}?",
      detail: briefing(sheet.plan),
      accept: "Approve",
    ) {
      await Server.approvals.approve(sheet.id, @decision.seen)
    }
  }

  <div class="approval" class.approved={sheet.approval is not none} role="status">
    if sheet.approval is some(approval) {
      <Icon name={icons.badge_check}/>
      <div>
        <p>
          <strong>"Approved"</strong>
          " by {shown_name_of(sheet, approval.by)} on {locale.date_time(approval.at)}."
        </p>
        // An earlier release may have approved a route that's cut.
        for i, obstacle in @obstacles key i { <p class="over">{obstacle.sentence()}</p> }
      </div>
      <OutOfDateWarning/>
      if sheet.rights.is_head_guide {
        <button class="ghost" on.click={await Server.approvals.withdraw(sheet.id)}>
          "Withdraw approval"
        </button>
      }
    } else {
      <Icon name={icons.circle_dashed}/>
      <div>
        <p>
          <strong>"Not approved."</strong>
          if @obstacles.is_empty() { " It's ready for the head guide." }
          for i, obstacle in @obstacles key i { " {obstacle.sentence()}" }
        </p>
        if sheet.lapse is some(lapse) {
          <p class="lapse">
            "The approval ended with this, by {shown.name(lapse.author)}: “{shown.breakable(lapse.summary)}”"
          </p>
        }
      </div>
      <OutOfDateWarning/>
      if sheet.rights.is_head_guide {
        <button class="primary" disabled={not @obstacles.is_empty()} on.click={await approve()}>
          "Approve the plan"
        </button>
      }
    }
  </div>
}

// What the head guide should have in mind, though it doesn't stop an approval.
fn briefing(plan: Plan) -> Text {
  var text = "Every waypoint of the route is within {words.duration(plan.limit)} of an exit."
  closed = plan.paths.values().filter(path => path.is_closed()).map(path => plan.title(path))
  if not closed.is_empty() { text.add(" Still closed: {closed.join(", ")}.") }

  long = directions.long_legs(plan, retreats.find(plan)).map(((id, _)) => plan.title(plan.path(id)))
  if not long.is_empty() {
    text.add(" Over the limit between waypoints: {long.join(", ")}.")
  }

  text
}
