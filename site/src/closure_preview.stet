// What closing a path would do to the retreats, shown before it's closed.
import ../../share/plan { Closure, PathId, Plan, WaypointId }
import ../../share/words
import ./exit_hours { ExitHours }
import ./survey { Survey, time_or_no_way }

pub view Consequences(plan: Plan, id: PathId) {
  live before = Survey(plan)
  live after = Survey(with_closed(plan, id))
  live affected =
    (plan.route() + plan.off_route()).filter(it => @before.minutes(it) != @after.minutes(it))

  <div class="consequences">
    if @affected.is_empty() {
      <p class="muted">"No waypoint's retreat gets longer."</p>
    } else {
      <h3>"These retreats get longer. The limit is {words.duration(plan.limit)}."</h3>
      <ul>
        for waypoint in @affected key waypoint {
          <Consequence before={@before} after={@after} id={waypoint}/>
        }
      </ul>
    }
  </div>
}

view Consequence(before: Survey, after: Survey, id: WaypointId) {
  <li>
    <span>{after.plan.label(id)}</span>
    <span class="muted">"{time_or_no_way(before.minutes(id))} →"</span>
    <strong class.over={after.is_too_far(id)}>{time_or_no_way(after.minutes(id))}</strong>
    <ExitHours plan={after.plan} id={after.exit(id)}/>
  </li>
}

fn with_closed(take plan: Plan, id: PathId) -> Plan {
  if edit plan.paths.get(id) is some(path) {
    path.closures.push(Closure { by: "", at: Moment.epoch(), reason: "Not closed yet" })
  }

  plan
}
