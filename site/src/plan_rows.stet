// A waypoint or a path, as a row of a section.
import ../../share/plan { PathId, WaypointId }
import ../../share/shown
import ../../share/words
import ../../src/traverses { Sheet }
import ./closure_controls { ClosureNotes }
import ./exit_hours { ExitHours }
import ./path_forms { PathButtons }
import ./waypoint_forms { WaypointButtons }

pub view WaypointRow(sheet: Sheet, id: WaypointId) {
  live place = sheet.plan.place(id)
  live is_exit = sheet.plan.exits.has(id)

  <li class="waypoint" class.exit={@is_exit}>
    <div class="facts">
      <strong>{sheet.plan.label(id)}</strong>
      <span class="muted">{words.altitude(@place.altitude)}</span>
      if @is_exit { <span class="badge success">"Safe exit"</span> }
      <ExitHours plan={sheet.plan} id={id}/>
      if not @place.note.is_blank() {
        <small class="muted">{shown.breakable(@place.note)}</small>
      }
    </div>
    <WaypointButtons sheet={sheet} id={id}/>
  </li>
}

pub view PathRow(sheet: Sheet, id: PathId) {
  live path = sheet.plan.path(id)

  <li class="path" class.closed={@path.is_closed()}>
    <div class="facts">
      if @path.kind is :side_path(name) {
        <strong>{shown.name(name)}</strong>
        <span class="muted">"{sheet.plan.label(@path.from)} to {sheet.plan.label(@path.to)}"</span>
      }
      if @path.times is some(times) {
        <span class="times">
          <span>"{words.duration(times.out)} out"</span>
          <span>"{words.duration(times.back)} back"</span>
        </span>
      } else {
        <span class="badge warning">"No times yet"</span>
      }
      <ClosureNotes sheet={sheet} id={id}/>
    </div>
    <PathButtons sheet={sheet} id={id}/>
  </li>
}
