// An outing's timetable, to print and carry.
import fields
import icons { Icon }
import extra/data_table
import ../../share/plan { Path, Plan }
import ../../share/timed_retreats
import ../../share/timetable { Row }
import ../../share/words
import ./closed_paths { ClosedPaths, Reasons }
import ./exit_hours { ExitHours }
import ./labels { DirectionLabel, RetreatTime }

// A party may come to a place twice, so a line is known by its position.
data Line { position: Int }

Line is fields.Fields

pub view TimetableTable(plan: Plan, rows: List<Row>) {
  live route = Set.of(plan.route())
  live columns = [
    data_table.column("place", "Arrives", sortable: false, cell_class: "wrap", has_data: false),
    data_table.column(
      "direction",
      "Retreat",
      sortable: false,
      width: 140,
      cell_class: "card-top",
      has_data: false,
    ),
    data_table.column("way", "The way off", sortable: false, cell_class: "wrap", has_data: false),
    data_table.column(
      "minutes",
      "Time",
      sortable: false,
      width: 110,
      numeric: true,
      cell_class: "card-top",
      has_data: false,
    ),
  ]
  live lines = List.filled_by(rows.size, position => Line { position })
  live table = data_table.table(@lines, it => "{it.position}", @columns, is_paged: false)

  <ClosedPaths plan={plan}/>
  <data_table.Table table={@table} label="Timetable" class="retreat-table timetable">
    view cell(it, field) {
      row = rows.get(it.position) else return
      match field {
        "place" => <Arrival plan={plan} row={row} is_on_route={@route.has(row.arrival.place)}/>
        "direction" => <DirectionLabel direction={timed_retreats.direction(plan, row.retreat)}/>
        "way" => <WayOff plan={plan} row={row}/>
        else => <RetreatTime minutes={row.retreat?.minutes} is_too_far={row.is_too_far(plan)}/>
      }
    }
  </data_table.Table>
}

view Arrival(plan: Plan, row: Row, is_on_route: Bool) {
  <div class="stop">
    <span class="arrival">{words.clock(row.arrival.minute)}</span>
    " "
    <strong>
      if row.path is some(path) {
        {words.stage(plan, path, row.arrival.place)}
      } else {
        {plan.label(row.arrival.place)}
      }
    </strong>
    if not is_on_route { <span class="muted">" off route"</span> }
    <ExitHours plan={plan} id={row.arrival.place}/>
  </div>
  if row.blocked_leg is some(id) { <BlockedLeg plan={plan} leg={plan.path(id)}/> }
}

view BlockedLeg(plan: Plan, leg: Path) {
  <div class="blocked-leg" role="note" aria-label="Next leg">
    <Icon name={icons.triangle_alert}/>
    <div>
      if leg.is_closed() {
        <strong>"{plan.title(leg)} is closed"</strong>
        <Reasons path={leg}/>
      } else {
        <strong>"{plan.title(leg)} has no times yet"</strong>
      }
    </div>
  </div>
}

view WayOff(plan: Plan, row: Row) {
  if row.retreat is some(retreat) and not retreat.steps.is_empty() {
    {words.way(plan, retreat.steps)}<ExitHours plan={plan} id={retreat.exit}/>
    if retreat.waiting > 0 {
      <div>"Includes {words.duration(retreat.waiting)} of waiting"</div>
    }
    if retreat.leave_by(plan, row.arrival) is some(minute) {
      <div class="leave-by">"Leave by {words.clock(minute)}"</div>
    }
  }
}
