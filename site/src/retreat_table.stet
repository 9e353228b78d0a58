// Every waypoint's retreat, as a table to print and carry.
import fields
import extra/data_table
import ../../share/directions { Direction }
import ../../share/plan { WaypointId }
import ../../share/shown
import ../../share/words
import ./closed_paths { ClosedPaths }
import ./exit_hours { ExitHours }
import ./labels { DirectionLabel, RetreatTime }
import ./survey { Survey }

data Row {
  number: Int,  // The waypoint's id.
  name: Text,
  note: Text,
  is_on_route: Bool,
  direction: Direction,
  way: Text,
  minutes: Int?,
  is_too_far: Bool,
}

Row is fields.Fields

fn rows(survey: Survey) -> List<Row> {
  on_route = survey.plan.route().map(id => row(survey, id, is_on_route: true))
  on_route + survey.plan.off_route().map(id => row(survey, id, is_on_route: false))
}

fn row(survey: Survey, id: WaypointId, is_on_route: Bool) -> Row {
  Row {
    number: Int(id),
    name: survey.plan.label(id),
    note: survey.plan.place(id).note,
    is_on_route,
    direction: survey.direction(id),
    way: way_off(survey, id),
    minutes: survey.minutes(id),
    is_too_far: survey.is_too_far(id),
  }
}

fn way_off(survey: Survey, id: WaypointId) -> Text {
  retreat = survey.retreats.get(id) else return ""
  words.way(survey.plan, retreat.steps)
}

pub view RetreatTable(survey: Survey) {
  live columns = [
    data_table.column("name", "From", sortable: false, cell_class: "wrap"),
    data_table.column("direction", "Go", sortable: false, cell_class: "card-top"),
    data_table.column("way", "The way off", sortable: false, cell_class: "wrap"),
    data_table.column("minutes", "Time", sortable: false, cell_class: "card-top"),
  ]
  live table = data_table.table(rows(survey), it => "{it.number}", @columns, is_paged: false)

  <ClosedPaths plan={survey.plan}/>
  <data_table.Table table={@table} label="Retreats" class="retreat-table">
    view cell(it, field) {
      match field {
        "name" => <Origin row={it}/>
        "direction" => <DirectionLabel direction={it.direction}/>
        "way" => {
          "{it.way}"
          <ExitHours plan={survey.plan} id={survey.exit(WaypointId(it.number))}/>
        }
        // With no way off, the "Go" column has said all there is to say.
        else => if it.minutes is not none {
          <RetreatTime minutes={it.minutes} is_too_far={it.is_too_far}/>
        }
      }
    }
  </data_table.Table>
}

view Origin(row: Row) {
  <strong>{row.name}</strong>
  if not row.is_on_route { <small class="muted">" off route"</small> }
  if not row.note.is_blank() { <small class="muted">{shown.breakable(row.note)}</small> }
}
