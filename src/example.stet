// A made-up traverse, for a head guide to try the app on. Every section starts out as theirs.
import server/backend { Tx }
import ../share/plan { Minutes, Name, Path, Place, Plan, Section, SectionId, Times, WaypointId }
import ./access
import ./drafting
import ./history
import ./state { State, Traverse }

export mutation load(edit db: State, edit tx: Tx) -> Text {
  access.check_head_guide(tx, "start a traverse")
  traverse = Traverse { name: "Silberkamm (made-up example)", plan: example_plan(tx.user_id) }
  history.begin(edit db, edit tx, traverse, "Loaded the example")
}

// A waypoint, with the times to it from the one before, and back.
data Stop { name: Name, altitude: Int, out: Minutes, back: Minutes, note: Text = "" }

const approach: List<Stop> = [
  Stop { name: "Larch Alp", altitude: 1_720, out: 95, back: 65, note: "Last running water." },
  Stop { name: "Black Tarn", altitude: 2_210, out: 90, back: 60 },
  Stop { name: "Falken Hut", altitude: 2_580, out: 75, back: 50, note: "Winter room and radio." },
]

const ridge: List<Stop> = [
  Stop { name: "Wind Gap", altitude: 2_940, out: 80, back: 55 },
  Stop { name: "Silberhorn", altitude: 3_310, out: 100, back: 75, note: "Exposed to lightning." },
  Stop { name: "The Notch", altitude: 3_050, out: 60, back: 70 },
  Stop { name: "Eagle Col", altitude: 2_790, out: 55, back: 70 },
]

const descent: List<Stop> = [
  Stop { name: "Grey Tower", altitude: 2_920, out: 45, back: 30 },
  Stop { name: "Chamois Saddle", altitude: 2_430, out: 70, back: 105 },
  Stop { name: "Stone Chapel", altitude: 1_800, out: 65, back: 115 },
  Stop { name: "Valbella", altitude: 1_250, out: 55, back: 90 },
]

spec fn is_all_open(plan: Plan) -> Bool {
  every _, path in plan.paths { path.closures.is_empty() }
}

fn example_plan(guide_id: Str) -> Plan {
  claim if succeeds { is_all_open(result) }

  var plan = Plan(Place { name: "Oberried", altitude: 1_180 }, 150)
  first = add_section(edit plan, "Larch valley", guide_id, approach)
  second = add_section(edit plan, "Silver ridge", guide_id, ridge)
  third = add_section(edit plan, "South descent", guide_id, descent)

  cable_car = drafting.add_waypoint(edit plan, Place { name: "Cable car", altitude: 2_050 }, first)
  bivouac = drafting.add_waypoint(edit plan, Place { name: "Bivouac", altitude: 2_600 }, second)
  dam = drafting.add_waypoint(edit plan, Place { name: "Moos Dam", altitude: 1_950 }, second)
  route = plan.route()
  (hut, notch, col) = (route[3], route[6], route[7])
  add_side_path(edit plan, first, "Supply track", hut, cable_car, Times { out: 55, back: 95 })
  add_side_path(edit plan, second, "Notch couloir", notch, bivouac, Times { out: 45, back: 95 })
  add_side_path(edit plan, second, "Moraine path", bivouac, dam, Times { out: 40, back: 110 })
  add_side_path(edit plan, third, "Eagle gully", col, dam, Times { out: 110, back: 190 })
  plan.exits = Set.of([plan.start, cable_car, dam, plan.finish()])
  plan
}

fn add_section(edit plan: Plan, name: Name, guide_id: Str, stops: [Stop]) -> SectionId {
  claim if succeeds and is_all_open(old plan) { is_all_open(plan) }

  id = SectionId(drafting.new_id(edit plan))
  var from = plan.finish()
  for index, stop in stops {
    place = Place { name: stop.name, altitude: stop.altitude, note: stop.note }
    to = drafting.add_waypoint(edit plan, place, if index + 1 < stops.size { id } else { none })
    times = Times { out: stop.out, back: stop.back }
    drafting.add_path(edit plan, Path { section: id, from, to, kind: :leg, times })
    from = to
  }

  plan.sections.push(Section { id, name, guide_id, end: from })
  id
}

fn add_side_path(
  edit plan: Plan,
  section: SectionId,
  name: Name,
  from: WaypointId,
  to: WaypointId,
  times: Times,
) {
  drafting.add_path(edit plan, Path { section, from, to, kind: :side_path(name), times })
}
