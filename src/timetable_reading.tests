// Ann makes generated changes to a route. After each, her outing's timetable is read as a party
// would read it, from the words on the page.
import test_tabs { BrowserTab, css }
import server/scenarios { wait }
import ../share/outing { Outing }
import ../share/plan { PathId, Plan, WaypointId }
import ./closures
import ./company { Company, place, times, with_one_section }
import ./main { play }
import ./waypoints

with scenarios, test_tabs

type Deed = close_leg | close_side_path | divide | add_beside | add_side_path | add_place

// `pick` and `other` choose among the paths or waypoints that there are by then.
data Move { deed: Deed, pick: u8, other: u8 }

fn choose<T: Copy + Owned>(options: [T], pick: u8) -> T { options[Int(pick) % options.size] }

// There are few different times, so that ways often tie.
fn make(team: Company, move: Move, name: Str) {
  plan = team.plan()
  (leg, everywhere) = (choose(plan.legs(), move.pick), plan.waypoints.keys())
  (from, to) = (choose(everywhere, move.pick), choose(everywhere, move.other))
  minutes = choose([10, 30], move.other)
  match move.deed {
    :close_leg => team.ann.send(Server.closures.close(team.id, leg, name))
    :close_side_path if plan.side_paths().size > 0 =>
      team.ann.send(Server.closures.close(team.id, choose(plan.side_paths(), move.pick), name))
    :divide => {
      onward = if move.other % 2 == 0 { none } else { some(times(10, 10)) }
      team.ann.send(Server.waypoints.add(team.id, leg, place(name), times(10, 10), onward))
    }
    :add_beside => {
      ends = plan.path(leg)
      team.add_track(name, plan.place(ends.from).name, :known(ends.to), minutes)
    }
    :add_side_path if from != to => team.add_track(name, plan.place(from).name, :known(to), minutes)
    else => team.add_track(name, plan.place(from).name, :new(place(name)), minutes)
  }
}

// The paths from `at` that a row could mean. With no path named, a party keeps to the route.
fn meanings(plan: Plan, at: WaypointId, row: Str) -> List<PathId> {
  words = row[6..].replace(" off route", "")
  (place_name, path_name) = words.cut_text(" by ")
  plan.paths.keys().filter(id => {
    path = plan.path(id)
    next = if path.from == at { path.to } else { path.from }
    path.touches(at) and plan.place(next).name == place_name and path.name() == path_name
  })
}

fn read_paths(tab: BrowserTab, plan: Plan, outing: Outing) {
  rows = tab.texts(css(".timetable td:first-child"))
  steps = outing.way(plan) else never
  expect rows.size == steps.size + 1 and rows[0] == "05:00 {plan.place(outing.first).name}"
  for i, step in steps {
    meant = meanings(plan, step.from, rows[i + 1])
    expect meant.filter(id => plan.path(id).is_closed() or plan.path(id).times is none) == []
    expect meant == [step.path]
  }
}

test "a timetable reads as the way that the party takes" (moves: [Move; 16]) {
  set_time_limit(5m)
  play(() => {
    team = with_one_section()
    for name in ["Col", "Peak", "Tarn"] {
      make(team, Move { deed: :divide, pick: 1, other: 1 }, name)
    }

    // There's a leg before its first waypoint and one after its last, for a way round to use.
    route = team.route_names()
    outing = team.outing(route[1], route[4])
    tab = team.open(team.ann, "outings&outing={Int(team.add_outing(outing))}")
    for number, move in moves {
      make(team, move, "New {number}")
      wait(2s)
      read_paths(tab, team.plan(), outing)
    }
  })
}
