// Ann makes generated changes to a route. After each, her outing's timetable is read as a party
// would read it, from the words on the page.
import test_tabs { BrowserTab, css }
import server/scenarios { wait }
import ../share/outing { Outing }
import ../share/plan { Path, PathId, Plan, WaypointId }
import ./closures
import ./company { Company, choose, place, times, with_one_section }
import ./main { play }

with scenarios, test_tabs

type Deed = close_leg | close_side_path | divide | join | add_beside | add_side_path | add_place

// `pick` and `other` choose among the paths or waypoints that there are by then.
data Move { deed: Deed, pick: u8, other: u8 }

// There are few different times, so that ways often tie. `name` serves for a reason too.
fn make(team: Company, move: Move, name: Str) {
  plan = team.plan()
  (leg, everywhere) =
    (choose(plan.legs(), move.pick), plan.waypoints.values().map(it => it.place.name))
  (leg_start, leg_end) = (plan.place(plan.path(leg).from).name, plan.place(plan.path(leg).to).name)
  (from, to) = (choose(everywhere, move.pick), choose(everywhere, move.other))
  both_ways = choose([times(10, 10), times(30, 30)], move.other)
  removable = plan.route().filter(id => {
    not ["Start", "Hut", "Col", "End"].has(plan.place(id).name)
      and not plan.side_paths().any(side => plan.path(side).touches(id))
  })

  match move.deed {
    :close_leg => team.ann.send(Server.closures.close(team.id, leg, name))
    :close_side_path if plan.side_paths().size > 0 =>
      team.ann.send(Server.closures.close(team.id, choose(plan.side_paths(), move.pick), name))
    :divide => {
      onward = if move.other % 2 == 0 { none } else { some(times(10, 10)) }
      team.divide(team.ann, leg_start, leg_end, at: name, times(10, 10), onward)
    }
    :join if removable.size > 0 =>
      team.remove_waypoint(team.ann, plan.place(choose(removable, move.pick)).name)
    :add_beside => team.add_side_path(team.ann, name, leg_start, team.known(leg_end), both_ways)
    :add_side_path if from != to =>
      team.add_side_path(team.ann, name, from, team.known(to), both_ways)
    else => team.add_side_path(team.ann, name, from, :new(place(name)), both_ways)
  }
}

// The paths from `at` that a row could mean. With no path named, a party keeps to the route. Any
// name might be taken for the leg's, unless the row says that it's a side path's.
fn meanings(plan: Plan, at: WaypointId, row: Str) -> List<PathId> {
  words = row[6..].replace(" off route", "")
  (place_name, path_name) = words.cut_text(" by ")
  plan.paths.keys().filter(id => {
    path = plan.path(id)
    next = if path.from == at { path.to } else { path.from }
    fits = match path.kind {
      :leg => path_name?.starts_with("side path ") != true
      :side_path(name) => path_name == name or path_name == "side path {name}"
    }

    path.touches(at) and plan.place(next).name == place_name and fits
  })
}

// The reasons are numbered as they're given, so the oldest sorts first.
fn warning_of(plan: Plan, leg: Path) -> Text {
  title = "{plan.place(leg.from).name} – {plan.place(leg.to).name}"
  reasons = leg.closures.map(closure => Text(closure.reason)).sorted()
  if reasons.size > 0 { return " {title} is closed {reasons.join(" ")}" }
  if leg.times is none { " {title} has no times yet" } else { "" }
}

// The party wants the next leg wherever it gets further along its route than before. Anywhere else,
// it's partway round.
fn warnings_at(plan: Plan, outing: Outing, places: [WaypointId]) -> List<Text> {
  var warnings = List<Text>(), furthest = -1
  last = plan.route().find(outing.last) else never
  for id in places {
    if plan.route().find(id) is some(at) and furthest < at < last {
      furthest = at
      warnings.push(warning_of(plan, plan.path(plan.legs()[at])))
    } else {
      warnings.push("")
    }
  }

  warnings
}

fn read_timetable(tab: BrowserTab, plan: Plan, outing: Outing) {
  rows = tab.texts(css(".timetable td:first-child"))
  steps = outing.way(plan)?.steps else never
  warnings = warnings_at(plan, outing, [outing.first] + steps.map(step => step.to))
  expect rows.size == steps.size + 1 and rows[0] == "05:00 Hut{warnings[0]}"
  for i, step in steps {
    (row, warning) = (rows[i + 1], warnings[i + 1])
    expect row.ends_with(warning)
    meant = meanings(plan, step.from, row[..row.size - warning.size])
    expect meant.filter(id => plan.path(id).is_closed() or plan.path(id).times is none) == []
    expect meant == [step.path]
  }
}

// The Sections tab shows every path, with its closures. Whatever it has as closed has to be on the
// party's sheet, in the same order. Each reason is numbered, so the oldest sorts first.
fn read_closed_paths(tab: BrowserTab, sections_tab: BrowserTab, plan: Plan) {
  var expected = List<Text>(), unmatched = plan.legs() + plan.side_paths()
  for row in sections_tab.texts(css("li.path.closed")) {
    at = unmatched.find_where(id => plan.path(id).closures.any(it => row.contains(": {it.reason}")))
      else never
    path = plan.path(unmatched.remove(at))
    (from, to) = (plan.place(path.from).name, plan.place(path.to).name)
    title = if path.name() is some(name) {
      "{name} (side path, {from} to {to})"
    } else {
      "{from} – {to}"
    }

    expected.push("{title} {path.closures.map(it => Text(it.reason)).sorted().join(" ")}")
  }

  expect tab.texts(css(".closed-paths > ul > li")) == expected
  expect expected.size == plan.paths.count((_, path) => path.is_closed())
}

// Returns the timetable's places and warnings after the last move.
fn read_after_each(moves: [Move]) -> List<Text> {
  team = with_one_section()
  for name in ["Col", "Peak", "Tarn"] {
    make(team, Move { deed: :divide, pick: 1, other: 1 }, name)
  }

  // There's a leg before its first waypoint and one after its last, for a way round to use.
  expect team.route_names() == ["Start", "Hut", "Tarn", "Peak", "Col", "End"]
  outing = team.outing("Hut", "Col")
  (tab, sections_tab) = (team.open_outing(outing), team.open(team.bo, "sections"))
  for number, move in moves {
    make(team, move, "New {number.zero_pad(2)}")
    wait(2s)
    read_timetable(tab, team.plan(), outing)
    read_closed_paths(tab, sections_tab, team.plan())
  }

  tab.texts(css(".timetable td:first-child"))
}

test "a timetable reads as the way taken, and warns of what turns it aside" (moves: [Move; 16]) {
  set_time_limit(5m)
  play(() => { _ = read_after_each(moves) })
}

test "it tells which of two equally quick side paths is taken" {
  play(() => {
    deeds: List<Deed> = [:add_beside, :add_beside, :close_leg]
    rows = read_after_each(deeds.map(deed => Move { deed, pick: 1, other: 0 }))
    expect rows[1] is "05:10 Tarn by side path New 00" | "05:10 Tarn by side path New 01"
  })
}

test "a way round that comes back past a closed leg doesn't warn of it again" {
  play(() => {
    // The second side path is from Hut to Col.
    rows = read_after_each([
      Move { deed: :add_beside, pick: 1, other: 0 },
      Move { deed: :add_side_path, pick: 2, other: 3 },
      Move { deed: :close_leg, pick: 1, other: 0 },
      Move { deed: :close_leg, pick: 2, other: 0 },
    ])

    expect rows == [
      "05:00 Hut Hut – Tarn is closed New 02",
      "05:10 Tarn by side path New 00 Tarn – Peak is closed New 03",
      "05:20 Hut by side path New 00",
      "05:50 Col by New 01",
    ]
  })
}
