// Three people make generated changes to one traverse, whether or not they're allowed to. The
// server has to accept just those that the model does, and end up with the same traverse.
import calls { Edit, Seen }
import random
import server/scenarios { Reply, TestClient, wait }
import ../share/hours { Hours, since_midnight }
import ../share/outing { Outing, OutingId }
import ../share/plan { Closure, Path, PathId, Place, Plan, Section, Times, WaypointId }
import ../share/sketch { clock_time, open_between }
import ../share/words
import ./approvals
import ./closures
import ./company { Company, choose, place, times, with_exits }
import ./main { play }
import ./model { Change, Given, Ground, Model, Part, Person, Trip, Way }
import ./outings
import ./paths { Details, SidePath }
import ./sections { Assignment }
import ./traverses { Settings, Sheet }
import ./waypoints

type Deed =
  | close
  | take_back
  | reopen
  | time
  | divide
  | rename_waypoint
  | remove_waypoint
  | add_side_path
  | add_place
  | remove_path
  | set_exit
  | set_hours
  | set_limit
  | add_section
  | hand_over
  | remove_section
  | rename
  | approve
  | withdraw
  | add_outing
  | change_outing
  | remove_outing

// Most moves are handed to someone who has the right, or else few would get past that check.
type Manner = as_is | rightful | rightful_too | stale

// `pick` and `other` choose among the paths, waypoints or sections that there are by then.
data Move { by: Person, manner: Manner, deed: Deed, pick: u8, other: u8 }

test "the server agrees with the model on any mix of changes" (moves: [Move; 30]) with scenarios {
  set_time_limit(5m)
  play(() => { _ = make_moves(with_exits(), moves) })
}

test "in long mixes, each kind of change is both accepted and refused" with scenarios {
  set_time_limit(5m)
  play(() => {
    var rng = random.new(1), outcomes = Set<(Deed, Bool)>()
    for round in 0..15 {
      moves = List.filled_by(100, _ => Move {
        by: Person.all[rng.below(3)],
        manner: Manner.all[rng.below(4)],
        deed: Deed.all[rng.below(Deed.all.size)],
        pick: u8(rng.below(256)),
        other: u8(rng.below(256)),
      })

      for outcome in make_moves(with_exits("{round}-"), moves) { outcomes.add(outcome) }
    }

    expect Deed.all.filter(deed => not outcomes.has((deed, true))) == []
    expect Deed.all.filter(deed => not outcomes.has((deed, false))) == []
  })
}

// Returns each move's deed, and whether it was accepted.
fn make_moves(team: Company, moves: [Move]) -> List<(Deed, Bool)> {
  var before = team.sheet(), outcomes = List<(Deed, Bool)>()
  head_id = copy before.rights.user_id
  ids: List<Text> = [head_id, team.ann_id, team.bo_id]
  var model = as_model(before, ids)
  for number, move in moves {
    change = choose_change(model, move, "New {number}", wait_for_next_tick())
    by = if move.manner is :as_is { move.by } else { model.ground.who_may(change, move.by) }
    expected = model.after(by, change, move.manner is :stale)
    who = [copy team.head, copy team.ann, copy team.bo][Int(by)]
    status = send(who, before, ids, change, move.manner is :stale).status()
    after = team.sheet()

    if expected is some(next) {
      expect status == 200
      expect as_model(after, ids) == next
      model = next
    } else {
      expect 400 <= status < 500 and after == before
    }

    // These don't rest on the model.
    if after.plan != before.plan { expect after.approval is none }
    for id, path in before.plan.paths {
      if path.is_closed() and before.plan.section(path.section)?.guide_id != ids[Int(by)] {
        expect after.plan.path(id).is_closed()
      }
    }

    outcomes.push((move.deed, status == 200))
    before = after
  }

  outcomes
}

// A tick is long enough for one move, so the model knows when each reason was given.
const tick_ms = 10_000

fn wait_for_next_tick() -> Int {
  wait(Duration.from_ms(tick_ms - Clock.now().ms() % tick_ms))
  Clock.now().ms() / tick_ms
}

const reasons: List<Text> = ["Ice", "ice", "Bridge gone"]

fn choose_change(model: Model, move: Move, fresh_name: Text, tick: Int) -> Change {
  ground = model.ground
  if ground.parts.is_empty() {
    return :add_section(Part { guide: move.by, end: fresh_name })
  }

  Move { pick, other, .. } = move
  (way, at) = (choose(ground.ways, pick), choose(ground.places.keys().sorted(), other))
  (section, guide) = (Int(other) % ground.parts.size, choose(Person.all, pick))
  both_ways = (Int(pick) % 60 + 1, Int(other) % 60 + 1)
  name = if pick % 7 == 6 { way.from.upper_ascii() } else { copy fresh_name }
  side_section = if other % 5 == 4 { section } else { way.section }
  side = Way { name: fresh_name, from: way.from, to: at, section: side_section, times: both_ways }
  trip = Trip {
    name: fresh_name,
    author: move.by,
    first: way.from,
    last: if other % 2 == 0 { way.to } else { at },
    pace: 50 + Int(pick) % 251,
  }

  // Closed paths and side paths are few, and most rules are about them, so they're favoured.
  closed = ground.ways.filter(it => not it.closed_by.is_empty())
  tracks = ground.ways.filter(it => it.name != "")

  match move.deed {
    :close => :close(
      if other % 2 == 0 { way } else { choose(closed + tracks + [way], pick) },
      choose(reasons, other),
      tick,
    )
    :take_back => {
      from = choose(closed + [way], other)
      gone = Given { by: move.by, why: choose(reasons, other), tick: 0 }
      :take_back(from, choose(from.closed_by + from.closed_by + [gone], pick))
    }
    :reopen => :reopen(choose(closed + [way], other))
    :time => :time(choose(closed + [way], other), both_ways)
    :divide => :divide(
      choose(closed + [way], other),
      name,
      both_ways,
      if other % 5 == 4 { none } else { some((both_ways.1, both_ways.0)) },
    )
    :rename_waypoint => :rename_waypoint(at, name)
    :remove_waypoint => :remove_waypoint(at)
    :add_side_path => {
      (twin, track) = (choose(closed + [way], other), choose(tracks + [side], other))
      :add_side_path(match pick % 6 {
        0 | 2 => side
        4 => Way { ..track, times: both_ways, closed_by: [] }
        else => Way { ..side, from: twin.to, to: twin.from }
      })
    }
    :add_place => :add_place(Way { ..side, to: name })
    :remove_path => :remove_path(choose(closed + tracks + [way], other))
    :set_exit => :set_exit(at, pick % 3 != 0)
    :set_hours => :set_hours(
      choose(ground.exits.keys().sorted() + [at], pick),
      if other % 4 == 3 { none } else { some((Int(pick), Int(pick) + 1 + Int(other))) },
    )
    :set_limit => :set_limit(Int(pick) * 2 + 1)
    :add_section => :add_section(Part { guide, end: name })
    :hand_over => :hand_over(section, guide)
    :remove_section => :remove_section(section)
    :rename => :rename(name)
    :approve => :approve
    :withdraw => :withdraw
    :change_outing if model.trips.size > 0 => {
      was = choose(model.trips, other)
      :change_outing(was, choose([trip, was, Trip { ..was, last: trip.last }], pick))
    }
    :remove_outing if model.trips.size > 0 => :remove_outing(choose(model.trips, other))
    :add_outing | :change_outing | :remove_outing => :add_outing(trip)
  }
}

// ## Between the model's names and the server's ids

// `ids` has each Person's id.
fn person(ids: [Text], id: Text) -> Person { Person.all[ids.find(id) else never] }

fn as_given(ids: [Text], closure: Closure) -> Given {
  Given { by: person(ids, closure.by), why: closure.reason, tick: closure.at.ms() / tick_ms }
}

fn as_way(plan: Plan, ids: [Text], path: Path) -> Way {
  Way {
    name: path.name() else "",
    from: plan.place(path.from).name,
    to: plan.place(path.to).name,
    section: plan.sections.find_where(it => it.id == path.section) else never,
    times: path.times.map(it => (Int(it.out), Int(it.back))),
    closed_by: path.closures.map(it => as_given(ids, it)),
  }
}

fn as_model(sheet: Sheet, ids: [Text]) -> Model {
  plan = sheet.plan
  var ground = Ground {
    start: plan.place(plan.start).name,
    limit: plan.limit,
    parts: plan.sections.map(it => Part {
      guide: person(ids, it.guide_id),
      end: plan.place(it.end).name,
    }),
    places: Map.of(plan.waypoints.values(), waypoint => {
      (
        Text(waypoint.place.name),
        plan.sections.find_where(it => it.id == waypoint.section).map(it => Int(it)),
      )
    }),
    ways: plan.paths.values().map(path => as_way(plan, ids, path)),
    exits: Map.of(plan.waypoints.keys().filter(id => plan.exits.has(id)), id => {
      open = plan.hours.get(id).map(it => (since_midnight(it.opens), since_midnight(it.closes)))
      (Text(plan.place(id).name), open)
    }),
  }

  ground.sort()
  Model {
    name: sheet.name,
    ground,
    is_approved: sheet.approval is not none,
    trips: sheet.outings.keys().sorted().map(id => as_trip(sheet, ids, id)),
    entries: sheet.entries,
  }
}

fn as_trip(sheet: Sheet, ids: [Text], id: OutingId) -> Trip {
  Outing { name, first, last, pace, .. } = sheet.outings[id].outing
  Trip {
    name,
    author: person(ids, sheet.outings[id].author_id),
    first: sheet.plan.waypoints.get(first).map(it => Text(it.place.name)),
    last: sheet.plan.waypoints.get(last).map(it => Text(it.place.name)),
    pace,
  }
}

fn as_outing(plan: Plan, trip: Trip) -> Outing {
  [first, last] = [trip.first, trip.last].map(
    end => end.map(at => waypoint_id(plan, at)) else WaypointId(-1)
  ) else never
  Outing { name: trip.name, first, last, start: clock_time("05:00"), pace: trip.pace }
}

fn outing_id(sheet: Sheet, ids: [Text], trip: Trip) -> OutingId {
  sheet.outings.keys().first_where(id => as_trip(sheet, ids, id) == trip) else never
}

fn path_id(plan: Plan, ids: [Text], way: Way) -> PathId {
  plan.paths.keys().first_where(id => as_way(plan, ids, plan.path(id)) == way) else never
}

fn waypoint_id(plan: Plan, name: Text) -> WaypointId {
  plan.waypoints.keys().first_where(id => plan.place(id).name == name) else never
}

fn as_times(both_ways: (Int, Int)) -> Times { times(both_ways.0, both_ways.1) }

// What the sender saw, which on a stale screen isn't what's there.
fn seen<T: Copy>(is_stale: Bool, current: T, outdated: T) -> Seen<T> {
  Seen.of(if is_stale { outdated } else { current })
}

fn send(who: TestClient, sheet: Sheet, ids: [Text], change: Change, is_stale: Bool) -> Reply {
  (id, plan) = (sheet.id, sheet.plan)
  settings = Settings { name: sheet.name, limit: plan.limit }
  match change {
    :close(way, why, _) => who.post_call(Server.closures.close(id, path_id(plan, ids, way), why))
    :take_back(way, given) => {
      path = path_id(plan, ids, way)
      gone = Closure { by: ids[Int(given.by)], at: Moment.epoch(), reason: given.why }
      closure = plan.path(path).closures.first_where(it => as_given(ids, it) == given) else gone
      who.post_call(Server.closures.take_back(id, path, closure, Seen.of(not is_stale)))
    }
    :reopen(way) => {
      path = path_id(plan, ids, way)
      who.post_call(Server.closures.reopen(id, path, seen(is_stale, plan.path(path).closures, [])))
    }
    :time(way, both_ways) => {
      path = path_id(plan, ids, way)
      was = Details { name: plan.path(path).name(), times: plan.path(path).times }
      who.post_call(Server.paths.update(id, path, Edit.of(was, Details {
        ..was,
        times: as_times(both_ways),
      })))
    }
    :divide(way, name, before, after) => {
      (path, rest) = (path_id(plan, ids, way), after.map(it => as_times(it)))
      who.post_call(Server.waypoints.add(id, path, place(name), as_times(before), rest))
    }
    :rename_waypoint(at, name) => {
      waypoint = waypoint_id(plan, at)
      was = plan.place(waypoint)
      who.post_call(Server.waypoints.update(id, waypoint, Edit.of(was, Place { ..was, name })))
    }
    :remove_waypoint(at) => {
      waypoint = waypoint_id(plan, at)
      who.post_call(
        Server.waypoints.remove(id, waypoint, seen(is_stale, plan.place(waypoint), place("Old")))
      )
    }
    :add_side_path(way) | :add_place(way) => {
      side = SidePath {
        name: way.name,
        from: waypoint_id(plan, way.from),
        to: if change is :add_place(_) {
          :new(place(way.to))
        } else {
          :known(waypoint_id(plan, way.to))
        },
        times: as_times(way.times else never),
      }

      who.post_call(Server.paths.add(id, plan.sections[way.section].id, side))
    }
    :remove_path(way) => {
      path = path_id(plan, ids, way)
      outdated = Path { ..plan.path(path), times: times(999, 999) }
      who.post_call(Server.paths.remove(id, path, seen(is_stale, plan.path(path), outdated)))
    }
    :set_exit(at, is_exit) => {
      waypoint = waypoint_id(plan, at)
      shown = seen(is_stale, plan.place(waypoint), place("Old"))
      who.post_call(Server.approvals.set_exit(id, waypoint, shown, is_exit))
    }
    :set_hours(at, minutes) => {
      waypoint = waypoint_id(plan, at)
      was: Hours? = plan.hours.get(waypoint)
      now = minutes.map(it => open_between(words.clock(it.0), words.clock(it.1)))
      who.post_call(Server.approvals.set_hours(id, waypoint, Edit.of(was, now)))
    }
    :set_limit(limit) =>
      who.post_call(Server.traverses.update(id, Edit.of(settings, Settings { ..settings, limit })))
    :rename(name) =>
      who.post_call(Server.traverses.update(id, Edit.of(settings, Settings { ..settings, name })))
    :add_section(part) => {
      from = seen(is_stale, plan.finish(), WaypointId(-1))
      assignment = Assignment { name: "Far", guide_id: ids[Int(part.guide)] }
      who.post_call(Server.sections.add(id, from, assignment, place(part.end)))
    }
    :hand_over(number, guide) => {
      section = plan.sections[number]
      was = Assignment { name: section.name, guide_id: section.guide_id }
      who.post_call(Server.sections.update(id, section.id, Edit.of(was, Assignment {
        ..was,
        guide_id: ids[Int(guide)],
      })))
    }
    :remove_section(number) => {
      section = plan.sections[number]
      who.post_call(Server.sections.remove(id, seen(is_stale, section, Section {
        ..section,
        name: "Old",
      })))
    }
    :approve => who.post_call(
      Server.approvals.approve(id, seen(is_stale, sheet.revision, sheet.revision - 1))
    )
    :withdraw => who.post_call(Server.approvals.withdraw(id))
    :add_outing(trip) => who.post_call(Server.outings.add(id, as_outing(plan, trip)))
    :change_outing(was, now) => {
      outing = outing_id(sheet, ids, was)
      who.post_call(
        Server.outings.update(
          id,
          outing,
          Edit.of(sheet.outings[outing].outing, as_outing(plan, now)),
        )
      )
    }
    :remove_outing(trip) => {
      outing = outing_id(sheet, ids, trip)
      shown = sheet.outings[outing].outing
      who.post_call(Server.outings.remove(id, outing, seen(is_stale, shown, Outing {
        ..shown,
        name: "Old",
      })))
    }
  }
}
