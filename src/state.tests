// These tests break each rule on purpose. The mutations never do, so nothing else would notice if a
// rule were weakened or removed.
import ../share/outing { between }
import ../share/plan { Closure, Path, Place, Times, Waypoint, WaypointId }
import ../share/sketch { open_between }
import ./drafting

fn place(name: Str) -> Place { Place { name, altitude: 2_000 } }

// Ann's section is one leg, and Bo's is the next.
fn sample() -> Traverse {
  var plan = Plan(place("Start"), 120)
  drafting.add_section(edit plan, "West", "ann", place("Hut"))
  drafting.add_section(edit plan, "East", "bo", place("End"))
  Traverse { name: "Ridge", plan, revision: 1 }
}

fn entry_by(user_id: Str) -> Entry {
  Entry { by: user_id, at: Moment.epoch(), topic: :planning, summary: "" }
}

// Returns the name of the rule that this edit breaks, or "". The head guide's id is "head".
fn broken_by(user_id: Str, from: Traverse = sample(), make_edit: fn(edit State)) -> Text {
  var before = State {}
  before.traverses.insert("ridge", from)
  before.history.insert(("ridge", 1), entry_by("head"))
  role = if user_id == "head" { Role.head_guide } else { Role.guide }
  var after = copy before, tx = saved_state.fake_tx(user_id, Moment.epoch(), role.rank())
  make_edit(edit after)
  saved_state.run_rules(before, after, edit tx)
  tx.broken_rule.map(rule => "{rule.text()}") else ""
}

// The same for an edit of the traverse, which is recorded in the history as it should be.
fn broken_by_edit(user_id: Str, from: Traverse = sample(), change: fn(edit Traverse)) -> Text {
  var changed = Traverse { ..from, revision: 2 }
  change(edit changed)
  broken_by(user_id, from, db => {
    db.traverses.put("ridge", changed)
    db.history.insert(("ridge", 2), entry_by(user_id))
  })
}

test "only a head guide sets someone else's name" {
  expect broken_by(each("ann", "head"), db => db.names.put("ann", "Ann")) == ""
  expect broken_by("bo", db => db.names.put("ann", "Ann")).contains("someone else's name")
}

test "nobody is given a name that someone else has" {
  broken = broken_by("head", db => {
    db.names.put("ann", "Ann Berg")
    db.names.put("bo", each("Ann Berg", "ann  berg"))
  })

  expect broken.contains("someone else has")
}

test "a new name for a person, a place or a side path is legible" {
  name: Text = each("\u{3164}", "\u{202e}nnA")
  expect broken_by("ann", db => db.names.put("ann", name)).contains("legible")
  expect broken_by_edit("head", it => {
    it.plan.waypoints[it.plan.start] = Waypoint { place: place(name), section: none }
  }).contains("legible")

  expect broken_by_edit("ann", it => {
    side = Path { ..it.plan.path(it.plan.legs()[0]), kind: :side_path(name) }
    drafting.add_path(edit it.plan, side)
  }).contains("legible")
}

test "only a head guide starts or deletes a traverse" {
  expect broken_by("head", db => db.traverses.remove("ridge")) == ""
  expect broken_by("ann", db => db.traverses.remove("ridge")).contains("starts or deletes")
  expect broken_by("ann", db => db.traverses.put("other", sample())).contains("starts or deletes")
}

test "only a head guide sets sections, exits or the limit" {
  expect broken_by_edit("ann", it => it.plan.exits.add(it.plan.start)).contains("exits")
  expect broken_by_edit("ann", it => { it.plan.limit = 999 }).contains("limit")
  expect broken_by_edit("head", it => { it.plan.sections[1].guide_id = "ann" }) == ""
  expect broken_by_edit("ann", it => { it.plan.sections[1].guide_id = "ann" }).contains("sections")
}

test "only a head guide renames a traverse, or moves its start" {
  expect broken_by_edit("head", it => { it.name = "Crest" }) == ""
  expect broken_by_edit("ann", it => { it.name = "Crest" }).contains("sets its name")
  expect broken_by_edit("ann", it => { it.plan.start = it.plan.finish() }).contains("sections")
}

fn rename(edit traverse: Traverse, id: WaypointId) {
  edit waypoint = traverse.plan.waypoints.get(id) else never
  waypoint.place.name = "Renamed"
}

test "a waypoint where sections meet is edited only by their guides, or a head guide" {
  [start, hut, end] = sample().plan.route() else never
  user_id = each("ann", "bo", "cy", "head")
  for (id, guides) in [(start, ["ann", "ann"]), (hut, ["ann", "bo"]), (end, ["bo", "bo"])] {
    broken = broken_by_edit(user_id, it => rename(edit it, id))
    if user_id == "head" or guides.has(user_id) {
      expect broken == ""
    } else {
      expect broken.contains("where sections meet")
    }
  }
}

test "only a head guide changes an exit's name or altitude" {
  start = ready().plan.start
  edited = each(place("Snow hole"), Place { ..place("Start"), altitude: 3_000 })
  expect broken_by_edit("head", ready(), it => { it.plan.waypoints[start].place = edited }) == ""
  expect broken_by_edit("ann", ready(), it => { it.plan.waypoints[start].place = edited })
    .contains("an exit's name")
  expect broken_by_edit("ann", ready(), it => { it.plan.waypoints[start].place.note = "Gate" })
    == ""
}

test "a guide can't make a shared waypoint their own, or add one" {
  west = sample().plan.sections[0]
  taken = Waypoint { place: place("Hut"), section: west.id }
  expect broken_by_edit("ann", it => { it.plan.waypoints[west.end] = taken })
    .contains("sections meet")
  expect broken_by_edit("ann", it => {
    _ = drafting.add_waypoint(edit it.plan, place("Road"), none)
  }).contains("sections meet")
}

fn time_first_leg(edit traverse: Traverse) {
  id = traverse.plan.legs()[0]
  edit leg = traverse.plan.paths.get(id) else never
  leg.times = Times { out: 60, back: 40 }
}

fn add_to_first_section(edit traverse: Traverse) {
  section = traverse.plan.sections[0].id
  _ = drafting.add_waypoint(edit traverse.plan, place("Road"), section)
}

test "only a section's guide enters its waypoints, paths and times" {
  expect broken_by_edit("ann", it => time_first_leg(edit it)) == ""
  expect broken_by_edit("ann", it => add_to_first_section(edit it)) == ""
  other = each("bo", "head")
  expect broken_by_edit(other, it => time_first_leg(edit it)).contains("enters its")
  expect broken_by_edit(other, it => add_to_first_section(edit it)).contains("enters its")
}

fn set_closures(edit traverse: Traverse, guide_ids: [Str]) {
  id = traverse.plan.legs()[0]
  edit leg = traverse.plan.paths.get(id) else never
  leg.closures = guide_ids.map(by => Closure { by, at: Moment.epoch(), reason: "Ice" })
}

test "anyone closes a path, but only in their own name" {
  guide = each("ann", "bo", "head")
  expect broken_by_edit(guide, it => set_closures(edit it, [guide])) == ""
  expect broken_by_edit(guide, it => set_closures(edit it, ["cy"])).contains("someone else's name")
}

test "only a section's guide reopens its paths" {
  var closed = sample()
  set_closures(edit closed, ["bo"])
  expect broken_by_edit("ann", closed, it => set_closures(edit it, [])) == ""
  expect broken_by_edit("head", closed, it => set_closures(edit it, ["bo", "head"])) == ""
  expect broken_by_edit(each("bo", "head"), closed, it => set_closures(edit it, []))
    .contains("reopens")
  expect broken_by_edit("head", closed, it => set_closures(edit it, ["head"]))
    .contains("someone else's reason")

  taken_and_reopened = broken_by_edit("head", closed, it => {
    it.plan.sections[0].guide_id = "head"
    set_closures(edit it, [])
  })

  expect taken_and_reopened.contains("reopens")
}

test "a guide takes back only their own reason, even in their own section" {
  guides: List<Str> = ["ann", "bo", "head"]
  var closed = sample()
  set_closures(edit closed, guides)
  (user_id, author) = (each("ann", "bo", "head"), each("ann", "bo", "head"))
  broken =
    broken_by_edit(user_id, closed, it => set_closures(edit it, guides.filter(by => by != author)))
  if user_id == author {
    expect broken == ""
  } else {
    expect broken.contains("someone else's reason")
  }
}

// Adds a side path to a section, with the same ends as Ann's leg.
fn add_beside_first_leg(edit traverse: Traverse, section: Int, is_reversed: Bool) {
  leg = traverse.plan.path(traverse.plan.legs()[0])
  (from, to) = if is_reversed { (leg.to, leg.from) } else { (leg.from, leg.to) }
  drafting.add_path(edit traverse.plan, Path {
    section: traverse.plan.sections[section].id,
    from,
    to,
    kind: :side_path("Twin"),
    times: Times { out: 60, back: 40 },
  })
}

test "only a section's guide adds a path beside its closed one" {
  var closed = sample()
  set_closures(edit closed, ["bo"])
  is_reversed = each(false, true)
  expect broken_by_edit("bo", it => add_beside_first_leg(edit it, 1, is_reversed)) == ""
  expect broken_by_edit("ann", closed, it => add_beside_first_leg(edit it, 0, is_reversed)) == ""
  expect broken_by_edit("bo", closed, it => add_beside_first_leg(edit it, 1, is_reversed))
    .contains("beside its closed one")
}

test "side paths with the same ends have different names, unless they were saved that way" {
  var single = sample()
  add_beside_first_leg(edit single, 0, false)
  is_reversed = each(false, true)
  expect broken_by_edit("bo", single, it => add_beside_first_leg(edit it, 1, is_reversed))
    .contains("different names")

  var pair = copy single
  add_beside_first_leg(edit pair, 1, is_reversed)
  id = pair.plan.side_paths()[1]
  expect broken_by_edit("bo", pair, it => { it.plan.paths[id].times = Times { out: 5, back: 5 } })
    == ""
  expect broken_by_edit("bo", pair, it => { it.plan.paths[id].kind = :side_path("Gully") }) == ""
  expect broken_by_edit("bo", pair, it => { it.plan.paths[id].kind = :side_path("TWIN") })
    .contains("different names")
}

// Divides Ann's leg, and keeps its closures on the halves that are listed.
fn divide_first_leg(edit traverse: Traverse, closed_halves: [Int], keeps_id: Bool = false) {
  id = traverse.plan.legs()[0]
  leg = traverse.plan.paths.swap_remove(id) else never
  middle = drafting.add_waypoint(edit traverse.plan, place("Col"), leg.section)
  var halves = [Path { ..leg, to: middle }, Path { ..leg, from: middle }]
  for number, edit half in halves {
    if not closed_halves.has(number) { half.closures.clear() }
  }

  if keeps_id {
    traverse.plan.paths[id] = halves[0]
  } else {
    drafting.add_path(edit traverse.plan, halves[0])
  }

  drafting.add_path(edit traverse.plan, halves[1])
}

test "a closed leg that's divided stays closed in both halves" {
  var closed = sample()
  set_closures(edit closed, ["bo"])
  keeps_id = each(false, true)
  expect broken_by_edit("ann", closed, it => divide_first_leg(edit it, [0, 1], keeps_id: keeps_id))
    == ""
  half = each(0, 1)
  expect broken_by_edit("ann", closed, it => divide_first_leg(edit it, [half], keeps_id: keeps_id))
    .contains("stays closed")
}

// Undoes that division, and keeps the closures of just one half.
fn join_first_legs(edit traverse: Traverse, closures_from: Int) {
  halves = traverse.plan.legs()[..2].map(id => traverse.plan.path(id))
  traverse.plan.paths.retain((_, path) => not halves.has(path))
  _ = traverse.plan.waypoints.swap_remove(halves[0].to)
  closures = halves[closures_from].closures
  drafting.add_path(edit traverse.plan, Path { ..halves[0], to: halves[1].to, closures })
}

test "legs that are joined stay closed if either was" {
  var divided = sample()
  half = each(0, 1)
  set_closures(edit divided, ["bo"])
  divide_first_leg(edit divided, [half])
  expect broken_by_edit("ann", divided, it => join_first_legs(edit it, half)) == ""
  expect broken_by_edit("ann", divided, it => join_first_legs(edit it, 1 - half))
    .contains("stays closed")
}

// Both legs are timed, and both ends are exits.
fn ready() -> Traverse {
  var traverse = sample()
  for id in traverse.plan.legs() {
    traverse.plan.paths[id] = Path { ..traverse.plan.path(id), times: Times { out: 60, back: 60 } }
  }

  traverse.plan.exits = Set.of([traverse.plan.start, traverse.plan.finish()])
  traverse
}

fn approve(edit traverse: Traverse, by: Str) {
  traverse.approval = Approval { by, at: Moment.epoch() }
}

test "only a head guide approves, in their own name, and only a route that's within its limit" {
  expect broken_by_edit("head", ready(), it => approve(edit it, "head")) == ""
  expect broken_by_edit(each("ann", "head"), ready(), it => approve(edit it, "ann"))
    .contains("approves")

  var strict = ready()
  strict.plan.limit = 59
  expect broken_by_edit("head", strict, it => approve(edit it, "head")).contains("within its limit")
}

test "a route that's cut isn't approved, but an approval that was saved that way stays" {
  var cut = ready()
  set_closures(edit cut, ["bo"])
  expect broken_by_edit("head", cut, it => approve(edit it, "head")).contains("an open way")

  approve(edit cut, "head")
  expect broken_by_edit("head", cut, it => { it.name = "Crest" }) == ""

  // A release only starts on an approved plan that passes this.
  expect readiness.obstacles_to_retreat(cut.plan).is_empty()
}

test "any change to a plan removes its approval" {
  var approved = ready()
  approve(edit approved, "head")
  expect broken_by_edit("head", approved, it => { it.name = "Crest" }) == ""
  expect broken_by_edit("ann", approved, it => time_first_leg(edit it)).contains("removes its")
  expect broken_by_edit("bo", approved, it => set_closures(edit it, ["bo"])).contains("removes its")
}

test "only a head guide withdraws an approval, though a guide's change removes it" {
  var approved = ready()
  approve(edit approved, "head")
  expect broken_by_edit("head", approved, it => { it.approval = none }) == ""
  expect broken_by_edit("ann", approved, it => { it.approval = none }).contains("withdraws")

  closed_a_leg = broken_by_edit("ann", approved, it => {
    set_closures(edit it, ["ann"])
    it.approval = none
  })

  expect closed_a_leg == ""
}

test "nobody adds to the history in another's name" {
  expect broken_by(each("ann", "head"), db => db.history.insert(("ridge", 2), entry_by("bo")))
    .contains("another's name")
}

test "every change is in the history, which is never rewritten" {
  renamed = Traverse { ..sample(), name: "Crest", revision: each(1, 2) }
  expect broken_by("head", db => db.traverses.put("ridge", renamed)).contains("in the history")
  expect broken_by("head", db => db.history.remove(("ridge", 1))).contains("rewritten")
  expect broken_by("head", db => db.history.put(("ridge", 1), entry_by("bo"))).contains("rewritten")
}

test "only a head guide changes hours, only at an exit, and not under an approval" {
  (start, hut, open) = (ready().plan.start, ready().plan.route()[1], open_between("08:30", "16:30"))
  expect broken_by_edit("head", ready(), it => { it.plan.hours[start] = open }) == ""
  expect broken_by_edit("ann", ready(), it => { it.plan.hours[start] = open }).contains("hours or")
  expect broken_by_edit("head", ready(), it => { it.plan.hours[hut] = open })
    .contains("only an exit")

  var approved = ready()
  approve(edit approved, "head")
  expect broken_by_edit("head", approved, it => { it.plan.hours[start] = open })
    .contains("removes its")
}

// For an edit of the outings of an approved traverse, in which Ann has the first.
fn broken_by_outing(user_id: Str, change: fn(edit Traverse)) -> Text {
  var from = ready()
  approve(edit from, "head")
  from.outings[OutingId(0)] = outing_by("ann")
  var changed = Traverse { ..from, outing_changes: 1 }
  change(edit changed)
  broken_by(user_id, from, db => {
    db.traverses.put("ridge", changed)
    db.history.insert(("ridge", 2), entry_by(user_id))
  })
}

fn outing_by(author_id: Str, pace: Int = 100) -> AuthoredOuting {
  AuthoredOuting { author_id, outing: between(0, 2, pace: pace) }
}

test "only its author or a head guide changes or deletes an outing" {
  (user_id, is_deleted) = (each("ann", "head", "bo"), each(false, true))
  broken = broken_by_outing(user_id, it => {
    if is_deleted {
      it.outings.clear()
    } else {
      it.outings[OutingId(0)] = outing_by("ann", pace: 50)
    }
  })

  if user_id == "bo" { expect broken.contains("only its author") } else { expect broken == "" }
}

test "an outing belongs to whoever added it" {
  (first, second) = (OutingId(0), OutingId(1))
  expect broken_by_outing("bo", it => { it.outings[second] = outing_by("bo") }) == ""
  expect broken_by_outing("head", it => { it.outings[second] = outing_by("bo") })
    .contains("belongs")
  expect broken_by_outing("head", it => { it.outings[first] = outing_by("head") })
    .contains("belongs")
}

test "a change to an outing leaves the plan and its approval, and a revision leaves the outings" {
  expect broken_by_outing("head", it => { it.approval = none }).contains("a new revision")
  expect broken_by_edit("head", it => { it.outings[OutingId(0)] = outing_by("head") })
    .contains("a new revision")
  unrevised = broken_by_edit("head", it => {
    it = Traverse { ..it, revision: 1, outing_changes: 1 }
    it.plan.limit = 999
  })

  expect unrevised.contains("a new revision")
}

test "a route is one unbroken line" {
  expect broken_by_edit("head", it => it.plan.sections.reverse()).contains("unbroken")
  expect broken_by_edit("head", it => { it.plan.start = it.plan.finish() }).contains("unbroken")
}
