import ../../share/plan { Place, Waypoint, WaypointId }
import ../../share/sketch { open_between }
import ../drafting
import ../state { approve, broken_by, broken_by_edit, place, ready, sample, time_first_leg }

test "only a head guide starts or deletes a traverse" {
  expect broken_by("head", db => db.traverses.remove("ridge")) == ""
  expect broken_by("ann", db => db.traverses.remove("ridge")).contains("starts or deletes")
  expect broken_by("ann", db => db.traverses.put("other", sample())).contains("starts or deletes")
}

test "only a head guide sets sections, exits or the limit" {
  expect broken_by_edit("ann", it => it.plan.exits.add(it.plan.start)).contains("exits")
  expect broken_by_edit("ann", it => { it.plan.limit = 999 }).contains("limit")
  expect broken_by_edit("head", it => { it.plan.sections[1].guide_id = "ann" }) == ""
  expect broken_by_edit("ann", it => { it.plan.sections[1].guide_id = "ann" }).contains("sections")
}

test "only a head guide renames a traverse, or moves its start" {
  expect broken_by_edit("head", it => { it.name = "Crest" }) == ""
  expect broken_by_edit("ann", it => { it.name = "Crest" }).contains("sets its name")
  expect broken_by_edit("ann", it => { it.plan.start = it.plan.finish() }).contains("sections")
}

fn rename(edit traverse: Traverse, id: WaypointId) {
  edit waypoint = traverse.plan.waypoints.get(id) else never
  waypoint.place.name = "Renamed"
}

test "a waypoint where sections meet is edited only by their guides, or a head guide" {
  [start, hut, end] = sample().plan.route() else never
  user_id = each("ann", "bo", "cy", "head")
  for (id, guides) in [(start, ["ann", "ann"]), (hut, ["ann", "bo"]), (end, ["bo", "bo"])] {
    broken = broken_by_edit(user_id, it => rename(edit it, id))
    if user_id == "head" or guides.has(user_id) {
      expect broken == ""
    } else {
      expect broken.contains("where sections meet")
    }
  }
}

test "only a head guide changes an exit's name or altitude" {
  start = ready().plan.start
  edited = each(place("Snow hole"), Place { ..place("Start"), altitude: 3_000 })
  expect broken_by_edit("head", ready(), it => { it.plan.waypoints[start].place = edited }) == ""
  expect broken_by_edit("ann", ready(), it => { it.plan.waypoints[start].place = edited })
    .contains("an exit's name")
  expect broken_by_edit("ann", ready(), it => { it.plan.waypoints[start].place.note = "Gate" })
    == ""
}

test "a guide can't make a shared waypoint their own, or add one" {
  west = sample().plan.sections[0]
  taken = Waypoint { place: place("Hut"), section: west.id }
  expect broken_by_edit("ann", it => { it.plan.waypoints[west.end] = taken })
    .contains("sections meet")
  expect broken_by_edit("ann", it => {
    _ = drafting.add_waypoint(edit it.plan, place("Road"), none)
  }).contains("sections meet")
}

fn add_to_first_section(edit traverse: Traverse) {
  section = traverse.plan.sections[0].id
  _ = drafting.add_waypoint(edit traverse.plan, place("Road"), section)
}

test "only a section's guide enters its waypoints, paths and times" {
  expect broken_by_edit("ann", it => time_first_leg(edit it)) == ""
  expect broken_by_edit("ann", it => add_to_first_section(edit it)) == ""
  other = each("bo", "head")
  expect broken_by_edit(other, it => time_first_leg(edit it)).contains("enters its")
  expect broken_by_edit(other, it => add_to_first_section(edit it)).contains("enters its")
}

test "only a head guide changes hours, only at an exit, and not under an approval" {
  (start, hut, open) = (ready().plan.start, ready().plan.route()[1], open_between("08:30", "16:30"))
  expect broken_by_edit("head", ready(), it => { it.plan.hours[start] = open }) == ""
  expect broken_by_edit("ann", ready(), it => { it.plan.hours[start] = open }).contains("hours or")
  expect broken_by_edit("head", ready(), it => { it.plan.hours[hut] = open })
    .contains("only an exit")

  var approved = ready()
  approve(edit approved, "head")
  expect broken_by_edit("head", approved, it => { it.plan.hours[start] = open })
    .contains("removes its")
}
