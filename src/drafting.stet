// Adding to a plan, with the checks that are the same whoever is asking.
import calls
import ../share/plan { Name, Path, PathId, Place, Plan, Section, SectionId, Waypoint, WaypointId }
import ./spelling

// Retreats are worked out afresh at each change, so a plan's size has to be bounded.
pub const max_waypoints = 200
pub const max_paths = 300

pub fn new_id(edit plan: Plan) -> Int {
  plan.last_id += 1
  plan.last_id
}

// A retreat is given by its waypoints' names, so two that are alike could send a party the wrong
// way.
pub fn check_new_waypoint_name(plan: Plan, name: Str, except: WaypointId? = none) {
  spelling.check_legible(name)
  key = spelling.key(name)
  if plan.waypoints.any((id, other) => id != except and spelling.key(other.place.name) == key) {
    fail calls.invalid("This traverse already has a waypoint called {name}.")
  }
}

// Both guides at a shared waypoint may know the same track. If each entered it, closing one entry
// would leave the other open.
pub fn check_new_path_name(
  plan: Plan,
  name: Str,
  from: WaypointId,
  to: WaypointId,
  except: PathId? = none,
) {
  claim succeeds
    == (spelling.is_legible(name) and every id, other in plan.paths {
      if other.kind is :side_path(taken) and other.touches(from) and other.touches(to) {
        id == except or spelling.key(taken) != spelling.key(name)
      }
    })

  spelling.check_legible(name)
  for id, other in plan.paths {
    :side_path(taken) = other.kind else continue
    if id != except
        and other.touches(from)
        and other.touches(to)
        and spelling.key(taken) == spelling.key(name) {
      ends = "{plan.place(from).name} and {plan.place(to).name}"
      fail calls.invalid(
        "{taken} already joins {ends}. If this is another way, give it another name."
      )
    }
  }
}

pub fn add_waypoint(edit plan: Plan, place: Place, section: SectionId?) -> WaypointId {
  check_new_waypoint_name(plan, place.name)
  if plan.waypoints.size >= max_waypoints {
    fail calls.invalid("A traverse can have up to {max_waypoints} waypoints.")
  }

  id = WaypointId(new_id(edit plan))
  if plan.waypoints.has(id) { panic("ids aren't reused") }
  plan.waypoints[id] = Waypoint { place, section }
  id
}

pub fn add_path(edit plan: Plan, path: Path) {
  if plan.paths.size >= max_paths {
    fail calls.invalid("A traverse can have up to {max_paths} paths.")
  }

  id = PathId(new_id(edit plan))
  if plan.paths.has(id) { panic("ids aren't reused") }
  plan.paths[id] = path
}

// A section begins as one leg with no times, for its guide to fill in.
pub fn add_section(edit plan: Plan, name: Name, guide_id: Str, end_place: Place) {
  (from, id) = (plan.finish(), SectionId(new_id(edit plan)))
  if plan.section(id) is not none { panic("ids aren't reused") }
  end = add_waypoint(edit plan, end_place, none)
  plan.sections.push(Section { id, name, guide_id, end })
  add_path(edit plan, Path { section: id, from, to: end, kind: :leg, times: none })
}
