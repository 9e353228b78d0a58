// A section's guide enters its side paths, and the walking times of all its paths.
import calls { Edit, Seen }
import server/backend { Tx }
import ../share/plan { Name, Path, PathId, Place, Plan, SectionId, Times, WaypointId }
import ../share/words
import ./access
import ./drafting
import ./history
import ./state { State }

pub type Destination = known(WaypointId) | new(Place)
pub data SidePath { name: Name, from: WaypointId, to: Destination, times: Times }

export mutation add(edit db: State, edit tx: Tx, id: Text, section_id: SectionId, side: SidePath) {
  var plan = access.traverse(db, id).plan
  access.check_own_section(db, tx, plan, section_id, "add a side path to it")
  if not plan.sections_at(side.from).any(section => section.id == section_id) {
    fail calls.invalid("A side path has to start at one of this section's waypoints.")
  }

  to = match side.to {
    :known(known) => known
    :new(place) => drafting.add_waypoint(edit plan, place, section_id)
  }

  end = access.waypoint(plan, to)
  if to == side.from {
    fail calls.invalid("A side path has to lead somewhere else.")
  }

  SidePath { name, from, times, .. } = side
  access.check_reopens_nothing(db, tx, plan, from, to, "add a path beside one that's closed there")
  drafting.check_new_path_name(plan, name, from, to)
  drafting.add_path(edit plan, Path {
    section: section_id,
    from,
    to,
    kind: :side_path(name),
    times,
  })

  summary = "Added {name}, from {plan.place(from).name} to {end.place.name}"
  history.save_plan(edit db, tx, id, plan, :planning, summary)
}

// A leg has no name of its own, and may not have been timed yet.
pub data Details { name: Name?, times: Times? }

export mutation update(
  edit db: State,
  edit tx: Tx,
  id: Text,
  path_id: PathId,
  change: Edit<Details>,
) -> Details {
  var plan = access.traverse(db, id).plan
  was = access.own_path(db, tx, plan, path_id, "change its paths")
  details = change.over(Details { name: was.name(), times: was.times })
  times = details.times else fail calls.invalid("Enter a time for each direction.")

  var path = Path { ..was, times }
  if was.kind is not :leg {
    name = details.name else fail calls.invalid("Give the path a name.")
    if name != was.name() {
      drafting.check_new_path_name(plan, name, was.from, was.to, except: path_id)
    }

    path.kind = :side_path(name)
  }

  plan.paths[path_id] = path
  summary = describe_change(plan, was, path)
  history.save_plan(edit db, tx, id, plan, :times, summary)
  Details { name: path.name(), times }
}

fn describe_change(plan: Plan, was: Path, now: Path) -> Text {
  var sentences = List<Text>()
  if now.kind != was.kind {
    sentences.push("Renamed {plan.title(was)} to {plan.title(now)}")
  }

  if now.times != was.times and now.times is some(times) {
    earlier = was.times.map(it => ", from {words.times(it)}") else ""
    sentences.push("Timed {plan.title(now)} at {words.times(times)}{earlier}")
  }

  sentences.join(". ")
}

export mutation remove(edit db: State, edit tx: Tx, id: Text, path_id: PathId, seen: Seen<Path>) {
  var plan = access.traverse(db, id).plan
  path = access.own_path(db, tx, plan, path_id, "remove its paths")
  seen.check_unchanged(path)
  if path.kind is :leg {
    fail calls.invalid("That's a leg of the route, so it has to stay.")
  }

  _ = plan.paths.swap_remove(path_id)
  history.save_plan(edit db, tx, id, plan, :planning, "Removed {plan.title(path)}")
}
