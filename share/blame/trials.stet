// The one search that every step uses: which way would be quickest if some closures were lifted.
part of blame

// What the retreats would be if only these paths were closed. Neighbours ask for the same ones.
type Trials = Map<List<PathId>, Retreats>

// The closed paths on the quickest way that avoids `still_closed`, if that's within the limit.
fn in_the_way(
  plan: Plan,
  at: WaypointId,
  still_closed: List<PathId>,
  edit trials: Trials,
) -> List<PathId> {
  proved require are_trials_of(plan, trials) and has_no_short_retreat(plan, at)
  claim are_trials_of(plan, trials)
  claim every id in result { is_in_the_way(plan, at, id) and not still_closed.has(id) }
  claim if result.is_empty() {
    every way: List<Step> {
      not (is_short_way(plan, at, way) and avoids(plan, way, still_closed))
    }
  } else {
    would_mend(plan, at, result)
  }

  if not trials.has(still_closed) { trials[still_closed] = trial(plan, still_closed) }
  way = trials.get(still_closed)?.get(at) else return []
  if way.minutes > plan.limit { return [] }
  prove is_short_way(plan, at, way.steps) and avoids(plan, way.steps, still_closed)
  proof open_ways_are_ways_off(plan, at, way.steps)
  closed_along(plan, way.steps)
}

fn closed_along(plan: Plan, way: [Step]) -> List<PathId> {
  claim every step in way { not is_closed(plan, step.path) or result.has(step.path) }
  claim every id in result {
    is_closed(plan, id) and any step in way { step.path == id }
  }

  var closed = List<PathId>()
  for step in way {
    if plan.path(step.path).is_closed() { closed.push(step.path) }
  }

  closed
}

fn trial(plan: Plan, still_closed: [PathId]) -> Retreats {
  claim is_trial(plan, still_closed, result)

  opened = reopen_all_but(copy plan, still_closed)
  prove every start: WaypointId {
    every way: List<Step> {
      is_way_off(opened, start, way)
        == (leads_off(plan, start, way) and avoids(plan, way, still_closed))
    }
  } by {
    ways_off_once_opened(plan, still_closed, opened, start, way)
  }

  retreats.find(opened)
}

fn reopen_all_but(take plan: Plan, still_closed: [PathId]) -> Plan {
  claim is_opened(old plan, still_closed, result)

  ids = plan.paths.keys()
  for done, id in ids {
    invariant identical(plan.exits, (old plan).exits)
    invariant every other: PathId {
      plan.paths.get(other)
        == (old plan).paths.get(other)
          .map(path => if still_closed.has(other) or not ids[..done].has(other) {
            path
          } else {
            Path { ..path, closures: [] }
          })
    }

    if edit plan.paths.get(id) is some(path) and not still_closed.has(id) { path.closures.clear() }
  }

  plan
}
