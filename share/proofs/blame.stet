// Why searching a plan with its closures lifted finds the ways that they block.
part of blame

spec fn avoids(plan: Plan, way: [Step], still_closed: [PathId]) -> Bool {
  every step in way {
    not (is_closed(plan, step.path) and still_closed.has(step.path))
  }
}

// `found` has the quickest ways off, if no paths but `still_closed` are closed.
spec fn is_trial(plan: Plan, still_closed: [PathId], found: Retreats) -> Bool {
  (every start, retreat in found {
    leads_off(plan, start, retreat.steps)
      and avoids(plan, retreat.steps, still_closed)
      and retreat.minutes == walking_time(retreat.steps)
  })
    and every start: WaypointId {
      every way: List<Step> {
        if leads_off(plan, start, way) and avoids(plan, way, still_closed) {
          found.get(start) is some(retreat) and retreat.minutes <= walking_time(way)
        }
      }
    }
}

spec fn are_right(plan: Plan, trials: Trials) -> Bool {
  every still_closed, found in trials { is_trial(plan, still_closed, found) }
}

// `opened` is `plan`, with every path open but `still_closed`.
spec fn is_opened(plan: Plan, still_closed: [PathId], opened: Plan) -> Bool {
  identical(opened.exits, plan.exits) and every id: PathId {
    opened.paths.get(id) == plan.paths.get(id)
      .map(path => if still_closed.has(id) { path } else { Path { ..path, closures: [] } })
  }
}

proof fn ways_off_once_opened(
  plan: Plan,
  still_closed: [PathId],
  opened: Plan,
  start: WaypointId,
  way: [Step],
) {
  require is_opened(plan, still_closed, opened)
  claim is_way_off(opened, start, way)
    == (leads_off(plan, start, way) and avoids(plan, way, still_closed))

  if way.size > 0 {
    ways_off_once_opened(plan, still_closed, opened, way[0].to, way[1..])
  }
}

proof fn open_ways_are_ways_off(plan: Plan, start: WaypointId, way: [Step]) {
  claim is_way_off(plan, start, way)
    == (leads_off(plan, start, way) and every step in way { not is_closed(plan, step.path) })

  if way.size > 0 { open_ways_are_ways_off(plan, way[0].to, way[1..]) }
}

// A stretch has its other waypoints' culprits too.
pub proof fn more_culprits_explain_too(
  plan: Plan,
  at: WaypointId,
  cause: Cause,
  some_of: [PathId],
  all: [PathId],
) {
  require explains(plan, at, cause, some_of) and every id in some_of { all.has(id) }
  claim explains(plan, at, cause, all)
}

// A closure can only be the own closure of a waypoint whose sections all have one guide.
proof fn own_closures_block(plan: Plan, at: WaypointId, culprits: [PathId], way: List<Step>) {
  require has_no_short_retreat(plan, at) and is_short_way(plan, at, way)
  require culprits.size > 0 and every id in culprits { is_own_closure(plan, at, id) }
  require every section in plan.sections_at(at) {
    names_others(plan, at, section.guide_id, culprits)
  }

  claim any step in way { is_own_closure(plan, at, step.path) }

  sections = plan.sections_at(at)
  open_ways_are_ways_off(plan, at, way)
  if sections.size > 0 {
    guide_id = sections[0].guide_id
    prove every section in sections { section.guide_id == guide_id } by {
      prove plan.paths.get(culprits[0]) is some(path)
        and path.closures[0].by == guide_id
        and path.closures[0].by == section.guide_id
    }
  }
}
