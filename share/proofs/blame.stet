// Why searching a plan with its closures lifted finds the ways that they block.
part of blame

spec fn avoids(plan: Plan, way: [Step], still_closed: [PathId]) -> Bool {
  every step in way {
    not (is_closed(plan, step.path) and still_closed.has(step.path))
  }
}

// `found` has the quickest ways off, if no paths but `still_closed` are closed.
spec fn is_trial(plan: Plan, still_closed: [PathId], found: Retreats) -> Bool {
  (every start, retreat in found {
    leads_off(plan, start, retreat.steps)
      and avoids(plan, retreat.steps, still_closed)
      and retreat.minutes == walking_time(retreat.steps)
  })
    and every start: WaypointId {
      every way: List<Step> {
        if leads_off(plan, start, way) and avoids(plan, way, still_closed) {
          found.get(start) is some(retreat) and retreat.minutes <= walking_time(way)
        }
      }
    }
}

spec fn are_trials_of(plan: Plan, trials: Trials) -> Bool {
  every still_closed, found in trials { is_trial(plan, still_closed, found) }
}

// `opened` is `plan`, with every path open but `still_closed`.
spec fn is_opened(plan: Plan, still_closed: [PathId], opened: Plan) -> Bool {
  identical(opened.exits, plan.exits) and every id: PathId {
    opened.paths.get(id) == plan.paths.get(id)
      .map(path => if still_closed.has(id) { path } else { Path { ..path, closures: [] } })
  }
}

proof fn ways_off_once_opened(
  plan: Plan,
  still_closed: [PathId],
  opened: Plan,
  start: WaypointId,
  way: [Step],
) {
  require is_opened(plan, still_closed, opened)
  claim is_way_off(opened, start, way)
    == (leads_off(plan, start, way) and avoids(plan, way, still_closed))

  if way.size > 0 {
    ways_off_once_opened(plan, still_closed, opened, way[0].to, way[1..])
  }
}

proof fn open_ways_are_ways_off(plan: Plan, start: WaypointId, way: [Step]) {
  claim is_way_off(plan, start, way)
    == (leads_off(plan, start, way) and every step in way { not is_closed(plan, step.path) })

  if way.size > 0 { open_ways_are_ways_off(plan, way[0].to, way[1..]) }
}

// A stretch has its other waypoints' culprits too.
pub proof fn more_culprits_explain_too(
  plan: Plan,
  at: WaypointId,
  cause: Cause,
  some_of: [PathId],
  all: [PathId],
) {
  require explains(plan, at, cause, some_of) and every id in some_of { all.has(id) }
  claim explains(plan, at, cause, all)
}

// A closure can only be the own closure of a waypoint whose sections all have one guide.
proof fn own_closures_block(plan: Plan, at: WaypointId, culprits: [PathId], way: List<Step>) {
  require has_no_short_retreat(plan, at) and is_short_way(plan, at, way)
  require culprits.size > 0 and every id in culprits { is_own_closure(plan, at, id) }
  require every section in plan.sections_at(at) {
    goes_beyond_own_closures(plan, at, section.guide_id, culprits)
  }

  claim any step in way { is_own_closure(plan, at, step.path) }

  sections = plan.sections_at(at)
  open_ways_are_ways_off(plan, at, way)
  if sections.size > 0 {
    guide_id = sections[0].guide_id
    prove every section in sections { section.guide_id == guide_id } by {
      prove plan.paths.get(culprits[0]) is some(path)
        and path.closures[0].by == guide_id
        and path.closures[0].by == section.guide_id
    }
  }
}

// If all the culprits were its own guide's, then that guide would have closed every way.
proof fn another_is_to_blame(plan: Plan, at: WaypointId, culprits: List<PathId>) {
  require has_no_short_retreat(plan, at) and not is_own_doing(plan, at)
  require would_mend(plan, at, culprits) and culprits.size > 0
  require every id in culprits { is_in_the_way(plan, at, id) }
  require every section in plan.sections_at(at) {
    goes_beyond_own_closures(plan, at, section.guide_id, culprits)
  }

  claim Blame { cause: :another_guide, culprits }.is_justified(plan, at)

  if every id in culprits { is_own_closure(plan, at, id) } {
    prove every way: List<Step> {
      if is_short_way(plan, at, way) {
        any step in way { is_own_closure(plan, at, step.path) }
      }
    } by {
      own_closures_block(plan, at, culprits, way)
    }
  }
}

// ## Naming each other guide

spec fn has_every_closer(plan: Plan, closers: Set<Text>) -> Bool {
  every _, path in plan.paths {
    every closure in path.closures { closers.has(closure.by) }
  }
}

// Whatever was named is still named, and all that's new is in the way.
spec fn only_adds(plan: Plan, at: WaypointId, named: [PathId], more: [PathId]) -> Bool {
  (every id in named { more.has(id) })
    and every id in more { named.has(id) or is_in_the_way(plan, at, id) }
}

proof fn is_still_justified(plan: Plan, at: WaypointId, blame: Blame, more: Blame) {
  require blame.cause is :another_guide and more.cause is :another_guide
  require blame.is_justified(plan, at) and only_adds(plan, at, blame.culprits, more.culprits)
  claim more.is_justified(plan, at)

  more_culprits_explain_too(plan, at, blame.cause, blame.culprits, more.culprits)
}

// It does no harm to add culprits, or to leave out the guide's own.
proof fn still_accounts_for_each(
  plan: Plan,
  at: WaypointId,
  guide_id: Str,
  named: [PathId],
  kept: [PathId],
) {
  require every id in named { kept.has(id) or is_closed_only_by(plan, guide_id, id) }
  claim every other: Text {
    if other != guide_id and accounts_for(plan, at, guide_id, other, named) {
      accounts_for(plan, at, guide_id, other, kept)
    }
  }
}

pub proof fn still_accounts_for_all(
  plan: Plan,
  at: WaypointId,
  guide_id: Str,
  named: [PathId],
  kept: [PathId],
) {
  require accounts_for_all_others(plan, at, guide_id, named)
  require every id in named { kept.has(id) or is_closed_only_by(plan, guide_id, id) }
  claim accounts_for_all_others(plan, at, guide_id, kept)

  still_accounts_for_each(plan, at, guide_id, named, kept)
}

// Each way that's short enough has a closed path, so it takes a closer to block one.
proof fn only_closers_block(plan: Plan, at: WaypointId, closers: Set<Text>) {
  require has_no_short_retreat(plan, at) and has_every_closer(plan, closers)
  claim every other: Text {
    every along_with: Text? {
      closers.has(other) or not blocks_a_way(plan, at, other, along_with)
    }
  }

  prove every way: List<Step> {
    if is_short_way(plan, at, way) {
      any step in way { is_closed(plan, step.path) }
    }
  } by {
    open_ways_are_ways_off(plan, at, way)
  }
}

// If another guide isn't to blame, then no other guide's closures alone block a way.
proof fn no_other_guide_blocks(plan: Plan, at: WaypointId, blame: Blame) {
  require blame.cause is not :another_guide and explains(plan, at, blame.cause, blame.culprits)
  claim blame.leaves_out_no_guide(plan, at)
}
