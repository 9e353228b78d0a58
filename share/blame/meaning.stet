// What it means for blame to be right. None of this runs, and the search is proved against it.
part of blame

// ## Ways and closures

// The step could be walked if its path were open.
spec fn is_timed(plan: Plan, step: Step) -> Bool {
  plan.paths.get(step.path) is some(path)
    and path.times is some(times)
    and ((step.from == path.from and step.to == path.to and step.minutes == times.out)
      or (step.from == path.to and step.to == path.from and step.minutes == times.back))
}

spec fn leads_off(plan: Plan, start: WaypointId, steps: [Step]) -> Bool {
  first = steps.first() else return plan.exits.has(start)
  first.from == start and is_timed(plan, first) and leads_off(plan, first.to, steps[1..])
}

// A way to an exit that's within the limit, whether or not it's open.
spec fn is_short_way(plan: Plan, start: WaypointId, way: [Step]) -> Bool {
  leads_off(plan, start, way) and walking_time(way) <= plan.limit
}

// It's too far from safety, as the plan stands.
spec fn has_no_short_retreat(plan: Plan, at: WaypointId) -> Bool {
  every way: List<Step> {
    not (is_way_off(plan, at, way) and walking_time(way) <= plan.limit)
  }
}

spec fn is_closed(plan: Plan, id: PathId) -> Bool {
  plan.paths.get(id) is some(path) and path.closures.size > 0
}

spec fn is_closed_only_by(plan: Plan, guide_id: Str, id: PathId) -> Bool {
  plan.paths.get(id) is some(path)
    and path.closures.size > 0
    and every closure in path.closures { closure.by == guide_id }
}

// A waypoint between two sections has two guides, so either one's closure is another's to the
// other.
spec fn is_own_closure(plan: Plan, at: WaypointId, id: PathId) -> Bool {
  is_closed(plan, id)
    and every section in plan.sections_at(at) { is_closed_only_by(plan, section.guide_id, id) }
}

// It's closed, and on a way from this waypoint that's within the limit.
spec fn is_in_the_way(plan: Plan, at: WaypointId, id: PathId) -> Bool {
  is_closed(plan, id) and any way: List<Step> {
    is_short_way(plan, at, way) and any step in way { step.path == id }
  }
}

// Reopening these paths would bring the waypoint within the limit.
spec fn would_mend(plan: Plan, at: WaypointId, paths: [PathId]) -> Bool {
  any way: List<Step> {
    is_short_way(plan, at, way)
      and every step in way { not is_closed(plan, step.path) or paths.has(step.path) }
  }
}

// ## The cause, and which paths may be named

// Others' closures make no difference: its own guide has closed every way that's short enough, and
// lifting just their own closures would bring it within the limit.
spec fn is_own_doing(plan: Plan, at: WaypointId) -> Bool {
  (every way: List<Step> {
    if is_short_way(plan, at, way) {
      any step in way { is_own_closure(plan, at, step.path) }
    }
  })
    and any way: List<Step> {
      is_short_way(plan, at, way) and every step in way {
        not is_closed(plan, step.path) or is_own_closure(plan, at, step.path)
      }
    }
}

pub spec fn explains(plan: Plan, at: WaypointId, cause: Cause, culprits: [PathId]) -> Bool {
  match cause {
    :distance => every way: List<Step> { not is_short_way(plan, at, way) }
    :own_guide => would_mend(plan, at, culprits) and is_own_doing(plan, at)
    :another_guide => would_mend(plan, at, culprits)
      and not is_own_doing(plan, at)
      and any id in culprits {
        is_in_the_way(plan, at, id) and not is_own_closure(plan, at, id)
      }
  }
}

// A waypoint's own guide is never given the blame for another's closure.
pub spec fn is_culprit(plan: Plan, at: WaypointId, cause: Cause, id: PathId) -> Bool {
  is_in_the_way(plan, at, id) and (cause is not :own_guide or is_own_closure(plan, at, id))
}

spec fn has_closed_every_way(plan: Plan, at: WaypointId, guide_id: Str) -> Bool {
  every way: List<Step> {
    if is_short_way(plan, at, way) {
      any step in way { is_closed_only_by(plan, guide_id, step.path) }
    }
  }
}

// This is `is_own_doing` for just one guide, which differs where two sections meet.
spec fn is_doing_of(plan: Plan, at: WaypointId, guide_id: Str) -> Bool {
  has_closed_every_way(plan, at, guide_id) and any way: List<Step> {
    is_short_way(plan, at, way) and every step in way {
      not is_closed(plan, step.path) or is_closed_only_by(plan, guide_id, step.path)
    }
  }
}

// ## Which paths have to be named

// Some culprit is another's, unless this guide has themselves closed every way that's short enough.
spec fn goes_beyond_own_closures(
  plan: Plan,
  at: WaypointId,
  guide_id: Str,
  culprits: [PathId],
) -> Bool {
  has_closed_every_way(plan, at, guide_id)
    or any id in culprits { not is_closed_only_by(plan, guide_id, id) }
}

// `closer` has closed it, and nobody else has, apart from any guide that it's `along_with`.
spec fn is_closed_by(plan: Plan, id: PathId, closer: Str, along_with: Str?) -> Bool {
  plan.paths.get(id) is some(path)
    and (any closure in path.closures { closure.by == closer })
    and every closure in path.closures { closure.by == closer or closure.by == along_with }
}

// A way that's short enough has no closed paths but those.
spec fn blocks_a_way(plan: Plan, at: WaypointId, closer: Str, along_with: Str?) -> Bool {
  any way: List<Step> {
    is_short_way(plan, at, way) and every step in way {
      not is_closed(plan, step.path) or is_closed_by(plan, step.path, closer, along_with)
    }
  }
}

// The culprits have all the closed paths on one such way.
spec fn would_clear_a_way(
  plan: Plan,
  at: WaypointId,
  culprits: [PathId],
  closer: Str,
  along_with: Str?,
) -> Bool {
  any way: List<Step> {
    is_short_way(plan, at, way) and every step in way {
      not is_closed(plan, step.path)
        or (is_closed_by(plan, step.path, closer, along_with) and culprits.has(step.path))
    }
  }
}

// If this other guide's closures alone block a way, one such way is named. That's still so if a
// path that the waypoint's own guide has closed too is counted as the other's.
spec fn accounts_for(
  plan: Plan,
  at: WaypointId,
  guide_id: Str,
  other: Str,
  culprits: [PathId],
) -> Bool {
  (not blocks_a_way(plan, at, other, along_with: none)
      or would_clear_a_way(plan, at, culprits, other, along_with: none))
    and (not blocks_a_way(plan, at, other, along_with: guide_id)
      or would_clear_a_way(plan, at, culprits, other, along_with: guide_id))
}

pub spec fn accounts_for_all_others(
  plan: Plan,
  at: WaypointId,
  guide_id: Str,
  culprits: [PathId],
) -> Bool {
  every other: Text {
    other == guide_id or accounts_for(plan, at, guide_id, other, culprits)
  }
}

// ## A waypoint's blame as a whole

// Its cause is true, each culprit is in the way, and a guide's own closures aren't all that they're
// shown if others block a way too.
spec fn Blame.is_justified(self, plan: Plan, at: WaypointId) -> Bool {
  explains(plan, at, @cause, @culprits)
    and every id in @culprits { is_culprit(plan, at, @cause, id) }
    and every section in plan.sections_at(at) {
      goes_beyond_own_closures(plan, at, section.guide_id, @culprits)
    }
}

// Where two sections meet, each of their guides is told of all the others.
spec fn Blame.leaves_out_no_guide(self, plan: Plan, at: WaypointId) -> Bool {
  every section in plan.sections_at(at) {
    accounts_for_all_others(plan, at, section.guide_id, @culprits)
  }
}
