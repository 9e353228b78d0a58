// The parts of a route that are too far from safety, and the closures that are to blame.
import ./blame { Blame, Blames, Cause }
import ./plan { PathId, Plan, WaypointId }
import ./retreats { Retreats }

// Neighbouring waypoints of the route, which are too far from an exit for the same kind of reason.
pub data Stretch { waypoints: List<WaypointId>, cause: Cause, culprits: List<PathId> }

pub fn is_too_far(plan: Plan, found: Retreats, id: WaypointId) -> Bool {
  claim result == not (found.get(id) is some(retreat) and retreat.minutes <= plan.limit)

  minutes = found.get(id)?.minutes else return true
  minutes > plan.limit
}

// The waypoints follow each other on the route, with none between them.
spec fn are_neighbours(route: [WaypointId], ids: [WaypointId]) -> Bool {
  ids.size > 0 and any end in ids.size..=route.size { ids == route[end - ids.size..end] }
}

pub fn find(plan: Plan, found: Retreats) -> List<Stretch> {
  proved require retreats.are_quickest(plan, found)

  // The stretches have just those waypoints of the route that are too far, in order.
  claim result.flat_map(stretch => stretch.waypoints)
    == plan.route().filter(id => is_too_far(plan, found, id))

  claim every stretch in result { are_neighbours(plan.route(), stretch.waypoints) }

  // Its cause is true of each of its waypoints, and each culprit is in the way of one of them.
  claim every stretch in result {
    every id in stretch.waypoints { blame.explains(plan, id, stretch.cause, stretch.culprits) }
  }

  claim every stretch in result {
    every path in stretch.culprits {
      any id in stretch.waypoints { blame.is_culprit(plan, id, stretch.cause, path) }
    }
  }

  // No guide's closures hide another's, from either guide where two sections meet.
  claim every stretch in result {
    every id in stretch.waypoints {
      every section in plan.sections_at(id) {
        blame.accounts_for_all_others(plan, id, section.guide_id, stretch.culprits)
      }
    }
  }

  route = plan.route()
  blames = blame.find(plan, route.filter(id => is_too_far(plan, found, id)))
  stretches = gather(route, blames)
  prove every stretch in stretches {
    every id in stretch.waypoints { blame.explains(plan, id, stretch.cause, stretch.culprits) }
  } by {
    if blames.get(id) is some(one) {
      blame.more_culprits_explain_too(plan, id, one.cause, one.culprits, stretch.culprits)
    }
  }

  prove every stretch in stretches {
    every id in stretch.waypoints {
      every section in plan.sections_at(id) {
        blame.accounts_for_all_others(plan, id, section.guide_id, stretch.culprits)
      }
    }
  } by {
    if blames.get(id) is some(one) {
      blame.still_accounts_for_all(plan, id, section.guide_id, one.culprits, stretch.culprits)
    }
  }

  stretches
}

// The stretches of one guide's sections that others have closed off, with just those closures.
pub fn find_for_guide(plan: Plan, found: Retreats, guide_id: Str) -> List<Stretch> {
  proved require retreats.are_quickest(plan, found)

  claim every stretch in result {
    every id in stretch.waypoints {
      blame.accounts_for_all_others(plan, id, guide_id, stretch.culprits)
    }
  }

  route = plan.route()
  blames = blame.find_for_guide(plan, route.filter(id => is_too_far(plan, found, id)), guide_id)
  stretches = gather(route, blames)
  prove every stretch in stretches {
    every id in stretch.waypoints {
      blame.accounts_for_all_others(plan, id, guide_id, stretch.culprits)
    }
  } by {
    if blames.get(id) is some(one) {
      blame.still_accounts_for_all(plan, id, guide_id, one.culprits, stretch.culprits)
    }
  }

  stretches
}

// A stretch has its waypoints' one cause, and all of their culprits but no others.
spec fn Stretch.sums_up(self, blames: Blames) -> Bool {
  (every id in @waypoints {
    blames.get(id) is some(one)
      and one.cause == @cause
      and every path in one.culprits { @culprits.has(path) }
  })
    and every path in @culprits {
      any id in @waypoints { blames.get(id) is some(one) and one.culprits.has(path) }
    }
}

// Joins neighbours that have the same cause.
fn gather(route: [WaypointId], blames: Blames) -> List<Stretch> {
  claim result.flat_map(stretch => stretch.waypoints) == route.filter(id => blames.has(id))
  claim every stretch in result {
    are_neighbours(route, stretch.waypoints) and stretch.sums_up(blames)
  }

  var stretches = List<Stretch>(), follows_on = false
  for done, id in route {
    invariant stretches.flat_map(stretch => stretch.waypoints)
      == route[..done].filter(it => blames.has(it))
    invariant every stretch in stretches {
      are_neighbours(route, stretch.waypoints) and stretch.sums_up(blames)
    }

    invariant if follows_on {
      stretches.last() is some(last)
        and last.waypoints.size <= done
        and last.waypoints == route[done - last.waypoints.size..done]
    }

    Blame { cause, culprits } = blames.get(id) else {
      follows_on = false
      continue
    }

    var stretch = Stretch { waypoints: [id], cause, culprits }
    prove stretch.sums_up(blames)
    if follows_on and stretches.last()?.cause == cause and stretches.pop() is some(last) {
      proof joining_sums_up(last, stretch, blames)
      stretch = joined(last, stretch)
    }

    stretches.push(stretch)
    follows_on = true
  }

  stretches
}

proof fn joining_sums_up(first: Stretch, second: Stretch, blames: Blames) {
  require first.sums_up(blames) and second.sums_up(blames) and first.cause == second.cause
  claim if joined(first, second) returns both { both.sums_up(blames) }
}

fn joined(take first: Stretch, take second: Stretch) -> Stretch {
  Stretch {
    waypoints: first.waypoints + second.waypoints,
    cause: first.cause,
    culprits: first.culprits + second.culprits.filter(id => not first.culprits.has(id)),
  }
}
