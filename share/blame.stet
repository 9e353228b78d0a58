// Why a waypoint is too far from safety, and which closures are to blame.
import ./plan { Path, PathId, Plan, WaypointId }
import ./retreats { Retreats, Step, is_way_off, walking_time }

part proofs/blame

pub type Cause =
  | another_guide  // A closure by someone other than the waypoint's own guide.
  | own_guide
  | distance  // It would be too far even with every path open.

pub data Blame { cause: Cause, culprits: List<PathId> }

pub type Blames = Map<WaypointId, Blame>

// ## What blame means

// The step could be walked if its path were open.
spec fn is_timed(plan: Plan, step: Step) -> Bool {
  plan.paths.get(step.path) is some(path)
    and path.times is some(times)
    and ((step.from == path.from and step.to == path.to and step.minutes == times.out)
      or (step.from == path.to and step.to == path.from and step.minutes == times.back))
}

spec fn leads_off(plan: Plan, start: WaypointId, steps: [Step]) -> Bool {
  first = steps.first() else return plan.exits.has(start)
  first.from == start and is_timed(plan, first) and leads_off(plan, first.to, steps[1..])
}

// A way to an exit that's within the limit, whether or not it's open.
spec fn is_short_way(plan: Plan, start: WaypointId, way: [Step]) -> Bool {
  leads_off(plan, start, way) and walking_time(way) <= plan.limit
}

spec fn is_closed(plan: Plan, id: PathId) -> Bool {
  plan.paths.get(id) is some(path) and path.closures.size > 0
}

spec fn is_closed_only_by(plan: Plan, guide_id: Str, id: PathId) -> Bool {
  plan.paths.get(id) is some(path)
    and path.closures.size > 0
    and every closure in path.closures { closure.by == guide_id }
}

// A waypoint between two sections has two guides, so either one's closure is another's to the
// other.
spec fn is_own_closure(plan: Plan, at: WaypointId, id: PathId) -> Bool {
  is_closed(plan, id)
    and every section in plan.sections_at(at) { is_closed_only_by(plan, section.guide_id, id) }
}

// It's closed, and on a way from this waypoint that's within the limit.
spec fn is_in_the_way(plan: Plan, at: WaypointId, id: PathId) -> Bool {
  is_closed(plan, id) and any way: List<Step> {
    is_short_way(plan, at, way) and any step in way { step.path == id }
  }
}

// Reopening these paths would bring the waypoint within the limit.
spec fn would_mend(plan: Plan, at: WaypointId, paths: [PathId]) -> Bool {
  any way: List<Step> {
    is_short_way(plan, at, way)
      and every step in way { not is_closed(plan, step.path) or paths.has(step.path) }
  }
}

// Others' closures make no difference: its own guide has closed every way that's short enough, and
// lifting just their own closures would bring it within the limit.
spec fn is_own_doing(plan: Plan, at: WaypointId) -> Bool {
  (every way: List<Step> {
    if is_short_way(plan, at, way) {
      any step in way { is_own_closure(plan, at, step.path) }
    }
  })
    and any way: List<Step> {
      is_short_way(plan, at, way) and every step in way {
        not is_closed(plan, step.path) or is_own_closure(plan, at, step.path)
      }
    }
}

pub spec fn explains(plan: Plan, at: WaypointId, cause: Cause, culprits: [PathId]) -> Bool {
  match cause {
    :distance => every way: List<Step> { not is_short_way(plan, at, way) }
    :own_guide => would_mend(plan, at, culprits) and is_own_doing(plan, at)
    :another_guide => would_mend(plan, at, culprits)
      and not is_own_doing(plan, at)
      and any id in culprits {
        is_in_the_way(plan, at, id) and not is_own_closure(plan, at, id)
      }
  }
}

// A waypoint's own guide is never given the blame for another's closure.
pub spec fn is_culprit(plan: Plan, at: WaypointId, cause: Cause, id: PathId) -> Bool {
  is_in_the_way(plan, at, id) and (cause is not :own_guide or is_own_closure(plan, at, id))
}

spec fn has_closed_every_way(plan: Plan, at: WaypointId, guide_id: Str) -> Bool {
  every way: List<Step> {
    if is_short_way(plan, at, way) {
      any step in way { is_closed_only_by(plan, guide_id, step.path) }
    }
  }
}

// This is `is_own_doing` for just one guide, which differs where two sections meet.
spec fn is_doing_of(plan: Plan, at: WaypointId, guide_id: Str) -> Bool {
  has_closed_every_way(plan, at, guide_id) and any way: List<Step> {
    is_short_way(plan, at, way) and every step in way {
      not is_closed(plan, step.path) or is_closed_only_by(plan, guide_id, step.path)
    }
  }
}

// Some culprit is another's, unless this guide has themselves closed every way that's short enough.
spec fn names_others(plan: Plan, at: WaypointId, guide_id: Str, culprits: [PathId]) -> Bool {
  has_closed_every_way(plan, at, guide_id)
    or any id in culprits { not is_closed_only_by(plan, guide_id, id) }
}

// `closer` has closed it, and nobody else has, unless that's `also`.
spec fn is_closed_by(plan: Plan, closer: Str, also: Str, id: PathId) -> Bool {
  plan.paths.get(id) is some(path)
    and (any closure in path.closures { closure.by == closer })
    and every closure in path.closures { closure.by == closer or closure.by == also }
}

// A way that's short enough has no closed paths but those.
spec fn is_blocked_by(plan: Plan, at: WaypointId, closer: Str, also: Str) -> Bool {
  any way: List<Step> {
    is_short_way(plan, at, way) and every step in way {
      not is_closed(plan, step.path) or is_closed_by(plan, closer, also, step.path)
    }
  }
}

// The culprits have all the closed paths on one such way.
spec fn names_a_way(
  plan: Plan,
  at: WaypointId,
  closer: Str,
  also: Str,
  culprits: [PathId],
) -> Bool {
  any way: List<Step> {
    is_short_way(plan, at, way) and every step in way {
      not is_closed(plan, step.path)
        or (is_closed_by(plan, closer, also, step.path) and culprits.has(step.path))
    }
  }
}

// If this other guide's closures alone block a way, one such way is named. That's still so if a
// path that the waypoint's own guide has closed too is counted as the other's.
spec fn names_guide(
  plan: Plan,
  at: WaypointId,
  guide_id: Str,
  other: Str,
  culprits: [PathId],
) -> Bool {
  (not is_blocked_by(plan, at, other, other) or names_a_way(plan, at, other, other, culprits))
    and (not is_blocked_by(plan, at, other, guide_id)
      or names_a_way(plan, at, other, guide_id, culprits))
}

pub spec fn hides_nobody(plan: Plan, at: WaypointId, guide_id: Str, culprits: [PathId]) -> Bool {
  every other: Text {
    other == guide_id or names_guide(plan, at, guide_id, other, culprits)
  }
}

spec fn has_no_short_retreat(plan: Plan, at: WaypointId) -> Bool {
  every way: List<Step> {
    not (is_way_off(plan, at, way) and walking_time(way) <= plan.limit)
  }
}

spec fn Blame.is_right(self, plan: Plan, at: WaypointId) -> Bool {
  explains(plan, at, @cause, @culprits)
    and every id in @culprits { is_culprit(plan, at, @cause, id) }
    and every section in plan.sections_at(at) {
      names_others(plan, at, section.guide_id, @culprits)
    }
}

spec fn Blame.is_complete(self, plan: Plan, at: WaypointId) -> Bool {
  every section in plan.sections_at(at) { hides_nobody(plan, at, section.guide_id, @culprits) }
}

// ## Finding it

pub fn find(plan: Plan, too_far: [WaypointId]) -> Blames {
  proved require every at in too_far { has_no_short_retreat(plan, at) }
  claim every at: WaypointId { result.has(at) == too_far.has(at) }
  claim every at, blame in result { blame.is_right(plan, at) and blame.is_complete(plan, at) }

  closers = all_closers(plan)
  var blames = Blames(), trials = Trials()
  for at in too_far {
    blame = blame_at(plan, at, edit trials)
    blames[at] = with_each_guide(plan, at, blame, closers, edit trials)
  }

  blames
}

// What other guides' closures have done to those of the waypoints that are in this guide's
// sections.
pub fn find_for_guide(plan: Plan, too_far: [WaypointId], guide_id: Str) -> Blames {
  proved require every at in too_far { has_no_short_retreat(plan, at) }

  // They're never alerted to their own closure, to one that isn't in their way, or when others'
  // closures make no difference. No other guide's closures hide a third's.
  claim every at, blame in result {
    too_far.has(at)
      and plan.is_guide_at(guide_id, at)
      and not is_doing_of(plan, at, guide_id)
      and blame.culprits.size > 0
      and hides_nobody(plan, at, guide_id, blame.culprits)
      and every id in blame.culprits {
        is_in_the_way(plan, at, id) and not is_closed_only_by(plan, guide_id, id)
      }
  }

  // They always are, if a way that's short enough is blocked by other guides alone.
  claim every at in too_far {
    if plan.is_guide_at(guide_id, at) and not result.has(at) {
      has_closed_every_way(plan, at, guide_id)
    }
  }

  own = closed_only_by(plan, guide_id)
  found = find(plan, too_far.filter(at => plan.is_guide_at(guide_id, at)))
  var blames = Blames(), trials = Trials()
  for at, blame in found {
    invariant are_right(plan, trials)
    invariant every place, one in blames {
      found.has(place)
        and not is_doing_of(plan, place, guide_id)
        and one.culprits.size > 0
        and hides_nobody(plan, place, guide_id, one.culprits)
        and every id in one.culprits {
          is_in_the_way(plan, place, id) and not is_closed_only_by(plan, guide_id, id)
        }
    }

    invariant every place, _ in found {
      _rest.has(place) or blames.has(place) or has_closed_every_way(plan, place, guide_id)
    }

    prove plan.is_guide_at(guide_id, at) and names_others(plan, at, guide_id, blame.culprits)
    if are_whole_reason(plan, at, own, edit trials) { continue }
    culprits = blame.culprits.filter(id => not own.has(id))
    proof still_hides_nobody(plan, at, guide_id, blame.culprits, culprits)
    if not culprits.is_empty() { blames[at] = Blame { cause: :another_guide, culprits } }
  }

  blames
}

fn closed_only_by(plan: Plan, guide_id: Str) -> List<PathId> {
  claim every id: PathId { result.has(id) == is_closed_only_by(plan, guide_id, id) }

  plan.paths.keys().filter(id => {
    closures = plan.path(id).closures
    not closures.is_empty() and closures.all(closure => closure.by == guide_id)
  })
}

// Everyone who has closed a path.
fn all_closers(plan: Plan) -> Set<Text> {
  claim has_every_closer(plan, result)

  var closers = Set<Text>()
  for _, path in plan.paths {
    for closure in path.closures { closers.add(closure.by) }
  }

  closers
}

// The closed paths that aren't `closer`'s alone, or theirs together with `also`.
fn closed_by_the_rest(plan: Plan, closer: Str, also: Str) -> List<PathId> {
  claim every id: PathId {
    result.has(id) == (is_closed(plan, id) and not is_closed_by(plan, closer, also, id))
  }

  var rest = List<PathId>()
  for id, path in plan.paths {
    invariant every one: PathId {
      rest.has(one)
        == (is_closed(plan, one)
          and not is_closed_by(plan, closer, also, one)
          and not _rest.has(one))
    }

    is_theirs = path.closures.any(it => it.by == closer)
      and path.closures.all(it => it.by == closer or it.by == also)
    if path.is_closed() and not is_theirs { rest.push(id) }
  }

  rest
}

fn own_closures(plan: Plan, at: WaypointId) -> List<PathId> {
  claim every id: PathId { result.has(id) == is_own_closure(plan, at, id) }

  sections = plan.sections_at(at)
  plan.paths.keys().filter(id => {
    closures = plan.path(id).closures
    not closures.is_empty()
      and sections.all(section => closures.all(closure => closure.by == section.guide_id))
  })
}

fn closed_apart_from(plan: Plan, paths: [PathId]) -> List<PathId> {
  claim every id: PathId {
    result.has(id) == (is_closed(plan, id) and not paths.has(id))
  }

  plan.paths.keys().filter(id => plan.path(id).is_closed() and not paths.has(id))
}

// What the retreats would be if only these paths were closed. Neighbours ask for the same ones.
type Trials = Map<List<PathId>, Retreats>

// Each way costs a search. With no bound, a large plan with every side path closed takes seconds.
const ways_to_blame = 3

// Each culprit is on a way within the limit, and is never merely nearby.
fn blame_at(plan: Plan, at: WaypointId, edit trials: Trials) -> Blame {
  proved require are_right(plan, trials) and has_no_short_retreat(plan, at)
  claim are_right(plan, trials) and result.is_right(plan, at)

  own = own_closures(plan, at)
  if are_whole_reason(plan, at, own, edit trials) {
    culprits = on_blocked_ways(plan, at, closed_apart_from(plan, own), edit trials)
    return Blame { cause: :own_guide, culprits }
  }

  prove not is_own_doing(plan, at)
  var culprits = on_blocked_ways(plan, at, [], edit trials)
  if culprits.is_empty() { return Blame { cause: :distance, culprits } }

  sections = plan.sections_at(at)
  for done, section in sections {
    invariant are_right(plan, trials) and would_mend(plan, at, culprits) and culprits.size > 0
    invariant every id in culprits { is_in_the_way(plan, at, id) }
    invariant every i in 0..done { names_others(plan, at, sections[i].guide_id, culprits) }

    name_others(plan, at, section.guide_id, edit culprits, edit trials)
  }

  prove if every id in culprits { is_own_closure(plan, at, id) } {
    every way: List<Step> {
      if is_short_way(plan, at, way) {
        any step in way { is_own_closure(plan, at, step.path) }
      }
    }
  } by {
    prove every way: List<Step> {
      if is_short_way(plan, at, way) {
        any step in way { is_own_closure(plan, at, step.path) }
      }
    } by {
      own_closures_block(plan, at, culprits, way)
    }
  }

  Blame { cause: :another_guide, culprits }
}

// Whether these closed paths block every way that's short enough, and reopening just them would do.
fn are_whole_reason(plan: Plan, at: WaypointId, paths: List<PathId>, edit trials: Trials) -> Bool {
  proved require are_right(plan, trials) and has_no_short_retreat(plan, at)
  claim are_right(plan, trials)
  claim result
    == (would_mend(plan, at, paths) and every way: List<Step> {
      not (is_short_way(plan, at, way) and avoids(plan, way, paths))
    })

  in_the_way(plan, at, paths, edit trials).is_empty()
    and not in_the_way(plan, at, closed_apart_from(plan, paths), edit trials).is_empty()
}

// The closed paths on the quickest way that avoids `still_closed`, and then on the next ways round
// those.
fn on_blocked_ways(
  plan: Plan,
  at: WaypointId,
  still_closed: List<PathId>,
  edit trials: Trials,
) -> List<PathId> {
  proved require are_right(plan, trials) and has_no_short_retreat(plan, at)
  claim are_right(plan, trials)
  claim every id in result { is_in_the_way(plan, at, id) and not still_closed.has(id) }
  claim if result.is_empty() {
    every way: List<Step> {
      not (is_short_way(plan, at, way) and avoids(plan, way, still_closed))
    }
  } else {
    would_mend(plan, at, result)
  }

  var closed = in_the_way(plan, at, still_closed, edit trials)
  if closed.is_empty() { return closed }
  var avoided = still_closed + closed
  for _ in 1..ways_to_blame {
    invariant are_right(plan, trials) and closed.size > 0 and would_mend(plan, at, closed)
    invariant every id in closed { is_in_the_way(plan, at, id) and not still_closed.has(id) }
    invariant every id in still_closed { avoided.has(id) }

    next = in_the_way(plan, at, avoided, edit trials)
    closed.extend(next)
    avoided.extend(next)
  }

  closed
}

// However many ways a guide has closed, they don't hide one that another guide has.
fn name_others(
  plan: Plan,
  at: WaypointId,
  guide_id: Str,
  edit culprits: List<PathId>,
  edit trials: Trials,
) {
  proved require are_right(plan, trials) and has_no_short_retreat(plan, at)
  claim are_right(plan, trials) and names_others(plan, at, guide_id, culprits)
  claim every id in old culprits { culprits.has(id) }
  claim every id in culprits { (old culprits).has(id) or is_in_the_way(plan, at, id) }

  own = closed_only_by(plan, guide_id)
  if culprits.any(id => not own.has(id)) { return }
  others = in_the_way(plan, at, own, edit trials)
  if others.is_empty() { return }
  culprits.extend(others)
  prove culprits.has(others[0]) and not is_closed_only_by(plan, guide_id, others[0])
}

// Adds a way for each other guide whose closures alone block one. Theirs may be the easiest to
// clear, however many quicker ways someone else has closed.
fn with_each_guide(
  plan: Plan,
  at: WaypointId,
  blame: Blame,
  closers: Set<Text>,
  edit trials: Trials,
) -> Blame {
  proved require are_right(plan, trials) and has_no_short_retreat(plan, at)
  proved require blame.is_right(plan, at) and has_every_closer(plan, closers)
  claim are_right(plan, trials) and result.is_right(plan, at) and result.is_complete(plan, at)

  if blame.cause is not :another_guide {
    proof nobody_to_hide(plan, at, blame)
    return blame
  }

  var culprits = copy blame.culprits
  sections = plan.sections_at(at)
  for done, section in sections {
    invariant are_right(plan, trials) and only_adds(plan, at, blame.culprits, culprits)
    invariant every i in 0..done { hides_nobody(plan, at, sections[i].guide_id, culprits) }

    spec earlier = culprits
    name_each_other(plan, at, section.guide_id, closers, edit culprits, edit trials)
    prove every i in 0..done { hides_nobody(plan, at, sections[i].guide_id, culprits) } by {
      still_hides_nobody(plan, at, sections[i].guide_id, earlier, culprits)
    }
  }

  proof is_still_right(plan, at, blame, Blame { cause: :another_guide, culprits })
  Blame { cause: :another_guide, culprits }
}

fn name_each_other(
  plan: Plan,
  at: WaypointId,
  guide_id: Str,
  closers: Set<Text>,
  edit culprits: List<PathId>,
  edit trials: Trials,
) {
  proved require are_right(plan, trials) and has_no_short_retreat(plan, at)
  proved require has_every_closer(plan, closers)
  claim are_right(plan, trials) and only_adds(plan, at, old culprits, culprits)
  claim hides_nobody(plan, at, guide_id, culprits)

  for other in closers {
    invariant are_right(plan, trials) and only_adds(plan, at, old culprits, culprits)
    invariant every one in closers {
      _rest.has(one) or one == guide_id or names_guide(plan, at, guide_id, one, culprits)
    }

    if other == guide_id { continue }
    theirs = on_way_of(plan, at, guide_id, other, edit trials)
    more = culprits + theirs.filter(id => not culprits.has(id))
    proof still_names_guides(plan, at, guide_id, culprits, more)
    proof still_names_guides(plan, at, guide_id, theirs, more)
    culprits = more
  }

  proof only_closers_block(plan, at, closers)
}

// The closed paths on the quickest way that's blocked by `other` alone, or else by paths that the
// waypoint's own guide has closed along with them.
fn on_way_of(
  plan: Plan,
  at: WaypointId,
  guide_id: Str,
  other: Str,
  edit trials: Trials,
) -> List<PathId> {
  proved require are_right(plan, trials) and has_no_short_retreat(plan, at)
  claim are_right(plan, trials) and names_guide(plan, at, guide_id, other, result)
  claim every id in result { is_in_the_way(plan, at, id) }

  alone = on_way_blocked_by(plan, at, other, other, edit trials)
  if alone.is_empty() { on_way_blocked_by(plan, at, other, guide_id, edit trials) } else { alone }
}

fn on_way_blocked_by(
  plan: Plan,
  at: WaypointId,
  closer: Str,
  also: Str,
  edit trials: Trials,
) -> List<PathId> {
  proved require are_right(plan, trials) and has_no_short_retreat(plan, at)
  claim are_right(plan, trials)
  claim every id in result { is_in_the_way(plan, at, id) }
  claim if result.is_empty() {
    not is_blocked_by(plan, at, closer, also)
  } else {
    names_a_way(plan, at, closer, also, result)
  }

  in_the_way(plan, at, closed_by_the_rest(plan, closer, also), edit trials)
}

// The closed paths on the quickest way that avoids `still_closed`, if that's within the limit.
fn in_the_way(
  plan: Plan,
  at: WaypointId,
  still_closed: List<PathId>,
  edit trials: Trials,
) -> List<PathId> {
  proved require are_right(plan, trials) and has_no_short_retreat(plan, at)
  claim are_right(plan, trials)
  claim every id in result { is_in_the_way(plan, at, id) and not still_closed.has(id) }
  claim if result.is_empty() {
    every way: List<Step> {
      not (is_short_way(plan, at, way) and avoids(plan, way, still_closed))
    }
  } else {
    would_mend(plan, at, result)
  }

  if not trials.has(still_closed) { trials[still_closed] = trial(plan, still_closed) }
  way = trials.get(still_closed)?.get(at) else return []
  if way.minutes > plan.limit { return [] }
  prove is_short_way(plan, at, way.steps) and avoids(plan, way.steps, still_closed)
  proof open_ways_are_ways_off(plan, at, way.steps)
  closed_along(plan, way.steps)
}

fn closed_along(plan: Plan, way: [Step]) -> List<PathId> {
  claim every step in way { not is_closed(plan, step.path) or result.has(step.path) }
  claim every id in result {
    is_closed(plan, id) and any step in way { step.path == id }
  }

  var closed = List<PathId>()
  for step in way {
    if plan.path(step.path).is_closed() { closed.push(step.path) }
  }

  closed
}

fn trial(plan: Plan, still_closed: [PathId]) -> Retreats {
  claim is_trial(plan, still_closed, result)

  opened = closed_only(copy plan, still_closed)
  prove every start: WaypointId {
    every way: List<Step> {
      is_way_off(opened, start, way)
        == (leads_off(plan, start, way) and avoids(plan, way, still_closed))
    }
  } by {
    ways_off_once_opened(plan, still_closed, opened, start, way)
  }

  retreats.find(opened)
}

fn closed_only(take plan: Plan, still_closed: [PathId]) -> Plan {
  claim is_opened(old plan, still_closed, result)

  ids = plan.paths.keys()
  for done, id in ids {
    invariant identical(plan.exits, (old plan).exits)
    invariant every other: PathId {
      plan.paths.get(other)
        == (old plan).paths.get(other)
          .map(path => if still_closed.has(other) or not ids[..done].has(other) {
            path
          } else {
            Path { ..path, closures: [] }
          })
    }

    if edit plan.paths.get(id) is some(path) and not still_closed.has(id) { path.closures.clear() }
  }

  plan
}
