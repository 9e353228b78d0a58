// Why a waypoint is too far from safety, and which closures are to blame. blame/meaning.stet says
// what a right answer is, and this file finds one.
//
// The culprits are the closed paths on ways that would be within the limit. There can be very many
// such ways, so `blame_at` picks some in three steps, each of which adds to the end of the list:
// 1. The quickest few. Reopening those is enough, but they may all be the waypoint's own guide's.
// 2. If they are, the quickest way that avoids that guide's closures, whoever else has closed it.
// 3. A way for each other guide whose closures alone block one, since theirs may be the easiest to
//    clear. That can't replace step 2, as it passes over a way that two others block between them.
import ./plan { Path, PathId, Plan, WaypointId }
import ./retreats { Retreats, Step, is_way_off, walking_time }

part blame/meaning, blame/closers, blame/trials, proofs/blame

pub type Cause =
  | another_guide  // A closure by someone other than the waypoint's own guide.
  | own_guide
  | distance  // It would be too far even with every path open.

pub data Blame { cause: Cause, culprits: List<PathId> }

pub type Blames = Map<WaypointId, Blame>

pub fn find(plan: Plan, too_far: [WaypointId]) -> Blames {
  proved require every at in too_far { has_no_short_retreat(plan, at) }
  claim every at: WaypointId { result.has(at) == too_far.has(at) }
  claim every at, blame in result {
    blame.is_justified(plan, at) and blame.leaves_out_no_guide(plan, at)
  }

  closers = all_closers(plan)
  var blames = Blames(), trials = Trials()
  for at in too_far { blames[at] = blame_at(plan, at, closers, edit trials) }

  blames
}

// What other guides' closures have done to those of the waypoints that are in this guide's
// sections.
pub fn find_for_guide(plan: Plan, too_far: [WaypointId], guide_id: Str) -> Blames {
  proved require every at in too_far { has_no_short_retreat(plan, at) }

  // They're never alerted to their own closure, to one that isn't in their way, or when others'
  // closures make no difference. No other guide's closures hide a third's.
  claim every at, blame in result {
    too_far.has(at)
      and plan.is_guide_at(guide_id, at)
      and not is_doing_of(plan, at, guide_id)
      and blame.culprits.size > 0
      and accounts_for_all_others(plan, at, guide_id, blame.culprits)
      and every id in blame.culprits {
        is_in_the_way(plan, at, id) and not is_closed_only_by(plan, guide_id, id)
      }
  }

  // They always are, if a way that's short enough is blocked by other guides alone.
  claim every at in too_far {
    if plan.is_guide_at(guide_id, at) and not result.has(at) {
      has_closed_every_way(plan, at, guide_id)
    }
  }

  own = closed_only_by(plan, guide_id)
  found = find(plan, too_far.filter(at => plan.is_guide_at(guide_id, at)))
  var blames = Blames(), trials = Trials()
  for at, blame in found {
    invariant are_trials_of(plan, trials)
    invariant every place, one in blames {
      found.has(place)
        and not is_doing_of(plan, place, guide_id)
        and one.culprits.size > 0
        and accounts_for_all_others(plan, place, guide_id, one.culprits)
        and every id in one.culprits {
          is_in_the_way(plan, place, id) and not is_closed_only_by(plan, guide_id, id)
        }
    }

    invariant every place, _ in found {
      _rest.has(place) or blames.has(place) or has_closed_every_way(plan, place, guide_id)
    }

    prove plan.is_guide_at(guide_id, at)
      and goes_beyond_own_closures(plan, at, guide_id, blame.culprits)
    if are_whole_reason(plan, at, own, edit trials) { continue }
    culprits = blame.culprits.filter(id => not own.has(id))
    proof still_accounts_for_all(plan, at, guide_id, blame.culprits, culprits)
    if not culprits.is_empty() { blames[at] = Blame { cause: :another_guide, culprits } }
  }

  blames
}

// ## One waypoint

// Each culprit is on a way within the limit, and is never merely nearby.
fn blame_at(plan: Plan, at: WaypointId, closers: Set<Text>, edit trials: Trials) -> Blame {
  proved require are_trials_of(plan, trials) and has_no_short_retreat(plan, at)
  proved require has_every_closer(plan, closers)
  claim are_trials_of(plan, trials)
  claim result.is_justified(plan, at) and result.leaves_out_no_guide(plan, at)

  own = own_closures(plan, at)
  if are_whole_reason(plan, at, own, edit trials) {
    culprits = on_quickest_ways(plan, at, closed_apart_from(plan, own), edit trials)
    proof no_other_guide_blocks(plan, at, Blame { cause: :own_guide, culprits })
    return Blame { cause: :own_guide, culprits }
  }

  prove not is_own_doing(plan, at)
  var culprits = on_quickest_ways(plan, at, [], edit trials)
  if culprits.is_empty() {
    proof no_other_guide_blocks(plan, at, Blame { cause: :distance, culprits })
    return Blame { cause: :distance, culprits }
  }

  look_past_own_closures(plan, at, edit culprits, edit trials)
  proof another_is_to_blame(plan, at, culprits)

  spec so_far = Blame { cause: :another_guide, culprits }
  add_way_for_each_guide(plan, at, closers, edit culprits, edit trials)
  proof is_still_justified(plan, at, so_far, Blame { cause: :another_guide, culprits })
  Blame { cause: :another_guide, culprits }
}

// Whether these closed paths block every way that's short enough, and reopening just them would do.
fn are_whole_reason(plan: Plan, at: WaypointId, paths: List<PathId>, edit trials: Trials) -> Bool {
  proved require are_trials_of(plan, trials) and has_no_short_retreat(plan, at)
  claim are_trials_of(plan, trials)
  claim result
    == (would_mend(plan, at, paths) and every way: List<Step> {
      not (is_short_way(plan, at, way) and avoids(plan, way, paths))
    })

  in_the_way(plan, at, paths, edit trials).is_empty()
    and not in_the_way(plan, at, closed_apart_from(plan, paths), edit trials).is_empty()
}

// ## Step 1: the quickest ways

// Each way costs a search. With no bound, a large plan with every side path closed takes seconds.
const ways_to_blame = 3

// The closed paths on the quickest way that avoids `still_closed`, and then on the next ways round
// those.
fn on_quickest_ways(
  plan: Plan,
  at: WaypointId,
  still_closed: List<PathId>,
  edit trials: Trials,
) -> List<PathId> {
  proved require are_trials_of(plan, trials) and has_no_short_retreat(plan, at)
  claim are_trials_of(plan, trials)
  claim every id in result { is_in_the_way(plan, at, id) and not still_closed.has(id) }
  claim if result.is_empty() {
    every way: List<Step> {
      not (is_short_way(plan, at, way) and avoids(plan, way, still_closed))
    }
  } else {
    would_mend(plan, at, result)
  }

  var closed = in_the_way(plan, at, still_closed, edit trials)
  if closed.is_empty() { return closed }
  var avoided = still_closed + closed
  for _ in 1..ways_to_blame {
    invariant are_trials_of(plan, trials) and closed.size > 0 and would_mend(plan, at, closed)
    invariant every id in closed { is_in_the_way(plan, at, id) and not still_closed.has(id) }
    invariant every id in still_closed { avoided.has(id) }

    next = in_the_way(plan, at, avoided, edit trials)
    closed.extend(next)
    avoided.extend(next)
  }

  closed
}

// ## Step 2: a way past the guide's own closures

// However many ways a waypoint's guide has closed, they don't hide one that others have.
fn look_past_own_closures(
  plan: Plan,
  at: WaypointId,
  edit culprits: List<PathId>,
  edit trials: Trials,
) {
  proved require are_trials_of(plan, trials) and has_no_short_retreat(plan, at)
  claim are_trials_of(plan, trials) and only_adds(plan, at, old culprits, culprits)
  claim every section in plan.sections_at(at) {
    goes_beyond_own_closures(plan, at, section.guide_id, culprits)
  }

  sections = plan.sections_at(at)
  for done, section in sections {
    invariant are_trials_of(plan, trials) and only_adds(plan, at, old culprits, culprits)
    invariant every i in 0..done {
      goes_beyond_own_closures(plan, at, sections[i].guide_id, culprits)
    }

    own = closed_only_by(plan, section.guide_id)
    if culprits.any(id => not own.has(id)) { continue }
    others = in_the_way(plan, at, own, edit trials)
    if others.is_empty() { continue }
    culprits.extend(others)
    prove culprits.has(others[0]) and not is_closed_only_by(plan, section.guide_id, others[0])
  }
}

// ## Step 3: a way for each other guide

// Where two sections meet, each of their guides is one of the others to their neighbour.
fn add_way_for_each_guide(
  plan: Plan,
  at: WaypointId,
  closers: Set<Text>,
  edit culprits: List<PathId>,
  edit trials: Trials,
) {
  proved require are_trials_of(plan, trials) and has_no_short_retreat(plan, at)
  proved require has_every_closer(plan, closers)
  claim are_trials_of(plan, trials) and only_adds(plan, at, old culprits, culprits)
  claim every section in plan.sections_at(at) {
    accounts_for_all_others(plan, at, section.guide_id, culprits)
  }

  sections = plan.sections_at(at)
  for done, section in sections {
    invariant are_trials_of(plan, trials) and only_adds(plan, at, old culprits, culprits)
    invariant every i in 0..done {
      accounts_for_all_others(plan, at, sections[i].guide_id, culprits)
    }

    spec earlier = culprits
    add_ways_of_others(plan, at, section.guide_id, closers, edit culprits, edit trials)
    prove every i in 0..done {
      accounts_for_all_others(plan, at, sections[i].guide_id, culprits)
    } by {
      still_accounts_for_all(plan, at, sections[i].guide_id, earlier, culprits)
    }
  }
}

// This is for one of the waypoint's own guides.
fn add_ways_of_others(
  plan: Plan,
  at: WaypointId,
  guide_id: Str,
  closers: Set<Text>,
  edit culprits: List<PathId>,
  edit trials: Trials,
) {
  proved require are_trials_of(plan, trials) and has_no_short_retreat(plan, at)
  proved require has_every_closer(plan, closers)
  claim are_trials_of(plan, trials) and only_adds(plan, at, old culprits, culprits)
  claim accounts_for_all_others(plan, at, guide_id, culprits)

  for other in closers {
    invariant are_trials_of(plan, trials) and only_adds(plan, at, old culprits, culprits)
    invariant every one in closers {
      _rest.has(one) or one == guide_id or accounts_for(plan, at, guide_id, one, culprits)
    }

    if other == guide_id { continue }
    theirs = on_way_of(plan, at, guide_id, other, edit trials)
    more = culprits + theirs.filter(id => not culprits.has(id))
    proof still_accounts_for_each(plan, at, guide_id, culprits, more)
    proof still_accounts_for_each(plan, at, guide_id, theirs, more)
    culprits = more
  }

  proof only_closers_block(plan, at, closers)
}

// The closed paths on the quickest way that's blocked by `other` alone, or else by paths that the
// waypoint's own guide has closed along with them.
fn on_way_of(
  plan: Plan,
  at: WaypointId,
  guide_id: Str,
  other: Str,
  edit trials: Trials,
) -> List<PathId> {
  proved require are_trials_of(plan, trials) and has_no_short_retreat(plan, at)
  claim are_trials_of(plan, trials) and accounts_for(plan, at, guide_id, other, result)
  claim every id in result { is_in_the_way(plan, at, id) }

  alone = on_way_blocked_by(plan, at, other, along_with: none, edit trials)
  if not alone.is_empty() { return alone }
  on_way_blocked_by(plan, at, other, along_with: guide_id, edit trials)
}

fn on_way_blocked_by(
  plan: Plan,
  at: WaypointId,
  closer: Str,
  along_with: Str?,
  edit trials: Trials,
) -> List<PathId> {
  proved require are_trials_of(plan, trials) and has_no_short_retreat(plan, at)
  claim are_trials_of(plan, trials)
  claim every id in result { is_in_the_way(plan, at, id) }
  claim if result.is_empty() {
    not blocks_a_way(plan, at, closer, along_with)
  } else {
    would_clear_a_way(plan, at, result, closer, along_with)
  }

  in_the_way(plan, at, closed_by_the_rest(plan, closer, along_with), edit trials)
}
