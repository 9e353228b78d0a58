// Who has closed which paths.
part of blame

fn closed_only_by(plan: Plan, guide_id: Str) -> List<PathId> {
  claim every id: PathId { result.has(id) == is_closed_only_by(plan, guide_id, id) }

  plan.paths.keys().filter(id => {
    closures = plan.path(id).closures
    not closures.is_empty() and closures.all(closure => closure.by == guide_id)
  })
}

// Everyone who has closed a path.
fn all_closers(plan: Plan) -> Set<Text> {
  claim has_every_closer(plan, result)

  var closers = Set<Text>()
  for _, path in plan.paths {
    for closure in path.closures { closers.add(closure.by) }
  }

  closers
}

// The closed paths that aren't `closer`'s alone, or theirs together with `along_with`.
fn closed_by_the_rest(plan: Plan, closer: Str, along_with: Str?) -> List<PathId> {
  claim every id: PathId {
    result.has(id) == (is_closed(plan, id) and not is_closed_by(plan, id, closer, along_with))
  }

  var rest = List<PathId>()
  for id, path in plan.paths {
    invariant every one: PathId {
      rest.has(one)
        == (is_closed(plan, one)
          and not is_closed_by(plan, one, closer, along_with)
          and not _rest.has(one))
    }

    is_theirs = path.closures.any(it => it.by == closer)
      and path.closures.all(it => it.by == closer or it.by == along_with)
    if path.is_closed() and not is_theirs { rest.push(id) }
  }

  rest
}

fn own_closures(plan: Plan, at: WaypointId) -> List<PathId> {
  claim every id: PathId { result.has(id) == is_own_closure(plan, at, id) }

  sections = plan.sections_at(at)
  plan.paths.keys().filter(id => {
    closures = plan.path(id).closures
    not closures.is_empty()
      and sections.all(section => closures.all(closure => closure.by == section.guide_id))
  })
}

fn closed_apart_from(plan: Plan, paths: [PathId]) -> List<PathId> {
  claim every id: PathId {
    result.has(id) == (is_closed(plan, id) and not paths.has(id))
  }

  plan.paths.keys().filter(id => plan.path(id).is_closed() and not paths.has(id))
}
