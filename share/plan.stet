// The plan of one traverse, which is all that the head guide's approval covers. Every guide may see
// the whole of it, so the server and the page both use these types.
import ./hours { Hours }
import ./shown

// A form shows the message that follows each `where`.
pub type Name = Text
  where not it.is_blank() and it.char_count() <= 60, "Enter a name of up to 60 characters."

pub type Reason = Text
  where not it.is_blank() and it.char_count() <= 300, "Say why, in up to 300 characters."

pub type Note = Text where it.char_count() <= 300, "Keep the note to 300 characters."
pub type Minutes = Int where 1 <= it <= 1_440, "Enter whole minutes, from 1 to 1,440."
pub type Altitude = Int where -500 <= it <= 9_000, "Enter whole metres, from -500 to 9,000."

pub type SectionId = distinct Int
pub type WaypointId = distinct Int
pub type PathId = distinct Int

// A section runs from where the one before it ends, so guides can plan theirs in any order.
pub data Section { key id: SectionId, name: Name, guide_id: Text, end: WaypointId }

pub data Place { name: Name, altitude: Altitude, note: Note = "" }

// The waypoints at which sections start and end are in no one section.
pub data Waypoint { place: Place, section: SectionId? }

// `out` is the time from a path's `from` to its `to`.
pub data Times { out: Minutes, back: Minutes }

pub data Closure { by: Text, at: Moment, reason: Reason }

// The legs make up the route itself, and each points the way that the traverse is walked.
pub type PathKind = leg | side_path(name: Name)

pub data Path {
  section: SectionId,
  from: WaypointId,
  to: WaypointId,
  kind: PathKind,
  times: Times?,                 // None until the section's guide has entered them.
  closures: List<Closure> = [],  // Oldest first, but a joined leg has each half's in turn.
} where from != to

pub data Plan {
  limit: Minutes,  // The longest retreat that the head guide accepts.
  start: WaypointId,
  sections: List<Section> = [],  // In walking order.
  waypoints: Map<WaypointId, Waypoint> = Map(),
  paths: Map<PathId, Path> = Map(),
  exits: Set<WaypointId> = Set(),
  hours: Map<WaypointId, Hours> = Map(),  // An exit that has none is always open.
  // Ids aren't reused, so a screen that's out of date can't name the wrong thing.
  last_id: Int = 0,
}

pub fn Plan.new(start: Place, limit: Minutes) -> Plan {
  var plan = Plan { limit, start: WaypointId(0) }
  plan.waypoints[plan.start] = Waypoint { place: start, section: none }
  plan
}

pub fn Path.name(self) -> Name? {
  if @kind is :side_path(name) { name } else { none }
}

pub fn Path.is_closed(self) -> Bool { not @closures.is_empty() }
pub fn Path.touches(self, waypoint: WaypointId) -> Bool { @from == waypoint or @to == waypoint }

// ## Reading a plan

pub fn Plan.section(self, id: SectionId) -> Section? {
  // The rules and the mutations both ask this who a guide is, so only this would notice a mistake.
  claim if result is some(found) {
    found.id == id and @sections.has(found)
  } else {
    every section in @sections { section.id != id }
  }

  @sections.first_where(section => section.id == id)
}

pub fn Plan.place(self, id: WaypointId) -> Place {
  @waypoints.get(id)?.place else panic("the id should come from this plan")
}

pub fn Plan.path(self, id: PathId) -> Path {
  @paths.get(id) else panic("the id should come from this plan")
}

pub fn Plan.has_closure(self, closure: Closure) -> Bool {
  claim result == any _, path in @paths { path.closures.has(closure) }

  for _, path in @paths {
    if path.closures.has(closure) { return true }
  }

  false
}

pub fn Plan.unmark_exit(edit self, id: WaypointId) {
  _ = @exits.swap_remove(id)
  _ = @hours.swap_remove(id)
}

pub fn Plan.finish(self) -> WaypointId { @sections.last()?.end else @start }

// Where a party is after the first `count` of these legs.
spec fn Plan.reached(self, legs: [PathId], count: Int) -> WaypointId? {
  if count == 0 { return @start }
  @paths.get(try legs.get(count - 1))?.to
}

spec fn Plan.is_walk_from_start(self, legs: [PathId]) -> Bool {
  every i in 0..legs.size {
    @paths.get(legs[i]) is some(leg) and leg.kind is :leg and leg.from == @reached(legs, i)
  }
}

// The route's legs, in walking order.
pub fn Plan.legs(self) -> List<PathId> {
  claim @is_walk_from_start(result)
  claim every i in 0..result.size {
    every j in 0..i {
      result[i] != result[j] and @reached(result, i) != @reached(result, j)
    }
  }

  // They don't stop short: if a leg leaves the place where they end, they've been there before.
  claim every _, path in @paths {
    if path.kind is :leg and path.from == @reached(result, result.size) {
      any i in 0..result.size { @reached(result, i) == path.from }
    }
  }

  var leaving = Map<WaypointId, PathId>()
  for id, path in @paths {
    if path.kind is :leg { leaving[path.from] = id }
  }

  var legs = List<PathId>(), at = @start
  while leaving.swap_remove(at) is some(id) {
    invariant @is_walk_from_start(legs) and at == @reached(legs, legs.size)
    invariant every from, next in leaving {
      @paths.get(next) is some(leg) and leg.kind is :leg and leg.from == from and not legs.has(next)
    }

    invariant every i in 0..legs.size {
      @reached(legs, i) is some(passed) and not leaving.has(passed)
    }

    invariant every _, path in @paths {
      if path.kind is :leg and not leaving.has(path.from) {
        any i in 0..legs.size { @reached(legs, i) == path.from }
      }
    }

    legs.push(id)
    at = @path(id).to
  }

  legs
}

// The waypoints on the route, in walking order. The rest are reached by side paths.
pub fn Plan.route(self) -> List<WaypointId> {
  claim result.size == @legs().size + 1 and result[0] == @start
  claim every i, id in @legs() {
    @paths.get(id) is some(leg) and leg.from == result[i] and leg.to == result[i + 1]
  }

  claim every i in 0..result.size - 1 {
    every j in 0..i { result[i] != result[j] }
  }

  // No waypoint that's on a leg is left out, and so none escapes the limit.
  claim if @is_well_formed() {
    every _, path in @paths {
      if path.kind is :leg { result.has(path.from) and result.has(path.to) }
    }
  }

  var route: List<WaypointId> = [@start]
  legs = @legs()
  for done, id in legs {
    invariant route.size == done + 1
    invariant every i in 0..=done { route[i] == @reached(legs, i) }

    route.push(@path(id).to)
  }

  route
}

pub fn Plan.off_route(self) -> List<WaypointId> {
  route = Set.of(@route())
  @waypoints.keys().filter(id => not route.has(id)).sorted()
}

// In the order that they were entered.
pub fn Plan.side_paths(self) -> List<PathId> {
  claim every id, path in @paths { result.has(id) == (path.kind is not :leg) }

  @paths.keys().filter(id => @paths.get(id)?.kind is some(:side_path(_))).sorted()
}

// Section by section, each one's legs and then its side paths.
pub fn Plan.closed_paths(self) -> List<PathId> {
  // A party is told of every danger that has been reported, and isn't kept off an open path.
  claim if @is_well_formed() {
    every id, path in @paths { result.has(id) == (path.closures.size > 0) }
  }

  closed = (@legs() + @side_paths()).filter(id => @paths.get(id)?.is_closed() == true)
  var listed = List<PathId>()
  for done, section in @sections {
    invariant every id in listed { closed.has(id) }
    invariant every id in closed {
      listed.has(id) or every i in 0..done { @paths.get(id)?.section != @sections[i].id }
    }

    listed.append(closed.filter(id => @paths.get(id)?.section == section.id))
  }

  listed
}

// The leg that arrives at a waypoint, and the one that leaves it.
pub fn Plan.legs_around(self, waypoint: WaypointId) -> (PathId?, PathId?) {
  claim if result.0 is some(id) { @paths.get(id)?.kind is some(:leg) }

  legs = @legs()
  (
    legs.first_where(id => @path(id).to == waypoint),
    legs.first_where(id => @path(id).from == waypoint),
  )
}

// A waypoint where one section hands over to the next is in both.
pub fn Plan.sections_at(self, id: WaypointId) -> List<Section> {
  // This says whose waypoint it is, both for editing it and for whose closures are another's.
  claim every section: Section {
    result.has(section) == any i, it in @sections {
      it == section
        and (@waypoints.get(id)?.section == it.id
          or id == it.end
          or id == if i == 0 { @start } else { @sections[i - 1].end })
    }
  }

  owner = @waypoints.get(id)?.section
  var found = List<Section>(), start = @start
  for done, section in @sections {
    invariant start == if done == 0 { @start } else { @sections[done - 1].end }
    invariant every one: Section {
      found.has(one) == any i in 0..done {
        @sections[i] == one
          and (owner == one.id
            or id == one.end
            or id == if i == 0 { @start } else { @sections[i - 1].end })
      }
    }

    if section.id == owner or id == start or id == section.end { found.push(section) }
    start = section.end
  }

  found
}

pub fn Plan.is_guide_at(self, guide_id: Str, id: WaypointId) -> Bool {
  claim result == any section in @sections_at(id) { section.guide_id == guide_id }

  @sections_at(id).any(section => section.guide_id == guide_id)
}

// A waypoint's name, as it's shown.
pub fn Plan.label(self, id: WaypointId) -> Text { shown.name(@place(id).name) }

// A path's name, as it's shown.
pub fn Plan.title(self, path: Path) -> Text {
  match path.kind {
    :leg => "{@label(path.from)} – {@label(path.to)}"
    :side_path(name) => shown.name(name)
  }
}

// Whether the legs make one line through each section in turn, with no loop in it, each waypoint is
// in the section where it stands, and every id leads somewhere.
pub fn Plan.is_well_formed(self) -> Bool {
  claim if result {
    every id, path in @paths { path.kind is not :leg or @legs().has(id) }
  }

  claim if result {
    every _, path in @paths { @section(path.section) is not none }
  }

  // As many different legs are walked as there are in all, so every one is.
  spec all_legs = @paths.entry_list().filter(it => it.value.kind is :leg).map(it => it.key)
  prove all_legs.size == @paths.count((_, path) => path.kind is :leg)
  prove every id, path in @paths { path.kind is not :leg or all_legs.has(id) }
  proof pigeonhole(@legs(), id => id, all_legs)

  legs = @legs().map(id => @path(id))
  var sections_done = 0
  for leg in legs {
    section = @sections.get(sections_done) else return false
    if leg.section != section.id or leg.from == @finish() { return false }
    owner = if leg.to == section.end { none } else { some(section.id) }
    if @waypoints.get(leg.to)?.section != owner { return false }
    if leg.to == section.end { sections_done += 1 }
  }

  sections_done == @sections.size
    and legs.size == @paths.count((_, path) => path.kind is :leg)
    and @waypoints.get(@start) is some(Waypoint { section: none, .. })
    and @waypoints.all((_, it) => it.section is not some(id) or @section(id) is not none)
    and @exits.all(id => @waypoints.has(id))
    and @paths.all((_, path) => @waypoints.has(path.from) and @waypoints.has(path.to))
    and @paths.all((_, path) => @section(path.section) is not none)
}

// If nothing has been entered in this section, and nothing else leads to its end, this is its leg.
pub fn Plan.only_leg_of_blank(self, section: Section) -> PathId? {
  id = try @legs().last()
  leg = @path(id)
  is_blank = leg.section == section.id
    and leg.times is none
    and not leg.is_closed()
    and @paths.count((_, path) => path.section == section.id or path.touches(section.end)) == 1
    and @waypoints.all((_, waypoint) => waypoint.section != section.id)
    and @waypoints.get(section.end)?.section is none

  if is_blank { id } else { none }
}
