// A plain model of one traverse, written from SPEC.md and NOTES.md, which says whether a change is
// accepted and what it does. It goes by names, and uses none of the app's code.

pub type Person = head | ann | bo

// A reason for a closure. Each change is made at a later tick than the one before.
pub data Given { by: Person, why: Text, tick: Int }

// Sections are numbered from 0. A leg's name is "".
pub data Way {
  name: Text,
  from: Text,
  to: Text,
  section: Int,
  times: (Int, Int)?,
  closed_by: List<Given> = [],
}

pub data Part { guide: Person, end: Text }

// All that an approval covers.
pub data Ground {
  start: Text,
  limit: Int,
  parts: List<Part>,
  places: Map<Text, Int?>,  // Each one's section, which is none where sections meet.
  ways: List<Way>,
  exits: Map<Text, (Int, Int)?>,  // With the minutes at which each opens and closes, if it does.
}

// An outing. An end is none once its waypoint has been removed.
pub data Trip { name: Text, author: Person, first: Text?, last: Text?, pace: Int }

pub data Model { name: Text, ground: Ground, trips: List<Trip>, is_approved: Bool, entries: Int }

pub type Change =
  | close(Way, Text, Int)  // Why, and at which tick.
  | take_back(Way, Given)
  | reopen(Way)
  | time(Way, (Int, Int))
  | divide(Way, Text, (Int, Int), (Int, Int)?)
  | rename_waypoint(Text, Text)
  | remove_waypoint(Text)
  | add_side_path(Way)
  | add_place(Way)  // A side path to a place that's new.
  | remove_path(Way)
  | set_exit(Text, Bool)
  | set_hours(Text, (Int, Int)?)
  | set_limit(Int)
  | add_section(Part)
  | hand_over(Int, Person)
  | remove_section(Int)
  | rename(Text)
  | approve
  | withdraw
  | add_outing(Trip)
  | change_outing(Trip, Trip)
  | remove_outing(Trip)

// Returns none if the change is refused. `is_stale` says that it was decided on a screen that's out
// of date.
pub fn Model.after(self, by: Person, change: Change, is_stale: Bool) -> Model? {
  if by != @ground.who_may(change, by) { return none }
  if is_stale and needs_fresh_screen(change) { return none }

  var next = copy self
  match change {
    :rename(name) => next.name = name
    :withdraw => next.is_approved = false
    :approve if @ground.is_ready() => next.is_approved = true
    :approve => return none
    :add_outing(trip) if @trips.size == 20 or not @ground.leads_on(trip) => return none
    :add_outing(trip) => next.trips.push(Trip { ..trip, author: by })
    :change_outing(_, now) if not @ground.leads_on(now) => return none
    :change_outing(was, now) => next.trips[@trips.find(was) else never] = Trip {
      ..now,
      author: was.author,
    }
    :remove_outing(trip) => next.trips.retain(it => it != trip)
    else => if not next.ground.apply(by, change) { return none }
  }

  for edit trip in next.trips {
    trip.first = next.ground.followed(trip.first, change)
    trip.last = next.ground.followed(trip.last, change)
  }

  next.ground.sort()
  if next.ground != @ground { next.is_approved = false }
  if next != self { next.entries += 1 }
  next
}

fn needs_fresh_screen(change: Change) -> Bool {
  match change {
    :take_back(way, given) => way.closed_by == [given]
    :reopen(way) => not way.closed_by.is_empty()
    :remove_waypoint(_) | :remove_path(_) | :set_exit(_, _) | :add_section(_) => true
    :remove_section(_) | :approve | :remove_outing(_) => true
    else => false
  }
}

// Someone who has the right to ask for this change, who is `preferred` if they do.
pub fn Ground.who_may(self, change: Change, preferred: Person) -> Person {
  match change {
    :close(_, _, _) | :add_outing(_) => preferred
    :take_back(_, given) => given.by
    :change_outing(trip, _) | :remove_outing(trip) => if preferred is :head {
      :head
    } else {
      trip.author
    }
    :reopen(way) | :time(way, _) | :divide(way, _, _, _) | :remove_path(way) =>
      @parts[way.section].guide
    :add_side_path(way) | :add_place(way) => @parts[way.section].guide
    :rename_waypoint(at, _) | :remove_waypoint(at) => match @places[at] {
      some(section) => @parts[section].guide
      none if @sections_at(at).any(section => @parts[section].guide == preferred) => preferred
      none => :head
    }
    else => :head
  }
}

pub fn Ground.sort(edit self) {
  @ways.sort_by(way => (way.from[..], way.to[..], way.name[..]))
}

// A reason that's on both halves of a joined leg, from before they were divided, is listed once.
fn each_once(closed_by: [Given]) -> List<Given> {
  var listed = List<Given>()
  for one in closed_by {
    if not listed.has(one) { listed.push(one) }
  }

  listed
}

pub fn Ground.sections_at(self, at: Text) -> List<Int> {
  if @places[at] is some(section) { return [section] }
  @ways.filter(way => way.name == "" and way.touches(at)).map(way => way.section)
}

// What a place is called after the change, if it's still there.
fn Ground.followed(self, place: Text?, change: Change) -> Text? {
  at = try place
  if change is :rename_waypoint(was, name) and was == at { return name }
  if @places.has(at) { at } else { none }
}

// Whether legs lead from the outing's first waypoint to its last.
fn Ground.leads_on(self, trip: Trip) -> Bool {
  var at = copy trip.first
  while @ways.first_where(way => way.name == "" and way.from == at) is some(leg) {
    if leg.to == trip.last { return true }
    at = leg.to
  }

  false
}

fn Way.touches(self, at: Text) -> Bool { @from == at or @to == at }

fn Ground.apply(edit self, by: Person, change: Change) -> Bool {
  match change {
    :close(way, why, _) if way.closed_by.any(it => it.by == by and it.why == why) => return false
    :close(way, why, tick) =>
      @replace(way, [Way { ..way, closed_by: way.closed_by + [Given { by, why, tick }] }])
    :take_back(way, given) if way.closed_by == [given] and @parts[way.section].guide != by =>
      return false
    :take_back(way, given) =>
      @replace(way, [Way { ..way, closed_by: way.closed_by.filter(it => it != given) }])
    :reopen(way) => @replace(way, [Way { ..way, closed_by: [] }])
    :time(way, times) => @replace(way, [Way { ..way, times }])
    :divide(way, name, before, after) => {
      if way.name != "" or not @add_place(name, way.section) { return false }
      @replace(way, [
        Way { ..way, to: name, times: before },
        Way { ..way, from: name, times: after },
      ])
    }
    :rename_waypoint(at, name) if @exits.has(at) and name != at and by != :head => return false
    :rename_waypoint(at, name) => return @rename_waypoint(at, name)
    :remove_waypoint(at) => return @remove_waypoint(by, at)
    :add_side_path(way) => return @add_side_path(by, way)
    :add_place(way) => return @add_place(way.to, way.section) and @add_side_path(by, way)
    :remove_path(way) if way.name == "" => return false
    :remove_path(way) => @replace(way, [])
    :set_exit(at, true) => _ = @exits.get_or_insert(at, none)
    :set_exit(at, false) => _ = @exits.swap_remove(at)
    :set_hours(at, _) if not @exits.has(at) => return false
    :set_hours(at, open) => @exits[at] = open
    :set_limit(limit) => @limit = limit
    :add_section(part) => {
      if not @add_place(part.end, none) { return false }
      from = @parts.last()?.end else @start
      @ways.push(Way { name: "", from, to: part.end, section: @parts.size, times: none })
      @parts.push(part)
    }
    :hand_over(section, guide) => @parts[section].guide = guide
    :remove_section(section) => return @remove_section(section)
    :rename(_) | :approve | :withdraw => {}
    :add_outing(_) | :change_outing(_, _) | :remove_outing(_) => {}
  }

  true
}

fn Ground.replace(edit self, way: Way, others: [Way]) {
  @ways.retain(it => it != way)
  @ways.extend(others)
}

fn Ground.add_place(edit self, name: Text, section: Int?) -> Bool {
  if @places.any((other, _) => other.lower_ascii() == name.lower_ascii()) { return false }
  @places[name] = section
  true
}

fn Ground.rename_waypoint(edit self, at: Text, name: Text) -> Bool {
  section = @places.swap_remove(at) else never
  if not @add_place(name, section) { return false }
  if @exits.swap_remove(at) is some(open) { @exits[name] = open }
  if @start == at { @start = name }
  for edit part in @parts {
    if part.end == at { part.end = name }
  }

  for edit way in @ways {
    if way.from == at { way.from = name }
    if way.to == at { way.to = name }
  }

  true
}

fn Ground.is_beside_others_closed(self, by: Person, way: Way) -> Bool {
  @ways.any(other => {
    other.touches(way.from)
      and other.touches(way.to)
      and not other.closed_by.is_empty()
      and @parts[other.section].guide != by
  })
}

fn Ground.add_side_path(edit self, by: Person, way: Way) -> Bool {
  if way.from == way.to or not @sections_at(way.from).has(way.section) { return false }
  if @is_beside_others_closed(by, way) { return false }
  if @ways.any(it => it.name == way.name and it.touches(way.from) and it.touches(way.to)) {
    return false
  }

  @ways.push(way)
  true
}

fn Ground.remove_waypoint(edit self, by: Person, at: Text) -> Bool {
  if @places[at] is none or @exits.has(at) { return false }
  if @ways.any(way => way.name != "" and way.touches(at)) { return false }
  _ = @places.swap_remove(at)
  first = copy @ways.first_where(way => way.to == at) else return true
  second = copy @ways.first_where(way => way.from == at) else never
  times = match (first.times, second.times) {
    (some((a, b)), some((c, d))) if max(a + c, b + d) <= 1_440 => some((a + c, b + d))
    else => none
  }

  closed_by = each_once(first.closed_by + second.closed_by)
  whole = Way { ..first, to: second.to, times, closed_by }
  @replace(first, [])
  @replace(second, [])
  if @is_beside_others_closed(by, whole) { return false }
  @ways.push(whole)
  true
}

fn Ground.remove_section(edit self, section: Int) -> Bool {
  end = copy @parts[section].end
  [leg] = @ways.filter(way => way.section == section or way.touches(end)) else return false
  is_blank =
    leg.times is none and leg.closed_by.is_empty() and @places.all((_, it) => it != section)
  if section != @parts.size - 1 or not is_blank { return false }
  @replace(leg, [])
  _ = @places.swap_remove(end)
  _ = @exits.swap_remove(end)
  _ = @parts.pop()
  true
}

fn Ground.can_be_crossed(self) -> Bool {
  var reached: List<Text> = [@start]
  for _ in 0..@places.size {
    for way in @ways.filter(it => it.closed_by.is_empty()) {
      if reached.has(way.from) != reached.has(way.to) { reached.extend([way.from, way.to]) }
    }
  }

  reached.has(@parts.last()?.end else @start)
}

fn Ground.is_ready(self) -> Bool {
  if @parts.is_empty() or @ways.any(way => way.times is none) { return false }
  if not @can_be_crossed() { return false }

  // No quickest way has more paths than there are places.
  var minutes = Map<Text, Int>()
  for at, _ in @places {
    minutes[at] = if @exits.has(at) { 0 } else { @limit + 1 }
  }

  for _ in 0..@places.size {
    for way in @ways.filter(it => it.closed_by.is_empty()) {
      (out, back) = way.times else never
      minutes[way.from] = min(minutes[way.from], out + minutes[way.to])
      minutes[way.to] = min(minutes[way.to], back + minutes[way.from])
    }
  }

  @ways.all(way => way.name != "" or max(minutes[way.from], minutes[way.to]) <= @limit)
}
