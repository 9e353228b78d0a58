// An outing, checked against the clock: where the party is when, its retreats, and the verdict.
import ./hours { since_midnight }
import ./outing { Outing, Way }
import ./plan { Name, PathId, Plan }
import ./retreats { Step, end_of, is_walk, paced_time }
import ./pace { at_pace }
import ./timed_retreats { Arrival, TimedRetreat, is_quickest, is_real, is_safe_after }
import ./shown

pub data Row {
  arrival: Arrival,
  path: PathId?,         // The one that the party comes by, which the first row doesn't have.
  blocked_leg: PathId?,  // The next leg, if it turns the party aside here, or stops it.
  retreat: TimedRetreat?,
}

pub type Problem = end_removed | not_approved | too_far(places: Int) | no_way_on(from: Name)

// The outing is good to go if there are no problems.
pub data Timetable { rows: List<Row>, problems: List<Problem> }

// There's a row for where the party starts, and one for where each step brings it, how and when.
spec fn follows(rows: [Row], outing: Outing, steps: [Step]) -> Bool {
  rows.size == steps.size + 1 and every i, row in rows {
    is_after(row.arrival, outing, steps[..i]) and row.path == steps[..i].last()?.path
  }
}

spec fn is_after(arrival: Arrival, outing: Outing, steps: [Step]) -> Bool {
  arrival.place == end_of(outing.first, steps)
    and arrival.minute
      == 60 * outing.start.hour + outing.start.minute + paced_time(steps, outing.pace)
}

// The row's path leads to it from the row before, and is neither closed nor untimed.
spec fn is_reached_safely(plan: Plan, before: Row, row: Row) -> Bool {
  row.path is some(id)
    and plan.paths.get(id) is some(path)
    and path.closures.is_empty()
    and path.times is not none
    and ((before.arrival.place, row.arrival.place) == (path.from, path.to)
      or (before.arrival.place, row.arrival.place) == (path.to, path.from))
}

spec fn is_near_safety(plan: Plan, outing: Outing, from: Arrival) -> Bool {
  any way: List<Step> {
    any minutes: Int {
      minutes <= plan.limit and is_safe_after(plan, outing.pace, from, way, minutes)
    }
  }
}

pub fn of(plan: Plan, is_approved: Bool, outing: Outing) -> Timetable {
  claim if outing.way(plan) is some(way) {
    follows(result.rows, outing, way.steps)
  } else {
    result.rows.is_empty()
  }

  claim every i in 1..result.rows.size {
    is_reached_safely(plan, result.rows[i - 1], result.rows[i])
  }

  // The party never leaves the legs, or stops, without a warning, and no other row has one.
  claim if outing.way(plan) is some(way) {
    every i, row in result.rows {
      outing.goes_on_or_is_warned(plan, way.steps[..i], way.steps.get(i), row.blocked_leg)
    }
  }

  claim every row in result.rows {
    is_real(plan, outing.pace, row.arrival, row.retreat)
      and is_quickest(plan, outing.pace, row.arrival, row.retreat)
  }

  // It's good to go just when the plan is approved, the way gets there, and no row is too far.
  claim result.problems.is_empty()
    == (is_approved
      and outing.way(plan) is some(way)
      and end_of(outing.first, way.steps) == outing.last
      and every row in result.rows { not row.is_too_far(plan) })

  // So no party is sent onto closed ground, or to a place that it couldn't get off in time.
  claim if result.problems.is_empty() {
    outing.way(plan) is some(way)
      and is_walk(plan, outing.first, way.steps)
      and every row in result.rows { is_near_safety(plan, outing, row.arrival) }
  }

  Way { steps, blocked_legs } = outing.way(plan)
    else return Timetable { rows: [], problems: [:end_removed] }
  proof retreats.each_step_leads_on(plan, outing.first, steps)
  arrivals = arrivals_along(outing, steps)
  found = timed_retreats.find(plan, outing.pace, arrivals)
  rows = List.filled_by(arrivals.size, i => Row {
    arrival: arrivals[i],
    path: if i == 0 { none } else { some(steps[i - 1].path) },
    blocked_leg: blocked_legs.get(i),
    retreat: found[i],
  })

  var problems = List<Problem>()
  if not is_approved { problems.push(:not_approved) }
  too_far = rows.count(row => row.is_too_far(plan))
  if too_far > 0 { problems.push(:too_far(too_far)) }
  end = end_of(outing.first, steps)
  if end != outing.last { problems.push(:no_way_on(plan.place(end).name)) }
  Timetable { rows, problems }
}

fn arrivals_along(outing: Outing, steps: [Step]) -> List<Arrival> {
  claim result.size == steps.size + 1
  claim every i, arrival in result { is_after(arrival, outing, steps[..i]) }

  var minute = since_midnight(outing.start)
  var arrivals: List<Arrival> = [Arrival { place: outing.first, minute }]
  for step in steps {
    minute += at_pace(step.minutes, outing.pace)
    arrivals.push(Arrival { place: step.to, minute })
  }

  arrivals
}

// The limit isn't scaled by the pace, and exactly at it is within it.
pub fn Row.is_too_far(self, plan: Plan) -> Bool {
  claim result == not (@retreat is some(retreat) and retreat.minutes <= plan.limit)

  minutes = @retreat?.minutes else return true
  minutes > plan.limit
}

// What's shown of an outing, both over its timetable and in lists.
pub data Verdict { is_good: Bool, text: Text }

pub fn Timetable.verdict(self) -> Verdict {
  claim result.is_good == @problems.is_empty()

  if @problems.is_empty() { return Verdict { is_good: true, text: "Good to go" } }
  Verdict { is_good: false, text: @problems.map(problem => problem.sentence()).join(" ") }
}

fn Problem.sentence(self) -> Text {
  match self {
    :end_removed => "Its first or last waypoint has been removed."
    :not_approved => "The plan isn't approved."
    :too_far(places) => "{places.with_noun("place is", "places are")} too far from an open exit."
    :no_way_on(from) => "There's no open way on from {shown.name(from)}."
  }
}
