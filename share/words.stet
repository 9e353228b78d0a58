// How times, heights and ways are written, on the page and in the history. The names in them are as
// they're shown.
import ./hours { Hours, minutes_per_day, since_midnight }
import ./outing { Outing }
import ./plan { PathId, Plan, Times, WaypointId }
import ./retreats { Step }
import ./shown

pub fn duration(minutes: Int) -> Text {
  (hours, rest) = (minutes / 60, minutes % 60)
  if hours == 0 { return "{rest} min" }
  if rest == 0 { "{hours} h" } else { "{hours} h {rest.zero_pad(2)}" }
}

expect duration(0) == "0 min" and duration(59) == "59 min"
expect duration(60) == "1 h" and duration(125) == "2 h 05"

pub fn times(both: Times) -> Text { "{duration(both.out)} out and {duration(both.back)} back" }

// `minute` is counted from the first day's midnight.
pub fn clock(minute: Int) -> Text {
  (days, rest) = (minute / minutes_per_day, minute % minutes_per_day)
  time = "{(rest / 60).zero_pad(2)}:{(rest % 60).zero_pad(2)}"
  if days == 0 { time } else { "{time} +{days.with_noun("day", "days")}" }
}

expect clock(0) == "00:00" and clock(1_439) == "23:59"
expect clock(1_440) == "00:00 +1 day" and clock(2_945) == "01:05 +2 days"

pub fn opening_hours(open: Hours) -> Text {
  "{clock(since_midnight(open.opens))} to {clock(since_midnight(open.closes))}"
}

pub fn altitude(metres: Int) -> Text { "{metres.with_commas()} m" }

expect altitude(2_840) == "2,840 m"

// Such as "Oberried to Valbella · 3 sections · 13 h 10 of walking".
pub fn outline(plan: Plan) -> Text {
  (start, finish) = (plan.label(plan.start), plan.label(plan.finish()))
  if plan.sections.is_empty() { return "From {start}" }

  var line = "{start} to {finish} · {plan.sections.size.with_noun("section", "sections")}"
  legs = plan.legs()
  minutes = legs.filter_map(id => plan.path(id).times?.out)
  if minutes.size == legs.size {
    line.add(" · {duration(minutes.sum(leg => Int(leg)))} of walking")
  }

  line
}

// Such as "Oberried to Valbella, at 05:00 and 100%".
pub fn trip(plan: Plan, outing: Outing) -> Text {
  ends = [outing.first, outing.last].map(
    id => shown.name(plan.waypoints.get(id)?.place.name else "(removed)")
  )
  "{ends.join(" to ")}, at {clock(since_midnight(outing.start))} and {outing.pace}%"
}

// Such as "Cable car by Supply track". Two paths may have the same ends, so a side path is named.
// Beside a leg it says "by side path", since its name could be taken for the leg's.
pub fn stage(plan: Plan, id: PathId, to: WaypointId) -> Text {
  path = plan.path(id)
  if path.kind is :leg { return plan.label(to) }

  is_beside_leg =
    plan.paths.any((_, it) => it.kind is :leg and it.touches(path.from) and it.touches(path.to))
  "{plan.label(to)} by {if is_beside_leg { "side path " } else { "" }}{plan.title(path)}"
}

pub fn way(plan: Plan, steps: [Step]) -> Text {
  steps.map(step => stage(plan, step.path, step.to)).join(" → ")
}

// Names a run of waypoints, as in "Wind Gap to Eagle Col".
pub fn span(plan: Plan, ids: [WaypointId]) -> Text {
  (first, last) = (plan.label(ids[0]), plan.label(ids[ids.size - 1]))
  if ids.size == 1 { first } else { "{first} to {last}" }
}
