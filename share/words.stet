// How times and heights are written, on the page and in the history.
import ./plan { Times }

pub fn duration(minutes: Int) -> Text {
  (hours, rest) = (minutes / 60, minutes % 60)
  if hours == 0 { return "{rest} min" }
  if rest == 0 { "{hours} h" } else { "{hours} h {rest.zero_pad(2)}" }
}

expect duration(0) == "0 min" and duration(59) == "59 min"
expect duration(60) == "1 h" and duration(125) == "2 h 05"

pub fn times(both: Times) -> Text { "{duration(both.out)} out and {duration(both.back)} back" }

pub fn altitude(metres: Int) -> Text { "{metres.with_commas()} m" }

expect altitude(2_840) == "2,840 m"
