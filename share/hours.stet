// When an exit is open. There are no dates or time zones, so a time is counted in minutes from the
// midnight before a party starts.
import time

pub const minutes_per_day = 1_440

pub type ClockTime = time.TimeOfDay
  where it.second == 0 and it.ms == 0, "Enter a time from 00:00 to 23:59."

pub fn since_midnight(clock: ClockTime) -> Int { 60 * clock.hour + clock.minute }

// They're the same every day, and both minutes count as open.
pub data Hours { opens: ClockTime, closes: ClockTime }
  where since_midnight(opens) < since_midnight(closes), "It has to open before it closes."
