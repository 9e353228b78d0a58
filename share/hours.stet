// When an exit is open. There are no dates or time zones, so a time is counted in minutes from the
// midnight before a party starts.
import time

pub const minutes_per_day = 1_440

pub type ClockTime = time.TimeOfDay
  where it.second == 0 and it.ms == 0, "Enter a time from 00:00 to 23:59."

pub fn since_midnight(clock: ClockTime) -> Int { 60 * clock.hour + clock.minute }

// They're the same every day, and both minutes count as open.
pub data Hours { opens: ClockTime, closes: ClockTime }
  where since_midnight(opens) < since_midnight(closes), "It has to open before it closes."

// An exit that has no hours is always open.
pub spec fn is_open(hours: Hours?, minute: Int) -> Bool {
  Hours { opens, closes } = hours else return true
  60 * opens.hour + opens.minute <= minute.floor_mod(24 * 60) <= 60 * closes.hour + closes.minute
}

// The first minute, from `arrival` on, at which the exit is open.
pub fn next_open(hours: Hours?, arrival: Int) -> Int {
  claim result >= arrival and is_open(hours, result)
  claim every minute: Int {
    if minute >= arrival and is_open(hours, minute) { result <= minute }
  }

  open = hours else return arrival
  opening = midnight_before(arrival) + since_midnight(open.opens)
  if arrival <= open.closing(arrival) { max(arrival, opening) } else { opening + minutes_per_day }
}

// When it closes on the day that `minute` is in.
pub fn Hours.closing(self, minute: Int) -> Int { midnight_before(minute) + since_midnight(@closes) }

fn midnight_before(minute: Int) -> Int { minute - minute.floor_mod(minutes_per_day) }
