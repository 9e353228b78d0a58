// How long a party takes, as a percentage of the times that the guides entered.
import ./plan { Minutes }

pub type Pace = Int where 50 <= it <= 300, "Enter a whole percentage, from 50 to 300."

pub const as_entered: Pace = 100

// One path's time, rounded up to a minute.
pub fn at_pace(minutes: Minutes, pace: Pace) -> Int {
  claim 100 * (result - 1) < minutes * pace <= 100 * result
  claim 1 <= result <= 3 * minutes

  (minutes * pace).ceil_div(100)
}

expect at_pace(55, 110) == 61 and at_pace(50, 110) == 55 and at_pace(1, 50) == 1
