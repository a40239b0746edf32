// When the blanks that were bought will be enough.
import sql { Row }
import time { Date }

// Blanks of one color and size that are outstanding.
pub data Arrival is Row { due_on: Date, blanks: Size }

// Returns the earliest day by which the arrivals add up to `missing`, or none if they never do.
// They have to be in order of date.
pub fn covered_on(missing: Int, arrivals: [Arrival]) -> Date? {
  var total = 0
  for arrival in arrivals {
    total += arrival.blanks
    if total >= missing { return arrival.due_on }
  }

  none
}
