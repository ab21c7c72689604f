// The site's thresholds, which the operator sets on the command line.

// The scale sends a sign and seven digits.
pub type Kg = Int where -9_999_999 <= it <= 9_999_999

pub data Rules {
  tolerance: Kg,      // the most that two readings may differ by, while a weight is stable
  period: Duration,   // how long the readings have to agree
  silence: Duration,  // how long the scale may go without a reading
}
  where tolerance >= 0, "--tolerance can't be negative",
    silence > 0s, "--silence has to be more than zero",
    // Otherwise two readings, with nothing known in between, could make a weight stable.
    silence <= period, "--silence can't be longer than --settle"

pub data Reading { kg: Kg, at: MonotonicTime }
