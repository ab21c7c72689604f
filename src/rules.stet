// The site's thresholds, which the operator sets on the command line.
import cli

// The scale sends a sign and seven digits.
pub type Kg = Int where -9_999_999 <= it <= 9_999_999

pub data Rules {
  tolerance: Kg = 20,       // the most that a stable weight's readings may differ by, in kg
  period: Duration = 3s,    // how long the readings have to stay within the tolerance
  silence: Duration = 1s,   // how long without a reading makes the scale unavailable
  near_zero: Kg = 200,      // the deck is clear within this many kg of zero
  clear: Duration = 500ms,  // how long the deck has to be clear to end a crossing
  min_truck: Kg = 1000,     // the least that a truck weighs, in kg
  grace: Duration = 0s,     // how long after a crossing its weight may still be asked for
}
  where tolerance >= 0, "--tolerance can't be negative",
    silence > 0s, "--silence has to be more than zero",
    // Otherwise two readings, with nothing known in between, could make a weight stable.
    silence <= period, "--silence can't be longer than --settle",
    near_zero >= 0, "--near-zero can't be negative",
    near_zero < min_truck, "--min-truck has to be more than --near-zero",
    clear >= 0s, "--clear can't be negative",
    grace >= 0s, "--grace can't be negative"

pub Rules is cli.Cli { period as "--settle" }

pub fn Rules.is_near_zero(self, kg: Kg) -> Bool {
  claim result == (-@near_zero <= kg <= @near_zero)

  kg.abs() <= @near_zero
}

// The lightest truck may settle a flicker below its weight.
pub fn Rules.is_truck_weight(self, stable: Kg) -> Bool {
  claim if stable >= @min_truck { result }
  claim if result { stable > @near_zero and @min_truck - stable <= @tolerance }

  stable >= @min_truck - @tolerance and stable > @near_zero
}

// Too light for a truck. An empty deck reads light even if it's muddy or has drifted.
pub fn Rules.is_light(self, kg: Kg) -> Bool {
  claim result == (-@near_zero <= kg <= @near_zero or @min_truck - kg > @tolerance)
  claim if result { not @is_truck_weight(kg) }

  @is_near_zero(kg) or kg < @min_truck - @tolerance
}

pub fn Rules.is_off_zero(self, stable: Kg) -> Bool {
  @is_light(stable) and not @is_near_zero(stable)
}

// Nothing tells when a line came, only that it was between `earliest` and `at`, when it was read.
// The two are a round apart, or more if the adapter was held up.
pub data Reading { kg: Kg, earliest: MonotonicTime, at: MonotonicTime }
