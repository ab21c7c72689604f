// Notices a deck that's off zero, as when it's muddy or the scale has drifted.
import ./rules { Kg }
import ./steadiness { Run }

pub spec fn is_off_zero(run: Run) -> Bool {
  not run.ends_clear()
    and run.stable is some(kg)
    and not run.rules.is_near_zero(kg)
    and run.rules.min_truck - kg > run.rules.tolerance
}

// The zero error is the weight at which the deck was first off zero. Returns what it is, now that
// `run` has another reading.
pub fn next_zero_error(known: Kg?, run: Run) -> Kg? {
  // Rule 7: in a crossing or not, it's kept until the deck is seen clear.
  claim if run.ends_clear() {
    result is none
  } else if known is none and is_off_zero(run) {
    result == run.stable
  } else {
    result == known
  }

  if run.is_clear() { return none }
  if known is none and run.stable is some(kg) and run.rules.is_off_zero(kg) { kg } else { known }
}
