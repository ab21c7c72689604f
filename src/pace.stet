// Says when something that's done at intervals is due.

pub type Pace { interval: Duration, due: MonotonicTime = MonotonicTime.distant_past() }

pub fn Pace.new(interval: Duration) -> Pace { Pace { interval } }

// Keeps a steady pace, but doesn't make up for turns that were missed.
pub fn Pace.take_turn(edit self, at: MonotonicTime) -> Bool {
  if at < @due { return false }
  @due = if at - @due < @interval { @due + @interval } else { at + @interval }
  true
}
