// Tells one truck from the next, so that a request can be tied to its own.
import ./crossings { Sighting, Stage }

pub type Trucks {
  // Counts the loads that may each be another truck. A crossing with a gap in it has several.
  pub readonly count: Size = 0,
  // A request that may have been sent by this time may be about an earlier truck.
  pub readonly cutoff: MonotonicTime? = none,
}

pub fn Trucks.new() -> Trucks { Trucks {} }

// `grace_end` is when the last truck's grace runs out, if it had one until this reading.
pub fn Trucks.next(self, seen: Sighting, stage: Stage, grace_end: MonotonicTime?) -> Trucks {
  // Rule 6: a load counts as the same truck exactly while it can't be another.
  claim result.count - @count == match stage {
    :began => 1
    :continued => if seen.gap is none { 0 } else { 1 }
    :between | :ended(_) => 0
  }

  // A truck may have left at the end of its crossing, or in any gap. But to a request, it's there
  // for as long as its grace.
  claim if stage is :ended(_) or seen.gap is not none {
    result.cutoff == seen.reading.at
  } else if result.count != @count and grace_end is some(end) {
    result.cutoff == min(end, seen.reading.at)
  } else {
    result.cutoff == @cutoff
  }

  follows_gap = seen.gap is not none
  var trucks = self
  if stage is :began or (stage is :continued and follows_gap) { trucks.count += 1 }
  if stage is :ended(_) or follows_gap {
    trucks.cutoff = seen.reading.at
  } else if stage is :began and grace_end is some(end) {
    trucks.cutoff = min(end, seen.reading.at)
  }

  trucks
}
