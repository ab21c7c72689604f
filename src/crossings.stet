// Follows each truck across the deck.
import json { Json }
import ./rules { Kg, Reading, Rules }

pub data Crossing {
  number: Size,
  arrived: Moment,
  peak: Kg,
  // The heaviest stable weight, since a truck that pauses partly on the deck reads light. It's none
  // if the truck never settled.
  weight: Kg? = none,
  // Part of it wasn't seen, so it may have been more than one truck.
  interrupted: Bool = false,
  // The deck had settled light but not near zero since it was last clear, so it needed zeroing.
  off_zero: Bool = false,
}

pub data Record { crossing: Crossing, left: Moment }

// What one reading tells the deck.
pub data Sighting {
  reading: Reading,
  stable: Kg?,
  is_clear: Bool,     // the deck has been near zero for long enough
  follows_gap: Bool,  // a truck may have come or gone unseen
  now: Moment,
  needs_zeroing: Bool = false,  // the deck has been off zero since it was last clear
}

pub type Deck {
  pub readonly count: Size = 0,  // the crossings that have begun
  pub readonly current: Crossing? = none,
}
  claim if @current is some(crossing) { crossing.number == @count }

pub Deck is Json

pub fn Deck.new() -> Deck { Deck {} }

// Returns a crossing's record when it ends.
pub fn Deck.observe(edit self, seen: Sighting, rules: Rules) -> Record? {
  proved require if seen.is_clear { seen.reading.kg.abs() <= rules.near_zero }

  // Rule 2: a crossing begins only if the last has ended, and one ends only near zero.
  claim if old @current is none and seen.reading.kg >= rules.min_truck {
    @count == old @count + 1 and @current is not none
  } else {
    @count == old @count and (old @current is not none or @current is none)
  }

  claim if result is not none { seen.reading.kg.abs() <= rules.near_zero }

  // Rule 3: a record is made exactly when a crossing ends, and is that crossing's.
  claim (result is not none) == (old @current is not none and @current is none)
  claim if result is some(record) {
    record.crossing.number == old @count and record.crossing.weight == (old @current)?.weight
  }

  // It ends exactly when the deck has been clear for long enough.
  claim (result is not none) == (old @current is not none and seen.is_clear)

  // A crossing's weight only ever comes from a truck's stable weight, and no such weight is missed.
  claim if @current is some(crossing) and crossing.weight != (old @current)?.weight {
    crossing.weight == seen.stable and crossing.weight is some(kg) and rules.is_truck_weight(kg)
  }

  claim if @current is some(crossing)
      and seen.stable is some(stable)
      and rules.is_truck_weight(stable) {
    crossing.weight is some(kg) and kg >= stable
  }

  kg = seen.reading.kg
  if @current is none and kg >= rules.min_truck {
    @count += 1
    @current = Crossing { number: @count, arrived: seen.now, peak: kg }
  }

  edit crossing = @current else return none
  crossing.peak = max(crossing.peak, kg)
  if seen.follows_gap { crossing.interrupted = true }
  if seen.needs_zeroing { crossing.off_zero = true }

  if seen.is_clear {
    return @current.take().map(ended => Record { crossing: ended, left: seen.now })
  }

  if seen.stable is some(stable) and rules.is_truck_weight(stable) {
    crossing.weight = max(crossing.weight else stable, stable)
  }

  none
}
