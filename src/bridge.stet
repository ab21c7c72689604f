// All that's known about the weighbridge: what the scale last said, and which truck is on it.
import ./crossings { Deck, Record, Sighting }
import ./rules { Kg, Reading, Rules }
import ./steadiness { Run, clear_since, held_since }

pub type Status =
  | unavailable
  | moving(Kg)
  | empty(Kg)    // stable, with no truck
  | settled(Kg)  // a truck's stable weight

// What the listeners can be told at one instant.
pub data View { status: Status, crossing: Size? }

pub type Bridge {
  pub readonly run: Run,
  pub readonly deck: Deck,
  pub readonly latest: Reading? = none,
}
  claim if @run.all.last() is some(last) { @latest == last }

pub fn Bridge.new(take rules: Rules, take deck: Deck) -> Bridge { Bridge { run: Run(rules), deck } }

// Returns a crossing's record when it ends.
pub fn Bridge.weigh(edit self, reading: Reading, now: Moment) -> Record? {
  claim @latest == reading and @run.all.last() == reading

  // Rule 2: a crossing ends exactly when the deck has been seen clear for the whole time, with no
  // silence or damaged line in it.
  claim (result is not none)
    == (old @deck.current is not none
      and any start in 0..@run.all.size { clear_since(@run.all, start, @run.rules) })

  // One truck is never counted twice, however its weight bounces or the scale comes and goes.
  claim if old @deck.current is not none and reading.kg.abs() > @run.rules.near_zero {
    result is none and @deck.current is not none and @deck.count == old @deck.count
  }

  // The clerk's weight is one that was stable.
  claim if @deck.current is some(crossing) and crossing.weight != (old @deck.current)?.weight {
    crossing.weight == @run.stable
  }

  follows_silence = @fresh_reading(reading.at) is none
  @run.add(reading)
  @latest = reading
  seen = Sighting { reading, stable: @run.stable, is_clear: @run.is_clear(), follows_silence, now }
  @deck.observe(seen, @run.rules)
}

// A line that isn't a weight may have hidden a movement, so settling and clearing both start
// again. It's no sign of life either: a scale that sends nothing else becomes unavailable.
pub fn Bridge.miss_reading(edit self) {
  claim @run.all.is_empty() and @latest == old @latest and @deck == old @deck

  @run.interrupt()
}

fn Bridge.fresh_reading(self, at: MonotonicTime) -> Reading? {
  latest = try @latest
  if at - latest.at < @run.rules.silence { latest } else { none }
}

pub fn Bridge.view(self, at: MonotonicTime) -> View {
  // Rule 5: the scale is unavailable exactly when it has been silent.
  claim (result.status is :unavailable)
    == not (@latest is some(latest) and at - latest.at < @run.rules.silence)

  // Rule 1, as the listeners see it.
  claim if result.status is :settled(kg) | :empty(kg) {
    any start in 0..@run.all.size { held_since(@run.all, start, @run.rules, kg) }
  }

  claim if result.status is :moving(_) { @run.stable is none }

  // A weight that's offered as a truck's belongs to a crossing.
  claim if result.status is :settled(kg) {
    result.crossing is not none and @run.rules.is_truck_weight(kg)
  }

  claim result.crossing == @deck.current?.number

  View { status: @status(at), crossing: @deck.current?.number }
}

fn Bridge.status(self, at: MonotonicTime) -> Status {
  latest = @fresh_reading(at) else return :unavailable
  kg = @run.stable else return :moving(latest.kg)
  if @deck.current is not none and @run.rules.is_truck_weight(kg) {
    :settled(kg)
  } else {
    :empty(kg)
  }
}
