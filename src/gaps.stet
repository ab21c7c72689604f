// Finds the gaps in the readings, in which one truck may have given way to another unseen.
import ./rules { Reading, Rules }

pub type Gap =
  | silence
  | dip  // within a crossing, the load may have been off the deck for the whole of `rules.clear`

pub type GapFinder {
  pub readonly rules: Rules,
  // Every reading since the adapter started, across silences and damaged lines.
  pub readonly history: ProofOnly<List<Reading>> = proof_only([]),
  pub readonly latest: Reading? = none,
  // The earliest that the last reading that wasn't near zero can have come.
  loaded_at: MonotonicTime = MonotonicTime.distant_past(),
  // The same for the last reading that wasn't light.
  heavy_at: MonotonicTime = MonotonicTime.distant_past(),
}
  claim @latest == @history.last()
  claim every index in 0..@history.size {
    if is_last_heavy(@history, index, @rules) { @heavy_at == @history[index].earliest }
  }

// The reading at `index` wasn't light, and all since then have been.
pub spec fn is_last_heavy(history: [Reading], index: Int, rules: Rules) -> Bool {
  0 <= index < history.size
    and not rules.is_light(history[index].kg)
    and every i in index + 1..history.size { rules.is_light(history[i].kg) }
}

pub spec fn GapFinder.is_silent(self, at: MonotonicTime) -> Bool {
  not (@latest is some(latest) and at - latest.earliest < @rules.silence)
}

// The deck last read near zero, and may have had no load for the whole of `rules.clear`.
spec fn GapFinder.may_have_cleared(self, at: MonotonicTime) -> Bool {
  @latest is some(latest) and @rules.is_near_zero(latest.kg) and at - @loaded_at >= @rules.clear
}

// The deck last read light, and may have had no truck for the whole of `rules.clear`.
spec fn GapFinder.may_have_emptied(self, at: MonotonicTime) -> Bool {
  @latest is some(latest) and @rules.is_light(latest.kg) and at - @heavy_at >= @rules.clear
}

pub fn GapFinder.new(take rules: Rules) -> GapFinder { GapFinder { rules } }

// Returns the gap between the latest reading and this new one.
pub fn GapFinder.find(self, reading: Reading, is_in_crossing: Bool) -> Gap? {
  spec is_back = (not @rules.is_near_zero(reading.kg) and @may_have_cleared(reading.at))
    or (not @rules.is_light(reading.kg) and @may_have_emptied(reading.at))
  claim (result == :silence) == @is_silent(reading.at)
  claim (result is not none) == (@is_silent(reading.at) or (is_in_crossing and is_back))

  latest = @fresh_reading(reading.at) else return :silence
  if not is_in_crossing { return none }
  is_up_from_zero = @rules.is_near_zero(latest.kg) and not @rules.is_near_zero(reading.kg)
  is_up_from_light = @rules.is_light(latest.kg) and not @rules.is_light(reading.kg)
  is_dip = (is_up_from_zero and reading.at - @loaded_at >= @rules.clear)
    or (is_up_from_light and reading.at - @heavy_at >= @rules.clear)
  if is_dip { :dip } else { none }
}

pub fn GapFinder.next(self, reading: Reading) -> GapFinder {
  claim result.history == @history + [reading] and result.rules == @rules
  claim result.loaded_at
    == if @rules.is_near_zero(reading.kg) { @loaded_at } else { reading.earliest }
  claim result.heavy_at == if @rules.is_light(reading.kg) { @heavy_at } else { reading.earliest }

  var finder = GapFinder { ..self, history: proof_only(@history + [reading]), latest: reading }
  if not @rules.is_near_zero(reading.kg) { finder.loaded_at = reading.earliest }
  if not @rules.is_light(reading.kg) { finder.heavy_at = reading.earliest }
  finder
}

// Returns none if the scale is silent.
pub fn GapFinder.fresh_reading(self, at: MonotonicTime) -> Reading? {
  latest = try @latest
  if at - latest.earliest < @rules.silence { latest } else { none }
}
