// Decides when a weight has settled, and when the deck has cleared.
import ./rules { Kg, Reading, Rules }

// They're in order, and there can't have been a silence between them.
pub spec fn follows(last: Reading, next: Reading, rules: Rules) -> Bool {
  last.at <= next.at and last.earliest <= next.earliest and next.at - last.earliest < rules.silence
}

// The readings from `start` on span the whole period, however long each waited to be read, and no
// two differ by more than the tolerance.
pub spec fn settled_since(readings: [Reading], start: Int, rules: Rules) -> Bool {
  0 <= start < readings.size
    and readings[readings.size - 1].earliest - readings[start].at >= rules.period
    and every i in start..readings.size {
      every j in start..readings.size { readings[i].kg - readings[j].kg <= rules.tolerance }
    }
}

// They're all within the tolerance of `kg`, too.
pub spec fn held_since(readings: [Reading], start: Int, rules: Rules, kg: Int) -> Bool {
  settled_since(readings, start, rules)
    and every i in start..readings.size { (readings[i].kg - kg).abs() <= rules.tolerance }
}

// The readings from `start` on span the whole of `rules.clear`, and every one is near zero.
// Two say nothing of the time between them, so it takes three, unless no time is required.
pub spec fn clear_since(readings: [Reading], start: Int, rules: Rules) -> Bool {
  0 <= start < readings.size
    and (rules.clear == 0s
      or (readings[readings.size - 1].earliest - readings[start].at >= rules.clear
        and readings.size - start >= 3))
    and every i in start..readings.size { -rules.near_zero <= readings[i].kg <= rules.near_zero }
}

// The latest unbroken run of readings. A silence or a damaged line ends a run.
pub type Run {
  pub readonly rules: Rules,
  pub readonly all: ProofOnly<List<Reading>> = proof_only([]),
  // The readings of the last period, and the one that the scale was showing when it began.
  recent: List<Reading> = [],
  pub readonly stable: Kg? = none,
  zeros: Zeros? = none,
}
  // Rule 1: a stable weight has held for the whole period, with no silence in it.
  claim if @stable is some(kg) { held_since(@all, @all.size - @recent.size, @rules, kg) }
  claim every i in 1..@all.size { follows(@all[i - 1], @all[i], @rules) }

  // Only readings from before the period are forgotten.
  claim @recent.size <= @all.size and @recent == @all[@all.size - @recent.size..]
  claim if @recent.size < @all.size {
    @recent.size > 0 and @all[@all.size - 1].earliest - @recent[0].at >= @rules.period
  }

  claim if @zeros is some(zeros) {
    first = @all.size - zeros.count
    0 <= first < @all.size
      and zeros.since == @all[first].at
      and (first == 0 or not @rules.is_near_zero(@all[first - 1].kg))
      and every i in first..@all.size {
        @rules.is_near_zero(@all[i].kg) and @all[i].at >= zeros.since
      }
  } else {
    @all.is_empty() or not @rules.is_near_zero(@all[@all.size - 1].kg)
  }

// The readings near zero that a run ends with.
data Zeros { since: MonotonicTime, count: Size }

pub fn Run.new(take rules: Rules) -> Run { Run { rules } }

pub fn Run.interrupt(edit self) {
  claim @all.is_empty() and @stable is none and @rules == old @rules

  self = Run(@rules)
}

pub fn Run.add(edit self, reading: Reading) {
  claim @rules == old @rules
  claim if (old @all).last() is some(last) and follows(last, reading, @rules) {
    @all == old @all + [reading]
  } else {
    @all == [reading]
  }

  // A weight that has settled is never overlooked.
  claim every start in 0..@all.size {
    if settled_since(@all, start, @rules) { @stable is not none }
  }

  if @recent.last() is some(last) {
    is_in_order = last.at <= reading.at and last.earliest <= reading.earliest
    if not is_in_order or reading.at - last.earliest >= @rules.silence { @interrupt() }
  }

  @recent.push(reading)
  @all = proof_only(@all + [reading])
  @zeros = if @rules.is_near_zero(reading.kg) {
    Zeros { since: @zeros?.since else reading.at, count: (@zeros?.count else 0) + 1 }
  } else {
    none
  }

  period_start = @recent.find_last_where(earlier => reading.earliest - earlier.at >= @rules.period)
  if period_start is some(start) {
    @recent.remove_range(0, start)
    @stable = stable_weight(@recent, @rules.tolerance, @stable else reading.kg)
  } else {
    @stable = none
  }
}

pub spec fn Run.ends_clear(self) -> Bool {
  any start in 0..@all.size { clear_since(@all, start, @rules) }
}

// One stray zero mustn't split a truck in two, so the deck has to stay near zero for a while.
pub fn Run.is_clear(self) -> Bool {
  claim result == @ends_clear()

  zeros = @zeros else return false
  latest = @recent.last() else return false
  @rules.clear == 0s or (latest.earliest - zeros.since >= @rules.clear and zeros.count >= 3)
}

// Keeps the weight that was already called stable for as long as it can, so that the ticket, the
// display and the record show the same number while the scale flickers.
fn stable_weight(readings: [Reading], tolerance: Kg, held: Kg) -> Kg? {
  require not readings.is_empty()
  claim (result is not none) == every a in readings {
    every b in readings { a.kg - b.kg <= tolerance }
  }

  claim if result is some(kg) {
    every a in readings { (a.kg - kg).abs() <= tolerance }
  }

  latest = readings[readings.size - 1].kg
  low = readings.map(reading => reading.kg).min() else panic("there is a reading")
  high = readings.map(reading => reading.kg).max() else panic("there is a reading")
  if high - low > tolerance { return none }
  if high - tolerance <= held <= low + tolerance { held } else { latest }
}
