// All that's known about the weighbridge: what the scale last said, and which truck is on it.
part proofs/bridge

import ./crossings { Deck, Record, Sighting }
import ./gaps { GapFinder, is_last_heavy }
import ./grace { GraceKeeper }
import ./rules { Kg, Reading, Rules }
import ./steadiness { Run, follows, held_since }
import ./trucks { Trucks }
import ./views { Status, View }
import ./zero_error { is_off_zero, next_zero_error }

pub type Bridge {
  pub readonly trade_ports: List<Text>,  // their names, in the command line's order
  pub readonly run: Run,
  pub readonly gaps: GapFinder,
  pub readonly zero_error: Kg? = none,
  pub readonly deck: Deck,
  pub readonly trucks: Trucks = Trucks(),
  pub readonly grace: GraceKeeper,
}
  // The parts go by the same thresholds, and have had the same readings.
  claim @gaps.rules == @run.rules and @grace.rules == @run.rules
  claim if @run.all.last() is some(last) { @gaps.latest == last }
  claim @gaps.latest == @grace.since_settled.last()

  // The crossing knows of a zero error, and of a truck that has settled.
  claim if @zero_error is not none and @deck.current is some(crossing) { crossing.off_zero }
  claim if @deck.current is some(crossing) and @run.stable is some(kg) {
    crossing.weight is not none or not @run.rules.is_truck_weight(kg)
  }

  // Rule 11: a grace is between crossings. No truck can have crossed unseen since a weight that has
  // one, or may yet get one.
  claim if @grace.offer is not none { @deck.current is none }
  claim if @may_have_grace() {
    every i in 1..@grace.since_settled.size {
      @grace.since_settled[i].at - @grace.since_settled[i - 1].earliest < @run.rules.silence
    }
  }

spec fn Bridge.may_have_grace(self) -> Bool {
  @grace.offer is not none
    or (@grace.last_settled is not none and @deck.current?.interrupted == false)
}

pub fn Bridge.new(take rules: Rules, take deck: Deck, take trade_ports: List<Text> = []) -> Bridge {
  // It starts out silent, so a truck that was on the deck before a restart gets flagged.
  claim result.gaps.latest is none and result.deck == deck and result.run.rules == rules
  claim result.zero_error is none and result.trade_ports == trade_ports
  claim result.grace.last_settled is none and result.grace.offer is none

  Bridge { trade_ports, run: Run(rules), gaps: GapFinder(rules), deck, grace: GraceKeeper(rules) }
}

// Passes a reading through each part, and returns a crossing's record when it ends.
pub fn Bridge.observe(edit self, reading: Reading, now: Moment) -> Record? {
  // The run gains just this reading, and starts again from it after a silence.
  claim @run.rules == old @run.rules and @trade_ports == old @trade_ports
  claim if (old @run.all).last() is some(last) and follows(last, reading, @run.rules) {
    @run.all == old @run.all + [reading]
  } else {
    @run.all == [reading]
  }

  // Every other part takes exactly one step, so the claims on that step hold of the bridge too.
  claim @gaps.latest == reading and identical(@gaps, (old @gaps).next(reading))
  claim @zero_error == next_zero_error(old @zero_error, @run)
  claim {
    seen = Sighting {
      reading,
      stable: @run.stable,
      is_clear: @run.ends_clear(),
      gap: (old @gaps).find(reading, is_in_crossing: old @deck.current is not none),
      now,
      needs_zeroing: @zero_error is not none,
    }

    (deck, stage) = (old @deck).observed(seen, @run.rules, @trade_ports)
    @deck == deck
      and result == stage.record()
      and @trucks == (old @trucks).next(seen, stage, (old @grace).end())
      and identical(@grace, (old @grace).next(seen, stage))
  }

  gap = @gaps.find(reading, is_in_crossing: @deck.current is not none)
  @gaps = @gaps.next(reading)
  @run.add(reading)
  @zero_error = next_zero_error(@zero_error, @run)

  is_clear = @run.is_clear()
  needs_zeroing = @zero_error is not none
  seen = Sighting { reading, stable: @run.stable, is_clear, gap, now, needs_zeroing }
  stage = @deck.observe(seen, @run.rules, @trade_ports)
  @trucks = @trucks.next(seen, stage, @grace.end())
  @grace = @grace.next(seen, stage)
  stage.record()
}

// A line that isn't a weight may have hidden a movement, so settling and clearing both start
// again. It's no sign of life either: a scale that sends nothing else becomes unavailable.
pub fn Bridge.miss_reading(edit self) {
  claim @run.all.is_empty() and @run.rules == old @run.rules
  claim identical(self, Bridge { ..old self, run: @run })

  @run.interrupt()
}

// Counts a trade port's weighing toward the crossing of the truck that has settled.
pub fn Bridge.add_weighing(edit self, listener: Str, kg: Kg) {
  proved require @deck.current?.weight is not none
  claim identical(self, Bridge { ..old self, deck: @deck })
  claim Deck.add_weighing.calls.size == 1
  claim before Deck.add_weighing(_, name, weight) { name == listener and weight == kg }

  @deck.add_weighing(listener, kg)
}

// The requests that have just been read were sent at some time since `asked_since`.
pub fn Bridge.view(
  self,
  at: MonotonicTime,
  asked_since: MonotonicTime = MonotonicTime.distant_future(),
) -> View {
  // Rule 5: the scale is unavailable exactly when it has been silent.
  claim (result.status is :unavailable) == @gaps.is_silent(at)

  // Rule 1, as the listeners see it.
  claim if result.status is :settled(kg) | :empty(kg) {
    any start in 0..@run.all.size { held_since(@run.all, start, @run.rules, kg) }
  }

  claim if result.status is :settled(kg) | :empty(kg) { @run.stable == kg }
  claim if result.status is :moving(kg) { @run.stable is none and @gaps.latest?.kg == kg }

  // A weight that's offered as a truck's belongs to a crossing.
  claim if result.status is :settled(kg) {
    result.truck is not none and @run.rules.is_truck_weight(kg)
  }

  claim if result.status is :settled(_) { @deck.current?.weight is not none }

  // A truck that has settled is never shown as an empty deck.
  claim if result.status is :empty(kg) { result.truck is none or kg < @run.rules.min_truck }
  claim result.truck == if @deck.current is none { none } else { some(@trucks.count) }
  claim result.has_truck_left == (@trucks.cutoff is some(cutoff) and cutoff >= asked_since)

  // Rule 11: a grace is only ever shown between crossings, and is open for just its time.
  claim result.grace?.kg == @grace.offer?.kg
  claim if result.grace is some(given) {
    @deck.current is none
      and @run.rules.grace > 0s
      and given.truck == @trucks.count
      and @grace.offer is some(offer)
      and given.is_open == (at - offer.since < @run.rules.grace and asked_since > @grace.arrived_at)
  }

  View {
    status: @status(at),
    truck: @deck.current.map(_ => @trucks.count),
    has_truck_left: @trucks.cutoff is some(cutoff) and cutoff >= asked_since,
    grace: @grace.show(@trucks.count, at, asked_since),
  }
}

fn Bridge.status(self, at: MonotonicTime) -> Status {
  latest = @gaps.fresh_reading(at) else return :unavailable
  kg = @run.stable else return :moving(latest.kg)
  if @deck.current is not none and @run.rules.is_truck_weight(kg) {
    :settled(kg)
  } else {
    :empty(kg)
  }
}
