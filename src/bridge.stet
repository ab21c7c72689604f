// All that's known about the weighbridge: what the scale last said, and which truck is on it.
import ./crossings { Crossing, Deck, Record, Sighting }
import ./gaps { Gap, GapFinder, is_last_heavy }
import ./rules { Kg, Reading, Rules }
import ./steadiness { Run, follows, held_since }
import ./zero_error { is_off_zero, next_zero_error }

pub type Status =
  | unavailable
  | moving(Kg)
  | empty(Kg)    // stable, with no truck
  | settled(Kg)  // a truck's stable weight

// A truck whose crossing has ended, and whose recorded weight may be given late.
pub data Grace {
  truck: Size,
  kg: Kg,
  is_open: Bool,  // to new requests, and not just to those that are already waiting
}

// What the listeners can be told at one instant.
pub data View {
  status: Status,
  truck: Size?,
  // A request that has only now been read may have been sent about an earlier truck.
  has_truck_left: Bool = false,
  grace: Grace? = none,
}

// What a request for a stable weight is answered from. To it, a truck that has a grace is still
// standing on the deck, at its recorded weight.
pub fn View.with_grace(self) -> View {
  // Rules 5 and 11: it hides no silence, and changes nothing without a grace.
  claim if @status is :unavailable or @grace is none { result == self }

  // Rules 6 and 11.
  claim if @status is not :unavailable and @grace is some(given) {
    result.status == :settled(given.kg)
      and result.truck == given.truck
      and result.has_truck_left != given.is_open
  }

  grace = @grace else return self
  if @status is :unavailable { return self }
  View { status: :settled(grace.kg), truck: grace.truck, has_truck_left: not grace.is_open }
}

pub type Bridge {
  pub readonly run: Run,
  pub readonly deck: Deck,
  pub readonly trade_ports: List<Text>,  // their names, in the command line's order
  pub readonly gaps: GapFinder,
  // Counts the loads that may each be another truck. A crossing with a gap in it has several.
  pub readonly trucks: Size = 0,
  // When it was last found that a truck had left, or may have, as in any silence. To a request, a
  // truck is there for as long as its grace, so the next crossing moves this to that grace's end.
  pub readonly left_at: MonotonicTime? = none,
  // The weight at which the deck was first off zero, until it's next seen clear.
  pub readonly zero_error: Kg? = none,
  // When the latest crossing was found to have begun, and the last weight at which it settled.
  pub readonly arrived_at: MonotonicTime = MonotonicTime.distant_past(),
  pub readonly last_settled: Kg? = none,
  // The reading at which a truck's weight was last stable, and all since then.
  pub readonly since_settled: ProofOnly<List<Reading>> = proof_only([]),
  // Among those, a light one was followed by one that isn't light, which may be a tailgater.
  pub readonly is_reloaded: Bool = false,
  // The recorded weight of a crossing that gets a grace, until a silence or the next crossing.
  pub readonly late_weight: Kg? = none,
}
  claim if @run.all.last() is some(last) { @gaps.latest == last }
  claim @gaps.rules == @run.rules
  claim @gaps.latest == @since_settled.last()
  claim @is_reloaded == has_new_load(@since_settled, @run.rules)
  claim if @zero_error is not none and @deck.current is some(crossing) { crossing.off_zero }
  claim if @deck.current is some(crossing) and @run.stable is some(kg) {
    crossing.weight is not none or not @run.rules.is_truck_weight(kg)
  }

  // Rule 11.
  claim if @late_weight is not none {
    @deck.current is none and @left_at is not none and @run.rules.grace > 0s
  }

  // Rule 11: no truck can have crossed unseen since a weight that has a grace, or may yet get one.
  claim if @may_have_grace() {
    every i in 1..@since_settled.size {
      @since_settled[i].at - @since_settled[i - 1].earliest < @run.rules.silence
    }
  }

pub fn Bridge.new(take rules: Rules, take deck: Deck, take trade_ports: List<Text> = []) -> Bridge {
  // It starts out silent, so a truck that was on the deck before a restart gets flagged.
  claim result.gaps.latest is none and result.deck == deck and result.run.rules == rules
  claim result.zero_error is none and result.trade_ports == trade_ports
  claim result.last_settled is none and result.late_weight is none

  Bridge { run: Run(rules), gaps: GapFinder(rules), deck, trade_ports }
}

spec fn Bridge.may_have_grace(self) -> Bool {
  @late_weight is not none or (@last_settled is not none and @deck.current?.interrupted == false)
}

// A load came onto a deck that was too light to have a truck on it.
spec fn has_new_load(readings: [Reading], rules: Rules) -> Bool {
  any i in 1..readings.size {
    rules.is_light(readings[i - 1].kg) and not rules.is_light(readings[i].kg)
  }
}

// The crossing that the last reading belonged to, whether it's on the deck or has just ended.
spec fn Bridge.crossing_after(self, ended: Record?) -> Crossing? {
  ended?.crossing else @deck.current
}

spec fn Bridge.expected_sighting(self, reading: Reading, gap: Gap?, now: Moment) -> Sighting {
  needs_zeroing = @zero_error is not none
  Sighting { reading, stable: @run.stable, is_clear: @run.ends_clear(), gap, now, needs_zeroing }
}

// Returns a crossing's record when it ends.
pub fn Bridge.weigh(edit self, reading: Reading, now: Moment) -> Record? {
  spec earlier = old @deck.current
  spec is_after_gap = (old @gaps).find(reading, earlier is not none) is not none

  // The run gains just this reading, and starts again from it after a silence.
  claim @gaps.latest == reading and @run.rules == old @run.rules
  claim if (old @run.all).last() is some(last) and follows(last, reading, @run.rules) {
    @run.all == old @run.all + [reading]
  } else {
    @run.all == [reading]
  }

  // Rule 2: a crossing ends exactly when the deck has been seen clear for the whole time, with no
  // silence or damaged line in it.
  claim (result is not none) == (earlier is not none and @run.ends_clear())

  // The deck is shown just what the other parts have found.
  claim @trade_ports == old @trade_ports
  claim {
    seen = @expected_sighting(reading, (old @gaps).find(reading, earlier is not none), now)
    (deck, stage) = (old @deck).observed(seen, @run.rules, @trade_ports)
    @deck == deck and result == stage.record()
  }

  claim identical(@gaps, (old @gaps).next(reading))

  // Rule 6: a load counts as the same truck exactly while it can't be another.
  claim @trucks
    == old @trucks
      + if @deck.current is not none and (earlier is none or is_after_gap) { 1 } else { 0 }
  claim @left_at
    == if result is not none or is_after_gap {
      some(reading.at)
    } else if @trucks != old @trucks and old @late_weight is not none {
      (old @left_at).map(left => min(left + @run.rules.grace, reading.at))
    } else {
      old @left_at
    }

  // So whenever a request could have got a grace, it's too old for the next truck.
  claim every sent: MonotonicTime {
    if sent <= reading.at
        and (old self).grace(sent, sent)?.is_open == true
        and @late_weight is none {
      @left_at is some(left) and left >= sent
    }
  }

  // A load that comes once the deck has read light for `rules.clear` never passes for the one
  // before it, with a request or with the clerk.
  claim every index in 0..(old @gaps.history).size - 1 {
    if is_last_heavy(old @gaps.history, index, @run.rules)
        and reading.at - @gaps.history[index].earliest >= @run.rules.clear
        and not @run.rules.is_light(reading.kg)
        and @deck.current is some(crossing) {
      @trucks > old @trucks and (earlier is none or crossing.interrupted)
    }
  }

  // Rule 7: a crossing is flagged exactly if the deck was off zero during it, or had been when it
  // began, and hadn't been seen clear since.
  claim if @crossing_after(result) is some(crossing) {
    crossing.off_zero
      == (is_off_zero(@run) or (earlier?.off_zero else (old @zero_error is not none)))
  }

  claim @zero_error == next_zero_error(old @zero_error, @run)

  // A grace is judged by its own crossing's start, and the last weight at which that settled.
  spec has_begun = earlier is none and reading.kg >= old @run.rules.min_truck
  claim @arrived_at == if has_begun { reading.at } else { old @arrived_at }
  claim if @deck.current is not none
      and @run.stable is some(kg)
      and @run.rules.is_truck_weight(kg) {
    @last_settled == kg and @since_settled == [reading]
  } else {
    @since_settled == old @since_settled + [reading]
      and @last_settled == if has_begun { none } else { old @last_settled }
  }

  // Rule 11: a crossing gets a grace exactly if its weight isn't in doubt, and that's the weight in
  // its record. It's kept just until a silence or the next crossing.
  claim if result is some(record) {
    is_sound = not record.is_doubtful()
      and record.weight() is some(recorded)
      and @last_settled is some(settled)
      and recorded - @run.rules.tolerance <= settled <= recorded + @run.rules.tolerance
      and not has_new_load(@since_settled, @run.rules)
    @late_weight == if is_sound and @run.rules.grace > 0s { record.weight() } else { none }
  } else {
    is_kept = @deck.count == old @deck.count and not (old @gaps).is_silent(reading.at)
    @late_weight == if is_kept { old @late_weight } else { none }
  }

  // A late ticket never contradicts another for the same truck, even one that's still to be sent,
  // and is never for a crossing that had a gap.
  claim if result is some(record) and @late_weight is some(kg) {
    record.crossing.agrees_with(kg) and not record.crossing.interrupted and @trucks == old @trucks
  }

  gap = @gaps.find(reading, is_in_crossing: @deck.current is not none)
  follows_silence = gap == :silence
  follows_gap = gap is not none
  if not @run.rules.is_light(reading.kg) {
    if @gaps.latest is some(latest) and @run.rules.is_light(latest.kg) { @is_reloaded = true }
  }

  @gaps = @gaps.next(reading)
  @run.add(reading)
  @zero_error = next_zero_error(@zero_error, @run)

  is_clear = @run.is_clear()
  was_empty = @deck.current is none
  needs_zeroing = @zero_error is not none
  seen = Sighting { reading, stable: @run.stable, is_clear, gap, now, needs_zeroing }
  ended = @deck.observe(seen, @run.rules, @trade_ports).record()
  if @deck.current is not none and (was_empty or follows_gap) { @trucks += 1 }
  if ended is not none or follows_gap { @left_at = reading.at }

  if was_empty and @deck.current is not none {
    if @late_weight is not none and @left_at is some(left) {
      @left_at = min(left + @run.rules.grace, reading.at)
    }

    @arrived_at = reading.at
    @last_settled = none
    @late_weight = none
  }

  if @deck.current is not none and @run.stable is some(kg) and @run.rules.is_truck_weight(kg) {
    @last_settled = kg
    @is_reloaded = false
    @since_settled = proof_only([reading])
  } else {
    @since_settled = proof_only(@since_settled + [reading])
  }

  if follows_silence { @late_weight = none }
  if ended is some(record) and not @is_reloaded {
    @late_weight = weight_to_offer(record, @last_settled, @run.rules)
  }

  ended
}

// Returns none if the crossing gets no grace.
fn weight_to_offer(record: Record, last_settled: Kg?, rules: Rules) -> Kg? {
  if rules.grace == 0s or record.is_doubtful() { return none }
  recorded = try record.weight()
  settled = try last_settled
  if (settled - recorded).abs() <= rules.tolerance { recorded } else { none }
}

// A line that isn't a weight may have hidden a movement, so settling and clearing both start
// again. It's no sign of life either: a scale that sends nothing else becomes unavailable.
pub fn Bridge.miss_reading(edit self) {
  claim @run.all.is_empty() and @run.rules == old @run.rules
  claim identical(self, Bridge { ..old self, run: @run })

  @run.interrupt()
}

// Counts a trade port's weighing toward the crossing of the truck that has settled.
pub fn Bridge.bill(edit self, listener: Str, kg: Kg) {
  proved require @deck.current?.weight is not none
  claim identical(self, Bridge { ..old self, deck: @deck })
  claim Deck.bill.calls.size == 1
  claim before Deck.bill(_, name, weight) { name == listener and weight == kg }

  @deck.bill(listener, kg)
}

// The requests that have just been read were sent at some time since `asked_since`.
pub fn Bridge.view(
  self,
  at: MonotonicTime,
  asked_since: MonotonicTime = MonotonicTime.distant_future(),
) -> View {
  // Rule 5: the scale is unavailable exactly when it has been silent.
  claim (result.status is :unavailable) == @gaps.is_silent(at)

  // Rule 1, as the listeners see it.
  claim if result.status is :settled(kg) | :empty(kg) {
    any start in 0..@run.all.size { held_since(@run.all, start, @run.rules, kg) }
  }

  claim if result.status is :settled(kg) | :empty(kg) { @run.stable == kg }
  claim if result.status is :moving(kg) { @run.stable is none and @gaps.latest?.kg == kg }

  // A weight that's offered as a truck's belongs to a crossing.
  claim if result.status is :settled(kg) {
    result.truck is not none and @run.rules.is_truck_weight(kg)
  }

  claim if result.status is :settled(_) { @deck.current?.weight is not none }

  // A truck that has settled is never shown as an empty deck.
  claim if result.status is :empty(kg) { result.truck is none or kg < @run.rules.min_truck }
  claim result.truck == if @deck.current is none { none } else { some(@trucks) }
  claim result.has_truck_left == (@left_at is some(left) and left >= asked_since)

  // Rule 11: a grace is only ever shown between crossings, and is open for just its time.
  claim result.grace?.kg == @late_weight
  claim if result.grace is some(given) {
    @deck.current is none
      and @run.rules.grace > 0s
      and given.truck == @trucks
      and @left_at is some(left)
      and given.is_open == (at - left < @run.rules.grace and asked_since > @arrived_at)
  }

  has_truck_left = @left_at is some(left) and left >= asked_since
  grace = @grace(at, asked_since)
  View { status: @status(at), truck: @deck.current.map(_ => @trucks), has_truck_left, grace }
}

fn Bridge.grace(self, at: MonotonicTime, asked_since: MonotonicTime) -> Grace? {
  kg = try @late_weight
  left = try @left_at

  // Rule 6: a request that's older than this truck's arrival may be about the one before it.
  Grace { truck: @trucks, kg, is_open: at - left < @run.rules.grace and @arrived_at < asked_since }
}

fn Bridge.status(self, at: MonotonicTime) -> Status {
  latest = @gaps.fresh_reading(at) else return :unavailable
  kg = @run.stable else return :moving(latest.kg)
  if @deck.current is not none and @run.rules.is_truck_weight(kg) {
    :settled(kg)
  } else {
    :empty(kg)
  }
}
