// Decides which crossings get a grace, in which their recorded weight may still be asked for.
import ./crossings { Record, Sighting, Stage }
import ./rules { Kg, Reading, Rules }
import ./views { Grace }

// The recorded weight of a crossing that gets a grace, and when that crossing was found to end.
pub data Offer { kg: Kg, since: MonotonicTime }

pub type GraceKeeper {
  pub readonly rules: Rules,
  // When the latest crossing was found to have begun, and the last weight at which it settled.
  pub readonly arrived_at: MonotonicTime = MonotonicTime.distant_past(),
  pub readonly last_settled: Kg? = none,
  // The reading at which a truck's weight was last stable, and all since then.
  pub readonly since_settled: ProofOnly<List<Reading>> = proof_only([]),
  ends_light: Bool = false,
  // Among those, a light one was followed by one that isn't light, which may be a tailgater.
  is_reloaded: Bool = false,
  // It outlasts `rules.grace`, for the answers that are waiting for the disk.
  pub readonly offer: Offer? = none,
}
  claim @ends_light == (@since_settled.last() is some(last) and @rules.is_light(last.kg))
  claim @is_reloaded == has_new_load(@since_settled, @rules)
  claim if @offer is not none { @rules.grace > 0s }

// A load came onto a deck that was too light to have a truck on it.
spec fn has_new_load(readings: [Reading], rules: Rules) -> Bool {
  any i in 1..readings.size {
    rules.is_light(readings[i - 1].kg) and not rules.is_light(readings[i].kg)
  }
}

pub fn GraceKeeper.new(take rules: Rules) -> GraceKeeper { GraceKeeper { rules } }

pub fn GraceKeeper.next(self, seen: Sighting, stage: Stage) -> GraceKeeper {
  // A grace is judged by its own crossing's start, and the last weight at which that settled.
  claim result.rules == @rules
  claim result.arrived_at == if stage is :began { seen.reading.at } else { @arrived_at }
  claim if stage is :began | :continued and seen.stable is some(kg) and @rules.is_truck_weight(kg) {
    result.last_settled == kg and result.since_settled == [seen.reading]
  } else {
    result.since_settled == @since_settled + [seen.reading]
      and result.last_settled == if stage is :began { none } else { @last_settled }
  }

  // Rule 11: a crossing gets a grace exactly if its weight isn't in doubt, and that's the weight in
  // its record. It's kept just until a silence or the next crossing.
  claim if stage is :ended(record) {
    is_sound = not record.is_doubtful()
      and record.weight() is some(recorded)
      and result.last_settled is some(settled)
      and recorded - @rules.tolerance <= settled <= recorded + @rules.tolerance
      and not has_new_load(result.since_settled, @rules)
    result.offer?.kg == (if is_sound and @rules.grace > 0s { record.weight() } else { none })
      and if result.offer is some(offer) { offer.since == seen.reading.at }
  } else {
    result.offer == if stage is :began or seen.gap == :silence { none } else { @offer }
  }

  var keeper = self
  keeper.follow_truck(seen, stage)
  keeper.offer = match stage {
    :ended(record) => keeper.offer_for(record, seen.reading.at)
    :began => none
    :between | :continued => if seen.gap == :silence { none } else { @offer }
  }

  keeper
}

fn GraceKeeper.follow_truck(edit self, seen: Sighting, stage: Stage) {
  if stage is :began {
    @arrived_at = seen.reading.at
    @last_settled = none
  }

  is_light = @rules.is_light(seen.reading.kg)
  if stage is :began | :continued and seen.stable is some(kg) and @rules.is_truck_weight(kg) {
    @last_settled = kg
    @since_settled = proof_only([seen.reading])
    @is_reloaded = false
  } else {
    @since_settled = proof_only(@since_settled + [seen.reading])
    if @ends_light and not is_light { @is_reloaded = true }
  }

  @ends_light = is_light
}

// Returns none if the crossing gets no grace.
fn GraceKeeper.offer_for(self, record: Record, ended_at: MonotonicTime) -> Offer? {
  if @rules.grace == 0s or @is_reloaded or record.is_doubtful() { return none }
  kg = try record.weight()
  settled = try @last_settled
  if (settled - kg).abs() <= @rules.tolerance { Offer { kg, since: ended_at } } else { none }
}

// When the grace closes to new requests.
pub fn GraceKeeper.end(self) -> MonotonicTime? {
  claim if @offer is some(offer) { result == offer.since + @rules.grace } else { result is none }

  @offer.map(offer => offer.since + @rules.grace)
}

// `truck` is the latest one, and the requests were sent at some time since `asked_since`.
pub fn GraceKeeper.show(
  self,
  truck: Size,
  at: MonotonicTime,
  asked_since: MonotonicTime,
) -> Grace? {
  offer = try @offer

  // Rule 6: a request that's older than this truck's arrival may be about the one before it.
  is_open = at - offer.since < @rules.grace and @arrived_at < asked_since
  Grace { truck, kg: offer.kg, is_open }
}
