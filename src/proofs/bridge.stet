// The rules that no one part of the bridge keeps alone. Each is proved for any bridge and reading.
part of bridge

// What `observe` would leave and return. This is for claims, which can't call a method that edits.
fn Bridge.observed(self, reading: Reading, now: Moment) -> (Bridge, Record?) {
  var bridge = copy self
  ended = bridge.observe(reading, now)
  (bridge, ended)
}

// Rule 2: the deck has to be seen clear for the whole time, with no silence or damaged line in it.
pub proof fn a_crossing_ends_when_clear(was: Bridge, reading: Reading, now: Moment) {
  claim if was.observed(reading, now) returns (bridge, ended) {
    (ended is not none) == (was.deck.current is not none and bridge.run.ends_clear())
  }
}

// Rule 6: a load that comes once the deck has read light for `rules.clear` never passes for the one
// before it, with a request or with the clerk.
pub proof fn a_load_after_light_is_new(was: Bridge, reading: Reading, now: Moment) {
  claim if was.observed(reading, now) returns (bridge, _) {
    every index in 0..was.gaps.history.size - 1 {
      if is_last_heavy(was.gaps.history, index, was.run.rules)
          and reading.at - was.gaps.history[index].earliest >= was.run.rules.clear
          and not was.run.rules.is_light(reading.kg)
          and bridge.deck.current is some(crossing) {
        bridge.trucks.count > was.trucks.count
          and (was.deck.current is none or crossing.interrupted)
      }
    }
  }
}

// Rule 6: whenever a request could have got a grace, it's too old for the next truck.
pub proof fn a_request_in_a_grace_is_cut_off(was: Bridge, reading: Reading, now: Moment) {
  claim if was.observed(reading, now) returns (bridge, _) {
    every sent: MonotonicTime {
      if sent <= reading.at
          and was.view(sent, sent).grace?.is_open == true
          and bridge.grace.offer is none {
        bridge.trucks.cutoff is some(cutoff) and cutoff >= sent
      }
    }
  }
}

// Rule 7: a crossing is flagged exactly if the deck was off zero during it, or had been when it
// began, and hadn't been seen clear since.
pub proof fn off_zero_is_flagged(was: Bridge, reading: Reading, now: Moment) {
  claim if was.observed(reading, now) returns (bridge, ended) {
    was_off_zero = was.deck.current?.off_zero else (was.zero_error is not none)
    if (ended?.crossing else bridge.deck.current) is some(crossing) {
      crossing.off_zero == (was_off_zero or is_off_zero(bridge.run))
    }
  }
}

// Rules 10 and 11: a late ticket never contradicts another for the same truck, even one that's
// still to be sent, and is never for a crossing that had a gap.
pub proof fn a_grace_agrees_with_every_ticket(was: Bridge, reading: Reading, now: Moment) {
  claim if was.observed(reading, now) returns (bridge, ended) {
    if ended is some(record) and bridge.grace.offer is some(offer) {
      record.crossing.agrees_with(offer.kg)
        and not record.crossing.interrupted
        and bridge.trucks.count == was.trucks.count
    }
  }
}
