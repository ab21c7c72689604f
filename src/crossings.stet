// Follows each truck across the deck.
import json { Json }
import ./gaps { Gap }
import ./rules { Kg, Reading, Rules }

pub data Crossing {
  number: Size,
  arrived: Moment,
  peak: Kg,
  // The heaviest stable weight, since a truck that pauses partly on the deck reads light. It's none
  // if the truck never settled.
  weight: Kg? = none,
  // Part of it wasn't seen, so it may have been more than one truck.
  interrupted: Bool = false,
  // The deck had settled light but not near zero since it was last clear, so it needed zeroing.
  off_zero: Bool = false,
  // Each trade port's last weighing, by the port's name.
  last_weighings: Map<Text, Kg> = Map(),
  // One of those has replaced a weighing of another weight.
  has_replaced_weighing: Bool = false,
}

// These are their names in state.json.
pub Crossing is Json {
  last_weighings as "billed"
  has_replaced_weighing as "rebilled"
}

// Every weighing in the crossing has this weight, as `Deck.add_weighing` claims.
pub spec fn Crossing.agrees_with(self, kg: Kg) -> Bool {
  not @has_replaced_weighing and every _, weighing in @last_weighings { weighing == kg }
}

pub data Record {
  crossing: Crossing,
  left: Moment,
  // Those that were named when it ended, in the command line's order.
  trade_ports: List<Text> = [],
}

pub fn Record.weight(self) -> Kg? {
  claim (result is none) == (@crossing.weight is none)

  // It's the last weighing of the first trade port that has one, or else the heaviest stable
  // weight.
  claim every index, name in @trade_ports {
    if result is some(kg)
        and @crossing.last_weighings.get(name) is some(weighing)
        and every earlier in @trade_ports[..index] { not @crossing.last_weighings.has(earlier) } {
      kg == weighing
    }
  }

  claim if not @trade_ports.any(name => @crossing.last_weighings.has(name)) {
    result == @crossing.weight
  }

  heaviest = try @crossing.weight
  for name in @trade_ports {
    if @crossing.last_weighings.get(name) is some(kg) { return kg }
  }

  heaviest
}

// Braking doesn't add a quarter, so the truck probably stopped with an axle off the deck.
pub fn Record.is_partial(self) -> Bool { @weight() is some(kg) and @crossing.peak > kg + kg / 4 }

pub fn Record.is_reweighed(self) -> Bool {
  // Rule 10.
  claim result == (@weight() is some(kg) and not @crossing.agrees_with(kg))

  @weight() is some(kg)
    and (@crossing.has_replaced_weighing
      or @crossing.last_weighings.any((_, weighing) => weighing != kg))
}

pub fn Record.is_missed(self) -> Bool {
  @crossing.weight is not none and @trade_ports.any(name => not @crossing.last_weighings.has(name))
}

// It has a flag other than MISSED.
pub fn Record.is_doubtful(self) -> Bool {
  @crossing.weight is none
    or @is_partial()
    or @is_reweighed()
    or @crossing.off_zero
    or @crossing.interrupted
}

// A stable weight that a trade port asked for.
pub data Weighing { number: Size, crossing: Size, time: Moment, listener: Text, kg: Kg }

// The numbers of the last weighing that was taken, and of the last that's safe on the disk.
pub data Progress { taken: Size = 0, filed: Size = 0 }

// A reading, and what it shows along with those before it.
pub data Sighting {
  reading: Reading,
  stable: Kg?,
  is_clear: Bool,  // the deck has been near zero for long enough
  gap: Gap?,       // just before it, so that a truck may have come or gone unseen
  now: Moment,
  needs_zeroing: Bool = false,  // the deck has been off zero since it was last clear
}

// Where a reading falls in a crossing.
pub type Stage = between | began | continued | ended(Record)

pub fn Stage.record(self) -> Record? {
  claim every record: Record { (result == record) == (self == :ended(record)) }

  if self is :ended(record) { record } else { none }
}

pub type Deck {
  pub readonly count: Size = 0,  // the crossings that have begun
  pub readonly current: Crossing? = none,
}
  claim if @current is some(crossing) { crossing.number == @count }

  // A truck that never settled has no weighings.
  claim if @current is some(crossing) and crossing.weight is none {
    crossing.last_weighings.is_empty()
  }

pub Deck is Json

pub fn Deck.new() -> Deck { Deck {} }

// Counts a trade port's weighing toward the crossing that's on the deck.
pub fn Deck.add_weighing(edit self, listener: Str, kg: Kg) {
  proved require @current?.weight is not none

  claim @count == old @count
  claim old @current is some(earlier)
    and @current is some(crossing)
    and crossing == Crossing {
      ..earlier,
      last_weighings: crossing.last_weighings,
      has_replaced_weighing: crossing.has_replaced_weighing,
    }
    and every name: Text {
      crossing.last_weighings.get(name)
        == if name == listener { some(kg) } else { earlier.last_weighings.get(name) }
    }

  // Rule 10: a weighing still counts once its port has had another.
  claim every other: Kg {
    old @current is some(earlier)
      and @current is some(crossing)
      and crossing.agrees_with(other) == (earlier.agrees_with(other) and other == kg)
  }

  edit crossing = @current else panic("a truck has settled")
  if crossing.last_weighings.get(listener) is some(last) and last != kg {
    crossing.has_replaced_weighing = true
  }

  crossing.last_weighings[listener] = kg
}

// The crossing that the last reading belonged to, whether it's on the deck or has just ended.
spec fn Deck.crossing_at(self, stage: Stage) -> Crossing? { stage.record()?.crossing else @current }

pub fn Deck.observe(edit self, seen: Sighting, rules: Rules, trade_ports: [Text] = []) -> Stage {
  proved require if seen.is_clear { rules.is_near_zero(seen.reading.kg) }
  spec earlier = old @current

  // Rule 2: a crossing begins exactly when a truck's weight is read after the last has ended, and
  // ends exactly when the deck has been clear for long enough.
  claim match result {
    :between => earlier is none and seen.reading.kg < rules.min_truck
    :began => earlier is none and seen.reading.kg >= rules.min_truck
    :continued => earlier is not none and not seen.is_clear
    :ended(_) => earlier is not none and seen.is_clear and rules.is_near_zero(seen.reading.kg)
  }

  // One truck is never counted twice, however its weight bounces or the scale comes and goes.
  claim (@current is not none) == (result is :began | :continued)
  claim @count == old @count + if result is :began { 1 } else { 0 }

  // Rule 3: the record is that of the crossing that has ended.
  claim if result is :ended(record) {
    record.crossing.weight == earlier?.weight
      and record.left == seen.now
      and record.trade_ports == trade_ports
  }

  // A crossing's peak is the highest of its own readings, and its flags stay, into its record.
  claim if @crossing_at(result) is some(crossing) {
    crossing.number == @count
      and crossing.arrived == (earlier?.arrived else seen.now)
      and crossing.peak == max(earlier?.peak else seen.reading.kg, seen.reading.kg)
      and crossing.interrupted == (seen.gap is not none or earlier?.interrupted == true)
      and crossing.off_zero == (seen.needs_zeroing or earlier?.off_zero == true)
  }

  // Rule 10: it begins with no weighings, and keeps those that it gets.
  claim if @crossing_at(result) is some(crossing) {
    if earlier is some(was) {
      crossing.last_weighings == was.last_weighings
        and crossing.has_replaced_weighing == was.has_replaced_weighing
    } else {
      crossing.last_weighings.is_empty() and not crossing.has_replaced_weighing
    }
  }

  // Its own weight is a truck's stable one, and the heaviest of those: it never falls, and none is
  // missed.
  claim if @current is some(crossing) and crossing.weight != earlier?.weight {
    crossing.weight == seen.stable and crossing.weight is some(kg) and rules.is_truck_weight(kg)
  }

  claim if earlier?.weight is some(was) { @crossing_at(result)?.weight is some(kg) and kg >= was }
  claim if @current is some(crossing)
      and seen.stable is some(stable)
      and rules.is_truck_weight(stable) {
    crossing.weight is some(kg) and kg >= stable
  }

  kg = seen.reading.kg
  has_begun = @current is none and kg >= rules.min_truck
  if has_begun {
    @count += 1
    @current = Crossing { number: @count, arrived: seen.now, peak: kg }
  }

  edit crossing = @current else return :between
  crossing.peak = max(crossing.peak, kg)
  if seen.gap is not none { crossing.interrupted = true }
  if seen.needs_zeroing { crossing.off_zero = true }

  if seen.is_clear {
    record = Record { crossing, left: seen.now, trade_ports }
    @current = none
    return :ended(record)
  }

  if seen.stable is some(stable) and rules.is_truck_weight(stable) {
    crossing.weight = max(crossing.weight else stable, stable)
  }

  if has_begun { :began } else { :continued }
}

// What `observe` would leave and return. This is for claims, which can't call a method that edits.
pub fn Deck.observed(self, seen: Sighting, rules: Rules, trade_ports: [Text]) -> (Deck, Stage) {
  proved require if seen.is_clear { rules.is_near_zero(seen.reading.kg) }

  var deck = copy self
  stage = deck.observe(seen, rules, trade_ports)
  (deck, stage)
}
