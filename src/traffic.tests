import ./bridge { Bridge }
import ./crossings { Crossing, Deck }
import ./rules { Reading, Rules }

test "an event reads back" (event: Event) { expect Event.read("{event}") == event }

test "an event needs a kind and a weight that the scale can show" {
  expect Event.read(each("32480", "stop", "stop:0", "roll:9000001", "silence:3")) is none
}

fn crossings_in(events: [Event], seed: Int) -> List<Crossing> {
  var rng = random.new(seed), readings = List<Kg?>()
  for event in events { readings.append(event.readings(edit rng)) }
  readings.append(empty_deck(edit rng))

  var site = Bridge(Rules {}, Deck()), at = Clock.monotonic(), found = List<Crossing>()
  for reading in readings {
    at += 1s / readings_per_second
    kg = reading else continue
    if site.observe(Reading { kg, earliest: at, at }, Moment.epoch()) is some(record) {
      found.push(record.crossing)
    }
  }

  found
}

// Whether, once a crossing has begun, two readings that aren't light have only light ones between
// them, and are 500 ms apart.
fn has_light_spell(readings: [Kg?]) -> Bool {
  var last_heavy: Size? = none
  for index, reading in readings {
    kg = reading else continue
    if kg < (if last_heavy is none { 1000 } else { 980 }) { continue }
    if last_heavy is some(last) and index - last >= 5 { return true }
    last_heavy = index
  }

  false
}

type Laden = Int where 1000 <= it <= 9_000_000

test "a truck that stops is weighed within the tolerance, and one that rolls isn't weighed" (
  first: Laden,
  second: Laden,
  seed: Int,
) {
  events = [Event.stop(first), :silence, :roll(second)]
  found = crossings_in(events, seed)
  var rng = random.new(seed)
  light_spells = events.map(event => has_light_spell(event.readings(edit rng)))
  expect found.map(truck => truck.interrupted) == [light_spells[0], light_spells[2]]
  expect found.all(truck => not truck.off_zero and (truck.peak < 4000 or not truck.interrupted))
  expect found[0].weight is some(kg) and (kg - first).abs() <= 20
  expect found[1].weight is none
}

test "a small truck is flagged if an axle's weight bounces in and out of being light" {
  found = crossings_in([:stop(1000), :silence, :roll(1375)], 0)
  expect found.map(truck => truck.interrupted) == [false, true]
}

expect crossings_in([:stop(1), :stop(90), :roll(900)], 1).is_empty()
