import ./bridge { Bridge }
import ./crossings { Crossing, Deck }
import ./rules { Reading, Rules }

test "an event reads back" (event: Event) { expect Event.read("{event}") == event }

test "an event needs a kind and a weight that the scale can show" {
  expect Event.read(each("32480", "stop", "stop:0", "roll:9000001", "silence:3")) is none
}

fn crossings_in(events: [Event], seed: Int) -> List<Crossing> {
  var rng = random.new(seed), readings = List<Kg?>()
  for event in events { readings.append(event.readings(edit rng)) }
  readings.append(empty_deck(edit rng))

  var site = Bridge(Rules {}, Deck()), at = Clock.monotonic(), found = List<Crossing>()
  for reading in readings {
    at += 1s / readings_per_second
    kg = reading else continue
    if site.weigh(Reading { kg, earliest: at, at }, Moment.epoch()) is some(record) {
      found.push(record.crossing)
    }
  }

  found
}

type Laden = Int where 1000 <= it <= 9_000_000

test "a truck that stops is weighed within the tolerance, and one that rolls isn't weighed" (
  first: Laden,
  second: Laden,
  seed: Int,
) {
  found = crossings_in([:stop(first), :silence, :roll(second)], seed)
  expect found.size == 2 and found.all(truck => not truck.interrupted)
  expect found[0].weight is some(kg) and (kg - first).abs() <= 20
  expect found[1].weight is none
}

expect crossings_in([:stop(1), :stop(90), :roll(900)], 1).is_empty()
