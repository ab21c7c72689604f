// Gaps, the zero error, the grace and weighings each have a file of tests of their own.
import ./site { Site }

// A truck's weight

test "a truck arrives, settles and leaves" {
  var site = Site()
  site.hold(0, 3s)
  expect site.bridge.view(site.at) == View { status: :empty(0), truck: none }
  site.hold(33_000, 1s)
  site.hold(32_480, 3s)
  expect site.bridge.view(site.at) == View { status: :moving(32_480), truck: 1 }
  site.hold(32_480, 100ms)
  expect site.status() == :settled(32_480) and site.records.is_empty()
  site.hold(0, 1s)

  expect site.weights() == [32_480]
  expect site.records[0].crossing
    is crossings.Crossing { number: 1, peak: 33_000, interrupted: false, .. }
}

test "a truck that rolls through has no weight, and doesn't get the last truck's" {
  var site = Site()
  site.play([(30_000, 5s), (0, 1s), (18_000, 2s), (0, 1s)])
  expect site.weights() == [30_000, none]
}

test "a truck that pauses with one axle on is recorded at its whole weight" {
  var site = Site()
  for kg in [9000, 30_000, 21_000, 0] { site.hold(kg, 5s) }
  expect site.weights() == [30_000]
}

test "a person on the deck is no crossing, and spilled rock is no truck's weight" {
  var site = Site()
  for kg in [90, 999, 0] { site.hold(kg, 5s) }
  expect site.records.is_empty()
  site.hold(25_000, 1s)
  site.hold(600, 5s)
  expect site.status() == :empty(600)
  site.hold(0, 1s)
  expect site.weights() == [none]
}

test "the lightest truck is weighed even if it settles a flicker light" {
  var site = Site()
  site.play([(1000, 1s), (990, 5s)])
  expect site.status() == :settled(990)
  site.hold(0, 1s)
  expect site.weights() == [990]
}

type Tonnes = Int where 1 <= it <= 60
type Seconds = Int where 1 <= it <= 5

test "each truck gets one record, with a weight if it stood still" (trucks: [(Tonnes, Seconds)]) {
  var site = Site()
  for (tonnes, seconds) in trucks {
    site.hold(tonnes * 1000, 1s * seconds)
    site.hold(0, 1s)
  }

  expect site.records.size == trucks.size
  for index, (tonnes, seconds) in trucks {
    expect site.records[index].crossing.number == index + 1
    expect site.weights()[index] == if seconds > 3 { tonnes * 1000 } else { none }
  }
}

// A silent or noisy scale

test "a scale that has never spoken is unavailable" {
  expect Bridge(Rules {}, Deck()).view(Clock.monotonic()).status == :unavailable
}

test "a silent scale is unavailable, and has to settle again when it's back" {
  var site = Site()
  site.hold(30_000, 5s)
  site.at += 999ms
  expect site.status() == :settled(30_000)
  site.at += 1ms
  expect site.status() == :unavailable
  site.hold(30_000, 3s)
  expect site.status() == :moving(30_000)
  site.hold(0, 1s)
  expect site.weights() == [30_000] and site.records[0].crossing.interrupted
}

test "a damaged line starts the period again, and doesn't keep the scale available" {
  var site = Site()
  site.hold(30_000, 5s)
  site.damage_line()
  expect site.status() == :moving(30_000)
  site.at += 1s
  site.damage_line()
  expect site.status() == :unavailable
}

// The end of a crossing

test "trucks that follow without the deck clearing are one crossing" {
  var site = Site()
  for kg in [20_000, each(201, -201), 30_000, 200] { site.hold(kg, 5s) }
  expect site.weights() == [30_000]
}

test "a stray zero doesn't split a crossing" {
  var site = Site()
  site.play([(30_000, 5s), (0, 500ms), (30_000, 5s), (0, 600ms)])
  expect site.weights() == [30_000]
}

test "a zero on each side of a silence doesn't end a crossing" {
  var site = Site()
  site.hold(30_000, 5s)
  site.hold(0, 100ms)
  site.at += 10s
  site.hold(0, 100ms)
  expect site.records.is_empty()
}

test "a zero on each side of some damaged lines doesn't split a crossing" {
  var site = Site()
  site.hold(30_000, 3500ms)
  site.hold(0, 100ms)
  site.garble(600ms)
  site.play([(0, 100ms), (30_000, 3500ms), (0, 1s)])
  expect site.weights() == [30_000] and site.records[0].crossing.interrupted
}

test "a zero on each side of a pause that's too short to be a silence doesn't split a crossing" {
  var site = Site()
  site.hold(30_000, 3500ms)
  site.hold(0, 100ms)
  site.at += 600ms
  site.play([(0, 100ms), (30_000, 3500ms), (0, 1s)])
  expect site.weights() == [30_000]
}

test "a slow scale ends a crossing with its third zero" {
  var site = Site()
  site.hold(30_000, 5s)
  for _ in 0..3 {
    expect site.records.is_empty()
    site.at += 800ms
    site.hold(0, 100ms)
  }

  expect site.weights() == [30_000] and not site.records[0].crossing.interrupted
}

test "with no time to clear, one zero ends a crossing" {
  var site = Site.with_no_readings(Rules { clear: 0s })
  site.hold(30_000, 5s)
  site.hold(0, 100ms)
  expect site.weights() == [30_000]
}

test "after a damaged line, the deck has to be clear for the whole time again" {
  var site = Site()
  site.hold(30_000, 5s)
  site.hold(0, 500ms)
  site.garble(100ms)
  site.hold(0, 500ms)
  expect site.records.is_empty()
  site.hold(0, 100ms)
  expect site.weights() == [30_000]
}
