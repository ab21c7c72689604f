const short_rules = Rules { tolerance: 20, period: 300ms, silence: 200ms }

// Returns the stable weight after each reading. They come 100 ms apart.
fn stable_after_each(weights: [Kg]) -> List<Kg?> {
  var run = Run(short_rules), at = Clock.monotonic(), results = List<Kg?>()
  for kg in weights {
    run.add(Reading { kg, earliest: at, at })
    results.push(run.stable)
    at += 100ms
  }

  results
}

test "a weight is stable once it has lasted the whole period, and no sooner" {
  expect stable_after_each([900, 900, 900, 900]) == [none, none, none, 900]
}

test "a spread of exactly the tolerance is stable, and one more is not" {
  expect stable_after_each([900, 920, 900, 910]) == [none, none, none, 910]
  expect stable_after_each([900, 921, 900, 910]) == [none, none, none, none]
}

test "one spike starts the period again" {
  results = stable_after_each([900, 900, 900, 900, 990, 900, 900, 900, 900])
  expect results == [none, none, none, 900, none, none, none, none, 900]
}

test "a creep in small steps is not stable" {
  expect stable_after_each([900, 910, 920, 930, 940, 950]).all(kg => kg is none)
}

test "the stable weight holds still through a flicker, but follows a slow drift" {
  expect stable_after_each([900, 900, 900, 900, 920, 900, 920])[3..] == [900, 900, 900, 900]
  expect stable_after_each([900, 900, 900, 900, 920, 920, 920, 940])[6..] == [900, 940]
}

test "a burst of readings is no substitute for time" {
  var run = Run(short_rules)
  at = Clock.monotonic()
  for _ in 0..1000 { run.add(Reading { kg: 900, earliest: at, at }) }
  expect run.stable is none
}

test "the time that a reading may have waited to be read isn't part of the period" {
  (came_after, stable) = each<(Duration, Kg?)>((299ms, none), (300ms, 900))
  var run = Run(short_rules)
  start = Clock.monotonic()
  for at in [start, start + 100ms, start + 200ms] { run.add(Reading { kg: 900, earliest: at, at }) }
  run.add(Reading { kg: 900, earliest: start + came_after, at: start + 390ms })
  expect run.stable == stable
}

type Step = weigh(Level, Gap) | damage
type Level = Int where 0 <= it <= 3
type Gap = Int where 0 <= it <= 4

// Looks for any moment, a period or more ago, since which all the readings agree.
fn has_settled(readings: [Reading]) -> Bool {
  for start, first in readings {
    since = readings[start..]
    is_long = since[since.size - 1].at - first.at >= 300ms
    has_no_gap = every i in 1..since.size { since[i].at - since[i - 1].at < 200ms }
    agrees = since.all(a => since.all(b => a.kg - b.kg <= 20))
    if is_long and has_no_gap and agrees { return true }
  }

  false
}

test "a weight is stable exactly when a search of all the readings says so" (steps: List<Step>) {
  var run = Run(short_rules), at = Clock.monotonic(), readings = List<Reading>()
  for step in steps {
    match step {
      :weigh(level, gap) => {
        at += 50ms * gap
        readings.push(Reading { kg: level * 10, earliest: at, at })
        run.add(Reading { kg: level * 10, earliest: at, at })
      }
      :damage => {
        readings.clear()
        run.interrupt()
      }
    }

    expect (run.stable is not none) == has_settled(readings)
  }
}
