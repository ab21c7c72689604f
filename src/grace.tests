import ./site { Load, Site }

fn Site.with_grace(rules: Rules = Rules { grace: 5s }) -> Site { Site(50ms, ["printer"], rules) }

fn Site.grace(self) -> Grace? { @bridge.view(@at).grace }

// How long a grace lasts

test "a grace is open for its time from the end of a crossing, and gone when the next begins" {
  var site = Site.with_grace()
  site.play([(32_480, 5s), (0, 500ms)])
  expect site.grace() is none
  site.hold(0, 50ms)
  expect site.grace() == Grace { truck: 1, kg: 32_480, is_open: true }
  (late_by, is_open) = each((4950ms, true), (5s, false))
  site.hold(each(0, 250, 999), late_by)
  expect site.grace() == Grace { truck: 1, kg: 32_480, is_open }
  site.hold(18_000, 50ms)
  expect site.grace() is none
  site.hold(0, 1s)
  expect site.grace() is none
}

test "there's no grace by default" {
  var site = Site()
  site.play([(32_480, 5s), (0, 600ms)])
  expect site.summaries() == ["32480,32480,"] and site.grace() is none
}

test "a silence ends a grace for good" {
  (pause, has_grace) = each((949ms, true), (950ms, false), (6s, false))
  var site = Site.with_grace(Rules { grace: 15s })
  site.play([(30_000, 4s), (0, 2s)])
  site.at += pause
  site.hold(0, 1s)
  expect (site.grace() is not none) == has_grace
  site.play([(18_000, 4s), (0, 1s)])
  expect site.grace()?.kg == 18_000
}

test "a grace is open to a request that lay unread, unless it may be older than the truck" {
  var site = Site.with_grace()
  arrived = site.at + 50ms
  site.play([(30_000, 5s), (0, 1s)])
  expect site.bridge.view(site.at, arrived + 1ms).grace?.is_open == true
  expect site.bridge.view(site.at, arrived).grace?.is_open == false
}

// Which crossings get one

test "any flag but MISSED denies a grace, even if the truck last settled at its recorded weight" {
  (kg, time, flags) = each(
    (40_000, 1s, "PARTIAL MISSED"),
    (250, 4s, "MISSED OFF_ZERO"),
    (0, 450ms, "MISSED INTERRUPTED"),
  )

  var site = Site.with_grace()
  site.play([(30_000, 5s), (kg, time), (250, 50ms), (0, 1s)])
  expect site.summaries() == ["30000,{max(kg, 30_000)},{flags}"] and site.grace() is none
}

test "a grace has the recorded weight, if the truck last settled within the tolerance of it" {
  (first_ports, last, last_ports, line, has_grace) = each(
    ("", 30_000, "", "30020,30100,MISSED", true),
    ("", 29_999, "", "30020,30100,MISSED", false),
    ("", 29_000, "printer", "29000,30100,", true),
    ("printer", 30_040, "", "30020,30100,", true),
    ("printer", 30_041, "", "30020,30100,", false),
    ("printer", 30_021, "printer", "30021,30100,REWEIGHED", false),
  )

  var site = Site.with_grace()
  site.weigh_loads([(30_020, first_ports)])
  site.hold(30_100, 200ms)
  site.weigh_loads([(last, last_ports)])
  site.hold(0, 1s)
  expect site.summaries() == [line]
  expect site.grace()?.kg == if has_grace { site.records[0].weight() } else { none }
}

test "a deck that settles at zero before its crossing ends isn't a truck that has shed load" {
  var site = Site.with_grace(Rules { clear: 4s, grace: 5s })
  for kg in [30_000, 0] { site.hold(kg, 5s) }
  expect site.grace()?.kg == 30_000
}

test "a tailgater that rolls over doesn't get the first truck's grace" {
  var site = Site.with_grace()
  site.play([(30_000, 4s), (0, 300ms), (18_000, 1s)])
  site.serve_printer("P\r")
  for kg in [18_000, 0] { site.hold(kg, 1s) }
  expect site.answers == [:no_truck] and site.grace() is none
  expect site.summaries() == ["30000,30000,MISSED"]
}

test "a truck that settles again after a light reading keeps its grace" {
  var site = Site.with_grace()
  site.play([(30_000, 4s), (0, 300ms), (30_000, 4s)])
  site.play([(15_000, 1s), (0, 200ms), (600, 200ms), (0, 1500ms)])
  expect site.grace()?.kg == 30_000 and site.summaries() == ["30000,30000,MISSED"]
}

test "a truck that drives off keeps its grace unless a load follows a light reading" (
  leaving: [Load; 4],
) {
  var site = Site.with_grace()
  site.hold(30_000, 4s)
  for load in leaving { site.hold(load.kg, 50ms) }
  site.hold(0, 1s)

  gone = leaving.find_where(load => load.kg < 980) else leaving.size
  expect (site.grace() is not none) == leaving[gone..].all(load => load.kg < 980)
  expect site.summaries() == ["30000,30000,MISSED"]
}
