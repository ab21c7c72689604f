import ./site { Site }

test "a crossing is off zero if the deck settles light, but not near zero" {
  (kg, flags) = each((200, ""), (201, "OFF_ZERO"), (-201, "OFF_ZERO"), (979, "OFF_ZERO"), (980, ""))
  var site = Site(50ms)
  site.play([(30_000, 4s), (kg, 4s), (0, 1s)])
  expect site.summaries() == ["30000,30000,{flags}"]
}

test "a deck that's clear isn't off zero, even if its stable weight is a flicker too far out" {
  var site = Site()
  site.hold(205, 4s)
  expect site.bridge.zero_error == 205
  site.hold(195, 1s)
  expect site.status() == :empty(205) and site.bridge.zero_error is none
}

test "only a clear deck ends a zero error" {
  var site = Site()
  site.hold(250, 4s)
  site.garble(2s)
  site.play([(0, 300ms), (30_000, 4s), (300, 4s)])
  expect site.bridge.zero_error == 250
}

test "a truck that drives onto a deck that's off zero is flagged, and the next one isn't" {
  var site = Site(50ms)
  site.play([(each(250, -300), 5s), (30_250, 5s), (0, 1s), (18_000, 5s), (0, 1s)])
  expect site.summaries() == ["30250,30250,OFF_ZERO", "18000,18000,"]
}

test "a deck that was off zero flags the next truck, unless it's seen clear first" {
  (zeros, flags) = each((500ms, "OFF_ZERO"), (550ms, ""))
  var site = Site(50ms)
  site.play([(250, 5s), (0, zeros), (30_000, 5s), (0, 1s)])
  expect site.summaries() == ["30000,30000,{flags}"]
}

test "trucks that a muddy deck runs together are flagged as off zero" {
  var site = Site(50ms)
  for kg in [32_480, 250, 18_000, 250, 25_000, 250] { site.hold(kg, 4s) }
  expect site.status() == :empty(250)
  site.hold(0, 1s)
  expect site.summaries() == ["32480,32480,OFF_ZERO INTERRUPTED"]
}

test "OFF_ZERO comes after UNSETTLED or PARTIAL" {
  (stop, expected) = each((1s, ",30000,UNSETTLED OFF_ZERO"), (4s, "9000,30000,PARTIAL OFF_ZERO"))
  var site = Site()
  site.play([(9000, stop), (30_000, 1s), (250, 4s), (0, 1s)])
  expect site.summaries() == [expected]
}
