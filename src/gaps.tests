import ./formats { Message }
import ./requests { Conversation }
import ./site { Site, Step, short_rules }

// Which gaps flag a crossing

test "a load that comes back from zero flags the crossing, if it was gone for 500 ms" {
  (zeros, is_flagged) = each((300ms, false), (400ms, true))
  var site = Site()
  site.play([(20_000, 5s), (0, zeros), (30_000, 5s), (0, 1s)])
  expect site.weights() == [30_000] and site.records[0].crossing.interrupted == is_flagged
}

test "a load that comes back from light flags the crossing, if it was gone for 500 ms" {
  (dip, dip_time, is_flagged) = each((979, 400ms, false), (979, 450ms, true), (980, 2s, false))
  var site = Site(50ms)
  site.play([(20_000, 4s), (dip, dip_time), (30_000, 4s), (0, 1s)])
  expect site.weights() == [30_000] and site.records[0].crossing.interrupted == is_flagged
}

test "a light load that comes back from zero flags the crossing too" {
  var site = Site()
  site.play([(30_000, 4s), (0, 400ms), (250, 1s), (0, 1s)])
  expect site.summaries() == ["30000,30000,INTERRUPTED"]
}

test "a truck that bounces and drives off slowly isn't flagged" {
  var site = Site(50ms)
  site.play([(30_000, 4s), (600, 200ms), (30_000, 4s), (600, 1s), (0, 1s)])
  expect site.summaries() == ["30000,30000,"]
}

test "two trucks that a noisy line runs together are flagged" {
  last_zeros = each(300ms, 400ms)
  var site = Site()
  site.hold(20_000, 5s)
  for _ in 0..2 {
    site.hold(0, 400ms)
    site.garble(100ms)
  }

  site.play([(0, last_zeros), (30_000, 5s), (0, 1s)])
  expect site.weights() == [30_000] and site.records[0].crossing.interrupted
}

test "one damaged line doesn't join two trucks without a flag" {
  var site = Site()
  site.play([(30_000, 5s), (0, 500ms)])
  site.garble(100ms)
  site.play([(0, 500ms), (20_000, 5s), (0, 1s)])
  expect site.weights() == [30_000] and site.records[0].crossing.interrupted
}

test "a noisy line that only delays the end of a crossing doesn't flag it" {
  var site = Site()
  site.hold(20_000, 5s)
  for _ in 0..10 {
    site.hold(0, 400ms)
    site.garble(100ms)
  }

  site.hold(0, 1s)
  expect site.weights() == [20_000] and not site.records[0].crossing.interrupted
}

// Requests from before a gap

test "a waiting request isn't given the weight of a truck that a noisy line has joined to its own" {
  var site = Site(), printer = Conversation(:ticket, 15s)
  site.hold(30_000, 1s)
  var answers = printer.respond("P\r", site.bridge.view(site.at), site.at).answers
  for tenth in 0..80 {
    if tenth >= 30 {
      site.hold(20_000, 100ms)
    } else if tenth % 5 == 4 {
      site.garble(100ms)
    } else {
      site.hold(0, 100ms)
    }

    answers += printer.respond("", site.bridge.view(site.at), site.at).answers
  }

  expect answers == [:no_truck]
  expect printer.respond("P\r", site.bridge.view(site.at), site.at).answers
    == [:status(:settled(20_000))]
}

test "on a muddy deck, a waiting request isn't given the next truck's weight" {
  var site = Site(50ms)
  site.hold(30_000, 1s)
  site.serve_printer("P\r")
  site.play([(30_000, 500ms), (each(250, -300, 979), 2s), (18_000, 4s), (0, 1s)])
  expect site.answers == [:no_truck]
  expect site.summaries() == ["18000,30000,PARTIAL INTERRUPTED"]
}

test "a request that's read late is only about this truck if it was sent after the last one left" {
  var site = Site()
  site.play([(30_000, 1s), (each(0, 250), 600ms), (18_000, 200ms)])
  (age, expected) = each((200ms, Message.no_truck), (50ms, Message.status(:settled(18_000))))
  site.answers =
    site.printer.respond("P\r", site.bridge.view(site.at, site.at - age), site.at).answers
  site.hold(18_000, 4s)
  expect site.answers == [expected]
}

test "no request gets a weight once the deck has read light for 200 ms" (steps: List<Step>) {
  var site = Site.with_no_readings(short_rules)
  site.hold(20_000, 100ms)
  site.serve_printer("P\r")

  var has_left = false
  for step in steps + [Step.hold(:heavy, 4)] {
    if not site.answers.is_empty() { break }
    if step is :hold(load, _) and load.kg < 980 { has_left = true }
    site.play_steps([step])
  }

  expect site.answers.size == 1
  if has_left { expect site.answers[0] is not :status(:settled(_)) }
}
