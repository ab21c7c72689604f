test "a stream keeps its pace when rounds are late, and sends no burst after a pause" {
  var stream = Pace(200ms)
  start = Clock.monotonic()
  rounds = [0, 199, 215, 399, 400, 5000, 5001, 5200]
  var sent = List<Int>()
  for ms in rounds {
    if stream.take_turn(start + 1ms * ms) { sent.push(ms) }
  }

  expect sent == [0, 215, 400, 5000, 5200]
}
