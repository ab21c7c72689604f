expect Spec.read("gate:display:stream") == Spec { name: "gate", format: :display, mode: :stream }

test "a listener needs a plain name, a format and a mode" {
  text = each(
    "gate",
    "gate:display",
    "gate:led:stream",
    "gate:display:both",
    ":stock:stream",
    "../gate:stock:stream",
    "a/b:stock:stream",
    "gate:stock:stream:",
  )
  expect Spec.read(text) is none
}

test "a stream keeps its pace when rounds are late, and sends no burst after a pause" {
  var stream = Stream { interval: 200ms }
  start = Clock.monotonic()
  rounds = [0, 199, 215, 399, 400, 5000, 5001, 5200]
  var sent = List<Int>()
  for ms in rounds {
    if stream.take_turn(start + 1ms * ms) { sent.push(ms) }
  }

  expect sent == [0, 215, 400, 5000, 5200]
}
