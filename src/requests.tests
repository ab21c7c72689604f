const moving = View { status: :moving(31_000), truck: 1 }
const settled = View { status: :settled(30_000), truck: 1 }

fn Conversation.hear(edit self, input: Str, view: View) -> List<Message> {
  @respond(input, view, Clock.monotonic())
}

fn waiting_printer() -> Conversation {
  var printer = Conversation(:ticket, 10s)
  expect printer.hear("P\r", moving).is_empty()
  printer
}

test "the current weight is given at once, even if it's moving" {
  expect Conversation(:ticket, 10s).hear("W\r", moving) == [:status(:moving(31_000))]
}

test "a request for a stable weight waits for the truck to settle, and is answered once" {
  var printer = waiting_printer()
  expect printer.hear("", moving).is_empty()
  expect printer.hear("", settled) == [:status(:settled(30_000))]
  expect printer.hear("", settled).is_empty()
}

test "a truck that takes too long is reported as not settled" {
  var printer = Conversation(:ticket, 10s)
  asked = Clock.monotonic()
  expect printer.respond("P\r", moving, asked).is_empty()
  expect printer.respond("", moving, asked + 9999ms).is_empty()
  expect printer.respond("", moving, asked + 10s) == [:not_settled]
}

test "a request whose truck has left isn't given the next one's weight" {
  var printer = waiting_printer()
  expect printer.hear("", View { status: :settled(12_000), truck: 2 }) == [:no_truck]
}

test "an empty deck has no stable weight to give" {
  view = View { status: each(:empty(0), :moving(300)), truck: none }
  expect Conversation(:stock, 10s).hear("S\r\n", view) == [:no_truck]
}

test "a waiting request hears that the scale has gone silent" {
  var printer = waiting_printer()
  expect printer.hear("", View { status: :unavailable, truck: 1 }) == [:status(:unavailable)]
}

test "a new request replaces one that's waiting" {
  var printer = waiting_printer()
  expect printer.hear("P\r", moving).is_empty()
  expect printer.hear("", settled).size == 1

  printer = waiting_printer()
  expect printer.hear("W\r", moving) == [:status(:moving(31_000))]
  expect printer.hear("", settled).is_empty()
}

test "a stray byte isn't a new request, so it doesn't move a waiting one to the next truck" {
  (format, request, noise) = each((Format.ticket, "P\r", "\n"), (Format.display, "S", "x"))
  var listener = Conversation(format, 10s)
  expect listener.hear(request, moving).is_empty()
  expect listener.hear(noise, moving).is_empty()
  expect listener.hear(noise, View { status: :settled(12_000), truck: 2 }) == [:no_truck]
}

test "requests may come in pieces, or several at once" {
  var stock = Conversation(:stock, 10s)
  expect stock.hear("S", settled).is_empty()
  expect stock.hear("I\r\nS\r\nZ\r\n", settled)
    == [:status(settled.status), :status(settled.status), :bad_request]
}

test "a display's requests need no line ending" {
  expect Conversation(:display, 10s).hear("\u{5}x\r\nS", settled).size == 2
}
