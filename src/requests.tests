import ./views { Grace }

const moving = View { status: :moving(31_000), truck: 1 }
const settled = View { status: :settled(30_000), truck: 1 }

fn Conversation.hear(
  edit self,
  input: Str,
  view: View,
  progress: Progress = Progress {},
) -> List<Message> {
  @respond(input, view, Clock.monotonic(), progress).answers
}

fn waiting_printer() -> Conversation {
  var printer = Conversation(:ticket, 10s)
  expect printer.hear("P\r", moving).is_empty()
  printer
}

test "the current weight is given at once, even if it's moving" {
  expect Conversation(:ticket, 10s).hear("W\r", moving) == [:status(:moving(31_000))]
}

test "a request for a stable weight waits for the truck to settle, and is answered once" {
  var printer = waiting_printer()
  expect printer.hear("", moving).is_empty()
  expect printer.hear("", settled) == [:status(:settled(30_000))]
  expect printer.hear("", settled).is_empty()
}

test "a truck that takes too long is reported as not settled" {
  var printer = Conversation(:ticket, 10s)
  asked = Clock.monotonic()
  expect printer.respond("P\r", moving, asked).answers.is_empty()
  expect printer.respond("", moving, asked + 9999ms).answers.is_empty()
  expect printer.respond("", moving, asked + 10s).answers == [:not_settled]
}

test "a request whose truck has left isn't given the next one's weight" {
  var printer = waiting_printer()
  expect printer.hear("", View { status: :settled(12_000), truck: 2 }) == [:no_truck]
}

test "an empty deck has no stable weight to give" {
  view = View { status: each(:empty(0), :moving(300)), truck: none }
  expect Conversation(:stock, 10s).hear("S\r\n", view) == [:no_truck]
}

test "a waiting request hears that the scale has gone silent" {
  var printer = waiting_printer()
  expect printer.hear("", View { status: :unavailable, truck: 1 }) == [:status(:unavailable)]
}

test "a new request replaces one that's waiting" {
  var printer = waiting_printer()
  expect printer.hear("P\r", moving).is_empty()
  expect printer.hear("", settled).size == 1

  printer = waiting_printer()
  expect printer.hear("W\r", moving) == [:status(:moving(31_000))]
  expect printer.hear("", settled).is_empty()
}

test "a stray byte isn't a new request, so it doesn't move a waiting one to the next truck" {
  (format, request, noise) = each((Format.ticket, "P\r", "\n"), (Format.display, "S", "x"))
  var listener = Conversation(format, 10s)
  expect listener.hear(request, moving).is_empty()
  expect listener.hear(noise, moving).is_empty()
  expect listener.hear(noise, View { status: :settled(12_000), truck: 2 }) == [:no_truck]
}

test "requests may come in pieces, or several at once" {
  var stock = Conversation(:stock, 10s)
  expect stock.hear("S", settled).is_empty()
  expect stock.hear("I\r\nS\r\nZ\r\n", settled)
    == [:status(settled.status), :status(settled.status), :bad_request]
}

test "a display's requests need no line ending" {
  expect Conversation(:display, 10s).hear("\u{5}x\r\nS", settled).size == 2
}

const unfiled = Progress { taken: 1, filed: 0 }
const filed = Progress { taken: 1, filed: 1 }
const ticket = Message.status(:settled(30_000))

// Its request has just made the first weighing.
fn trade_printer(patience: Duration = 10s) -> Conversation {
  var printer = Conversation(:ticket, patience, is_trade: true)
  expect printer.hear("P\r", settled).is_empty()
  expect printer.last_weighing == TakenWeighing { number: 1, truck: 1, kg: 30_000 }
  printer
}

test "a weighing is reported once, in the round that takes it, and a repeat isn't" {
  var printer = Conversation(:ticket, 10s, is_trade: true)
  at = Clock.monotonic()
  expect printer.respond("P\r", moving, at) == Response {}
  expect printer.respond(each("", "P\rP\r"), settled, at) == Response { new_weighing: 30_000 }
  expect printer.respond("", settled, at, unfiled) == Response {}
  expect printer.respond(each("", "P\r"), settled, at, filed) == Response { answers: [ticket] }
}

test "a trade port gets its weighing once that's filed, however the truck has moved" {
  view = View { status: each(:settled(30_000), :moving(31_000), :settled(31_000)), truck: 1 }
  var printer = trade_printer()
  expect printer.hear("", view, unfiled).is_empty()
  expect printer.hear("", view, filed) == [ticket]
  expect printer.hear("", view, filed).is_empty() and printer.last_weighing?.number == 1
}

test "a weighing that isn't filed in 2 s is reported as not recorded, whatever the patience" {
  asked = Clock.monotonic()
  var printer = trade_printer(each(0s, 10s))
  expect printer.respond("", settled, asked + 1999ms, unfiled).answers.is_empty()
  expect printer.respond("", settled, asked + 2s, unfiled).answers == [:not_recorded]
  expect printer.respond("", settled, asked + 3s, filed).answers.is_empty()
}

test "the 2 s start when the truck settles, and again for a repeat" {
  var printer = Conversation(:ticket, 10s, is_trade: true)
  asked = Clock.monotonic()
  expect printer.respond("P\r", moving, asked).answers.is_empty() and printer.last_weighing is none
  expect printer.respond("", settled, asked + 9s).answers.is_empty()
  expect printer.respond("", settled, asked + 10_900ms, unfiled).answers.is_empty()
  expect printer.respond("P\r", settled, asked + 10_900ms, unfiled).answers.is_empty()
  expect printer.respond("", settled, asked + 12_899ms, unfiled).answers.is_empty()
  expect printer.respond("", settled, asked + 12_900ms, unfiled).answers == [:not_recorded]
}

test "a wait for the disk ends as any other does" {
  (view, input, expected) = each(
    (View { status: :unavailable, truck: 1 }, "", Message.status(:unavailable)),
    (View { status: :moving(0), truck: none }, "", Message.no_truck),
    (View { status: :empty(250), truck: 1 }, "", Message.no_truck),
    (View { status: :settled(30_000), truck: 2 }, "", Message.no_truck),
    (moving, "W\r", Message.status(moving.status)),
    (settled, "Z\r", Message.bad_request),
  )

  var printer = trade_printer()
  expect printer.hear(input, view, each(unfiled, filed)) == [expected]
  expect printer.hear("", settled, filed).is_empty() and printer.last_weighing?.number == 1
}

test "a repeat waits for its original, and for no other port's weighing" {
  var printer = trade_printer()
  expect printer.hear("P\r", settled, unfiled).is_empty()
  expect printer.hear("", settled, filed) == [ticket]
  expect printer.hear("P\rP\r", settled, Progress { taken: 2, filed: 1 }) == [ticket, ticket]
  expect printer.last_weighing?.number == 1
}

test "another weight or another truck is no repeat, and nor is the weight before last" {
  var printer = trade_printer()
  other = each(View { status: :settled(30_001), truck: 1 }, View { ..settled, truck: 2 })
  expect printer.hear("P\r", other, filed).is_empty() and printer.last_weighing?.number == 2
  expect printer.hear("P\r", settled, Progress { taken: 2, filed: 2 }).is_empty()
  expect printer.last_weighing?.number == 3
}

test "a request that's replaced at once still makes its weighing" {
  var printer = Conversation(:ticket, 10s, is_trade: true)
  expect printer.hear("W\r", settled) == [ticket] and printer.last_weighing is none
  expect printer.hear("P\rP\rZ\r", settled) == [:bad_request]
  expect printer.last_weighing?.number == 1
}

test "a request port makes no weighing, and nor does a request that gets no weight" {
  var yard = Conversation(:ticket, 10s), printer = Conversation(:ticket, 10s, is_trade: true)
  expect yard.hear("P\r", settled) == [ticket] and yard.last_weighing is none
  expect printer.hear("P\r", View { ..settled, has_truck_left: true }) == [:no_truck]
  expect printer.last_weighing is none
}

const grace = Grace { truck: 1, kg: 30_000, is_open: true }
const just_left = View { status: :moving(0), truck: none, grace }
const long_gone = View { ..just_left, grace: Grace { ..grace, is_open: false } }

test "in a grace, every request for a stable weight gets the recorded one, in any format" {
  format = each(Format.all)
  view = View {
    ..just_left,
    status: each(:moving(0), :empty(0)),
    has_truck_left: each(false, true),
  }

  (stable, current) = (format.asks_stable + format.ending, format.asks_current + format.ending)
  var yard = Conversation(format, each(0s, 10s))
  expect yard.hear(stable + current + stable, view) == [ticket, :status(view.status), ticket]
  expect yard.hear(stable, long_gone) == [:no_truck] and yard.last_weighing is none
}

test "a request that's waiting when a crossing ends gets its grace, if it's about that truck" {
  (truck, expected) = each((1, ticket), (2, Message.no_truck))
  var printer = waiting_printer()
  expect printer.hear("", View { ..just_left, grace: Grace { ..grace, truck } }) == [expected]
  expect printer.hear("", just_left).is_empty()
}

test "a silent scale is unavailable in a grace too" {
  var printer = Conversation(:ticket, 10s, is_trade: each(false, true))
  expect printer.hear("P\r", View { ..just_left, status: :unavailable }) == [:status(:unavailable)]
  expect printer.last_weighing is none
}

test "a trade port's late answer waits for its weighing, until the next crossing begins" {
  (view, progress, expected) = each(
    (just_left, filed, ticket),
    (long_gone, filed, ticket),
    (just_left, unfiled, Message.not_recorded),
    (View { status: :moving(1000), truck: 2 }, filed, Message.no_truck),
    (View { ..just_left, status: :unavailable }, filed, Message.status(:unavailable)),
  )

  var printer = Conversation(:ticket, 10s, is_trade: true)
  expect printer.hear("P\r", each(settled, just_left)).is_empty()
  expect printer.hear("", just_left, unfiled).is_empty()
  expect printer.respond("", view, Clock.monotonic() + 2s, progress).answers == [expected]
  expect printer.last_weighing == TakenWeighing { number: 1, truck: 1, kg: 30_000 }
}

test "a late request repeats a weighing of its own truck, and of no other" {
  var printer = trade_printer()
  expect printer.hear("P\r", just_left, filed) == [ticket] and printer.last_weighing?.number == 1
  expect printer.hear("P\r", long_gone, filed) == [:no_truck]
  next = View { ..just_left, grace: Grace { ..grace, truck: 2 } }
  expect printer.hear("P\r", next, filed).is_empty() and printer.last_weighing?.number == 2
}
