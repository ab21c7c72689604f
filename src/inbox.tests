import ./bridge { Bridge }
import ./crossings { Deck }
import ./formats { Format, Message }
import ./requests { Conversation }
import ./rules { Kg, Reading, Rules }

// A listener whose terminal has a queue, with a round every 100 ms.
type Site {
  bridge: Bridge,
  conversation: Conversation,
  at: MonotonicTime,
  inbox: Inbox = Inbox(),
  queue: List<u8> = [],
}

fn Site.new(format: Format, grace: Duration) -> Site {
  rules = Rules { period: 300ms, silence: 300ms, clear: 200ms, grace }
  Site {
    bridge: Bridge(rules, Deck()),
    conversation: Conversation(format, 0s),
    at: Clock.monotonic(),
  }
}

fn Site.run_round(edit self, reading: Kg?) -> List<Message> {
  @at += 100ms
  count = min(@inbox.room(), @queue.size)
  @inbox.add(@queue[..count], @at)
  @queue.remove_range(0, count)
  if reading is some(kg) {
    _ = @bridge.weigh(Reading { kg, earliest: @at, at: @at }, Clock.now())
  }

  view = @bridge.view(@at, @inbox.since)
  @conversation.respond(@inbox.take_batch(), view, @at)
}

fn readings(loads: [(Kg?, Size)]) -> List<Kg?> {
  loads.flat_map(((kg, rounds)) => List.filled(rounds, kg))
}

// Where the truck of 30000 kg is when its weight is asked for.
type Place = on_deck | in_grace | unseen

type Rounds = Int where 0 <= it <= 8
type Ahead = Int where 0 <= it <= 800

test "a queued request gets its own truck's weight or none, and the next is served as usual" (
  format: Format,
  ahead: Ahead,
  stay: Rounds,
  gap: Rounds,
  next_stay: Rounds,
) {
  (place, grace) =
    each((Place.on_deck, 0s), (Place.on_deck, 1h), (Place.in_grace, 1h), (Place.unseen, 1h))
  meanwhile: Kg? = match place {
    :on_deck => 30_000
    :in_grace => 0
    :unseen => none
  }

  between: Kg = each(0, 250)

  var site = Site(format, grace)
  for reading in readings([(0, 3), (meanwhile.map(_ => Kg(30_000)), 4), (meanwhile, 3)]) {
    _ = site.run_round(reading)
  }

  request = format.asks_stable + format.ending
  site.queue = concat([(format.asks_current + format.ending).repeat(ahead), request])
  var answers = List<Message>()
  for round, reading in readings([
    (meanwhile, stay),
    (between, gap + 1),
    (18_000, next_stay + 4),
    (0, 60),
  ]) {
    is_asking_again = answers.size == ahead + 1
    if is_asking_again { site.queue.extend(request) }
    answers += site.run_round(reading)

    if is_asking_again {
      fresh_view = site.bridge.view(site.at, site.at)
      expect answers[ahead + 1..] == Conversation(format, 0s).respond(request, fresh_view, site.at)
    } else if answers.size == ahead + 1 and round < stay and place is not :unseen {
      expect answers[ahead] == :status(:settled(30_000))
    }
  }

  expect answers.size == ahead + 2 and answers[ahead] != :status(:settled(18_000))
}
