import ./formats { Format, Message }
import ./requests { Conversation }
import ./rules { Kg, Rules }
import ./site { Site, short_rules }

// A listener whose terminal has a queue.
type BusyListener { conversation: Conversation, inbox: Inbox = Inbox(), queue: List<u8> = [] }

// A round takes 100 ms.
fn BusyListener.run_round(edit self, edit site: Site, reading: Kg?) -> List<Message> {
  if reading is some(kg) { site.hold(kg, 100ms) } else { site.at += 100ms }
  count = min(@inbox.room(), @queue.size)
  @inbox.add(@queue[..count], site.at)
  @queue.remove_range(0, count)

  view = site.bridge.view(site.at, @inbox.since)
  @conversation.respond(@inbox.take_batch(), view, site.at).answers
}

fn readings(loads: [(Kg?, Size)]) -> List<Kg?> {
  loads.flat_map(((kg, rounds)) => List.filled(rounds, kg))
}

// Where the truck of 30000 kg is when its weight is asked for.
type Place = on_deck | in_grace | unseen

type Rounds = Int where 0 <= it <= 8
type Ahead = Int where 0 <= it <= 800

test "a queued request gets its own truck's weight or none, and the next is served as usual" (
  format: Format,
  ahead: Ahead,
  stay: Rounds,
  gap: Rounds,
  next_stay: Rounds,
) {
  (place, grace) =
    each((Place.on_deck, 0s), (Place.on_deck, 1h), (Place.in_grace, 1h), (Place.unseen, 1h))
  meanwhile: Kg? = match place {
    :on_deck => 30_000
    :in_grace => 0
    :unseen => none
  }

  between: Kg = each(0, 250)

  var site = Site.with_no_readings(Rules { ..short_rules, grace })
  var listener = BusyListener { conversation: Conversation(format, 0s) }
  for reading in readings([(0, 3), (meanwhile.map(_ => Kg(30_000)), 4), (meanwhile, 3)]) {
    _ = listener.run_round(edit site, reading)
  }

  request = format.asks_stable + format.ending
  listener.queue = concat([(format.asks_current + format.ending).repeat(ahead), request])
  var answers = List<Message>()
  for round, reading in readings([
    (meanwhile, stay),
    (between, gap + 1),
    (18_000, next_stay + 4),
    (0, 60),
  ]) {
    is_asking_again = answers.size == ahead + 1
    if is_asking_again { listener.queue.extend(request) }
    answers += listener.run_round(edit site, reading)

    if is_asking_again {
      fresh_view = site.bridge.view(site.at, site.at)
      expect answers[ahead + 1..]
        == Conversation(format, 0s).respond(request, fresh_view, site.at).answers
    } else if answers.size == ahead + 1 and round < stay and place is not :unseen {
      expect answers[ahead] == :status(:settled(30_000))
    }
  }

  expect answers.size == ahead + 2 and answers[ahead] != :status(:settled(18_000))
}
