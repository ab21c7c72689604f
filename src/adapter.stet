// The loop that passes the scale's readings on to the listeners and the clerk.
import cost
import tasks
import ./bridge { Bridge }
import ./clerk { Desk }
import ./listeners { Listener }
import ./rules { Reading }
import ./scale { Heard, Scale }

// A reading starts a round at once. Requests, silences and deadlines are noticed within this time.
pub const tick = 20ms

// Runs until it's canceled.
pub fn run(edit scale: Scale, edit bridge: Bridge, edit listeners: List<Listener>) {
  while tasks.yield_now() {
    input = scale.receive()
    run_round(input, Clock.monotonic(), edit bridge, edit listeners)

    // A listener doesn't start a round, or one that never stops sending would keep the loop busy.
    scale.wait_for_input(tick)
  }
}

fn run_round(
  input: [Heard],
  at: MonotonicTime,
  edit bridge: Bridge,
  edit listeners: List<Listener>,
) {
  // Rule 4: every listener gets its turn, and nothing waits for one, or for the clerk.
  claim cost.wait_time() <= 0s
  claim if succeeds { Listener.serve.calls.size == listeners.size }

  // Rule 5: they're shown the scale as it is after all of the input, even if there was none.
  claim before Listener.serve(_, view, served_at) {
    served_at == at
      and last Bridge.view(_, viewed_at) returned latest
      and view == latest
      and viewed_at == at
  }

  claim before Bridge.view(_, _) { pass_on.calls.size == input.size }

  for heard in input { pass_on(heard, at, edit bridge) }

  view = bridge.view(at)
  for edit listener in listeners { listener.serve(view, at) }
}

fn pass_on(heard: Heard, at: MonotonicTime, edit bridge: Bridge) {
  // Rules 1 and 2: a missed reading ends the run.
  claim match heard {
    :weight(kg) => bridge.latest == Reading { kg, at }
    :missed => bridge.run.all.is_empty()
      and bridge.latest == old bridge.latest
      and bridge.deck == old bridge.deck
  }

  // Rule 3: the clerk is told of each weighing once, with the record that it made.
  claim Desk.note.calls.size == if heard is :missed { 0 } else { 1 }
  claim Bridge.weigh.calls.size <= 1
  claim before Desk.note(_, ended) { last Bridge.weigh returned record and ended == record }
  claim every Desk.note(deck, _) returned _ { deck == bridge.deck }

  match heard {
    :weight(kg) => {
      ended = bridge.weigh(Reading { kg, at }, Clock.now())
      Desk.note(bridge.deck, ended)
    }
    :missed => bridge.miss_reading()
  }
}
