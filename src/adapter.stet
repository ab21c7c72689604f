// The loop that passes the scale's readings on to the listeners and the clerk.
import tasks
import ./bridge { Bridge }
import ./clerk { Desk }
import ./listeners { Listener }
import ./rules { Reading }
import ./scale { Scale }

// A reading starts a round at once. Requests, silences and deadlines are noticed within this time.
pub const tick = 20ms

// Runs until it's canceled.
pub fn run(edit scale: Scale, edit bridge: Bridge, edit listeners: List<Listener>) {
  while tasks.yield_now() {
    input = scale.receive()
    at = Clock.monotonic()
    for heard in input {
      match heard {
        :weight(kg) => {
          ended = bridge.weigh(Reading { kg, at }, Clock.now())
          Desk.note(bridge.deck, ended)
        }
        :missed => bridge.miss_reading()
      }
    }

    view = bridge.view(at)
    for edit listener in listeners { listener.serve(view, at) }

    // A listener doesn't start a round, or one that never stops sending would keep the loop busy.
    scale.wait_for_input(tick)
  }
}
