// The loop that passes the scale's readings on to the listeners.
import tasks
import ./bridge { Bridge }
import ./listeners { Listener }
import ./rules { Reading }
import ./scale { Scale }
import ./scale_format

// A reading starts a round at once. Requests, silences and deadlines are noticed within this time.
pub const tick = 20ms

// Runs until it's canceled.
pub fn run(edit scale: Scale, edit bridge: Bridge, edit listeners: List<Listener>) {
  while tasks.yield_now() {
    lines = scale.read_lines()
    at = Clock.monotonic()
    for line in lines { take_line(edit bridge, line, at) }

    view = bridge.view(at)
    for edit listener in listeners { listener.serve(view, at) }

    // A listener doesn't start a round, or one that never stops sending would keep the loop busy.
    _ = tasks.limit_waits(tick, () => Net.wait_for_any([scale.id()], []))
  }
}

fn take_line(edit bridge: Bridge, line: [u8], at: MonotonicTime) {
  kg = scale_format.parse(line) else return bridge.miss_reading()
  _ = bridge.weigh(Reading { kg, at }, Clock.now())
}
