// weighbridge serve --scale DEVICE --ports FOLDER --records FOLDER NAME:FORMAT:MODE...
// weighbridge simulate --ports FOLDER [EVENT...]
import cli
import error
import io
import sockets
import ./adapter
import ./bridge { Bridge }
import ./clerk { Desk }
import ./links { Link }
import ./listeners { Spec, Timing }
import ./ports { Ports }
import ./rules { Rules }
import ./simulator
import ./threads
import ./traffic { Event }

// Rule 3: there's no other way for a record to be made, queued or let go.
claim never uses Bridge.observe except [adapter.pass_on]
claim never uses Desk.note except [adapter.pass_on]
claim never uses Desk.forget_records except [clerk.catch_up]

// Rules 9 and 10: nor for a weighing.
claim never uses Bridge.add_weighing except [adapter.serve]
claim never uses Desk.note_weighing except [adapter.serve]
claim never uses Desk.forget_weighings except [clerk.catch_up]

// Shares one truck scale among programs that each expect their own serial port.
type Command =
  // share the scale, with a port for each listener, given as NAME:FORMAT:MODE
  | serve(listeners: Specs, Serve, Rules)
  // play a scale, with events such as stop:32480, roll:18000 and silence, or else random ones
  | simulate(events: List<Event>, Simulate)

Command is cli.Cli

type Specs = List<Spec>
  where it.size > 0, "name at least one listener",
    Set.of(it.map(spec => spec.name)).size == it.size, "two listeners have the same name",
    it.all(spec => spec.mode is not :trade or is_trade_name(spec.name)),
    "a trade port's name may have only ASCII letters, digits, - and _"

fn is_trade_name(name: Str) -> Bool {
  name.bytes.all(byte => byte is 'a'..='z' | 'A'..='Z' | '0'..='9' | '-' | '_')
}

data Serve {
  scale: cli.File,             // the scale's terminal
  ports: cli.File,             // where to put a link to each listener's terminal
  records: cli.File,           // where to keep the clerk's crossings.csv and weighings.csv
  interval: Duration = 200ms,  // the time between a stream's messages
  patience: Duration = 15s,    // how long a request waits for a truck to settle
  keep: Duration = 1s,         // how long a listener has to read a message
}
  where interval >= adapter.tick, "--interval has to be at least 20ms",
    patience >= 0s, "--patience can't be negative",
    keep >= adapter.tick, "--keep has to be at least 20ms"

Serve is cli.Cli {
  scale as "--scale DEVICE", ports as "--ports FOLDER", records as "--records FOLDER"
}

data Simulate {
  ports: cli.File,             // where to put `scale`, a link to its terminal
  speed: simulator.Speed = 1,  // play N times as fast
}

Simulate is cli.Cli { ports as "--ports FOLDER" }

// The system releases the lock however this process ends, so it's never left stale.
fn occupy(folder: Path, lock_name: Str) -> io.Lock {
  io.make_folders(folder)
  io.lock("{folder}/{lock_name}", 0s) catch io.Error { reason: :busy, .. } {
    fail error.other("another copy is using {folder.display()}")
  }
}

fn serve(specs: [Spec], options: Serve, rules: Rules) {
  // Rule 13: `threads.run` says which of its parts may wait for the log.
  claim never uses Log except [occupy, threads.run]

  timing = Timing { interval: options.interval, patience: options.patience, keep: options.keep }
  ports = Ports { specs, timing, folder: options.ports.path(), scale: options.scale.path() }
  records = options.records.path()
  _locks = (occupy(ports.folder, ".ports.lock"), occupy(records, ".records.lock"))
  threads.run(ports, records, rules)
}

fn simulate(events: [Event], options: Simulate) {
  ports = options.ports.path()
  _lock = occupy(ports, ".scale.lock")
  simulator.run(Link { folder: ports, name: "scale", is_marked: false }, events, options.speed)
}

fn run(command: Command) {
  match command {
    :serve(specs, options, rules) => serve(specs, options, rules)
    :simulate(events, options) => simulate(events, options)
  }
}

fn main() -> u8 {
  command = cli.read<Command>("weighbridge") catch e { return cli.report(e) }
  (exit_code, _) = sockets.until_signal([:int, :term, :hup], 10s, () => {
    run(command) catch e { return io.report(1, "weighbridge: {e}") }
    0
  })

  exit_code
}
