// weighbridge serve --scale DEVICE --ports FOLDER --records FOLDER NAME:FORMAT:MODE...
// weighbridge simulate --ports FOLDER [EVENT...]
import cli
import cores
import error
import io
import sockets
import tasks
import ./adapter
import ./bridge { Bridge }
import ./clerk { Desk }
import ./listeners { Listener, Spec, Timing }
import ./rules { Rules }
import ./scale { Scale }
import ./simulator
import ./traffic { Event }

// Rule 3: there's no other way for a record to be made, queued or let go.
claim never uses Bridge.weigh except [adapter.pass_on]
claim never uses Desk.note except [adapter.pass_on]
claim never uses Desk.forget except [clerk.catch_up]

// Rules 9 and 10: nor for a weighing.
claim never uses Bridge.bill except [adapter.serve]
claim never uses Desk.note_weighing except [adapter.serve]
claim never uses Desk.forget_weighings except [clerk.catch_up]

// Shares one truck scale among programs that each expect their own serial port.
type Command =
  // share the scale, with a port for each listener, given as NAME:FORMAT:MODE
  | serve(listeners: Specs, Serve, Rules)
  // play a scale, with events such as stop:32480, roll:18000 and silence, or else random ones
  | simulate(events: List<Event>, Simulate)

Command is cli.Cli

type Specs = List<Spec>
  where it.size > 0, "name at least one listener",
    Set.of(it.map(spec => spec.name)).size == it.size, "two listeners have the same name",
    it.all(spec => spec.mode is not :trade or is_trade_name(spec.name)),
    "a trade port's name may have only ASCII letters, digits, - and _"

fn is_trade_name(name: Str) -> Bool {
  name.bytes.all(byte => byte is 'a'..='z' | 'A'..='Z' | '0'..='9' | '-' | '_')
}

data Serve {
  scale: cli.File,             // the scale's terminal
  ports: cli.File,             // where to put a link to each listener's terminal
  records: cli.File,           // where to keep the clerk's crossings.csv and weighings.csv
  interval: Duration = 200ms,  // the time between a stream's messages
  patience: Duration = 15s,    // how long a request waits for a truck to settle
  keep: Duration = 1s,         // how long a listener has to read a message
}
  where interval >= adapter.tick, "--interval has to be at least 20ms",
    patience >= 0s, "--patience can't be negative",
    keep >= adapter.tick, "--keep has to be at least 20ms"

Serve is cli.Cli {
  scale as "--scale DEVICE", ports as "--ports FOLDER", records as "--records FOLDER"
}

data Simulate {
  ports: cli.File,             // where to put `scale`, a link to its terminal
  speed: simulator.Speed = 1,  // play N times as fast
}

Simulate is cli.Cli { ports as "--ports FOLDER" }

// The system releases the lock however this process ends, so it's never left stale.
fn occupy(folder: Path, lock_name: Str) -> io.Lock {
  io.make_folders(folder)
  io.lock("{folder}/{lock_name}", 0s) catch io.Error { reason: :busy, .. } {
    fail error.other("another copy is using {folder.display()}")
  }
}

fn serve(specs: [Spec], options: Serve, rules: Rules) {
  records = options.records.path()
  _locks = (occupy(options.ports.path(), ".ports.lock"), occupy(records, ".records.lock"))

  // Most calls on files block their thread, so the clerk gets one of its own.
  with Desk = clerk.load(records) {
    cores.each(2, core => {
      if core == 0 { share(specs, options, rules) } else { clerk.run(records) }
    }) catch e {
      clerk.finish(records)
      fail e
    }

    clerk.finish(records)
  }
}

fn share(specs: [Spec], options: Serve, rules: Rules) {
  timing = Timing { interval: options.interval, patience: options.patience, keep: options.keep }
  var listeners = specs.map(spec => Listener.open(spec, options.ports.path(), timing))
  var scale = Scale(options.scale.path())
  trade_ports = specs.filter(spec => spec.mode is :trade).map(spec => spec.name)
  var bridge = Bridge(rules, Desk.snapshot().deck, trade_ports)
  {
    for listener in listeners { link(listener, options.scale.path()) }
    adapter.run(edit scale, edit bridge, edit listeners)
  } catch e {
    unlink(listeners)
    fail e
  }

  unlink(listeners)
}

fn link(listener: Listener, scale: Path) {
  // If the scale hasn't made its link yet, the clash only shows afterward.
  if not listener.terminal.has_link_at(scale) { listener.terminal.link() }
  if listener.terminal.has_link_at(scale) {
    fail error.other("{scale.display()} can't be both the scale and a listener")
  }
}

fn unlink(listeners: [Listener]) {
  for listener in listeners { listener.terminal.unlink() }
}

fn simulate(events: [Event], options: Simulate) {
  ports = options.ports.path()
  _lock = occupy(ports, ".scale.lock")
  simulator.run("{ports}/scale", events, options.speed)
}

fn run(command: Command) {
  match command {
    :serve(specs, options, rules) => serve(specs, options, rules)
    :simulate(events, options) => simulate(events, options)
  }
}

fn main() -> u8 {
  command = cli.read<Command>("weighbridge") catch e { return cli.report(e) }
  (exit_code, _) = sockets.until_signal([:int, :term, :hup], 10s, () => {
    run(command) catch e { return io.report(1, "weighbridge: {e}") }
    0
  })

  exit_code
}
