// weighbridge serve --scale DEVICE --ports FOLDER --records FOLDER NAME:FORMAT:MODE...
// weighbridge simulate --ports FOLDER [EVENT...]
import cli
import cores
import error
import exec { Exec }
import io
import sockets
import tasks
import ./adapter
import ./bridge { Bridge }
import ./cleanups { with_cleanup, with_resource }
import ./clerk { Desk }
import ./links { Link }
import ./listeners { Listener, Spec, Timing }
import ./rules { Rules }
import ./scale { Scale }
import ./simulator
import ./terminals { Supply }
import ./traffic { Event }
import ./warnings { QueuedLog, Unwritten, Warnings }

// Rule 3: there's no other way for a record to be made, queued or let go.
claim never uses Bridge.observe except [adapter.pass_on]
claim never uses Desk.note except [adapter.pass_on]
claim never uses Desk.forget except [clerk.catch_up]

// Rules 9 and 10: nor for a weighing.
claim never uses Bridge.add_weighing except [adapter.serve]
claim never uses Desk.note_weighing except [adapter.serve]
claim never uses Desk.forget_weighings except [clerk.catch_up]

// Shares one truck scale among programs that each expect their own serial port.
type Command =
  // share the scale, with a port for each listener, given as NAME:FORMAT:MODE
  | serve(listeners: Specs, Serve, Rules)
  // play a scale, with events such as stop:32480, roll:18000 and silence, or else random ones
  | simulate(events: List<Event>, Simulate)

Command is cli.Cli

type Specs = List<Spec>
  where it.size > 0, "name at least one listener",
    Set.of(it.map(spec => spec.name)).size == it.size, "two listeners have the same name",
    it.all(spec => spec.mode is not :trade or is_trade_name(spec.name)),
    "a trade port's name may have only ASCII letters, digits, - and _"

fn is_trade_name(name: Str) -> Bool {
  name.bytes.all(byte => byte is 'a'..='z' | 'A'..='Z' | '0'..='9' | '-' | '_')
}

data Serve {
  scale: cli.File,             // the scale's terminal
  ports: cli.File,             // where to put a link to each listener's terminal
  records: cli.File,           // where to keep the clerk's crossings.csv and weighings.csv
  interval: Duration = 200ms,  // the time between a stream's messages
  patience: Duration = 15s,    // how long a request waits for a truck to settle
  keep: Duration = 1s,         // how long a listener has to read a message
}
  where interval >= adapter.tick, "--interval has to be at least 20ms",
    patience >= 0s, "--patience can't be negative",
    keep >= adapter.tick, "--keep has to be at least 20ms"

Serve is cli.Cli {
  scale as "--scale DEVICE", ports as "--ports FOLDER", records as "--records FOLDER"
}

data Simulate {
  ports: cli.File,             // where to put `scale`, a link to its terminal
  speed: simulator.Speed = 1,  // play N times as fast
}

Simulate is cli.Cli { ports as "--ports FOLDER" }

// The system releases the lock however this process ends, so it's never left stale.
fn occupy(folder: Path, lock_name: Str) -> io.Lock {
  io.make_folders(folder)
  io.lock("{folder}/{lock_name}", 0s) catch io.Error { reason: :busy, .. } {
    fail error.other("another copy is using {folder.display()}")
  }
}

// Most calls on files block their thread, so the clerk gets one of its own, and so does the log.
type Thread = listeners | clerk | log

fn serve(specs: [Spec], options: Serve, rules: Rules) {
  // Rule 13: the real log waits for its reader, so the listeners and the clerk get a queued one.
  claim never uses Log except [occupy, run_listeners, run_clerk, warnings.run, finish]

  records = options.records.path()
  _locks = (occupy(options.ports.path(), ".ports.lock"), occupy(records, ".records.lock"))

  with Desk = clerk.load(records), Warnings = Unwritten() {
    with_cleanup(
      () => cores.each(Thread.all.size, core => match Thread.all[core] {
        :listeners => run_listeners(specs, options, rules)
        :clerk => run_clerk(records)
        :log => warnings.run()
      }),
      () => finish(records),
    )
  }
}

// The clerk goes first, since the log may be full.
fn finish(records: Path) {
  with_cleanup(() => clerk.finish(records), () => warnings.finish())
}

// Rule 13: neither this list nor the next has the real log or a standard stream.
fn run_listeners(specs: [Spec], options: Serve, rules: Rules)
    uses files, tasks, programs, Clock, Timer, Random, Log.implement, Desk, Warnings.add {
  with Log = QueuedLog {} { share(specs, options, rules) }
}

fn run_clerk(records: Path)
    uses files, tasks, Clock, Timer, Random, Log.implement, Desk, Warnings.add {
  with Log = QueuedLog {} { clerk.run(records) }
}

fn share(specs: [Spec], options: Serve, rules: Rules) {
  var opened = open_listeners(specs, options)
  var scale = Scale(options.scale.path())
  trade_ports = specs.filter(spec => spec.mode is :trade).map(spec => spec.name)
  var bridge = Bridge(rules, Desk.snapshot().deck, trade_ports)
  with_resource(
    edit opened,
    (edit listeners) => {
      for listener in listeners { link(listener, options.scale.path()) }
      adapter.run(edit scale, edit bridge, edit listeners)
    },
    listeners => unlink(listeners, options.ports.path()),
  )
}

// They have no links yet.
fn open_listeners(specs: [Spec], options: Serve) -> List<Listener> {
  // Rule 12: a killed adapter's links are gone before there's any port, and no port has a device
  // that was named by those, or by any other link in the folder.
  claim before Exec.open_terminal(_, _) { links.remove_marked returned _ }
  claim before links.devices_in(_) { links.remove_marked never called }
  claim if succeeds {
    last links.devices_in returned named
      and every listener in result { not named.has(listener.terminal.device) }
  }

  ports = options.ports.path()
  var supply = Supply(links.devices_in(ports))
  links.remove_marked(ports)
  for spec in specs {
    refuse_clash(spec.link(ports), options.scale.path())
    spec.link(ports).vacate()
  }

  timing = Timing { interval: options.interval, patience: options.patience, keep: options.keep }
  specs.map(spec => Listener.open(spec, ports, timing, edit supply))
}

fn link(listener: Listener, scale: Path) {
  refuse_clash(listener.terminal.link, scale)
  listener.terminal.make_link()

  // If the scale hasn't made its link yet, the clash only shows now.
  refuse_clash(listener.terminal.link, scale)
}

fn refuse_clash(own: Link, scale: Path) {
  if own.is_at(scale) {
    fail error.other("{scale.display()} can't be both the scale and a listener")
  }
}

fn unlink(listeners: [Listener], ports: Path) {
  for listener in listeners { listener.terminal.unlink() }
  as_cleanup(() => links.remove_marked(ports)) catch e { Log.line("can't remove a link: {e}") }
}

fn simulate(events: [Event], options: Simulate) {
  ports = options.ports.path()
  _lock = occupy(ports, ".scale.lock")
  simulator.run(Link { folder: ports, name: "scale", is_marked: false }, events, options.speed)
}

fn run(command: Command) {
  match command {
    :serve(specs, options, rules) => serve(specs, options, rules)
    :simulate(events, options) => simulate(events, options)
  }
}

fn main() -> u8 {
  command = cli.read<Command>("weighbridge") catch e { return cli.report(e) }
  (exit_code, _) = sockets.until_signal([:int, :term, :hup], 10s, () => {
    run(command) catch e { return io.report(1, "weighbridge: {e}") }
    0
  })

  exit_code
}
