// Runs the adapter's threads, and finishes their work once they've stopped.
import cores
import tasks
import ./adapter
import ./bridge { Bridge }
import ./cleanups { with_cleanup }
import ./clerk { Desk }
import ./ports { Ports }
import ./rules { Rules }
import ./scale { Scale }
import ./warnings { QueuedLog, Unwritten, Warnings }

// Most calls on files block their thread, so the clerk gets one of its own, and so does the log.
type Thread = listeners | clerk | log

// Runs until it's canceled, or a thread fails.
pub fn run(ports: Ports, records: Path, rules: Rules) {
  // Rule 13: the real log waits for its reader, so the listeners and the clerk get a queued one.
  claim never uses Log except [run_listeners, run_clerk, warnings.run, finish]

  with Desk = clerk.load(records), Warnings = Unwritten() {
    with_cleanup(
      () => cores.each(Thread.all.size, core => match Thread.all[core] {
        :listeners => run_listeners(ports, rules)
        :clerk => run_clerk(records)
        :log => warnings.run()
      }),
      () => finish(records),
    )
  }
}

// Rule 13: neither this list nor the next has the real log or a standard stream.
fn run_listeners(ports: Ports, rules: Rules)
    uses files, tasks, programs, Clock, Timer, Random, Log.implement, Desk, Warnings.add {
  with Log = QueuedLog {} {
    trade_ports = ports.specs.filter(spec => spec.mode is :trade).map(spec => spec.name)
    var scale = Scale(ports.scale), bridge = Bridge(rules, Desk.snapshot().deck, trade_ports)
    ports.offer((edit listeners) => adapter.run(edit scale, edit bridge, edit listeners))
  }
}

fn run_clerk(records: Path)
    uses files, tasks, Clock, Timer, Random, Log.implement, Desk, Warnings.add {
  with Log = QueuedLog {} { clerk.run(records) }
}

// The clerk goes first, since the log may be full.
fn finish(records: Path) {
  with_cleanup(() => clerk.finish(records), () => warnings.finish())
}
