// Takes warnings to standard error, so that nothing else waits for its reader.
import exec { Exec }
import net
import system { LogLevel, LogRecord }
import tasks

const max_unwritten = 1000
const warning_added = tasks.Notify.new()

pub type Unwritten { lines: List<LogLine> = [] }
  // Rule 17.
  claim @lines.size <= 1000

pub locked port Warnings = Unwritten { add, take_oldest }

pub fn Unwritten.new() -> Unwritten { Unwritten {} }

// It's the oldest that are lost, so that the log ends with how things are now.
fn Unwritten.add(edit self, take line: LogLine) {
  if @lines.size == max_unwritten { _ = @lines.remove(0) }
  @lines.push(line)
  warning_added.wake_all()
}

fn Unwritten.take_oldest(edit self) -> LogLine? {
  if @lines.is_empty() { none } else { @lines.remove(0) }
}

// A log that never waits, and leaves its lines for `run`.
pub data QueuedLog {}

pub QueuedLog is Log {
  fn line(self, s: LogLine) { Warnings.add(s) }

  fn record(self, r: LogRecord) { Warnings.add(r.text()) }

  fn is_enabled(self, _level: LogLevel) -> Bool { true }
}

// Runs until it's canceled, and then writes what there's room for.
pub fn run() {
  // Unlike `Log.line`, a write to this stream can be canceled, so it doesn't hold up a stop.
  :ok(stream) = Exec.standard_stream(:error) else {
    while next_line() is :ok(line) { Log.line(line) }
    while Warnings.take_oldest() is some(line) { Log.line(line) }
    return
  }

  while next_line() is :ok(line) {
    if Net.write(stream, "{line}\n") is :canceled { _ = Net.write_some(stream, "{line}\n") }
  }

  while Warnings.take_oldest() is some(line) { _ = Net.write_some(stream, "{line}\n") }
}

fn next_line() -> tasks.Next<LogLine> { warning_added.wait_for_item(() => Warnings.take_oldest()) }
