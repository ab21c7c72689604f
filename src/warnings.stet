// Takes warnings to standard error, so that nothing else waits for its reader.
import exec { Exec }
import net
import system { LogLevel, LogRecord }
import tasks

const max_unwritten = 1000
const warning_added = tasks.Notify.new()

// They're numbered from 1, so a gap shows how many were lost.
pub data Warning { number: Size, line: LogLine }

pub type Unwritten { waiting: Deque<Warning> = Deque(), added: Size = 0 }
  // Rule 13.
  claim @waiting.size <= 1000

pub locked port Warnings = Unwritten { add, take_oldest }

pub fn Unwritten.new() -> Unwritten { Unwritten {} }

// It's the oldest that are lost, so that the log ends with how things are now.
fn Unwritten.add(edit self, take line: LogLine) {
  if @waiting.size == max_unwritten { _ = @waiting.pop_front() }
  @added += 1
  @waiting.push_back(Warning { number: @added, line })
  warning_added.wake_all()
}

fn Unwritten.take_oldest(edit self) -> Warning? { @waiting.pop_front() }

// A log that never waits, and leaves its lines for `run`.
pub data QueuedLog {}

pub QueuedLog is Log {
  fn line(self, s: LogLine) { Warnings.add(s) }

  fn record(self, r: LogRecord) { Warnings.add(r.text()) }

  fn is_enabled(self, _level: LogLevel) -> Bool { true }
}

// Runs until it's canceled, and then writes what there's room for.
pub fn run() {
  stream = if Exec.standard_stream(:error) is :ok(opened) { some(opened) } else { none }
  var written = 0
  while next_warning() is some(warning) {
    lost = warning.number - written - 1
    if lost > 0 and not write(stream, loss_notice(lost)) { continue }
    written = if write(stream, warning.line) { warning.number } else { warning.number - 1 }
  }
}

// Writes those that came after `run` had ended. Like all that a stop has to say, they may wait.
pub fn finish() {
  while Warnings.take_oldest() is some(warning) { Log.line(warning.line) }
}

// Returns none once it's canceled and has taken them all.
fn next_warning() -> Warning? {
  next = warning_added.wait_for_item(() => Warnings.take_oldest())
  if next is :ok(warning) { warning } else { Warnings.take_oldest() }
}

fn loss_notice(count: Int) -> LogLine {
  "({count} lines weren't written: standard error failed, or wasn't read in time)"
}

// Returns false if the line is lost. Unlike `Log.line`, a write to the stream can be canceled, so
// it doesn't hold up a stop.
fn write(stream: net.ConnId?, line: LogLine) -> Bool {
  conn = stream else {
    Log.line(line)
    return true
  }

  text = "{line}\n"
  outcome = Net.write(conn, text)
  outcome is :sent or (outcome is :canceled and Net.write_some(conn, text) == :sent(text.size))
}
