// The connection to the scale, which is made again whenever it's lost.
import error
import exec { Exec }
import file_details
import io
import net
import tasks
import ./lines { Splitter }
import ./links
import ./pace { Pace }
import ./rules { Kg }
import ./scale_format
import ./terminals

const max_read_bytes = 4096
const retry_interval = 250ms

// An adapter that has lost the scale gets two tries at it before one that was waiting for it. With
// one more `retry_interval`, this has to be under a second.
const head_start = 650ms

// Some disks round a link's time down, and a scale may set its terminal's permissions just after
// making the link.
const link_time_slack = 2s

// The device number that Linux gives every terminal in /dev/pts.
const pseudo_terminal_major = 136

// A reading is missed if its line is damaged or the connection is lost.
pub type Heard = weight(Kg) | missed

type Connection {
  conn: net.Conn,
  lock: io.File,  // keeps other adapters off the terminal until it's dropped
  splitter: Splitter = Splitter(),
  was_behind: Bool = false,
}

pub type Scale {
  path: Path,
  own_devices: List<Text> = [],
  connection: Connection? = none,
  retry: Pace = Pace(retry_interval),
  logged_problem: Text? = none,
  // It has found the scale in use since it was last connected.
  has_rival: Bool = false,
}

type InUse {}

InUse is Shown {
  fn text(self) -> LogLine { "the scale is in use by another adapter" }
}

pub fn Scale.new(take path: Path) -> Scale { Scale { path } }

// `own_devices` are the listeners' terminals. A dead scale's link may lead to one of them, since
// the system gives its number out again.
pub fn Scale.avoid(edit self, take own_devices: List<Text>) { @own_devices = own_devices }

// Returns what has arrived, without waiting.
pub fn Scale.receive(edit self) -> List<Heard> {
  // Rules 1 and 2: neither a lost connection nor a damaged line is passed over.
  claim if old @connection is not none and @connection is none { result == [:missed] }
  claim every Splitter.push(_, _) returned lines { result == lines.map(hear) }
  claim @connection is none or Splitter.push called

  if @connection is none and @retry.take_turn(Clock.monotonic()) { @try_to_connect() }
  edit connection = @connection else return []

  var input = List<u8>()
  if Net.read_some(connection.conn, edit input, max_read_bytes) is not :ok(_) {
    Log.line("the scale has hung up")
    @connection = none
    return [:missed]
  }

  // A large read may have left more behind it, which would pass for new in the next round. But a
  // scale that floods always has more, and reading all of that would slow every round.
  is_behind = input.size >= max_read_bytes / 2
  if is_behind and not connection.was_behind { input += terminals.drain(connection.conn) }
  connection.was_behind = is_behind

  connection.splitter.push(input).map(hear)
}

// Returns all that has queued up behind what `receive` returned.
pub fn Scale.receive_rest(edit self) -> List<Heard> {
  claim every Splitter.push(_, _) returned lines { result == lines.map(hear) }
  claim @connection is none or Splitter.push called

  edit connection = @connection else return []
  connection.splitter.push(terminals.drain(connection.conn)).map(hear)
}

fn hear(line: [u8]) -> Heard {
  claim match result {
    :weight(kg) => scale_format.parse(line) == kg
    :missed => scale_format.parse(line) is none
  }

  if scale_format.parse(line) is some(kg) { :weight(kg) } else { :missed }
}

pub fn Scale.wait_for_input(self, limit: Duration) {
  if @connection is some(connection) {
    _ = tasks.limit_waits(limit, () => Net.wait_for_any([connection.conn.id()], []))
  } else {
    _ = tasks.sleep(limit)
  }
}

fn Scale.try_to_connect(edit self) {
  connection = @open() catch e {
    if @logged_problem != "{e}" { Log.line("waiting for the scale: {e}") }
    @logged_problem = "{e}"
    if e is InUse(_) { @has_rival = true }
    return
  }

  Log.line("the scale is connected")
  @connection = connection
  @logged_problem = none
  @has_rival = false
}

spec fn has_lock() -> Bool {
  last io.File.lock(_, _, is_shared) returned _ and not is_shared
}

fn Scale.open(self) -> Connection {
  // It neither changes nor keeps a terminal that may be somebody else's.
  claim before Exec.set_modes(_, _) { last is_left_over returned false }
  claim if succeeds { last is_left_over returned false }

  // Rule 8: nor does it change, read or keep one that another adapter has.
  claim before Exec.set_modes(_, _) { has_lock() }
  claim before Net.read_some(_, _, _) { has_lock() }
  claim if succeeds { has_lock() }

  conn = match Exec.open_stream(@path, :both) {
    :ok(opened) => opened
    :failed(cause) => fail error.other("can't open {@path.display()}: {cause}")
  }

  if Exec.terminal_name(conn) is :ok(device) and @own_devices.has(device) {
    fail error.other("{@path.display()} leads to a listener's port")
  }

  if is_left_over(@path) {
    fail error.other("{@path.display()} is older than the terminal that it leads to")
  }

  if @has_rival and has_just_appeared(@path) { fail InUse {} }

  // The lock is on the terminal itself, so every path leads to the same one, and the system
  // releases it however this process ends. Unlike `io.lock`, this can't leave a file in the place
  // of a link that has just gone.
  lock = io.open_to_write(@path, create: false)
  lock.lock(0s) catch io.Error { reason: :busy, .. } { fail InUse {} }

  terminals.make_raw(conn)

  // Readings that queued up while nobody was listening may be of a truck that's long gone.
  _ = terminals.drain(conn)
  Connection { conn, lock }
}

// A scale that's killed leaves its link, and the system gives the next terminal the same number.
// That terminal is then newer than the link.
fn is_left_over(path: Path) -> Bool {
  device = file_details.metadata(path, follow: true) else fail io.error(path, :missing)
  if device.major != pseudo_terminal_major { return false }
  link = links.last_in_chain(path) else return false
  device.changed.moment() - link.modified.moment() > link_time_slack
}

// Whether the terminal or its link is newer than `head_start`.
fn has_just_appeared(path: Path) -> Bool {
  [true, false].any(follow => {
    found = file_details.metadata(path, follow) else fail io.error(path, :missing)

    // A clock that has been set back mustn't keep it new.
    -head_start < Clock.now() - found.changed.moment() < head_start
  })
}
