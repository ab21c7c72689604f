// Pseudo-terminals that stand in for serial ports.
import error
import exec { Exec }
import file_details
import io
import net
import ./backlog { Width }
import ./links { Link }

// Passes bytes through unchanged, with no echo. The line's speed and parity are left alone.
pub fn make_raw(terminal: net.Conn) {
  var modes = match Exec.modes(terminal) {
    :ok(found) => copy found
    :failed(cause) => fail error.other("can't read a terminal's modes: {cause}")
  }

  modes.set([:brkint, :parmrk, :istrip, :inlcr, :igncr, :icrnl, :ixon, :ixoff], false)
  modes.set([:opost, :isig, :icanon, :echo, :echonl, :iexten], false)
  modes.set([:cread, :clocal], true)
  modes.set_character(:min, 1)
  modes.set_character(:time, 0)
  if Exec.set_modes(terminal, modes) is :failed(cause) {
    fail error.other("can't set a terminal's modes: {cause}")
  }
}

// Takes all that a terminal has ready, without waiting. In some modes a terminal that has nothing
// reads as if it had ended, so that's no failure.
pub fn drain(terminal: net.Conn) -> List<u8> {
  var bytes = List<u8>()
  while Net.read_some(terminal, edit bytes, 4096) is :ok(count) and count > 0 {}
  bytes
}

// Keeps new terminals off the devices that old links name, since a program may be opening one of
// those even after its link has gone. The system gives the lowest number that's free, so an
// unwanted terminal is held until this is dropped.
pub type Supply { pub readonly avoided: Set<Text>, set_aside: List<net.Conn> = [] }

pub fn Supply.new(take avoided: Set<Text> = Set()) -> Supply { Supply { avoided } }

pub type Terminal {
  pub readonly link: Link,
  master: net.Conn,
  // The side that another program opens. Holding it too keeps the terminal alive between programs.
  far_side: net.Conn,
  pub readonly device: Text,
  pub readonly width: Width,  // of every message, without its ending
  keep: Duration,
  unsent: List<u8> = [],  // what didn't fit of the last message
  swept: MonotonicTime = MonotonicTime.distant_past(),
  sent_since_sweep: Size = 0,
  // The other program can hang it up. That's no failure, since it mustn't stop anyone else's.
  is_broken: Bool = false,
}

// A message that isn't read is withdrawn after between one and two times `keep`.
pub fn Terminal.open(
  take link: Link,
  width: Width,
  keep: Duration,
  edit supply: Supply,
) -> Terminal {
  claim if succeeds {
    result.width == width and result.keep == keep and not result.is_broken
  }

  // Rule 12.
  claim supply.avoided == old supply.avoided
  claim if succeeds { not supply.avoided.has(result.device) }

  loop {
    (master, far_side) = match Exec.open_terminal(24, 80) {
      :ok(near, far) => (near, far)
      :failed(cause) => fail error.other("can't open a pseudo-terminal: {cause}")
    }

    make_raw(far_side)
    device = match Exec.terminal_name(far_side) {
      :ok(name) => name
      :failed(cause) => fail error.other("can't name a pseudo-terminal: {cause}")
    }

    if not supply.avoided.has(device) {
      return Terminal { link, master, far_side, device, width, keep }
    }

    supply.set_aside.push(master)
  }
}

pub fn Terminal.make_link(self) { @link.make(@device) }

// A link that's left behind would lead to whichever terminal gets the device's number next.
pub fn Terminal.unlink(self) {
  as_cleanup(() => {
    if file_details.link_target(@link.path()) == @device { io.remove(@link.path(), durable: false) }
  }) catch e {
    if e.reason is not :missing { Log.line("can't remove a link: {e}") }
  }
}

// Puts a new terminal behind the link, for the other program to open. Returns whether it had to.
pub fn Terminal.replace_if_broken(edit self) -> Bool {
  claim @width == old @width
  claim if succeeds { result == old @is_broken and not @is_broken }

  if not @is_broken { return false }
  Log.line("replacing the broken terminal at {@link.path().display()}")
  var supply = Supply(links.devices_in(@link.folder))
  self = Terminal.open(@link, @width, @keep, edit supply)
  @make_link()
  true
}

// Returns what the other program has sent, without waiting.
pub fn Terminal.receive(edit self, max_bytes: Int) -> List<u8> {
  // Rule 6: a short result means that nothing is left. One short read doesn't show that, as the
  // system may not yet have handed the rest on.
  claim result.size >= max_bytes or @is_broken or last Net.read_some returned :ok(0)

  var input = List<u8>()
  while input.size < max_bytes {
    read = Net.read_some(@master, edit input, max_bytes - input.size)
    if read is not :ok(_) { @is_broken = true }
    if @is_broken or read is :ok(0) { break }
  }

  input
}

// The bytes that the system has accepted during this call.
spec fn written() -> [u8] {
  Net.write_some.calls.flat_map(call => {
    if call.result is some(:sent(count)) and count >= 0 {
      call.args.bytes.first_items(count)
    } else {
      []
    }
  })
}

// Never waits. If the terminal is full, the whole message is lost, and never just a part of it.
pub fn Terminal.send(edit self, message: [u8]) {
  // Trimming the backlog relies on this.
  proved require backlog.is_message(message, @width)

  // Rule 4: it takes all of the message, or else none, if it can't even finish the last one.
  claim if @sent_since_sweep == old @sent_since_sweep + 1 {
    written() + @unsent == old @unsent + message
  } else {
    written() + @unsent == old @unsent
      and not @unsent.is_empty()
      and @sent_since_sweep == old @sent_since_sweep
  }

  @flush()
  if not @unsent.is_empty() { return }
  @unsent.extend(message)
  @sent_since_sweep += 1
  @flush()
}

// Clears up after a program that has stalled or gone. Call it often.
pub fn Terminal.sweep(edit self, at: MonotonicTime) {
  // No program is locked out for longer than a round.
  claim Exec.control_line(_, :exclusive(false)) called

  // What's stale is withdrawn once in every `keep`.
  spec is_due = at - old @swept >= old @keep
  claim Terminal.withdraw_stale.calls.size == if is_due { 1 } else { 0 }
  claim @swept == if is_due { at } else { old @swept }

  @end_exclusive_mode()
  if at - @swept >= @keep {
    @swept = at
    @withdraw_stale()
  }

  @flush()
}

// The system would keep minutes of old weights for a program that isn't reading, which would later
// take them for new. Nothing tells how much is unread, so this reads it all from the program's own
// side, and sends what's recent again.
fn Terminal.withdraw_stale(edit self) {
  // What didn't fit comes after what's in the terminal, and what's kept now is stale next time.
  claim last drain returned unread
    and @unsent == backlog.trim(unread + old @unsent, @width, old @sent_since_sweep)
  claim @sent_since_sweep == 0

  @unsent = backlog.trim(drain(@far_side) + @unsent, @width, @sent_since_sweep)
  @sent_since_sweep = 0
}

// A serial port's exclusive mode ends when its program exits. A pseudo-terminal's would last, and
// lock that program out when it starts again.
fn Terminal.end_exclusive_mode(edit self) {
  if Exec.control_line(@far_side, :exclusive(false)) is :failed(_) { @is_broken = true }
}

fn Terminal.flush(edit self) {
  claim written() + @unsent == old @unsent

  if @unsent.is_empty() { return }
  if Net.write_some(@master, @unsent) is :sent(count) {
    @unsent.remove_range(0, count)
  } else {
    @is_broken = true
  }
}
