// Pseudo-terminals that stand in for serial ports.
import error
import exec { Exec }
import file_details
import io
import net
import system

// Passes bytes through unchanged, with no echo. The line's speed and parity are left alone.
pub fn make_raw(terminal: net.Conn) {
  var modes = match Exec.modes(terminal) {
    :ok(found) => copy found
    :failed(cause) => fail error.other("can't read a terminal's modes: {cause}")
  }

  modes.set([:brkint, :parmrk, :istrip, :inlcr, :igncr, :icrnl, :ixon, :ixoff], false)
  modes.set([:opost, :isig, :icanon, :echo, :echonl, :iexten], false)
  modes.set([:cread, :clocal], true)
  modes.set_character(:min, 1)
  modes.set_character(:time, 0)
  if Exec.set_modes(terminal, modes) is :failed(cause) {
    fail error.other("can't set a terminal's modes: {cause}")
  }
}

pub type Terminal {
  master: net.Conn,
  // The side that another program opens. Holding it too keeps the terminal alive between programs.
  far_side: net.Conn,
  pub readonly device: Text,
}

pub fn Terminal.open() -> Terminal {
  (master, far_side) = match Exec.open_terminal(24, 80) {
    :ok(near, far) => (near, far)
    :failed(cause) => fail error.other("can't open a pseudo-terminal: {cause}")
  }

  make_raw(far_side)
  match Exec.terminal_name(far_side) {
    :ok(device) => Terminal { master, far_side, device }
    :failed(cause) => fail error.other("can't name a pseudo-terminal: {cause}")
  }
}

// Gives the terminal a name that stays the same from run to run. It replaces a terminal's link that
// a killed run left behind, and nothing else.
pub fn Terminal.link(self, path: Path) {
  if file_details.metadata(path, follow: false) is some(found) and found.kind is :link {
    if file_details.link_target(path).starts_with("/dev/pts/") { io.remove(path, durable: false) }
  }

  file_details.make_symlink(system.any_path(@device), path)
}

// A link that's left behind would lead to whichever terminal gets the device's number next.
pub fn Terminal.unlink(self, path: Path) {
  as_cleanup(() => {
    if file_details.link_target(path) == @device { io.remove(path, durable: false) }
  }) catch e {
    if e.reason is not :missing { Log.line("can't remove a link: {e}") }
  }
}

pub fn Terminal.id(self) -> net.ConnId { @master.id() }

// Returns what the other program has sent, without waiting.
pub fn Terminal.receive(self, max_bytes: Int) -> List<u8> {
  var input = List<u8>()
  if Net.read_some(@master, edit input, max_bytes) is not :ok(_) {
    fail error.other("{@device} has been hung up")
  }

  input
}

// Never waits. What doesn't fit is lost, as it is on a serial line that nobody reads.
pub fn Terminal.send(self, bytes: [u8]) {
  if Net.write_some(@master, bytes) is not :sent(_) {
    fail error.other("{@device} has been hung up")
  }
}
