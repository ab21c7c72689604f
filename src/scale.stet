// The connection to the scale.
import error
import exec { Exec }
import net
import ./lines { Splitter }
import ./terminals

const max_read_bytes = 4096

pub type Scale { conn: net.Conn, splitter: Splitter = Splitter() }

pub fn Scale.open(path: Path) -> Scale {
  conn = match Exec.open_stream(path, :both) {
    :ok(opened) => opened
    :failed(cause) => fail error.other("can't open the scale: {cause}")
  }

  terminals.make_raw(conn)
  Scale { conn }
}

pub fn Scale.id(self) -> net.ConnId { @conn.id() }

// Returns the lines that have arrived, without waiting.
pub fn Scale.read_lines(edit self) -> List<List<u8>> {
  var input = List<u8>()
  if Net.read_some(@conn, edit input, max_read_bytes) is not :ok(_) {
    fail error.other("the scale has hung up")
  }

  @splitter.push(input)
}
