// Splits a serial line's bytes into lines.

// This is longer than any reading or request, so a line that's cut to it still means nothing.
const max_kept = 32

// A line ends at CR, LF or both. Empty lines are skipped.
pub type Splitter { partial: List<u8> = [] } where partial.size <= max_kept

pub fn Splitter.new() -> Splitter { Splitter {} }

// Returns the lines that `bytes` completes.
pub fn Splitter.push(edit self, bytes: [u8]) -> List<List<u8>> {
  var lines = List<List<u8>>()
  for byte in bytes {
    if byte is '\r' | '\n' {
      if not @partial.is_empty() { lines.push(replace(edit @partial, [])) }
    } else if @partial.size < max_kept {
      @partial.push(byte)
    }
  }

  lines
}
