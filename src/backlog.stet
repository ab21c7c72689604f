// Decides which of the bytes that a listener hasn't read are still worth reading.
part proofs/backlog

pub type Width = Size where it > 0

// A whole message is `width` bytes and then an ending, whose size can't be relied on, as the
// listener's terminal modes may have changed or removed it.
pub spec fn is_message(bytes: [u8], width: Int) -> Bool {
  0 < width <= bytes.size and every i, byte in bytes { (byte is '\r' | '\n') == (i >= width) }
}

// What's left of a message once the listener has read some of its text, or all of the message.
spec fn is_remainder(bytes: [u8], width: Int) -> Bool {
  any left in 0..width {
    left <= bytes.size and every i, byte in bytes { (byte is '\r' | '\n') == (i >= left) }
  }
}

spec fn joined(pieces: [List<u8>]) -> [u8] { pieces.flat_map(piece => piece) }

// The unread bytes are the rest of a begun message, which may be empty, and then whole ones.
spec fn is_backlog(unread: [u8], width: Int, begun: [u8], whole: [List<u8>]) -> Bool {
  unread == begun + joined(whole)
    and is_remainder(begun, width)
    and every message in whole { is_message(message, width) }
}

// Keeps the last `recent` messages, and the rest of one that the listener has begun.
pub fn trim(unread: [u8], width: Width, recent: Size) -> List<u8> {
  // Rule 4: wherever a listener has stalled, it goes on to read whole messages, and just the recent
  // ones.
  claim every begun: List<u8> {
    every whole: List<List<u8>> {
      if is_backlog(unread, width, begun, whole) {
        result == begun + joined(whole.last_items(recent))
      }
    }
  }

  text = unread.count(byte => not is_ending(byte))
  stale = max(text / width - recent, 0)
  stale_start = skip_text(unread, text % width)
  stale_end = skip_text(unread, text % width + stale * width)
  prove every begun: List<u8> {
    every whole: List<List<u8>> {
      if is_backlog(unread, width, begun, whole) {
        unread[..stale_start] == begun and unread[stale_end..] == joined(whole.last_items(recent))
      }
    }
  } by {
    text_counts_messages(unread, width, begun, whole)
    text_finds_message(unread, width, begun, whole, 0, stale_start)
    text_finds_message(unread, width, begun, whole, stale, stale_end)
  }

  concat([unread[..stale_start], unread[stale_end..]])
}

// Returns the position after `count` bytes of text, and any ending that follows them.
fn skip_text(bytes: [u8], count: Size) -> Size {
  claim result <= bytes.size
  claim if count <= text_size(bytes) { is_after_text(bytes, count, result) }

  var seen = 0
  for at, byte in bytes {
    if is_ending(byte) { continue }
    if seen == count { return at }
    seen += 1
  }

  bytes.size
}

fn is_ending(byte: u8) -> Bool { byte is '\r' | '\n' }
