// Decides which of the bytes that a listener hasn't read are still worth reading.
part proofs/backlog

// A whole message is `width` bytes and then an ending, whose size can't be relied on, as the
// listener's terminal modes may have changed or removed it.
pub spec fn is_message(bytes: [u8], width: Int) -> Bool {
  0 < width <= bytes.size and every i, byte in bytes { (byte is '\r' | '\n') == (i >= width) }
}

// What's left of a message once the listener has read some of its text, or all of the message.
spec fn is_remainder(bytes: [u8], width: Int) -> Bool {
  any left in 0..width {
    left <= bytes.size and every i, byte in bytes { (byte is '\r' | '\n') == (i >= left) }
  }
}

spec fn joined(pieces: [List<u8>]) -> [u8] { pieces.flat_map(piece => piece) }

// The unread bytes are the rest of a begun message, which may be empty, and then whole ones.
spec fn is_backlog(unread: [u8], width: Int, begun: [u8], whole: [List<u8>]) -> Bool {
  unread == begun + joined(whole)
    and is_remainder(begun, width)
    and every message in whole { is_message(message, width) }
}

// Keeps the last `recent` messages, and the rest of one that the listener has begun.
pub fn trim(unread: [u8], width: Size, recent: Size) -> List<u8> {
  // Rule 4: wherever a listener has stalled, it goes on to read whole messages, and just the recent
  // ones.
  claim every begun: List<u8> {
    every whole: List<List<u8>> {
      if is_backlog(unread, width, begun, whole) {
        result == begun + joined(whole.last_items(recent))
      }
    }
  }

  messages = split_messages(unread)
  is_begun = messages.first() is some(first) and first.count(byte => not is_ending(byte)) < width
  first_whole = if is_begun { 1 } else { 0 }
  prove every begun: List<u8> {
    every whole: List<List<u8>> {
      if is_backlog(unread, width, begun, whole) {
        joined(messages[..first_whole]) == begun and messages[first_whole..] == whole
      }
    }
  } by {
    split_finds_messages(messages, width, begun, whole)
  }

  messages[..first_whole].flat_map(message => copy message)
    + messages[first_whole..].last_items(recent).flat_map(message => copy message)
}

fn split_messages(bytes: [u8]) -> List<[u8]> {
  claim joined(result) == bytes and is_split(result)

  var messages = List<[u8]>(), start = 0
  for end in 1..bytes.size + 1 {
    invariant 0 <= start < end and joined(messages) == bytes[..start] and is_split(messages)
    invariant if messages.last() is some(last) and start < bytes.size {
      is_boundary(last[last.size - 1], bytes[start])
    }

    if end == bytes.size or is_boundary(bytes[end - 1], bytes[end]) {
      messages.push(bytes[start..end])
      start = end
    }
  }

  messages
}

fn is_boundary(byte: u8, next: u8) -> Bool { is_ending(byte) and not is_ending(next) }

fn is_ending(byte: u8) -> Bool { byte is '\r' | '\n' }
