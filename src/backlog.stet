// Decides which of the bytes that a listener hasn't read are still worth reading.

// A whole message is `width` bytes and then an ending.
pub spec fn is_message(bytes: [u8], width: Int) -> Bool {
  0 < width < bytes.size and every i, byte in bytes { (byte is '\r' | '\n') == (i >= width) }
}

// Keeps the last `recent` messages, and the rest of one that the listener has begun. A message is
// `width` bytes and an ending, whose size can't be relied on, as the listener's terminal modes may
// have changed it.
pub fn trim(unread: [u8], width: Size, recent: Size) -> List<u8> {
  messages = split_messages(unread)
  var kept = List<u8>()
  for index, message in messages {
    is_begun = index == 0 and message.count(byte => not is_ending(byte)) < width
    if is_begun or messages.size - index <= recent { kept.extend(message) }
  }

  kept
}

fn split_messages(bytes: [u8]) -> List<[u8]> {
  var messages = List<[u8]>(), start = 0
  for end in 1..=bytes.size {
    if end == bytes.size or (is_ending(bytes[end - 1]) and not is_ending(bytes[end])) {
      messages.push(bytes[start..end])
      start = end
    }
  }

  messages
}

fn is_ending(byte: u8) -> Bool { byte is '\r' | '\n' }
