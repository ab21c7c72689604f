// Why counting a backlog's bytes of text finds the messages that were sent.
part of backlog

spec fn text_size(bytes: [u8]) -> Int { bytes.count(byte => not is_ending(byte)) }

spec fn is_after_text(bytes: [u8], count: Int, at: Int) -> Bool {
  0 <= at <= bytes.size
    and text_size(bytes[..at]) == count
    and (at == bytes.size or not is_ending(bytes[at]))
}

proof fn text_counts_messages(unread: [u8], width: Int, begun: [u8], whole: [List<u8>]) {
  require width > 0, is_backlog(unread, width, begun, whole)
  claim text_size(unread) / width == whole.size and text_size(unread) % width == text_size(begun)

  text_of_messages(whole, width)
  prove every left in 0..width {
    if left <= begun.size and every i, byte in begun { (byte is '\r' | '\n') == (i >= left) } {
      text_size(begun) < width
    }
  } by {
    text_of_one(begun, left)
  }
}

// A message starts just after the text of those before it.
proof fn text_finds_message(
  unread: [u8],
  width: Int,
  begun: [u8],
  whole: [List<u8>],
  index: Int,
  at: Int,
) {
  require is_backlog(unread, width, begun, whole), 0 <= index <= whole.size
  require is_after_text(unread, text_size(begun) + index * width, at)
  claim unread[..at] == begun + joined(whole[..index]) and unread[at..] == joined(whole[index..])

  spec earlier = begun + joined(whole[..index])
  text_of_messages(whole[..index], width)
  prove unread == earlier + joined(whole[index..])
  prove if index < whole.size {
    joined(whole[index..]) == whole[index] + joined(whole[index + 1..])
  }

  only_one_place(unread, text_size(earlier), at, earlier.size)
  only_one_place(unread, text_size(earlier), earlier.size, at)
}

proof fn only_one_place(bytes: [u8], count: Int, a: Int, b: Int) {
  require is_after_text(bytes, count, a), is_after_text(bytes, count, b)
  claim a >= b

  // The byte at `a` would be one more of text before `b`.
  prove if a < b { bytes[..b] == bytes[..a] + [bytes[a]] + bytes[a + 1..b] }
}

proof fn text_of_messages(whole: [List<u8>], width: Int) {
  require every message in whole { is_message(message, width) }
  claim text_size(joined(whole)) == whole.size * width

  if whole.size > 0 {
    text_of_one(whole[0], width)
    text_of_messages(whole[1..], width)
  }
}

proof fn text_of_one(bytes: [u8], size: Int) {
  require 0 <= size <= bytes.size, every i, byte in bytes { (byte is '\r' | '\n') == (i >= size) }
  claim text_size(bytes) == size
}
