// Why splitting a backlog at its endings finds the messages that were sent.
part of backlog

// There's a boundary between each two pieces, and none inside one.
spec fn is_split(pieces: [List<u8>]) -> Bool {
  (every piece in pieces { is_piece(piece) }) and every i in 1..pieces.size {
    is_boundary(pieces[i - 1][pieces[i - 1].size - 1], pieces[i][0])
  }
}

spec fn is_piece(bytes: [u8]) -> Bool {
  bytes.size > 0 and every i in 1..bytes.size { not is_boundary(bytes[i - 1], bytes[i]) }
}

// Some bytes can be split like that in only one way.
proof fn split_is_unique(a: [List<u8>], b: [List<u8>]) {
  require is_split(a), is_split(b), joined(a) == joined(b)
  claim a == b

  if a.size > 0 { first_piece(a) }
  if b.size > 0 { first_piece(b) }
  if a.size > 0 and b.size > 0 { split_is_unique(a[1..], b[1..]) }
}

// The first piece ends at the first boundary.
proof fn first_piece(pieces: [List<u8>]) {
  require is_split(pieces), pieces.size > 0

  spec bytes = joined(pieces)
  spec end = pieces[0].size
  claim 0 < end <= bytes.size and bytes[..end] == pieces[0] and bytes[end..] == joined(pieces[1..])
  claim every i in 1..end { not is_boundary(bytes[i - 1], bytes[i]) }
  claim end == bytes.size or is_boundary(bytes[end - 1], bytes[end])
  claim is_split(pieces[1..])
}

// The pieces of a backlog are its messages, and only a begun one is short.
proof fn split_finds_messages(pieces: [List<u8>], width: Int, begun: [u8], whole: [List<u8>]) {
  require is_split(pieces), is_backlog(joined(pieces), width, begun, whole)
  claim pieces == if begun.is_empty() { whole } else { [begun] + whole }
  claim (pieces.first() is some(first) and first.count(byte => not is_ending(byte)) < width)
    == not begun.is_empty()

  if begun.is_empty() {
    split_is_unique(pieces, whole)
    if whole.size > 0 { text_size(whole[0], width) }
  } else {
    split_is_unique(pieces, [begun] + whole)
    prove every left in 0..width {
      if left < begun.size and every i, byte in begun { (byte is '\r' | '\n') == (i >= left) } {
        begun.count(byte => not is_ending(byte)) < width
      }
    } by {
      text_size(begun, left)
    }
  }
}

proof fn text_size(bytes: [u8], size: Int) {
  require 0 <= size <= bytes.size, every i, byte in bytes { (byte is '\r' | '\n') == (i >= size) }
  claim bytes.count(byte => not is_ending(byte)) == size
}
