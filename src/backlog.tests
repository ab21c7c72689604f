import ./formats { Format, Message }

expect trim("", 3, 1) == ""
expect trim("old\r\nmid\r\nnew\r\n", 3, 0) == ""
expect trim("old\r\nmid\r\nnew\r\n", 3, 2) == "mid\r\nnew\r\n"
expect trim("ld\r\nmid\r\nnew\r\n", 3, 1) == "ld\r\nnew\r\n"
expect trim("\nmid\r\nnew\r\n", 3, 1) == "\nnew\r\n"
expect trim("ld\r\nnew\r\n", 3, 9) == "ld\r\nnew\r\n"

test "endings may have been changed by the listener's terminal modes" {
  ending = each("\n\n", "\n", "\r\r", "")
  expect trim("d{ending}mid{ending}new{ending}", 3, 1) == "d{ending}new{ending}"
}

test "wherever a listener stalls, it goes on to read whole messages, and all the recent ones" (
  format: Format,
  begun: Message,
  stale: Message,
  recent: List<Message>,
) {
  first = format.write(begun)
  last = recent.map(message => format.write(message)).join("")
  sent = concat([first, format.write(stale), last])
  for stalled_at in 1..first.size {
    rest = trim(sent[stalled_at..], format.width, recent.size)
    expect concat([sent[..stalled_at], rest]) == concat([first, last])
  }
}
