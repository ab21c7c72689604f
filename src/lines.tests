expect Splitter().push("a\rb\nc\r\n\r\nd") == ["a", "b", "c"]

test "a line that never ends takes no more memory, and the next one is read" {
  var splitter = Splitter()
  expect splitter.push("x".repeat(100_000)).is_empty()
  expect splitter.push("\rP\r") == ["x".repeat(max_kept).bytes, "P"]
}

test "it doesn't matter where the bytes are cut" (first: List<u8>, second: List<u8>) {
  var splitter = Splitter()
  expect splitter.push(first) + splitter.push(second) == Splitter().push(first + second)
}
