fn unwritten() -> List<Text> {
  var lines = List<Text>()
  while Warnings.take_oldest() is some(warning) { lines.push("{warning.line}") }
  lines
}

test "the latest thousand warnings wait, in order" with Warnings = Unwritten() {
  count = each(0, 1000, 1001, 2500)
  with Log = QueuedLog {} {
    for number in 0..count { Log.line("warning {number}") }
  }

  expect unwritten() == List.filled_by(count, number => "warning {number}").last_items(1000)
}

test "no warning is lost when several tasks warn at once" with Warnings = Unwritten() {
  with Log = QueuedLog {} {
    simulate(() => { _ = tasks.map_index(3, task => Log.line("task {task}")) })
  }

  expect unwritten().sorted() == ["task 0", "task 1", "task 2"]
}
