// What has been read from a listener and not yet answered, and how old that may be.

// Each listener gets only about this much attention in a round, however much it sends.
const batch_bytes = 64

// Reading a whole request ahead finds the end of a queue before its last answer goes out, so that
// the program's next request isn't taken for a part of it.
const capacity = batch_bytes + 4

// Between rounds, it's empty unless more may be queued in the terminal.
pub type Inbox {
  pub readonly bytes: List<u8> = [],
  // They were sent no earlier than this, and nor was anything that's queued behind them.
  pub readonly since: MonotonicTime = MonotonicTime.distant_past(),
}

pub fn Inbox.new() -> Inbox { Inbox {} }

pub fn Inbox.room(self) -> Int { capacity - @bytes.size }

// `read` has to fill the room, or else be all that the terminal had. A request that's new in this
// round was sent since `fresh_since`.
pub fn Inbox.add(edit self, read: [u8], fresh_since: MonotonicTime) {
  claim @bytes == old @bytes + read

  // Rule 6: nothing tells when a byte joined a queue, so it may be as old as the queue.
  claim @since == if (old @bytes).is_empty() { fresh_since } else { old @since }

  if @bytes.is_empty() { @since = fresh_since }
  @bytes.extend(read)
}

// Returns what this round has to answer.
pub fn Inbox.take_batch(edit self) -> List<u8> {
  claim result + @bytes == old @bytes and @since == old @since

  // Rule 6: a queue has gone exactly when the terminal couldn't fill the room.
  claim @bytes.is_empty() == ((old self).room() > 0)

  // Rule 4: a flood takes only a little of each round, and a queue always moves.
  claim min((old @bytes).size, 64) <= result.size < 68

  rest: List<u8> = if @room() > 0 { [] } else { @bytes.split_off(batch_bytes) }
  replace(edit @bytes, rest)
}
