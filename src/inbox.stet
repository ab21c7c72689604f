// What has been read from a listener and not yet answered, and how old that may be.

// Each listener gets only this much attention in a round, however much it sends.
const capacity = 64

pub type Inbox {
  pub readonly bytes: List<u8> = [],
  // They were sent no earlier than this.
  pub readonly since: MonotonicTime = MonotonicTime.distant_past(),
}

pub fn Inbox.new() -> Inbox { Inbox {} }

pub fn Inbox.room(self) -> Int { capacity - @bytes.size }

// `read` has to fill the room, or else be all that the terminal had. A request that's new in this
// round was sent since `fresh_since`.
pub fn Inbox.add(edit self, read: [u8], fresh_since: MonotonicTime) {
  claim @bytes == old @bytes + read

  @since = fresh_since
  @bytes.extend(read)
}

// Returns what this round has to answer.
pub fn Inbox.take_batch(edit self) -> List<u8> {
  claim result + @bytes == old @bytes and @since == old @since

  replace(edit @bytes, [])
}
