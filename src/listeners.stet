// The programs that share the scale, each on a terminal of its own.
import ./crossings { Progress }
import ./formats { Format }
import ./inbox { Inbox }
import ./links { Link }
import ./pace { Pace }
import ./requests { Conversation, TakenWeighing }
import ./rules { Kg }
import ./terminals { Supply, Terminal }
import ./views { View }

pub type Mode = stream | request | trade

// A listener as the command line gives it: NAME:FORMAT:MODE.
pub data Spec { name: Text, format: Format, mode: Mode }

pub Spec is Shown, FromText {
  misfit = "must be NAME:ticket|display|stock:stream|request|trade"

  fn text(self) -> Text { "{@name}:{@format.name}:{@mode.name}" }

  fn read(text: Str) -> Spec? {
    [name, format, mode] = text.split(':').list() else return none
    if name.is_empty() or name.starts_with(".") or name.contains("/") { return none }
    Spec { name, format: try Format.from_name(format), mode: try Mode.from_name(mode) }
  }
}

pub fn Spec.link(self, ports: Path) -> Link { Link { folder: ports, name: @name, is_marked: true } }

pub data Timing { interval: Duration, patience: Duration, keep: Duration }

type Role = streaming(Pace) | answering(Conversation)

pub type Listener {
  pub readonly spec: Spec,
  pub readonly terminal: Terminal,
  role: Role,
  pub readonly inbox: Inbox = Inbox(),
}
  claim @terminal.width == @spec.format.width
  claim (@spec.mode is :trade) == (@role is :answering(conversation) and conversation.is_trade)

pub fn Listener.open(
  take spec: Spec,
  ports: Path,
  timing: Timing,
  edit supply: Supply,
) -> Listener {
  role: Role = match spec.mode {
    :stream => :streaming(Pace(timing.interval))
    :request => :answering(Conversation(spec.format, timing.patience))
    :trade => :answering(Conversation(spec.format, timing.patience, is_trade: true))
  }

  terminal = Terminal.open(spec.link(ports), spec.format.width, timing.keep, edit supply)
  Listener { spec, terminal, role }
}

// Returns whether it now has another device.
pub fn Listener.mend(edit self) -> Bool {
  is_replaced = @terminal.replace_if_broken()

  // The old terminal's queue has gone with it.
  if is_replaced { @inbox = Inbox() }
  is_replaced
}

// Takes in what the listener has sent, for `serve` to answer. Rule 4: it doesn't wait.
pub fn Listener.listen(edit self, fresh_since: MonotonicTime) uses Net.read_some {
  claim every Terminal.receive(_, _) returned bytes { @inbox.bytes == old @inbox.bytes + bytes }
  claim Terminal.receive called

  // Rule 6: the inbox can tell whether more may be queued behind what was read.
  claim before Terminal.receive(_, max_bytes) { max_bytes == (old @inbox).room() }
  claim before Inbox.add(_, _, since) { since == fresh_since }

  @inbox.add(@terminal.receive(@inbox.room()), fresh_since)
}

spec fn Listener.last_weighing(self) -> TakenWeighing? {
  if @role is :answering(conversation) { conversation.last_weighing } else { none }
}

// Returns the weight of a new weighing, which has to get the number after `progress.taken`.
// Rule 4: none of these operations waits for the listener, so the next one's turn always comes at
// once.
pub fn Listener.serve(edit self, view: View, at: MonotonicTime, progress: Progress) -> Kg?
    uses Net.read_some, Net.write_some, Exec.control_line {
  // No request can crash the adapter. `send` counts messages, which overflows at 2^56.
  claim never panics except [Terminal.send]

  // Rules 1 and 5: all that it sends is in its own format, and reports only what the scale shows
  // now, or in answer to a request, a grace's weight or a trade port's weighing.
  claim before Terminal.send(_, bytes) {
    last Format.write(format, message) returned text
      and bytes == text
      and format == old @spec.format
      and if message is :status(status) {
        status == view.status
          or ((old @spec.mode is :trade or status == view.subject().status)
            and last Conversation.respond returned reply
            and reply.answers.has(message))
      }
  }

  // Rule 6: it answers from the scale as it is now, and sends a message for each answer.
  claim before Conversation.respond(_, _, shown, asked_at, known) {
    shown == view and asked_at == at and known == progress
  }

  claim if old @role is :answering(_) {
    last Conversation.respond returned reply and Terminal.send.calls.size == reply.answers.size
  }

  // What was read is answered once.
  claim before Conversation.respond(_, asked, _, _, _) {
    last Inbox.take_batch returned batch and asked == batch
  }

  claim last Inbox.take_batch returned batch and batch + @inbox.bytes == old @inbox.bytes

  // Rule 9: the caller hears of each new weighing, and of nothing else.
  claim @spec == old @spec
  claim if result is some(kg) {
    @spec.mode is :trade
      and view.subject().status == :settled(kg)
      and @last_weighing()
        == TakenWeighing { number: progress.taken + 1, truck: view.subject().truck, kg }
      and @last_weighing() != (old self).last_weighing()
  } else {
    @last_weighing() == (old self).last_weighing()
  }

  @terminal.sweep(at)
  input = @inbox.take_batch()
  match edit @role {
    :streaming(stream) => if stream.take_turn(at) {
      @terminal.send(@spec.format.write(:status(view.status)))
    }
    :answering(conversation) => {
      response = conversation.respond(input, view, at, progress)
      for answer in response.answers { @terminal.send(@spec.format.write(answer)) }
      return response.new_weighing
    }
  }

  none
}
