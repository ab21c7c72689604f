// Answers one listener's requests.
import ./bridge { View }
import ./formats { Format, Message, Request }
import ./lines { Splitter }

// A request for a stable weight, which is about the truck that was on the deck when it came.
data Question { crossing: Size?, deadline: MonotonicTime }

// Returns none while the truck may yet settle.
fn Question.answer(self, view: View, at: MonotonicTime) -> Message? {
  // Rule 6: the only weight that it's ever given is the stable weight of its own truck.
  claim if result is some(:status(status)) {
    status == view.status
      and (status is :unavailable or (status is :settled(_) and view.crossing == @crossing))
  }

  claim if view.status is :settled(_) and @crossing is not none and view.crossing == @crossing {
    result == :status(view.status)
  }

  // It never waits for a silent scale, or past its deadline.
  claim if view.status is :unavailable { result == :status(:unavailable) }
  claim if at >= @deadline { result is not none }

  is_on_deck = @crossing is not none and view.crossing == @crossing
  match view.status {
    :unavailable => :status(:unavailable)
    :settled(_) if is_on_deck => :status(view.status)
    :moving(_) if is_on_deck => if at >= @deadline { :not_settled } else { none }
    :settled(_) | :moving(_) | :empty(_) => :no_truck
  }
}

pub type Conversation {
  format: Format,
  patience: Duration,
  splitter: Splitter = Splitter(),
  waiting: Question? = none,
}

pub fn Conversation.new(format: Format, patience: Duration) -> Conversation {
  Conversation { format, patience }
}

// Takes what the listener has sent, which may be nothing, and returns the answers that are due.
pub fn Conversation.respond(
  edit self,
  input: [u8],
  view: View,
  at: MonotonicTime,
) -> List<Message> {
  var answers = List<Message>()
  for request in @read_requests(input) {
    // A program that asks again has given up, and would take a late answer for this one's.
    @waiting = none
    match request {
      :current => answers.push(:status(view.status))
      :unknown => answers.push(:bad_request)
      :stable => {
        @waiting = Question { crossing: view.crossing, deadline: at + @patience }
        if @take_answer(view, at) is some(answer) { answers.push(answer) }
      }
    }
  }

  if @take_answer(view, at) is some(answer) { answers.push(answer) }
  answers
}

fn Conversation.read_requests(edit self, input: [u8]) -> List<Request> {
  match @format {
    :ticket | :stock => @splitter.push(input).map(line => @format.request(line))
    // A display's requests are single bytes, so any others are noise or line endings.
    :display => input.map(byte => @format.request([byte])).filter(request => request != :unknown)
  }
}

fn Conversation.take_answer(edit self, view: View, at: MonotonicTime) -> Message? {
  answer = try (try @waiting).answer(view, at)
  @waiting = none
  answer
}
