// Answers one listener's requests.
import ./bridge { View }
import ./formats { Format, Message, Request }
import ./lines { Splitter }

// A request for a stable weight, which is about the truck that was on the deck when it came.
data Question { truck: Size?, deadline: MonotonicTime }

// Returns none while the truck may yet settle.
fn Question.answer(self, view: View, at: MonotonicTime) -> Message? {
  // Rule 6: the only weight that it's ever given is the stable weight of its own truck.
  claim if result is some(:status(status)) {
    status == view.status
      and (status is :unavailable or (status is :settled(_) and view.truck == @truck))
  }

  claim if view.status is :settled(_) and @truck is not none and view.truck == @truck {
    result == :status(view.status)
  }

  // It never waits for a silent scale, or past its deadline.
  claim if view.status is :unavailable { result == :status(:unavailable) }
  claim if at >= @deadline { result is not none }

  // It waits exactly while its own truck is moving.
  claim (result is none)
    == (view.status is :moving(_)
      and @truck is not none
      and view.truck == @truck
      and at < @deadline)

  is_on_deck = @truck is not none and view.truck == @truck
  match view.status {
    :unavailable => :status(:unavailable)
    :settled(_) if is_on_deck => :status(view.status)
    :moving(_) if is_on_deck => if at >= @deadline { :not_settled } else { none }
    :settled(_) | :moving(_) | :empty(_) => :no_truck
  }
}

pub type Conversation {
  format: Format,
  patience: Duration,
  splitter: Splitter = Splitter(),
  waiting: Question? = none,
}

pub fn Conversation.new(format: Format, patience: Duration) -> Conversation {
  claim result.waiting is none and result.format == format and result.patience == patience

  Conversation { format, patience }
}

// Takes what the listener has sent, which may be nothing, and returns the answers that are due.
pub fn Conversation.respond(
  edit self,
  input: [u8],
  view: View,
  at: MonotonicTime,
) -> List<Message> {
  spec requests = (old self).requests_in(input)
  spec found = if view.has_truck_left { none } else { view.truck }
  spec asked_now = Question { truck: found, deadline: at + old @patience }

  // Rules 1 and 5: it only ever reports what the scale shows now.
  claim every answer in result {
    if answer is :status(status) { status == view.status }
  }

  // Rule 6: a request that waits is tied to the truck that it found, and stays tied to it.
  claim if @waiting is some(question) {
    if requests.is_empty() { question == old @waiting } else { question == asked_now }
  }

  // One that may have been sent before its truck left neither waits nor is given a weight.
  claim if view.has_truck_left and not requests.is_empty() { @waiting is none }
  claim if view.has_truck_left and requests == [:stable] {
    result == [:no_truck] or result == [:status(:unavailable)]
  }

  // So a weight that comes in a later round is the stable weight of that truck.
  claim if requests.is_empty() and result.has(:status(view.status)) {
    view.status is :unavailable
      or (view.status is :settled(_)
        and old @waiting is some(question)
        and question.truck == view.truck)
  }

  // Nothing is answered twice: each answer uses up a new request, or else the one that was waiting.
  claim result.size + @waiting_count() <= max(requests.size, (old self).waiting_count())

  // The one that was waiting is answered as soon as it can be, and waits until then.
  claim if requests.is_empty() and old @waiting is some(question) {
    if question.answer(view, at) is some(answer) {
      result == [answer]
    } else {
      @waiting == question
    }
  }

  // New requests are answered in order. One that can't be waits only if it's the last.
  claim if requests.last() is some(last) {
    result == requests.filter_map(request => first_answer(request, asked_now, view, at))
      and (@waiting is not none) == (first_answer(last, asked_now, view, at) is none)
  }

  var answers = List<Message>()
  for index, request in @read_requests(input) {
    invariant answers
      == requests[..index].filter_map(done => first_answer(done, asked_now, view, at))

    // A program that asks again has given up, and would take a late answer for this one's.
    @waiting = none
    match request {
      :current => answers.push(:status(view.status))
      :unknown => answers.push(:bad_request)
      :stable => {
        truck = if view.has_truck_left { none } else { view.truck }
        @waiting = Question { truck, deadline: at + @patience }
        if @take_answer(view, at) is some(answer) { answers.push(answer) }
      }
    }
  }

  if @take_answer(view, at) is some(answer) { answers.push(answer) }
  answers
}

spec fn first_answer(
  request: Request,
  question: Question,
  view: View,
  at: MonotonicTime,
) -> Message? {
  match request {
    :current => :status(view.status)
    :stable => question.answer(view, at)
    :unknown => :bad_request
  }
}

spec fn Conversation.waiting_count(self) -> Int {
  if @waiting is none { 0 } else { 1 }
}

// What `read_requests` would return. This is for claims, which can't call a method that edits.
fn Conversation.requests_in(self, input: [u8]) -> List<Request> {
  var scratch = copy self
  scratch.read_requests(input)
}

fn Conversation.read_requests(edit self, input: [u8]) -> List<Request> {
  match @format {
    :ticket | :stock => @splitter.push(input).map(line => @format.request(line))
    // A display's requests are single bytes, so any others are noise or line endings.
    :display => input.map(byte => @format.request([byte])).filter(request => request != :unknown)
  }
}

fn Conversation.take_answer(edit self, view: View, at: MonotonicTime) -> Message? {
  answer = try (try @waiting).answer(view, at)
  @waiting = none
  answer
}
