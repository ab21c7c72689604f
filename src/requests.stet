// Answers one listener's requests.
import ./crossings { Progress }
import ./formats { Format, Message, Request }
import ./lines { Splitter }
import ./rules { Kg }
import ./views { Subject, View }

const disk_patience = 2s

// What a trade port remembers of a weighing.
pub data TakenWeighing { number: Int, truck: Size?, kg: Kg }

// A request for a stable weight, which is tied to the truck that was its subject when it came. It
// waits for that truck to settle, and then, if that has made a weighing, for the disk.
data Question { truck: Size?, deadline: MonotonicTime, weighing: TakenWeighing? = none }

fn Question.new(subject: Subject, deadline: MonotonicTime) -> Question {
  Question { truck: if subject.is_open { subject.truck } else { none }, deadline }
}

// Returns none while the truck may yet settle, or its weighing may yet be filed.
fn Question.answer(self, subject: Subject, at: MonotonicTime, progress: Progress) -> Message? {
  spec has_truck =
    subject.status is :settled(_) | :moving(_) and @truck is not none and subject.truck == @truck

  // Rule 6: the only weight that it's ever given is a stable weight of its own truck.
  claim if result is some(:status(status)) {
    (status is :unavailable and status == subject.status)
      or (status is :settled(kg)
        and has_truck
        and if @weighing is some(weighing) {
          kg == weighing.kg and weighing.number <= progress.filed
        } else {
          status == subject.status
        })
  }

  claim if has_truck and @weighing is none and subject.status is :settled(_) {
    result == :status(subject.status)
  }

  claim if has_truck and @weighing is some(weighing) {
    if weighing.number <= progress.filed {
      result == :status(:settled(weighing.kg))
    } else if at >= @deadline {
      result == :not_recorded
    }
  }

  // It never waits for a silent scale.
  claim if subject.status is :unavailable { result == :status(:unavailable) }

  // Until its deadline, it waits exactly while its own truck is moving, or is there with its
  // weighing unfiled.
  claim (result is none)
    == (has_truck
      and at < @deadline
      and if @weighing is some(weighing) {
        weighing.number > progress.filed
      } else {
        subject.status is :moving(_)
      })

  is_own_truck = @truck is not none and subject.truck == @truck
  match subject.status {
    :unavailable => :status(:unavailable)
    :settled(_) | :moving(_) if is_own_truck and @weighing is some(weighing) => {
      if weighing.number <= progress.filed { return :status(:settled(weighing.kg)) }
      if at >= @deadline { :not_recorded } else { none }
    }
    :settled(_) if is_own_truck => :status(subject.status)
    :moving(_) if is_own_truck => if at >= @deadline { :not_settled } else { none }
    :settled(_) | :moving(_) | :empty(_) => :no_truck
  }
}

pub data Response {
  answers: List<Message> = [],
  // The weight of a weighing that has just been taken. The caller has to give it to the clerk.
  new_weighing: Kg? = none,
}

pub type Conversation {
  format: Format,
  patience: Duration,
  pub readonly is_trade: Bool,
  splitter: Splitter = Splitter(),
  waiting: Question? = none,
  pub readonly last_weighing: TakenWeighing? = none,
}
  claim @is_trade or @last_weighing is none
  claim if @waiting is some(question) and question.weighing is some(weighing) {
    @last_weighing == weighing and question.truck == weighing.truck
  }

pub fn Conversation.new(
  format: Format,
  patience: Duration,
  is_trade: Bool = false,
) -> Conversation {
  claim result.waiting is none and result.format == format and result.patience == patience
  claim result.last_weighing is none and result.is_trade == is_trade

  Conversation { format, patience, is_trade }
}

// Its last weighing has this weight, is of the subject's truck, and is safe on the disk.
pub spec fn Conversation.has_filed(self, kg: Kg, subject: Subject, progress: Progress) -> Bool {
  @last_weighing is some(weighing)
    and weighing.kg == kg
    and weighing.truck == subject.truck
    and subject.status is :settled(_) | :moving(_)
    and weighing.number <= progress.filed
}

// Takes what the listener has sent, which may be nothing, and returns the answers that are due.
pub fn Conversation.respond(
  edit self,
  input: [u8],
  view: View,
  at: MonotonicTime,
  progress: Progress = Progress {},
) -> Response {
  spec subject = view.subject()
  spec requests = (old self).requests_in(input)
  spec found = if subject.is_open { subject.truck } else { none }
  spec asked_now = (old self).with_weighing(
    Question { truck: found, deadline: at + old @patience },
    subject,
    at,
    progress,
  )
  spec is_truck_asked_about = subject.truck is not none
    and if requests.is_empty() {
      old @waiting is some(question)
        and question.truck == subject.truck
        and question.weighing is none
    } else {
      requests.has(:stable) and subject.is_open
    }

  // Rules 1 and 5: it only ever reports what the scale shows now, a grace's weight, or this truck's
  // weighing.
  claim every answer in result.answers {
    if answer is :status(status) {
      status == view.status
        or status == subject.status
        or (status is :settled(kg) and @has_filed(kg, subject, progress))
    }
  }

  // Rule 9: on a trade port, a request for a stable weight gets only one that's filed, whether it
  // was waiting or is new.
  claim every answer in result.answers {
    if @is_trade and requests.is_empty() and answer is :status(:settled(kg)) {
      @has_filed(kg, subject, progress)
    }
  }

  claim if @is_trade
      and requests.has(:stable)
      and first_answer(:stable, asked_now, view, at, progress) is some(:status(:settled(kg))) {
    @has_filed(kg, subject, progress)
  }

  // A weighing is taken exactly where a request port would be given a stable weight that it had
  // asked for, unless it's a repeat.
  claim @is_trade == old @is_trade
  claim if @is_trade
      and is_truck_asked_about
      and subject.status is :settled(kg)
      and not (old @last_weighing is some(last) and last.truck == subject.truck and last.kg == kg) {
    @last_weighing == TakenWeighing { number: progress.taken + 1, truck: subject.truck, kg }
      and result.new_weighing == kg
  } else {
    @last_weighing == old @last_weighing and result.new_weighing is none
  }

  // Rule 6: a request that waits is tied to the truck that it found, and stays tied to it.
  claim if @waiting is some(question) {
    if requests.is_empty() {
      old @waiting is some(earlier)
        and question == (old self).with_weighing(earlier, subject, at, progress)
    } else {
      question == asked_now
    }
  }

  // One that may have been sent before its truck left neither waits nor is given a weight, unless
  // that truck's grace is open.
  claim if not subject.is_open and not requests.is_empty() { @waiting is none }
  claim if not subject.is_open and requests == [:stable] {
    result.answers == [:no_truck] or result.answers == [:status(:unavailable)]
  }

  // So a weight that comes in a later round is the stable weight of that truck.
  claim every answer in result.answers {
    if requests.is_empty() and answer is :status(status) {
      status is :unavailable
        or (status is :settled(_)
          and old @waiting is some(question)
          and question.truck == subject.truck)
    }
  }

  // Rule 5: not even a grace gives a weight while the scale is silent.
  claim every answer in result.answers {
    if view.status is :unavailable and answer is :status(status) { status is :unavailable }
  }

  // Rule 11: a late answer has the grace's weight, or that of a weighing of the same truck that it
  // was waiting for. proofs/bridge.stet shows that the two agree.
  claim every answer in result.answers {
    if view.grace is some(grace)
        and view.status is not :settled(_)
        and answer is :status(:settled(kg)) {
      kg == grace.kg
        or ((old @waiting)?.weighing is some(weighing)
          and weighing.truck == grace.truck
          and weighing.kg == kg)
    }
  }

  // A late request gets it exactly while the grace is open, and at once on a request port.
  claim if view.grace is some(grace) and view.status is not :unavailable and requests == [:stable] {
    if not grace.is_open {
      result.answers == [:no_truck]
    } else if not @is_trade {
      result.answers == [:status(:settled(grace.kg))]
    }
  }

  // Nothing is answered twice: each answer uses up a new request, or else the one that was waiting.
  claim result.answers.size + @waiting_count() <= max(requests.size, (old self).waiting_count())

  // The one that was waiting is answered as soon as it can be, and waits until then.
  claim if requests.is_empty() and old @waiting is some(earlier) {
    question = (old self).with_weighing(earlier, subject, at, progress)
    if question.answer(subject, at, progress) is some(answer) {
      result.answers == [answer]
    } else {
      @waiting == question
    }
  }

  // New requests are answered in order. One that can't be waits only if it's the last.
  claim if requests.last() is some(last) {
    result.answers
        == requests.filter_map(request => first_answer(request, asked_now, view, at, progress))
      and (@waiting is not none) == (first_answer(last, asked_now, view, at, progress) is none)
  }

  var response = Response {}
  for index, request in @read_requests(input) {
    invariant response.answers
      == requests[..index].filter_map(done => first_answer(done, asked_now, view, at, progress))
    invariant @last_weighing
      == if requests[..index].has(:stable) {
        asked_now.weighing else old @last_weighing
      } else {
        old @last_weighing
      }

    invariant response.new_weighing
      == if @last_weighing == old @last_weighing { none } else { @last_weighing?.kg }
    invariant if index == 0 {
      @waiting == old @waiting
    } else if first_answer(requests[index - 1], asked_now, view, at, progress) is none {
      @waiting == asked_now
    } else {
      @waiting is none
    }

    // A program that asks again has given up, and would take a late answer for this one's.
    @waiting = none
    match request {
      :current => response.answers.push(:status(view.status))
      :unknown => response.answers.push(:bad_request)
      :stable => {
        @waiting = Question(view.subject(), at + @patience)
        @serve_waiting(view.subject(), at, progress, edit response)
      }
    }
  }

  @serve_waiting(view.subject(), at, progress, edit response)
  response
}

fn Conversation.read_requests(edit self, input: [u8]) -> List<Request> {
  match @format {
    :ticket | :stock => @splitter.push(input).map(line => @format.request(line))
    // A display's requests are single bytes, so any others are noise or line endings.
    :display => input.map(byte => @format.request([byte])).filter(request => request != :unknown)
  }
}

fn Conversation.serve_waiting(
  edit self,
  subject: Subject,
  at: MonotonicTime,
  progress: Progress,
  edit response: Response,
) {
  var question = @waiting else return

  // Where a request port would be given the weight, a trade port goes on to wait for its weighing.
  if @is_trade
      and question.weighing is none
      and question.answer(subject, at, progress) is some(:status(:settled(kg))) {
    is_repeat = @last_weighing is some(last) and last.truck == question.truck and last.kg == kg
    if not is_repeat {
      @last_weighing = TakenWeighing { number: progress.taken + 1, truck: question.truck, kg }
      response.new_weighing = kg
    }

    question.weighing = @last_weighing
    question.deadline = at + disk_patience
  }

  if question.answer(subject, at, progress) is some(answer) {
    response.answers.push(answer)
    @waiting = none
  } else {
    @waiting = question
  }
}

// What `serve_waiting` has to make of a question before it tries to answer it.
spec fn Conversation.with_weighing(
  self,
  question: Question,
  subject: Subject,
  at: MonotonicTime,
  progress: Progress,
) -> Question {
  // It's still about the same truck, and it's only ever given 2 s more, once.
  claim result.truck == question.truck
  claim result == question
    or (@is_trade
      and question.weighing is none
      and result.weighing is not none
      and result.deadline == at + 2s)

  if not @is_trade or question.weighing is not none { return question }
  some(:status(:settled(kg))) = question.answer(subject, at, progress) else return question

  truck = question.truck
  weighing = if @last_weighing is some(last) and last.truck == truck and last.kg == kg {
    last
  } else {
    TakenWeighing { number: progress.taken + 1, truck, kg }
  }

  Question { truck, deadline: at + disk_patience, weighing }
}

spec fn first_answer(
  request: Request,
  question: Question,
  view: View,
  at: MonotonicTime,
  progress: Progress,
) -> Message? {
  match request {
    :current => :status(view.status)
    :stable => question.answer(view.subject(), at, progress)
    :unknown => :bad_request
  }
}

spec fn Conversation.waiting_count(self) -> Int {
  if @waiting is none { 0 } else { 1 }
}

// What `read_requests` would return. This is for claims, which can't call a method that edits.
fn Conversation.requests_in(self, input: [u8]) -> List<Request> {
  var scratch = copy self
  scratch.read_requests(input)
}
