// The loop that passes the scale's readings on to the listeners and the clerk.
import tasks
import ./bridge { Bridge }
import ./clerk { Desk }
import ./listeners { Listener }
import ./rules { Kg, Reading }
import ./scale { Heard, Scale }
import ./terminals { Terminal }

// A reading starts a round at once. Requests, silences and deadlines are noticed within this time.
pub const tick = 20ms

// The clock showed `time`, and a listener has been read since. A round does that before the scale.
spec fn is_before_a_listen(time: MonotonicTime) -> Bool {
  not after Clock.monotonic returned shown { shown != time or Listener.listen never called }
}

// Runs until it's canceled.
pub fn run(edit scale: Scale, edit bridge: Bridge, edit listeners: List<Listener>) {
  // Rule 5: a reading's span starts before the last round read the scale, wherever it was held up.
  claim before run_round(since, _, _, _) {
    Listener.listen never called or is_before_a_listen(since)
  }

  scale.avoid(devices(listeners))
  var last_round = Clock.monotonic()
  while tasks.yield_now() {
    // Every round reads a listener after its `began`, unless there's none to read.
    invariant Listener.listen never called or is_before_a_listen(last_round)
    invariant Listener.listen never called or not listeners.is_empty()

    began = Clock.monotonic()
    run_round(last_round, edit scale, edit bridge, edit listeners)
    last_round = began

    for index in 0..listeners.size {
      if listeners[index].mend() { scale.avoid(devices(listeners)) }
    }

    // A listener doesn't start a round, or one that never stops sending would keep the loop busy.
    scale.wait_for_input(tick)
  }
}

fn devices(listeners: [Listener]) -> List<Text> {
  listeners.map(listener => listener.terminal.device)
}

// All that it reads has come since `last_round` began.
fn run_round(
  last_round: MonotonicTime,
  edit scale: Scale,
  edit bridge: Bridge,
  edit listeners: List<Listener>,
) {
  // Rules 1, 2 and 5: a reading's span ends only after it has been read.
  claim before pass_on_and_serve(_, earliest, at, _, _) {
    earliest == last_round
      and last Clock.monotonic returned now
      and at == now
      and (after Scale.receive(_) returned _ { Clock.monotonic called })
      and after Scale.receive_rest(_) returned _ { Clock.monotonic called }
  }

  // Rule 6: however long a round is held up, what a request is answered from is newer than it is.
  claim before Terminal.receive(_, _) { Scale.receive never called }

  // Rule 6: a request may be older than this round's readings, and than any that the last round was
  // late to read.
  claim before Listener.listen(_, since) {
    last Clock.monotonic returned now and since <= now and since - last_round <= tick
  }

  claim succeeds and Listener.listen.calls.size == listeners.size
  claim pass_on_and_serve.calls.size == 1

  // Unless the last round was held up, its readings count as older than new requests, so that a
  // program can ask about a truck as soon as it's shown one.
  fresh_since = min(last_round + tick, Clock.monotonic())
  for edit listener in listeners { listener.listen(fresh_since) }

  var input = scale.receive()

  // After a long hold-up, nothing may be left to pass for new, even if the scale floods.
  if Clock.monotonic() - last_round >= bridge.run.rules.silence { input += scale.receive_rest() }
  zero_errors = pass_on_and_serve(input, last_round, Clock.monotonic(), edit bridge, edit listeners)
  for kg in zero_errors {
    Log.line("the deck is off zero at {kg} kg, so the scale needs zeroing")
  }
}

// Returns the weights at which the deck has gone off zero.
// Rule 4: none of these operations waits for a listener, or for the clerk.
fn pass_on_and_serve(
  input: [Heard],
  earliest: MonotonicTime,
  at: MonotonicTime,
  edit bridge: Bridge,
  edit listeners: List<Listener>,
) -> List<Kg>
    uses Net.read_some, Net.write_some, Exec.control_line, Clock.now, Desk.note, Desk.note_weighing,
      Desk.progress {
  // Every listener gets its turn, whatever has become of the others' terminals.
  claim succeeds and Listener.serve.calls.size == listeners.size

  // Rule 5: they're shown the scale as it is after all of the input, even if there was none.
  claim before Listener.serve(_, view, served_at, _) {
    served_at == at
      and last Bridge.view(_, viewed_at, _) returned latest
      and view == latest
      and viewed_at == at
  }

  claim before Bridge.view(_, _, _) { pass_on.calls.size == input.size }

  // Rules 1 and 2: no reading's time is taken to be better known than it is.
  claim before pass_on(_, from, to, _) { from == earliest and to == at }

  var zero_errors = List<Kg>()
  for heard in input {
    was_known = bridge.zero_error is not none
    pass_on(heard, earliest, at, edit bridge)
    if not was_known and bridge.zero_error is some(kg) { zero_errors.push(kg) }
  }

  for edit listener in listeners { serve(edit listener, at, edit bridge) }
  zero_errors
}

fn serve(edit listener: Listener, at: MonotonicTime, edit bridge: Bridge) {
  claim bridge.deck.current?.weight == old bridge.deck.current?.weight
  claim bridge.grace.offer == old bridge.grace.offer

  // Rule 6: its requests are judged by how long they themselves may have lain unread.
  claim before Bridge.view(_, _, since) { since == old listener.inbox.since }

  // Rule 9: only the clerk says what's filed, and which number comes next.
  claim before Listener.serve(_, _, _, progress) {
    last Desk.progress returned latest and progress == latest and Desk.note_weighing never called
  }

  // Rules 9 and 10: the crossing and then the clerk are told of each weighing, once. Only the
  // clerk is told of a late one.
  claim last Listener.serve returned weight
    and Bridge.add_weighing.calls.size
      == (if weight is none or old bridge.grace.offer is not none { 0 } else { 1 })
    and Desk.note_weighing.calls.size == (if weight is none { 0 } else { 1 })
  claim before Desk.note_weighing(deck, name, kg, _) {
    last Listener.serve returned weight
      and weight == kg
      and name == old listener.spec.name
      and deck.count == old bridge.deck.count
      and if old bridge.grace.offer is some(offer) {
        kg == offer.kg and deck.current is none
      } else {
        last Bridge.add_weighing(_, added_name, added_kg) returned _
          and added_name == name
          and added_kg == kg
      }
  }

  claim every Desk.note_weighing(deck, _, _, _) returned _ { deck == bridge.deck }

  view = bridge.view(at, asked_since: listener.inbox.since)
  kg = listener.serve(view, at, Desk.progress()) else return

  // A late weighing's record is already made, and has that weight.
  if view.grace is none { bridge.add_weighing(listener.spec.name, kg) }
  Desk.note_weighing(bridge.deck, listener.spec.name, kg, Clock.now())
}

fn pass_on(heard: Heard, earliest: MonotonicTime, at: MonotonicTime, edit bridge: Bridge) {
  // Rules 1 and 2: a missed reading ends the run.
  claim match heard {
    :weight(kg) => bridge.gaps.latest == Reading { kg, earliest, at }
    :missed => bridge.run.all.is_empty()
      and bridge.gaps.latest == old bridge.gaps.latest
      and bridge.deck == old bridge.deck
  }

  // Rule 3: the clerk is told of each reading once, with the record that it made.
  claim Desk.note.calls.size == if heard is :missed { 0 } else { 1 }
  claim Bridge.observe.calls.size <= 1
  claim before Desk.note(_, ended) { last Bridge.observe returned record and ended == record }
  claim every Desk.note(deck, _) returned _ { deck == bridge.deck }

  match heard {
    :weight(kg) => {
      ended = bridge.observe(Reading { kg, earliest, at }, Clock.now())
      Desk.note(bridge.deck, ended)
    }
    :missed => bridge.miss_reading()
  }
}
