// Gets each crossing and each weighing to the clerk's files once, through restarts and a failing
// disk.
import error
import io
import json { Json }
import tasks
import ./crossings { Deck, Progress, Record, Weighing }
import ./record_file
import ./rules { Kg }

const save_interval = 200ms
const retry_interval = 2s
const weighing_noted = tasks.Notify.new()

// What a restart has to know: which truck is on the deck, and what may not be filed yet.
pub type Ledger {
  pub readonly deck: Deck = Deck(),
  unfiled_records: List<Record> = [],
  weighings: Size = 0,  // how many have been taken
  unfiled_weighings: List<Weighing> = [],
}
  // The unfiled weighings are the latest ones, in order.
  claim @unfiled_weighings.size <= @weighings
  claim every index, weighing in @unfiled_weighings {
    weighing.number == @weighings - @unfiled_weighings.size + index + 1
  }

pub Ledger is Json {
  is_saved = true
  unfiled_records as "unfiled"
}

// The adapter only notes things here, so it never waits for the disk.
pub locked port Desk = Ledger {
  note,
  note_weighing,
  progress,
  snapshot,
  forget_records,
  forget_weighings,
}

fn Ledger.note(edit self, take deck: Deck, take ended: Record?) {
  // Rule 3: a record joins the end of the queue, once, in the same step as its truck leaves the
  // deck.
  claim @deck == old deck
  claim @unfiled_records
    == old @unfiled_records + if old ended is some(record) { [record] } else { [] }
  claim @weighings == old @weighings and @unfiled_weighings == old @unfiled_weighings

  @deck = deck
  if take ended is some(record) { @unfiled_records.push(record) }
}

// `deck` already counts the weighing toward its crossing.
fn Ledger.note_weighing(edit self, take deck: Deck, listener: Str, kg: Kg, time: Moment) {
  // Rules 9 and 10: it gets the next number and joins the queue, under the crossing that's on the
  // deck, in the same step as that crossing learns of it.
  claim @deck == old deck
    and @weighings == old @weighings + 1
    and @unfiled_records == old @unfiled_records
  claim @unfiled_weighings
    == old @unfiled_weighings
      + [Weighing { number: @weighings, crossing: @deck.count, time, listener, kg }]

  @deck = deck
  @weighings += 1
  @unfiled_weighings.push(Weighing {
    number: @weighings,
    crossing: @deck.count,
    time,
    listener,
    kg,
  })

  weighing_noted.wake_all()
}

fn Ledger.progress(self) -> Progress {
  // Rule 9: no weighing counts as filed while it's in the queue.
  claim every weighing in @unfiled_weighings { weighing.number > result.filed }
  claim result.taken == @weighings and result.taken - result.filed == @unfiled_weighings.size

  Progress { taken: @weighings, filed: @weighings - @unfiled_weighings.size }
}

fn Ledger.snapshot(self) -> Ledger {
  claim result == self

  self
}

fn Ledger.forget_records(edit self, filed: Size) {
  require filed <= @unfiled_records.size

  // Only the oldest go, so a record that was noted while they were being written stays.
  claim @unfiled_records == (old @unfiled_records)[filed..] and @deck == old @deck
  claim @weighings == old @weighings and @unfiled_weighings == old @unfiled_weighings

  @unfiled_records.remove_range(0, filed)
}

fn Ledger.forget_weighings(edit self, filed: Size) {
  require filed <= @unfiled_weighings.size
  claim @unfiled_weighings == (old @unfiled_weighings)[filed..]
  claim @weighings == old @weighings
    and @unfiled_records == old @unfiled_records
    and @deck == old @deck

  @unfiled_weighings.remove_range(0, filed)
}

fn state_path(folder: Path) -> Path { "{folder}/state.json" }

pub fn load(folder: Path) -> Ledger {
  path = state_path(folder)
  contents = io.read(path) catch io.Error { reason: :missing, .. } { return Ledger {} }
  json.decode_saved<Ledger>(contents) catch e {
    fail error.other("{path.display()} is damaged: {e}")
  }
}

// Runs until it's canceled.
pub fn run(folder: Path) {
  // Rule 3: unless the disk has failed, it never rests with a record or a weighing that it has
  // seen still unfiled.
  claim Desk.snapshot never called
    or (catch_up called and not last catch_up returned _)
    or (last Desk.snapshot returned seen
      and seen.unfiled_records.is_empty()
      and seen.unfiled_weighings.is_empty()
      and last catch_up returned on_disk
      and seen == on_disk)

  var saved: Ledger? = none, is_failing = false, tried: Size = 0
  while rest(is_failing, tried) {
    invariant if saved is some(ledger) {
      ledger.unfiled_records.is_empty()
        and ledger.unfiled_weighings.is_empty()
        and catch_up called
        and if last catch_up returned on_disk { ledger == on_disk }
    }

    tried = Desk.progress().taken
    if saved == Desk.snapshot() { continue }
    saved = catch_up(folder) catch e {
      if not is_failing and not tasks.is_canceled() { Log.line("can't write the records: {e}") }
      is_failing = true
      continue
    }

    if is_failing { Log.line("the records are up to date") }
    is_failing = false
  }
}

// Waits until a save is due, or there are more weighings than the `tried` ones. Returns false if
// it's canceled.
fn rest(is_failing: Bool, tried: Size) -> Bool {
  // An answer may be waiting for an unfiled weighing, and won't wait for a whole `retry_interval`.
  can_back_off = is_failing and Desk.progress().filed >= tried
  interval = if can_back_off { retry_interval } else { save_interval }
  _ = weighing_noted.wait_until(interval, () => Desk.progress().taken > tried)
  not tasks.is_canceled()
}

// Call this once nothing more can be noted. It fails if anything is left that it can't write.
pub fn finish(folder: Path) {
  _ = as_cleanup(() => catch_up(folder)) catch e {
    // If the ledger couldn't be saved either, the log has the only copy.
    ledger = Desk.snapshot()
    for record in ledger.unfiled_records {
      Log.line("not filed: {record_file.record_line(record).trim()}")
    }

    for weighing in ledger.unfiled_weighings {
      Log.line("not filed: {record_file.weighing_line(weighing).trim()}")
    }

    fail e
  }
}

// Each has a file of its own.
type Queue = weighings | records

// Answers wait for the weighings, so those go first.
fn Ledger.waiting_queues(self) -> List<Queue> {
  var queues = List<Queue>()
  if not @unfiled_weighings.is_empty() { queues.push(:weighings) }
  if not @unfiled_records.is_empty() { queues.push(:records) }
  queues
}

spec fn is_saved(ledger: Ledger) -> Bool {
  last io.save(_, contents) returned _ and contents == json.encode(ledger)
}

// Files every record and weighing, and returns the ledger that's then on the disk.
fn catch_up(folder: Path) -> Ledger {
  // A record is let go only once it's in the file: each write lets go of just what it wrote.
  claim before Desk.forget_records(count) {
    last record_file.append_records(_, written) returned _
      and count == written.size
      and after Desk.forget_records(_) returned _ { record_file.append_records called }
  }

  // What's written is the whole queue as it is now. The ledger that holds it is saved first, or a
  // restart could find the truck still on the deck, and record it again.
  claim before record_file.append_records(_, records) {
    last Desk.snapshot returned ledger
      and records == ledger.unfiled_records
      and is_saved(ledger)
      and after Desk.forget_records(_) returned _ { Desk.snapshot called }
  }

  // Rule 9: both go for the weighings too. Without the save, a restart could give a filed
  // weighing's number, or its crossing's, to another truck.
  claim before Desk.forget_weighings(count) {
    last record_file.append_weighings(_, written) returned _
      and count == written.size
      and after Desk.forget_weighings(_) returned _ { record_file.append_weighings called }
  }

  claim before record_file.append_weighings(_, weighings) {
    last Desk.snapshot returned ledger
      and weighings == ledger.unfiled_weighings
      and is_saved(ledger)
      and after Desk.forget_weighings(_) returned _ { Desk.snapshot called }
  }

  claim if succeeds {
    last Desk.snapshot returned ledger
      and result == ledger
      and result.unfiled_records.is_empty()
      and result.unfiled_weighings.is_empty()
      and is_saved(result)
  }

  // It's saved where a restart will look.
  claim before io.save(path, _) { identical(path, state_path(folder)) }

  loop {
    ledger = Desk.snapshot()
    io.save(state_path(folder), json.encode(ledger))
    queues = ledger.waiting_queues()
    if queues.is_empty() { return ledger }

    // A file that fails doesn't keep the other from being written.
    var failure: io.Error? = none, has_filed = false
    for queue in queues {
      file_queue(folder, ledger, queue) catch e {
        failure = e
        continue
      }

      has_filed = true
    }

    // What has been filed is first saved as such, or a restart could put it in a second file.
    if not has_filed and failure is some(e) { fail e }
  }
}

fn file_queue(folder: Path, ledger: Ledger, queue: Queue) {
  match queue {
    :weighings => {
      record_file.append_weighings("{folder}/weighings.csv", ledger.unfiled_weighings)
      Desk.forget_weighings(ledger.unfiled_weighings.size)
    }
    :records => {
      record_file.append_records("{folder}/crossings.csv", ledger.unfiled_records)
      Desk.forget_records(ledger.unfiled_records.size)
    }
  }
}
