// Gets each crossing to the clerk's file once, through restarts and a failing disk.
import error
import io
import json { Json }
import tasks
import ./crossings { Deck, Record }
import ./record_file

const save_interval = 200ms
const retry_interval = 2s

// What a restart has to know: which truck is on the deck, and which records may not be filed yet.
pub data Ledger { deck: Deck = Deck(), unfiled: List<Record> = [] }

pub Ledger is Json { is_saved = true }

// The adapter only notes things here, so it never waits for the disk.
pub locked port Desk = Ledger { note, snapshot, forget }

fn Ledger.note(edit self, take deck: Deck, take ended: Record?) {
  // Rule 3: a record joins the end of the queue, once, in the same step as its truck leaves the
  // deck.
  claim @deck == old deck
  claim @unfiled == old @unfiled + if old ended is some(record) { [record] } else { [] }

  @deck = deck
  if take ended is some(record) { @unfiled.push(record) }
}

fn Ledger.snapshot(self) -> Ledger {
  claim result == self

  self
}

fn Ledger.forget(edit self, filed: Size) {
  require filed <= @unfiled.size

  // Only the oldest go, so a record that was noted while they were being written stays.
  claim @unfiled == (old @unfiled)[filed..] and @deck == old @deck

  @unfiled.remove_range(0, filed)
}

fn state_path(folder: Path) -> Path { "{folder}/state.json" }

pub fn load(folder: Path) -> Ledger {
  path = state_path(folder)
  contents = io.read(path) catch io.Error { reason: :missing, .. } { return Ledger {} }
  json.decode_saved<Ledger>(contents) catch e {
    fail error.other("{path.display()} is damaged: {e}")
  }
}

// Runs until it's canceled.
pub fn run(folder: Path) {
  // Rule 3: unless the disk has failed, it never rests with a record that it has seen still
  // unfiled.
  claim Desk.snapshot never called
    or (catch_up called and not last catch_up returned _)
    or (last Desk.snapshot returned seen
      and seen.unfiled.is_empty()
      and last catch_up returned on_disk
      and seen == on_disk)

  var saved: Ledger? = none, is_failing = false
  while tasks.sleep(if is_failing { retry_interval } else { save_interval }) is :woke {
    invariant if saved is some(ledger) {
      ledger.unfiled.is_empty()
        and catch_up called
        and if last catch_up returned on_disk { ledger == on_disk }
    }

    if saved == Desk.snapshot() { continue }
    saved = catch_up(folder) catch e {
      if not is_failing and not tasks.is_canceled() { Log.line("can't write the records: {e}") }
      is_failing = true
      continue
    }

    if is_failing { Log.line("the records are up to date") }
    is_failing = false
  }
}

// Call this once nothing more can be noted. It fails if anything is left that it can't write.
pub fn finish(folder: Path) {
  _ = as_cleanup(() => catch_up(folder)) catch e {
    // If the ledger couldn't be saved either, the log has the only copy.
    for record in Desk.snapshot().unfiled {
      Log.line("not filed: {record_file.line(record).trim()}")
    }

    fail e
  }
}

spec fn is_saved(ledger: Ledger) -> Bool {
  last io.save(_, contents) returned _ and contents == json.encode(ledger)
}

// Files every record, and returns the ledger that's then on the disk.
fn catch_up(folder: Path) -> Ledger {
  // A record is let go only once it's in the file: each write lets go of just what it wrote.
  claim before Desk.forget(count) {
    last record_file.append(_, written) returned _
      and count == written.size
      and after Desk.forget(_) returned _ { record_file.append called }
  }

  // What's written is the whole queue as it is now. The ledger that holds it is saved first, or a
  // restart could find the truck still on the deck, and record it again.
  claim before record_file.append(_, records) {
    last Desk.snapshot returned ledger
      and records == ledger.unfiled
      and is_saved(ledger)
      and after Desk.forget(_) returned _ { Desk.snapshot called }
  }

  claim if succeeds {
    last Desk.snapshot returned ledger
      and result == ledger
      and result.unfiled.is_empty()
      and is_saved(result)
  }

  // It's saved where a restart will look.
  claim before io.save(path, _) { identical(path, state_path(folder)) }

  loop {
    ledger = Desk.snapshot()
    io.save(state_path(folder), json.encode(ledger))
    if ledger.unfiled.is_empty() { return ledger }
    record_file.append("{folder}/crossings.csv", ledger.unfiled)
    Desk.forget(ledger.unfiled.size)
  }
}
