import cores
import sim
import system { FakeDisk }
import ./crossings { Sighting }
import ./rules { Kg, Reading, Rules }

fn empty_folder() -> FakeDisk {
  var disk = FakeDisk.new()
  disk.files["records/.keep"] = []
  disk
}

// Keeps what was answered through a crash.
type Paper { tickets: List<Text> = [] }

fn Paper.print(edit self, ticket: Str) { @tickets.push(ticket) }

shared port Printer = Paper { print }

with Printer = Paper {}, Fs, Disk, FileInfo, FileControl = empty_folder()

fn observe(kg: Kg) {
  var deck = Desk.snapshot().deck
  reading = Reading { kg, earliest: Clock.monotonic(), at: Clock.monotonic() }
  seen = Sighting { reading, stable: kg, is_clear: kg == 0, gap: none, now: Clock.now() }

  ended = deck.observe(seen, Rules {}).record()
  Desk.note(deck, ended)
}

fn take_weighing(kg: Kg) {
  observe(kg)
  var deck = Desk.snapshot().deck
  deck.add_weighing("printer", kg)
  Desk.note_weighing(deck, "printer", kg, Clock.now())
}

// Starts the program, and drives trucks across until `total` have come and gone. The nth weighs n
// tonnes. With tickets, each has a weighing, which is printed if it counts as filed after a second.
fn drive_trucks(total: Int, with_tickets: Bool = false) {
  with Desk = load("records") {
    tasks.cancel_when(
      () => run("records"),
      () => {
        observe(0)
        while Desk.snapshot().deck.count < total {
          truck = Desk.snapshot().deck.count + 1
          kg = 1000 * truck
          if with_tickets { take_weighing(kg) } else { observe(kg) }
          _ = tasks.sleep(1s)
          progress = Desk.progress()
          if with_tickets and progress.filed == progress.taken {
            Printer.print("{progress.taken}:{truck}:{kg}")
          }

          observe(0)
        }
      },
    )

    finish("records")
  }
}

// Returns the number and the weight on each line.
fn filed_records() -> List<Text> {
  io.read_text("records/crossings.csv").lines()[1..].map(line => {
    [number, _, _, weight, _, _] = line.split(',').list() else return "damaged: {line}"
    "{number}:{weight}"
  })
}

// Returns the number, the crossing and the weight on each line.
fn filed_weighings() -> List<Text> {
  text = io.read_text("records/weighings.csv") catch io.Error { reason: :missing, .. } { return [] }
  text.lines().filter(line => not line.starts_with("weighing,")).map(line => {
    [number, crossing, _, _, weight] = line.split(',').list() else return "damaged: {line}"
    "{number}:{crossing}:{weight}"
  })
}

test "the numbers go on after a restart, even if the clerk has taken the file away" {
  drive_trucks(2)
  expect filed_records() == ["1:1000", "2:2000"]
  io.rename("records/crossings.csv", "records/january.csv")
  drive_trucks(3)
  expect filed_records() == ["3:3000"]
}

test "records wait while the disk is full" with Desk = Ledger {} {
  Fs.free_bytes = 0
  for kg in [9000, 0, 8000, 0] { observe(kg) }
  expect catch_up("records") fails io.Error { reason: :full, .. }
  Fs.free_bytes = 1_000_000
  _ = catch_up("records")
  expect filed_records() == ["1:9000", "2:8000"]
}

test "trucks that leave while the clerk is writing are filed too" with Desk = Ledger {} {
  simulate(only: [], () => {
    cores.each(2, core => if core == 0 {
      for kg in [1000, 2000, 3000] {
        observe(kg)
        observe(0)
        _ = tasks.yield_now()
      }
    } else {
      _ = catch_up("records")
    })
  })

  _ = catch_up("records")
  expect filed_records() == ["1:1000", "2:2000", "3:3000"]
}

type Happening = arrive | leave | wait

test "all that's noted is on the disk after the next save" (happenings: List<Happening>)
    with Desk = Ledger {} {
  tasks.cancel_when(
    () => run("records"),
    // The last truck comes and goes between two saves.
    () => for happening in happenings + [Happening.leave, :wait, :arrive, :leave, :wait] {
      match happening {
        :arrive => observe(9000)
        :leave => observe(0)
        :wait => {
          _ = tasks.sleep(250ms)
          deck = Desk.snapshot().deck
          expect load("records") == Ledger { deck }
          if deck.current is none and deck.count > 0 { expect filed_records().size == deck.count }
        }
      }
    },
  )
}

test "records that couldn't be filed before a stop are filed after the restart" {
  Fs.denied = ["records/crossings.csv"]
  expect drive_trucks(2) fails io.Error { reason: :denied, .. }
  Fs.denied = []
  drive_trucks(2)
  expect filed_records() == ["1:1000", "2:2000"]
}

test "a saved state is read with its truck still on the deck" {
  truck =
    `{"number":7,"arrived":"2027-01-07T09:30:00Z","peak":9100,"weight":9000,"interrupted":false}`
  io.save("records/state.json", `{"deck":{"count":7,"current":` + truck + `},"unfiled":[]}`)
  expect load("records").deck.current?.off_zero == false
  drive_trucks(8)
  expect filed_records() == ["7:9000", "8:8000"]
}

test "a crossing's weighings keep their names in the saved state" {
  state = `{"deck":{"count":1,"current":{"number":1,"arrived":"2027-01-08T06:28:21.398092Z",`
    + `"peak":30000,"weight":30000,"interrupted":false,"off_zero":false,`
    + `"billed":{"printer":29000},"rebilled":true}},`
    + `"unfiled":[],"weighings":2,"unfiled_weighings":[]}`
  io.save("records/state.json", state)
  expect json.encode(load("records")) == state
}

test "a damaged state is refused, and not taken for a fresh start" {
  io.save("records/state.json", "\{\"deck\":")
  expect load("records") fails error.Error { .. }
}

test "through crashes and disk errors, each crossing is filed once" {
  simulate(() => sim.with_crashes(() => drive_trucks(2) catch _ {}))
  drive_trucks(3)
  expect filed_records() == ["1:1000", "2:2000", "3:3000"]
}

test "a line whose sync failed is kept even if it stops reading back" {
  simulate(
    replay: "error(Disk.sync_yielding, 5, failed(other)), crash(Disk.size, 1), cache_dropped(lost_bytes, 1)",
    () => sim.with_crashes(() => drive_trucks(2) catch _ {}),
  )

  drive_trucks(3)
  expect filed_records() == ["1:1000", "2:2000", "3:3000"]
}

test "whenever the power fails, each crossing is filed once" {
  Disk.power_loss_after = each(0..45)
  drive_trucks(2) catch _ {}
  Disk.restart(each(0..6))
  Disk.power_loss_after = -1
  drive_trucks(3)
  expect filed_records() == ["1:1000", "2:2000", "3:3000"]
}

test "the weighings' numbers go on through a restart and a moved file" {
  drive_trucks(2, with_tickets: true)
  expect filed_weighings() == ["1:1:1000", "2:2:2000"] and Printer.tickets == filed_weighings()
  io.rename("records/weighings.csv", "records/january.csv")
  drive_trucks(3, with_tickets: true)
  expect filed_weighings() == ["3:3:3000"]
}

test "with no weighings, there's no file for them" {
  drive_trucks(1)
  expect not io.exists("records/weighings.csv")
}

test "a weighing is filed at once, even while the records can't be" with Desk = Ledger {} {
  sim.set_max_delay(0ms)  // Then only the clerk's own waits take time.
  Fs.denied = ["records/crossings.csv"]
  tasks.cancel_when(
    () => run("records"),
    () => {
      for kg in [9000, 0] { observe(kg) }
      _ = tasks.sleep(300ms)
      take_weighing(8000)
      _ = tasks.sleep(10ms)
      expect Desk.progress().filed == 1 and filed_weighings() == ["1:2:8000"]
      expect load("records").unfiled_weighings.is_empty()
    },
  )
}

test "a weighing that can't be filed delays no record, and is soon tried again"
    with Desk = Ledger {} {
  Fs.denied = ["records/weighings.csv"]
  tasks.cancel_when(
    () => run("records"),
    () => {
      take_weighing(9000)
      _ = tasks.sleep(300ms)
      observe(0)
      _ = tasks.sleep(250ms)
      expect filed_records() == ["1:9000"] and Desk.progress() == Progress { taken: 1, filed: 0 }
      Fs.denied = []
      _ = tasks.sleep(250ms)
      expect Desk.progress().filed == 1 and filed_weighings() == ["1:1:9000"]
    },
  )
}

test "weighings that couldn't be filed before a stop are filed after the restart" {
  Fs.denied = ["records/weighings.csv"]
  expect drive_trucks(2, with_tickets: true) fails io.Error { reason: :denied, .. }
  expect Printer.tickets.is_empty() and load("records").unfiled_records.is_empty()
  Fs.denied = []
  drive_trucks(2, with_tickets: true)
  expect filed_weighings() == ["1:1:1000", "2:2:2000"] and filed_records() == ["1:1000", "2:2000"]
}

test "weighings that are taken while the clerk is writing are filed too" with Desk = Ledger {} {
  simulate(only: [], () => {
    cores.each(2, core => if core == 0 {
      for kg in [1000, 2000, 3000] {
        take_weighing(kg)
        _ = tasks.yield_now()
      }
    } else {
      _ = catch_up("records")
    })
  })

  expect filed_weighings().size == Desk.progress().filed
  _ = catch_up("records")
  expect filed_weighings() == ["1:1:1000", "2:1:2000", "3:1:3000"]
}

fn expect_no_weighing_lost() {
  expect Printer.tickets.all(line => filed_weighings().has(line))
  drive_trucks(3, with_tickets: true)
  expect filed_weighings() == ["1:1:1000", "2:2:2000", "3:3:3000"]
  expect filed_records() == ["1:1000", "2:2000", "3:3000"]
}

test "through crashes and disk errors, an answered weighing is in the file, once" {
  simulate(() => sim.with_crashes(() => drive_trucks(2, with_tickets: true) catch _ {}))
  Disk.restart(Sim.below(9))
  expect_no_weighing_lost()
}

test "a line outlasts a crash just after its sync has failed, and a later power cut" {
  simulate(
    replay: "error(Disk.sync_yielding, 17, failed(other)), crash_after(Disk.size, 1), order(139407075)",
    () => sim.with_crashes(() => drive_trucks(2, with_tickets: true) catch _ {}),
  )

  Disk.restart(each(0..9))
  expect_no_weighing_lost()
}

test "whenever the power fails, an answered weighing is in the file, once" {
  Disk.power_loss_after = each(0..90)
  drive_trucks(2, with_tickets: true) catch _ {}
  Disk.restart(each(0..6))
  Disk.power_loss_after = -1
  expect_no_weighing_lost()
}

test "after any two failed changes to the disk, a filed weighing outlasts a power cut"
    with Desk = Ledger {} {
  if each(false, true) {
    take_weighing(1000)
    _ = catch_up("records")
  }

  Fs.failing_changes = [each(0..16), each(0..16)]
  for kg in [2000, 3000] { take_weighing(kg) }
  for _ in 0..3 {
    _ = catch_up("records") catch _ { continue }
  }

  expected = filed_weighings()
  expect expected.size == Desk.progress().taken and expected.size == Desk.progress().filed
  Disk.restart(0)
  expect filed_weighings() == expected
}
