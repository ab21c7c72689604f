import ./formats { Message }
import ./record_file
import ./requests { Conversation }
import ./site { Line, Load, Site, Step, short_rules }

test "a truck arrives, settles and leaves" {
  var site = Site()
  site.hold(0, 3s)
  expect site.bridge.view(site.at) == View { status: :empty(0), truck: none }
  site.hold(33_000, 1s)
  site.hold(32_480, 3s)
  expect site.bridge.view(site.at) == View { status: :moving(32_480), truck: 1 }
  site.hold(32_480, 100ms)
  expect site.status() == :settled(32_480) and site.records.is_empty()
  site.hold(0, 1s)

  expect site.weights() == [32_480]
  expect site.records[0].crossing is Crossing { number: 1, peak: 33_000, interrupted: false, .. }
}

test "a truck that rolls through has no weight, and doesn't get the last truck's" {
  var site = Site()
  site.play([(30_000, 5s), (0, 1s), (18_000, 2s), (0, 1s)])
  expect site.weights() == [30_000, none]
}

test "a truck that pauses with one axle on is recorded at its whole weight" {
  var site = Site()
  for kg in [9000, 30_000, 21_000, 0] { site.hold(kg, 5s) }
  expect site.weights() == [30_000]
}

test "trucks that follow without the deck clearing are one crossing" {
  var site = Site()
  for kg in [20_000, each(201, -201), 30_000, 200] { site.hold(kg, 5s) }
  expect site.weights() == [30_000]
}

test "a stray zero doesn't split a crossing" {
  var site = Site()
  site.play([(30_000, 5s), (0, 500ms), (30_000, 5s), (0, 600ms)])
  expect site.weights() == [30_000]
}

test "a person on the deck is no crossing, and spilled rock is no truck's weight" {
  var site = Site()
  for kg in [90, 999, 0] { site.hold(kg, 5s) }
  expect site.records.is_empty()
  site.hold(25_000, 1s)
  site.hold(600, 5s)
  expect site.status() == :empty(600)
  site.hold(0, 1s)
  expect site.weights() == [none]
}

test "the lightest truck is weighed even if it settles a flicker light" {
  var site = Site()
  site.play([(1000, 1s), (990, 5s)])
  expect site.status() == :settled(990)
  site.hold(0, 1s)
  expect site.weights() == [990]
}

test "a scale that has never spoken is unavailable" {
  expect Bridge(Rules {}, Deck()).view(Clock.monotonic()).status == :unavailable
}

test "a silent scale is unavailable, and has to settle again when it's back" {
  var site = Site()
  site.hold(30_000, 5s)
  site.at += 999ms
  expect site.status() == :settled(30_000)
  site.at += 1ms
  expect site.status() == :unavailable
  site.hold(30_000, 3s)
  expect site.status() == :moving(30_000)
  site.hold(0, 1s)
  expect site.weights() == [30_000] and site.records[0].crossing.interrupted
}

test "a zero on each side of a silence doesn't end a crossing" {
  var site = Site()
  site.hold(30_000, 5s)
  site.hold(0, 100ms)
  site.at += 10s
  site.hold(0, 100ms)
  expect site.records.is_empty()
}

test "a zero on each side of some damaged lines doesn't split a crossing" {
  var site = Site()
  site.hold(30_000, 3500ms)
  site.hold(0, 100ms)
  site.garble(600ms)
  site.play([(0, 100ms), (30_000, 3500ms), (0, 1s)])
  expect site.weights() == [30_000] and site.records[0].crossing.interrupted
}

test "a zero on each side of a pause that's too short to be a silence doesn't split a crossing" {
  var site = Site()
  site.hold(30_000, 3500ms)
  site.hold(0, 100ms)
  site.at += 600ms
  site.play([(0, 100ms), (30_000, 3500ms), (0, 1s)])
  expect site.weights() == [30_000]
}

test "a slow scale ends a crossing with its third zero" {
  var site = Site()
  site.hold(30_000, 5s)
  for _ in 0..3 {
    expect site.records.is_empty()
    site.at += 800ms
    site.hold(0, 100ms)
  }

  expect site.weights() == [30_000] and not site.records[0].crossing.interrupted
}

test "with no time to clear, one zero ends a crossing" {
  var site = Site.with_no_readings(Rules { clear: 0s })
  site.hold(30_000, 5s)
  site.hold(0, 100ms)
  expect site.weights() == [30_000]
}

test "after a damaged line, the deck has to be clear for the whole time again" {
  var site = Site()
  site.hold(30_000, 5s)
  site.hold(0, 500ms)
  site.garble(100ms)
  site.hold(0, 500ms)
  expect site.records.is_empty()
  site.hold(0, 100ms)
  expect site.weights() == [30_000]
}

test "a load that comes back from zero flags the crossing, if it was gone for 500 ms" {
  (zeros, is_flagged) = each((300ms, false), (400ms, true))
  var site = Site()
  site.play([(20_000, 5s), (0, zeros), (30_000, 5s), (0, 1s)])
  expect site.weights() == [30_000] and site.records[0].crossing.interrupted == is_flagged
}

test "two trucks that a noisy line runs together are flagged" {
  last_zeros = each(300ms, 400ms)
  var site = Site()
  site.hold(20_000, 5s)
  for _ in 0..2 {
    site.hold(0, 400ms)
    site.garble(100ms)
  }

  site.play([(0, last_zeros), (30_000, 5s), (0, 1s)])
  expect site.weights() == [30_000] and site.records[0].crossing.interrupted
}

test "one damaged line doesn't join two trucks without a flag" {
  var site = Site()
  site.play([(30_000, 5s), (0, 500ms)])
  site.garble(100ms)
  site.play([(0, 500ms), (20_000, 5s), (0, 1s)])
  expect site.weights() == [30_000] and site.records[0].crossing.interrupted
}

test "a waiting request isn't given the weight of a truck that a noisy line has joined to its own" {
  var site = Site(), printer = Conversation(:ticket, 15s)
  site.hold(30_000, 1s)
  var answers = printer.respond("P\r", site.bridge.view(site.at), site.at)
  for tenth in 0..80 {
    if tenth >= 30 {
      site.hold(20_000, 100ms)
    } else if tenth % 5 == 4 {
      site.garble(100ms)
    } else {
      site.hold(0, 100ms)
    }

    answers += printer.respond("", site.bridge.view(site.at), site.at)
  }

  expect answers == [:no_truck]
  expect printer.respond("P\r", site.bridge.view(site.at), site.at) == [:status(:settled(20_000))]
}

test "on a muddy deck, a waiting request isn't given the next truck's weight" {
  var site = Site(50ms)
  site.hold(30_000, 1s)
  site.serve_printer("P\r")
  site.play([(30_000, 500ms), (each(250, -300, 979), 2s), (18_000, 4s), (0, 1s)])
  expect site.answers == [:no_truck]
  expect site.summaries() == ["18000,30000,PARTIAL INTERRUPTED"]
}

test "a request that's read late is only about this truck if it was sent after the last one left" {
  var site = Site()
  site.play([(30_000, 1s), (each(0, 250), 600ms), (18_000, 200ms)])
  (age, expected) = each((200ms, Message.no_truck), (50ms, Message.status(:settled(18_000))))
  site.answers = site.printer.respond("P\r", site.bridge.view(site.at, site.at - age), site.at)
  site.hold(18_000, 4s)
  expect site.answers == [expected]
}

test "a load that comes back from light flags the crossing, if it was gone for 500 ms" {
  (dip, dip_time, is_flagged) = each((979, 400ms, false), (979, 450ms, true), (980, 2s, false))
  var site = Site(50ms)
  site.play([(20_000, 4s), (dip, dip_time), (30_000, 4s), (0, 1s)])
  expect site.weights() == [30_000] and site.records[0].crossing.interrupted == is_flagged
}

test "a light load that comes back from zero flags the crossing too" {
  var site = Site()
  site.play([(30_000, 4s), (0, 400ms), (250, 1s), (0, 1s)])
  expect site.summaries() == ["30000,30000,INTERRUPTED"]
}

test "a truck that bounces and drives off slowly isn't flagged" {
  var site = Site(50ms)
  site.play([(30_000, 4s), (600, 200ms), (30_000, 4s), (600, 1s), (0, 1s)])
  expect site.summaries() == ["30000,30000,"]
}

test "trucks that a muddy deck runs together are flagged as off zero" {
  var site = Site(50ms)
  for kg in [32_480, 250, 18_000, 250, 25_000, 250] { site.hold(kg, 4s) }
  expect site.status() == :empty(250)
  site.hold(0, 1s)
  expect site.summaries() == ["32480,32480,OFF_ZERO INTERRUPTED"]
}

test "a crossing is off zero if the deck settles light, but not near zero" {
  (kg, flags) = each((200, ""), (201, "OFF_ZERO"), (-201, "OFF_ZERO"), (979, "OFF_ZERO"), (980, ""))
  var site = Site(50ms)
  site.play([(30_000, 4s), (kg, 4s), (0, 1s)])
  expect site.summaries() == ["30000,30000,{flags}"]
}

test "a deck that's clear isn't off zero, even if its stable weight is a flicker too far out" {
  var site = Site()
  site.hold(205, 4s)
  expect site.bridge.zero_error == 205
  site.hold(195, 1s)
  expect site.status() == :empty(205) and site.bridge.zero_error is none
}

test "only a clear deck ends a zero error" {
  var site = Site()
  site.hold(250, 4s)
  site.garble(2s)
  site.play([(0, 300ms), (30_000, 4s), (300, 4s)])
  expect site.bridge.zero_error == 250
}

test "a truck that drives onto a deck that's off zero is flagged, and the next one isn't" {
  var site = Site(50ms)
  site.play([(each(250, -300), 5s), (30_250, 5s), (0, 1s), (18_000, 5s), (0, 1s)])
  expect site.summaries() == ["30250,30250,OFF_ZERO", "18000,18000,"]
}

test "a deck that was off zero flags the next truck, unless it's seen clear first" {
  (zeros, flags) = each((500ms, "OFF_ZERO"), (550ms, ""))
  var site = Site(50ms)
  site.play([(250, 5s), (0, zeros), (30_000, 5s), (0, 1s)])
  expect site.summaries() == ["30000,30000,{flags}"]
}

test "OFF_ZERO comes after UNSETTLED or PARTIAL" {
  (stop, expected) = each((1s, ",30000,UNSETTLED OFF_ZERO"), (4s, "9000,30000,PARTIAL OFF_ZERO"))
  var site = Site()
  site.play([(9000, stop), (30_000, 1s), (250, 4s), (0, 1s)])
  expect site.summaries() == [expected]
}

fn traded(loads: [(Kg, Str)]) -> List<Text> {
  var site = Site(50ms, ["printer", "stock"])
  site.weigh_loads(loads)
  site.hold(0, 1s)
  site.summaries()
}

test "a record has the weight that the truck was billed by" {
  expect traded([(45_000, ""), (43_900, "printer stock"), (50_000, "")]) == ["43900,50000,"]
}

test "of weighings that differ at all, the first port's last is recorded, and flagged" {
  expect traded([(32_480, "printer"), (32_560, "stock")]) == ["32480,32560,REWEIGHED"]
  expect traded([(32_480, "stock"), (32_481, "printer")]) == ["32481,32481,REWEIGHED"]
  expect traded([(32_560, "printer"), (32_480, "printer stock")]) == ["32480,32560,REWEIGHED"]
}

test "a truck that settles is missed unless every trade port weighs it" {
  expect traded([(30_000, "printer stock"), (0, ""), (20_000, "")])
    == ["30000,30000,", "20000,20000,MISSED"]
  expect traded([(31_000, ""), (30_000, "stock")]) == ["30000,31000,MISSED"]

  var site = Site(50ms, ["printer"])
  for kg in [18_000, 0] { site.hold(kg, 1s) }
  expect site.summaries() == [",18000,UNSETTLED"]
}

test "PARTIAL goes by the recorded weight, and the flags keep their order" {
  expect traded([(32_480, "printer"), (250, ""), (18_000, "printer")])
    == ["18000,32480,PARTIAL REWEIGHED MISSED OFF_ZERO INTERRUPTED"]
}

test "a record goes by the ports that are named at its end, but no weighing is forgotten" {
  (ports, expected) = each(
    ("stock printer", "31000,32000,REWEIGHED INTERRUPTED"),
    ("printer", "30000,32000,REWEIGHED INTERRUPTED"),
    ("kiosk stock", "31000,32000,REWEIGHED MISSED INTERRUPTED"),
    ("", "32000,32000,REWEIGHED INTERRUPTED"),
  )

  var site = Site(50ms, ["printer", "stock"])
  site.weigh_loads([(30_000, "printer"), (31_000, "stock"), (32_000, "")])
  site.bridge = Bridge(Rules {}, site.bridge.deck, ports.words().map(name => copy name))
  site.hold(0, 1s)
  expect site.summaries() == [expected]
}

type Asker = printer | stock | retired
type Extra = Int where 0 <= it <= 2

test "a record is what a list of all of its weighings gives" (weighings: [(Asker, Extra)]) {
  var site = Site(100ms, ["printer", "stock"])
  site.hold(30_002, 4s)
  for (asker, extra) in weighings { site.bridge.bill(asker.name, 30_000 + extra) }
  site.hold(0, 1s)

  lasts = [Asker.printer, :stock].filter_map(port => {
    weighings.last_where(weighing => weighing.0 == port).map(weighing => weighing.1)
  })

  recorded = lasts.first() else 2
  var flags = List<Text>()
  if weighings.any(weighing => weighing.1 != recorded) { flags.push("REWEIGHED") }
  if lasts.size < 2 { flags.push("MISSED") }
  expect site.summaries() == ["{30_000 + recorded},30002,{flags.join(" ")}"]
}

test "a noisy line that only delays the end of a crossing doesn't flag it" {
  var site = Site()
  site.hold(20_000, 5s)
  for _ in 0..10 {
    site.hold(0, 400ms)
    site.garble(100ms)
  }

  site.hold(0, 1s)
  expect site.weights() == [20_000] and not site.records[0].crossing.interrupted
}

test "a damaged line starts the period again, and doesn't keep the scale available" {
  var site = Site()
  site.hold(30_000, 5s)
  site.damage_line()
  expect site.status() == :moving(30_000)
  site.at += 1s
  site.damage_line()
  expect site.status() == :unavailable
}

type Tonnes = Int where 1 <= it <= 60
type Seconds = Int where 1 <= it <= 5

test "each truck gets one record, with a weight if it stood still" (trucks: [(Tonnes, Seconds)]) {
  var site = Site()
  for (tonnes, seconds) in trucks {
    site.hold(tonnes * 1000, 1s * seconds)
    site.hold(0, 1s)
  }

  expect site.records.size == trucks.size
  for index, (tonnes, seconds) in trucks {
    expect site.records[index].crossing.number == index + 1
    expect site.weights()[index] == if seconds > 3 { tonnes * 1000 } else { none }
  }
}

// Looks for `count` or more last lines that span `time`, have no break, and are all from `low` to
// `high`.
fn has_stayed(lines: [Line], low: Int, high: Int, time: Duration, count: Int) -> Bool {
  any start in 0..=lines.size - count {
    lines[lines.size - 1].at - lines[start].at >= time
      and lines[start..].all(line => low <= line.kg <= high)
      and every i in start + 1..lines.size {
        not lines[i].follows_damage and lines[i].at - lines[i - 1].at < 300ms
      }
  }
}

// Works out what README.md promises of the crossing from line `first` to line `last`.
fn expected_crossing(lines: [Line], number: Size, first: Size, last: Size) -> Crossing {
  var weights = List<Kg>(), off_zero = false
  var last_clear = 0
  for i in 0..first {
    if has_stayed(lines[..i + 1], -200, 200, 200ms, 3) { last_clear = i }
  }

  for i in last_clear..=last {
    kg = lines[i].kg
    if not has_stayed(lines[..i + 1], kg, kg, 300ms, 1) { continue }
    if kg >= 1000 { weights.push(kg) } else if kg.abs() > 200 { off_zero = true }
  }

  loads = lines[first..last].filter(line => line.kg > 200)
  has_silence = any i in first..=last { lines[i].at - lines[i - 1].at >= 300ms }

  // Even one line that's near zero, or light, puts two loads 200 ms apart.
  has_late_load = any i in first + 1..last {
    (lines[i - 1].kg.abs() <= 200 and lines[i].kg.abs() > 200)
      or (lines[i - 1].kg < 980 and lines[i].kg >= 980)
  }

  Crossing {
    number,
    arrived: Moment.from_ms(first),
    peak: loads.map(line => line.kg).max() else panic("it began with a load"),
    weight: weights.max(),
    interrupted: has_silence or has_late_load,
    off_zero,
  }
}

// A line's position stands for its time of day.
fn expected_records(lines: [Line]) -> List<Record> {
  var records = List<Record>(), began: Size? = none
  for index, line in lines {
    if began is none and line.kg >= 1000 { began = index }
    if began is some(first) and has_stayed(lines[..index + 1], -200, 200, 200ms, 3) {
      crossing = expected_crossing(lines, records.size + 1, first, index)
      records.push(Record { crossing, left: Moment.from_ms(index) })
      began = none
    }
  }

  records
}

test "the records are those that a search of all the lines finds" (steps: List<Step>) {
  var site = Site.with_no_readings(short_rules)
  site.play_steps([Step.hold(:zero, 1)] + steps + [Step.hold(:zero, 3)])
  expect site.records == expected_records(site.lines) and site.bridge.deck.current is none
}

test "no request gets a weight once the deck has read light for 200 ms" (steps: List<Step>) {
  var site = Site.with_no_readings(short_rules)
  site.hold(20_000, 100ms)
  site.serve_printer("P\r")

  var has_left = false
  for step in steps + [Step.hold(:heavy, 4)] {
    if not site.answers.is_empty() { break }
    if step is :hold(load, _) and load.kg < 980 { has_left = true }
    site.play_steps([step])
  }

  expect site.answers.size == 1
  if has_left { expect site.answers[0] is not :status(:settled(_)) }
}

fn Site.with_grace(rules: Rules = Rules { grace: 5s }) -> Site { Site(50ms, ["printer"], rules) }

fn Site.grace(self) -> Grace? { @bridge.view(@at).grace }

test "a grace is open for its time from the end of a crossing, and gone when the next begins" {
  var site = Site.with_grace()
  site.play([(32_480, 5s), (0, 500ms)])
  expect site.grace() is none
  site.hold(0, 50ms)
  expect site.grace() == Grace { truck: 1, kg: 32_480, is_open: true }
  (late_by, is_open) = each((4950ms, true), (5s, false))
  site.hold(each(0, 250, 999), late_by)
  expect site.grace() == Grace { truck: 1, kg: 32_480, is_open }
  site.hold(18_000, 50ms)
  expect site.grace() is none
  site.hold(0, 1s)
  expect site.grace() is none
}

test "there's no grace by default" {
  var site = Site()
  site.play([(32_480, 5s), (0, 600ms)])
  expect site.summaries() == ["32480,32480,"] and site.grace() is none
}

test "any flag but MISSED denies a grace, even if the truck last settled at its recorded weight" {
  (kg, time, flags) = each(
    (40_000, 1s, "PARTIAL MISSED"),
    (250, 4s, "MISSED OFF_ZERO"),
    (0, 450ms, "MISSED INTERRUPTED"),
  )

  var site = Site.with_grace()
  site.play([(30_000, 5s), (kg, time), (250, 50ms), (0, 1s)])
  expect site.summaries() == ["30000,{max(kg, 30_000)},{flags}"] and site.grace() is none
}

test "a grace has the recorded weight, if the truck last settled within the tolerance of it" {
  (first_ports, last, last_ports, line, has_grace) = each(
    ("", 30_000, "", "30020,30100,MISSED", true),
    ("", 29_999, "", "30020,30100,MISSED", false),
    ("", 29_000, "printer", "29000,30100,", true),
    ("printer", 30_040, "", "30020,30100,", true),
    ("printer", 30_041, "", "30020,30100,", false),
    ("printer", 30_021, "printer", "30021,30100,REWEIGHED", false),
  )

  var site = Site.with_grace()
  site.weigh_loads([(30_020, first_ports)])
  site.hold(30_100, 200ms)
  site.weigh_loads([(last, last_ports)])
  site.hold(0, 1s)
  expect site.summaries() == [line]
  expect site.grace()?.kg == if has_grace { site.records[0].weight() } else { none }
}

test "a deck that settles at zero before its crossing ends isn't a truck that has shed load" {
  var site = Site.with_grace(Rules { clear: 4s, grace: 5s })
  for kg in [30_000, 0] { site.hold(kg, 5s) }
  expect site.grace()?.kg == 30_000
}

test "a tailgater that rolls over doesn't get the first truck's grace" {
  var site = Site.with_grace()
  site.play([(30_000, 4s), (0, 300ms), (18_000, 1s)])
  site.serve_printer("P\r")
  for kg in [18_000, 0] { site.hold(kg, 1s) }
  expect site.answers == [:no_truck] and site.grace() is none
  expect site.summaries() == ["30000,30000,MISSED"]
}

test "a truck that settles again after a light reading keeps its grace" {
  var site = Site.with_grace()
  site.play([(30_000, 4s), (0, 300ms), (30_000, 4s)])
  site.play([(15_000, 1s), (0, 200ms), (600, 200ms), (0, 1500ms)])
  expect site.grace()?.kg == 30_000 and site.summaries() == ["30000,30000,MISSED"]
}

test "a truck that drives off keeps its grace unless a load follows a light reading" (
  leaving: [Load; 4],
) {
  var site = Site.with_grace()
  site.hold(30_000, 4s)
  for load in leaving { site.hold(load.kg, 50ms) }
  site.hold(0, 1s)

  gone = leaving.find_where(load => load.kg < 980) else leaving.size
  expect (site.grace() is not none) == leaving[gone..].all(load => load.kg < 980)
  expect site.summaries() == ["30000,30000,MISSED"]
}

test "a silence ends a grace for good" {
  (pause, has_grace) = each((949ms, true), (950ms, false), (6s, false))
  var site = Site.with_grace(Rules { grace: 15s })
  site.play([(30_000, 4s), (0, 2s)])
  site.at += pause
  site.hold(0, 1s)
  expect (site.grace() is not none) == has_grace
  site.play([(18_000, 4s), (0, 1s)])
  expect site.grace()?.kg == 18_000
}

test "a grace is open to a request that lay unread, unless it may be older than the truck" {
  var site = Site.with_grace()
  arrived = site.at + 50ms
  site.play([(30_000, 5s), (0, 1s)])
  expect site.bridge.view(site.at, arrived + 1ms).grace?.is_open == true
  expect site.bridge.view(site.at, arrived).grace?.is_open == false
}

// Works out what README.md promises: the lines after which a request is answered late, and with
// which weight.
fn expected_late_answers(lines: [Line], grace: Duration) -> List<(Int, Kg)> {
  var answers = List<(Int, Kg)>()
  for record in expected_records(lines) {
    if not record_file.line(record).ends_with(",\n") { continue }
    kg = record.crossing.weight else panic("it isn't flagged")
    left = record.left.ms()

    var last_settled = 0
    for i in record.crossing.arrived.ms()..left {
      load = lines[i].kg
      if load >= 1000 and has_stayed(lines[..i + 1], load, load, 300ms, 1) { last_settled = load }
    }

    if (last_settled - kg).abs() > 20 { continue }
    for i in left..lines.size {
      if lines[i].kg >= 1000 or lines[i].at - lines[left].at >= grace { break }
      if lines[i].at - lines[i - 1].at >= 300ms { break }
      answers.push((i, kg))
    }
  }

  answers
}

test "the late answers are those that a search of all the lines finds" (
  first: List<Step>,
  leaving: Step,
  rest: List<Step>,
) {
  grace = each(0s, 400ms, 1h)
  var site = Site.with_no_readings(Rules { ..short_rules, grace })

  // Random steps seldom make a crossing with no flags, so one truck among them is likely to.
  truck: List<Step> = [:hold(:zero, 3), :hold(:heavy, 4), leaving, :hold(:zero, 3)]
  site.play_steps([Step.hold(:zero, 1)] + first + truck + rest)

  var yard = Conversation(:stock, 15s), answers = List<(Int, Kg)>()
  for index, line in site.lines {
    for answer in yard.respond("S\r\n", site.views[index], line.at) {
      // A truck that's on the deck settles at just what the scale reads.
      if answer is :status(:settled(kg)) and kg != line.kg { answers.push((index, kg)) }
    }
  }

  expect answers == expected_late_answers(site.lines, grace)
}
