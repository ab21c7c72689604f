// Compares the bridge with a slow model, which searches all of the scale's lines. The model has
// the thresholds of `short_rules` written out.
import ./crossings { Crossing, Record }
import ./record_file
import ./requests { Conversation }
import ./rules { Kg, Rules }
import ./site { Line, Site, Step, short_rules }

// Looks for `count` or more last lines that span `time`, have no break, and are all from `low` to
// `high`.
fn has_stayed(lines: [Line], low: Int, high: Int, time: Duration, count: Int) -> Bool {
  any start in 0..=lines.size - count {
    lines[lines.size - 1].at - lines[start].at >= time
      and lines[start..].all(line => low <= line.kg <= high)
      and every i in start + 1..lines.size {
        not lines[i].follows_damage and lines[i].at - lines[i - 1].at < 300ms
      }
  }
}

// Works out what README.md promises of the crossing from line `first` to line `last`.
fn expected_crossing(lines: [Line], number: Size, first: Size, last: Size) -> Crossing {
  var weights = List<Kg>(), off_zero = false
  var last_clear = 0
  for i in 0..first {
    if has_stayed(lines[..i + 1], -200, 200, 200ms, 3) { last_clear = i }
  }

  for i in last_clear..=last {
    kg = lines[i].kg
    if not has_stayed(lines[..i + 1], kg, kg, 300ms, 1) { continue }
    if kg >= 1000 { weights.push(kg) } else if kg.abs() > 200 { off_zero = true }
  }

  loads = lines[first..last].filter(line => line.kg > 200)
  has_silence = any i in first..=last { lines[i].at - lines[i - 1].at >= 300ms }

  // Even one line that's near zero, or light, puts two loads 200 ms apart.
  has_late_load = any i in first + 1..last {
    (lines[i - 1].kg.abs() <= 200 and lines[i].kg.abs() > 200)
      or (lines[i - 1].kg < 980 and lines[i].kg >= 980)
  }

  Crossing {
    number,
    arrived: Moment.from_ms(first),
    peak: loads.map(line => line.kg).max() else panic("it began with a load"),
    weight: weights.max(),
    interrupted: has_silence or has_late_load,
    off_zero,
  }
}

// A line's position stands for its time of day.
fn expected_records(lines: [Line]) -> List<Record> {
  var records = List<Record>(), began: Size? = none
  for index, line in lines {
    if began is none and line.kg >= 1000 { began = index }
    if began is some(first) and has_stayed(lines[..index + 1], -200, 200, 200ms, 3) {
      crossing = expected_crossing(lines, records.size + 1, first, index)
      records.push(Record { crossing, left: Moment.from_ms(index) })
      began = none
    }
  }

  records
}

test "the records are those that a search of all the lines finds" (steps: List<Step>) {
  var site = Site.with_no_readings(short_rules)
  site.play_steps([Step.hold(:zero, 1)] + steps + [Step.hold(:zero, 3)])
  expect site.records == expected_records(site.lines) and site.bridge.deck.current is none
}

// Works out what README.md promises: the lines after which a request is answered late, and with
// which weight.
fn expected_late_answers(lines: [Line], grace: Duration) -> List<(Int, Kg)> {
  var answers = List<(Int, Kg)>()
  for record in expected_records(lines) {
    if not record_file.record_line(record).ends_with(",\n") { continue }
    kg = record.crossing.weight else panic("it isn't flagged")
    left = record.left.ms()

    var last_settled = 0
    for i in record.crossing.arrived.ms()..left {
      load = lines[i].kg
      if load >= 1000 and has_stayed(lines[..i + 1], load, load, 300ms, 1) { last_settled = load }
    }

    if (last_settled - kg).abs() > 20 { continue }
    for i in left..lines.size {
      if lines[i].kg >= 1000 or lines[i].at - lines[left].at >= grace { break }
      if lines[i].at - lines[i - 1].at >= 300ms { break }
      answers.push((i, kg))
    }
  }

  answers
}

test "the late answers are those that a search of all the lines finds" (
  first: List<Step>,
  leaving: Step,
  rest: List<Step>,
) {
  grace = each(0s, 400ms, 1h)
  var site = Site.with_no_readings(Rules { ..short_rules, grace })

  // Random steps seldom make a crossing with no flags, so one truck among them is likely to.
  truck: List<Step> = [:hold(:zero, 3), :hold(:heavy, 4), leaving, :hold(:zero, 3)]
  site.play_steps([Step.hold(:zero, 1)] + first + truck + rest)

  var yard = Conversation(:stock, 15s), answers = List<(Int, Kg)>()
  for index, line in site.lines {
    for answer in yard.respond("S\r\n", site.views[index], line.at).answers {
      // A truck that's on the deck settles at just what the scale reads.
      if answer is :status(:settled(kg)) and kg != line.kg { answers.push((index, kg)) }
    }
  }

  expect answers == expected_late_answers(site.lines, grace)
}
