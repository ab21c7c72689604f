// The clerk's files, which have a line of CSV for each crossing and for each weighing.
import io
import time
import ./crossings { Record, Weighing }

const records_header = "crossing,arrived,left,weight_kg,peak_kg,flags\n"
const weighings_header = "weighing,crossing,time,listener,weight_kg\n"

// A disk that loses power may leave this much rubbish after what was being written.
const max_rubbish_bytes = 64 * 1024

fn flags(record: Record) -> List<Text> {
  // Rule 3: a crossing is flagged if the truck never settled.
  claim result.has("UNSETTLED") == (record.crossing.weight is none)
  claim result.has("INTERRUPTED") == record.crossing.interrupted
  claim result.has("OFF_ZERO") == record.crossing.off_zero
  claim result.has("REWEIGHED") == record.is_reweighed()
  claim result.has("MISSED")
    == (record.crossing.weight is not none
      and any name in record.trade_ports { not record.crossing.last_weighings.has(name) })

  // Every flag but one keeps a weight from being offered late.
  claim record.is_doubtful() == any word in result { word != "MISSED" }

  crossing = record.crossing
  var words = List<Text>()
  if crossing.weight is none { words.push("UNSETTLED") }
  if record.is_partial() { words.push("PARTIAL") }
  if record.is_reweighed() { words.push("REWEIGHED") }
  if record.is_missed() { words.push("MISSED") }
  if crossing.off_zero { words.push("OFF_ZERO") }
  if crossing.interrupted { words.push("INTERRUPTED") }
  words
}

// No cell can hold a comma or a quote, so none is quoted.
pub fn record_line(record: Record) -> Text {
  // The flags reach the clerk, in the last cell.
  claim if record.is_reweighed() { result.contains("REWEIGHED") }
  claim if record.crossing.interrupted { result.ends_with("INTERRUPTED\n") }
  claim if record.crossing.off_zero {
    result.ends_with("OFF_ZERO\n") or result.ends_with("OFF_ZERO INTERRUPTED\n")
  }

  claim if record.crossing.weight is none {
    match (record.crossing.off_zero, record.crossing.interrupted) {
      (false, false) => result.ends_with(",UNSETTLED\n")
      (false, true) => result.ends_with(",UNSETTLED INTERRUPTED\n")
      (true, false) => result.ends_with(",UNSETTLED OFF_ZERO\n")
      (true, true) => result.ends_with(",UNSETTLED OFF_ZERO INTERRUPTED\n")
    }
  }

  crossing = record.crossing
  times = "{to_the_second(crossing.arrived)},{to_the_second(record.left)}"
  weight = if record.weight() is some(kg) { "{kg}" } else { "" }
  "{crossing.number},{times},{weight},{crossing.peak},{flags(record).join(" ")}\n"
}

// A trade port's name can't hold a comma or a quote either.
pub fn weighing_line(weighing: Weighing) -> Text {
  taken = to_the_second(weighing.time)
  "{weighing.number},{weighing.crossing},{taken},{weighing.listener},{weighing.kg}\n"
}

fn to_the_second(moment: Moment) -> Text { time.format(moment).first_bytes(19) + "Z" }

pub fn append_records(path: Path, records: [Record]) {
  // No record is left out.
  claim if succeeds {
    last append_lines(_, _, lines) returned _ and lines == records.map(record_line)
  }

  append_lines(path, records_header, records.map(record_line))
}

pub fn append_weighings(path: Path, weighings: [Weighing]) {
  claim if succeeds {
    last append_lines(_, _, lines) returned _ and lines == weighings.map(weighing_line)
  }

  append_lines(path, weighings_header, weighings.map(weighing_line))
}

// Adds the lines durably. After a failure or a crash, call it again with the same ones first, and
// it adds only what's missing.
fn append_lines(path: Path, header: Str, lines: [Text]) {
  // It doesn't succeed until all that it has added is on the disk.
  claim if succeeds { io.Appender.add never failed and io.Appender.sync returned _ }
  claim before io.Appender.add(_, _) { io.Appender.sync never called }

  // No line is left out.
  claim if succeeds {
    last add_missing(_, written, _) returned _ and written == lines
  }

  var file = io.open_appender(path, wait: 0s)
  tail = mend_tail(edit file, header, lines)
  if file.size == 0 { file.add(header) }
  add_missing(edit file, lines, tail.whole)
  file.sync()
  if tail.may_be_unsynced(header, lines) { replace_with_copy(path, file.file, tail, lines) }
}

// The part of a file, from `start` on, that an earlier try may have written to.
data Tail {
  start: Int,
  whole: List<u8>,         // the lines that were found whole
  foreign: List<u8> = [],  // someone else's unfinished line after them, which now has an ending
}

// Makes the file end with a whole line. It cuts off only what an earlier try left torn.
fn mend_tail(edit file: io.Appender, header: Str, lines: [Text]) -> Tail {
  start = max(file.size - lines.sum(text => text.size) - max_rubbish_bytes, 0)
  end = file.file.read_exact(start, file.size - start) else fail file.file.error(:changed)
  whole = whole_lines(end[..find_hole(end, header + lines.join("")) else end.size])
  unfinished = end[whole.size..]
  if unfinished.is_empty() { return Tail { start, whole } }

  if is_torn(unfinished, header, lines) {
    file.cut_to(start + whole.size)
    Tail { start, whole }
  } else {
    file.add("\n")
    Tail { start, whole, foreign: concat([unfinished, "\n"]) }
  }
}

// What an earlier try left may have met a failed sync. Then it reads back, but no later sync saves
// it or the lines next to it. A try at a new file may have got no further than the header, and that
// can't be told from a file that the clerk has emptied down to its header.
fn Tail.may_be_unsynced(self, header: Str, lines: [Text]) -> Bool {
  @whole == header or lines.any(text => @whole.contains("\n{text}"))
}

// Cutting the tail off to write it again could take an answered weighing out of the file.
fn replace_with_copy(path: Path, file: io.File, tail: Tail, lines: [Text]) {
  io.save_with(path, add => {
    file.read_with(max_bytes: tail.start, add)

    // If the tail were read again, it might have turned to zeros.
    add(tail.whole)
    add(tail.foreign)
    for text in lines {
      if not tail.whole.contains("\n{text}") { add(text) }
    }
  })
}

fn add_missing(edit file: io.Appender, lines: [Text], found: [u8]) {
  // Each line that isn't there yet is added once, in order.
  claim if succeeds {
    file.added
      == old file.added
        + lines.flat_map(text => if found.contains("\n" + text) { [] } else { text.bytes })
  }

  for text in lines {
    if not found.contains("\n{text}") { file.add(text) }
  }
}

fn whole_lines(bytes: [u8]) -> [u8] { bytes[..bytes.find_last('\n').map(at => at + 1) else 0] }

// A crash leaves the start of a line, and a power cut may add zeros.
fn is_torn(unfinished: [u8], header: Str, lines: [Text]) -> Bool {
  (begun, _) = unfinished.cut(0)
  header.bytes.starts_with(begun) or lines.any(text => text.bytes.starts_with(begun))
}

// A power cut may also leave zeros for one part of what was being written, and keep a later part.
// Zeros that anything else follows don't count, so that no other line is cut off with them.
fn find_hole(end: [u8], written: [u8]) -> Size? {
  hole = try end.find(0)
  damaged = end[whole_lines(end[..hole]).size..]
  for start in 0..written.size {
    starts_line = start == 0 or written[start - 1] == '\n'
    if starts_line and every at, byte in damaged { byte == 0 or written.get(start + at) == byte } {
      return hole
    }
  }

  none
}
