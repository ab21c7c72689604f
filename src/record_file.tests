import system { FakeDisk }
import ./crossings { Crossing }
import ./rules { Kg }

with Fs, Disk, FileInfo, FileControl = FakeDisk.new()

fn record(number: Size, weight: Kg?, peak: Kg = 33_000, interrupted: Bool = false) -> Record {
  arrived = time.parse("2027-01-07T09:30:00.750Z") else panic("that's a time")
  Record { crossing: Crossing { number, arrived, peak, weight, interrupted }, left: arrived + 42s }
}

const two_trucks = "crossing,arrived,left,weight_kg,peak_kg,flags\n"
  + "1,2027-01-07T09:30:00Z,2027-01-07T09:30:42Z,32480,33000,\n"
  + "2,2027-01-07T09:30:00Z,2027-01-07T09:30:42Z,,33000,UNSETTLED\n"

test "each crossing is a line, and one that never settled has a flag and no weight" {
  append_records("out.csv", [record(1, 32_480)])
  append_records("out.csv", [record(2, none)])
  expect io.read_text("out.csv") == two_trucks
}

test "a weight that's far below the peak is flagged" {
  expect flags(record(1, 20_000, peak: 25_000)).is_empty()
  expect flags(record(1, 20_000, peak: 25_001)) == ["PARTIAL"]
}

expect record_line(record(1, none, interrupted: true)).ends_with(",,33000,UNSETTLED INTERRUPTED\n")

test "wherever a crash cuts the file, the next try finishes it" {
  zeros = List.filled(each(0, 5000), u8(0))
  Fs.files["out.csv"] = concat([two_trucks[..each(0..=two_trucks.size)], zeros])
  append_records("out.csv", [record(1, 32_480), record(2, none)])
  expect io.read_text("out.csv") == two_trucks
}

test "wherever a power cut leaves zeros in what was written, the next try mends it" {
  hole = each(0..two_trucks.size)
  var torn = copy two_trucks.bytes
  for at in hole..min(hole + each(1, records_header.size), torn.size) { torn[at] = 0 }
  Fs.files["out.csv"] = torn
  append_records("out.csv", [record(1, 32_480), record(2, none)])
  expect io.read_text("out.csv") == two_trucks
}

test "lines that were filed after some zeros are kept" {
  damaged = records_header + "\u{0}\u{0}" + record_line(record(1, none))
  io.save("out.csv", damaged)
  number = each(2, 11)
  append_records("out.csv", [record(number, none)])
  expect io.read_text("out.csv") == damaged + record_line(record(number, none))
}

test "lines that a killed run wrote but didn't sync are made to outlast a power cut" {
  io.open_to_write("out.csv").add(two_trucks)
  append_records("out.csv", [record(1, 32_480), record(2, none)])
  Disk.restart(each(0..6))
  expect io.read_text("out.csv") == two_trucks
}

test "a last line that the clerk left without an ending is kept" {
  io.save("out.csv", two_trucks + "checked by Ann")
  append_records("out.csv", [record(2, none), record(3, none)][each(0, 1)..])
  expect io.read_text("out.csv") == two_trucks + "checked by Ann\n" + record_line(record(3, none))
}

test "a long file isn't given its last records twice" {
  records = List.filled_by(2000, index => record(index + 1, 32_480))
  append_records("out.csv", records)
  append_records("out.csv", records[1990..])
  expect io.read_text("out.csv") == records_header + records.map(record_line).join("")
}

test "a line isn't mistaken for the end of another" {
  append_records("out.csv", [record(11, none)])
  append_records("out.csv", [record(1, none)])
  expect io.read_text("out.csv").lines().size == 3
}

test "each weighing is a line, and wherever a crash cuts them, the next try finishes the file" {
  taken = time.parse("2027-01-08T09:30:12.900Z") else panic("that's a time")
  expected = "weighing,crossing,time,listener,weight_kg\n"
    + "1,7,2027-01-08T09:30:12Z,printer,32480\n"
    + "2,7,2027-01-08T09:30:12Z,stock,32560\n"
  Fs.files["out.csv"] = copy expected.bytes[..each(0..=expected.size)]
  append_weighings("out.csv", [
    Weighing { number: 1, crossing: 7, time: taken, listener: "printer", kg: 32_480 },
    Weighing { number: 2, crossing: 7, time: taken, listener: "stock", kg: 32_560 },
  ])

  expect io.read_text("out.csv") == expected
}
