import system { FakeDisk }
import ./crossings { Crossing }
import ./rules { Kg }

with Fs, Disk, FileInfo, FileControl = FakeDisk.new()

fn record(number: Size, weight: Kg?, peak: Kg = 33_000, interrupted: Bool = false) -> Record {
  arrived = time.parse("2027-01-07T09:30:00.750Z") else panic("that's a time")
  Record { crossing: Crossing { number, arrived, peak, weight, interrupted }, left: arrived + 42s }
}

const two_trucks = "crossing,arrived,left,weight_kg,peak_kg,flags\n"
  + "1,2027-01-07T09:30:00Z,2027-01-07T09:30:42Z,32480,33000,\n"
  + "2,2027-01-07T09:30:00Z,2027-01-07T09:30:42Z,,33000,UNSETTLED\n"

test "each crossing is a line, and one that never settled has a flag and no weight" {
  append("out.csv", [record(1, 32_480)])
  append("out.csv", [record(2, none)])
  expect io.read_text("out.csv") == two_trucks
}

test "a weight that's far below the peak is flagged" {
  expect flags(record(1, 20_000, peak: 25_000)).is_empty()
  expect flags(record(1, 20_000, peak: 25_001)) == ["PARTIAL"]
}

expect line(record(1, none, interrupted: true)).ends_with(",,33000,UNSETTLED INTERRUPTED\n")

test "wherever a crash cuts the file, the next try finishes it" {
  zeros = List.filled(each(0, 5000), u8(0))
  Fs.files["out.csv"] = concat([two_trucks[..each(0..=two_trucks.size)], zeros])
  append("out.csv", [record(1, 32_480), record(2, none)])
  expect io.read_text("out.csv") == two_trucks
}

test "lines that a killed run wrote but didn't sync are made to outlast a power cut" {
  io.open_to_write("out.csv").add(two_trucks)
  append("out.csv", [record(1, 32_480), record(2, none)])
  Disk.restart(each(0..6))
  expect io.read_text("out.csv") == two_trucks
}

test "a last line that the clerk left without an ending is kept" {
  io.save("out.csv", two_trucks + "checked by Ann")
  append("out.csv", [record(3, none)])
  expect io.read_text("out.csv") == two_trucks + "checked by Ann\n" + line(record(3, none))
}

test "a long file isn't given its last records twice" {
  records = List.filled_by(2000, index => record(index + 1, 32_480))
  append("out.csv", records)
  append("out.csv", records[1990..])
  expect io.read_text("out.csv") == header + records.map(line).join("")
}

test "a line isn't mistaken for the end of another" {
  append("out.csv", [record(11, none)])
  append("out.csv", [record(1, none)])
  expect io.read_text("out.csv").lines().size == 3
}
