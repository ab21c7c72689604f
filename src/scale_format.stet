// The scale's own format: a line such as `ST,GS,+0032480kg` for each reading.
import ./rules { Kg }

// Every line has this many bytes, not counting its ending.
pub const width = 16

// ST and US are the scale's own opinion of whether it's stable, which is ignored. Returns none for
// any other line, including an overload, a net weight or another unit.
pub fn parse(line: [u8]) -> Kg? {
  // A line that has lost or gained a byte is never taken for a weight.
  claim if result is not none { line.size == width }

  signed = try (line.strip_prefix("ST,GS,") else line.strip_prefix("US,GS,"))
  [sign, ..] = signed else return none
  digits = try signed[1..].strip_suffix("kg")

  // The format has no checksum, so only the width can show that a digit was lost.
  if digits.size != 7 { return none }
  size = try Kg.of(try digits.parse_digits(10))
  match sign {
    '+' => size
    '-' => -size
    else => none
  }
}

pub fn line(kg: Kg, is_still: Bool) -> Text {
  claim result.size == width and every byte in result.bytes { byte is not '\r' | '\n' }

  "{if is_still { "ST" } else { "US" }},GS,{if kg < 0 { "-" } else { "+" }}{kg.abs().zero_pad(7)}kg"
}
