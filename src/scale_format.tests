expect parse("ST,GS,+0032480kg") == 32_480
expect parse("US,GS,-0000020kg") == -20

test "anything but a gross weight in kilograms is refused" {
  other = each(
    "",
    "ST,GS,",
    "OL,GS,+9999999kg",
    "ST,NT,+0032480kg",
    "ST,GS,+0032480lb",
    "ST,GS,+0032.48kg",
    "ST,GS,+-032480kg",
    "ST,GS,00032480kg",
    "ST,GS,+0032480kgST,GS,+0032480kg",
  )
  expect parse(other) is none
}

test "every weight reads back" (kg: Kg, is_still: Bool) { expect parse(line(kg, is_still)) == kg }

test "a line that has lost a byte is refused" (kg: Kg) {
  whole = line(kg, true).into_bytes()
  for lost in 0..whole.size {
    expect parse(concat([whole[..lost], whole[lost + 1..]])) is none
  }
}
