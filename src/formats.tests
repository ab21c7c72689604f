fn in_each_format(message: Message) -> List<Text> {
  Format.all.map(format => format.write(message))
}

test "each status has its own words in each format" {
  expect in_each_format(:status(:settled(32_480)))
    == ["GROSS     32.480 t\r\n", "\u{2}S   32480\r", "WS,+0032480\r\n"]
  expect in_each_format(:status(:moving(9005)))
    == ["MOTION     9.005 t\r\n", "\u{2}M    9005\r", "WM,+0009005\r\n"]
  expect in_each_format(:status(:empty(-20)))
    == ["EMPTY     -0.020 t\r\n", "\u{2}E     -20\r", "WE,-0000020\r\n"]
}

test "a message with no weight has no digits for a program to mistake for one" {
  expect in_each_format(:status(:unavailable))
    == ["SCALE UNAVAILABLE \r\n", "\u{2}U--------\r", "WU,????????\r\n"]
  expect in_each_format(:no_truck)
    == ["NO TRUCK          \r\n", "\u{2}N--------\r", "WN,????????\r\n"]
  expect in_each_format(:not_settled)
    == ["NOT SETTLED       \r\n", "\u{2}T--------\r", "WT,????????\r\n"]
  expect in_each_format(:not_recorded)
    == ["NOT RECORDED      \r\n", "\u{2}R--------\r", "WR,????????\r\n"]
  expect in_each_format(:bad_request)
    == ["BAD REQUEST       \r\n", "\u{2}?--------\r", "W?,????????\r\n"]
}

test "every message has its format's width" (format: Format, message: Message) {
  expect format.write(message).size == format.width + format.ending.size
}

test "every format gives the weight to the kilogram" (kg: Kg) {
  [ticket, display, stock] = in_each_format(:status(:settled(kg))) else panic("three formats")
  expect ticket[7..16].trim().replace(".", "").to_int() == kg
  expect display[2..10].trim().to_int() == kg
  expect stock[3..11].to_int() == kg
}

expect ["W", "P", "S", "PP"].map(word => Format.ticket.request(word))
  == [:current, :stable, :unknown, :unknown]

expect ["\u{5}", "S"].map(word => Format.display.request(word)) == [:current, :stable]
expect ["SI", "S"].map(word => Format.stock.request(word)) == [:current, :stable]
