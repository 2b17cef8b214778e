test "a frequency reads exactly in every unit" (frequency: Hz) {
  expect parse_frequency("{frequency}") == frequency
  expect parse_frequency("{frequency}Hz") == frequency
  for (unit, places) in [("kHz", 3), ("MHz", 6), ("GHz", 9)] {
    scale = Int(10).pow(places)
    expect parse_frequency("{frequency / scale}.{(frequency % scale).zero_pad(places)}{unit}")
      == frequency
  }
}

test "refuses a frequency that isn't whole, in range and in a known unit" {
  word = each(
    "1420.4057517MHz",
    "1.5",
    "-1MHz",
    "1001GHz",
    "1e999GHz",
    "99999999999999999999",
    "MHz",
    "5mHz",
  )
  expect parse_frequency(word) is none
}

test "a request with a bad count or half a route isn't guessed at" {
  rest = each(
    "",
    "0",
    "4097",
    "-1",
    "4 l",
    "4 x 1GHz low_side 356MHz low_side",
    "4 l 1GHz low 356MHz low",
  )
  expect parse("plan 1420MHz 20MHz {rest}") fails :usage(_)
}

expect parse([0xff]) fails :unknown_command
