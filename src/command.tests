test "a frequency reads exactly in every unit" (frequency: Hz) {
  expect parse_frequency("{frequency}") == frequency
  expect parse_frequency("{frequency}Hz") == frequency
  for (unit, places) in [("", 0), ("Hz", 0), ("kHz", 3), ("MHz", 6), ("GHz", 9)] {
    digits = frequency.zero_pad(places + 1)
    point = digits.size - places
    number = "{digits[..point]}.{digits[point..]}"
    for spelling in [number, "{number}0", "+{number}000", "{frequency}e-{places}"] {
      expect parse_frequency("{spelling}{unit}") == frequency
    }

    // A tenth of a hertz more is never rounded away.
    expect parse_frequency("{number}1{unit}") is none
  }
}

expect parse_frequency("1420000000.0Hz") == 1_420_000_000

test "a request reads exactly as it's written" (
  center: Hz,
  width: Hz,
  channels: ChannelCount,
  feed: Feed,
  lo1: Hz,
  mix1: Conversion,
  lo2: Hz,
  mix2: Conversion,
) {
  route = Route {
    feed,
    first: Mixer { oscillator: lo1, conversion: mix1 },
    second: Mixer { oscillator: lo2, conversion: mix2 },
  }

  settings = " {feed.name} {lo1} {mix1.name} {lo2} {mix2.name}"
  for is_given in [false, true] {
    request = Request { center, width, channels, route: if is_given { route } else { none } }
    words = "{center} {width} {channels}" + if is_given { settings } else { "" }
    expect parse("plan {words}") == :plan(request)
    expect parse("tune {words}") == :tune(request)
  }
}

test "gains and recordings read exactly as they're written" (
  gains: Gains,
  setup: Size,
  seconds: RecordingSeconds,
) {
  expect parse("gain {gains.first} {gains.second}") == :gain(gains)
  expect parse("record {setup} {seconds}") == :record(setup, seconds)
}

test "refuses a frequency that isn't whole, in range and in a known unit" {
  word = each(
    "1420.4057517MHz",
    "1.5",
    "-1MHz",
    "1001GHz",
    "1e999GHz",
    "99999999999999999999",
    "MHz",
    "5mHz",
  )
  expect parse_frequency(word) is none
}

test "a request with a bad count or half a route isn't guessed at" {
  rest = each(
    "",
    "0",
    "4097",
    "-1",
    "4 l",
    "4 x 1GHz low_side 356MHz low_side",
    "4 l 1GHz low 356MHz low",
    "4 l 1GHz low_side 356MHz low_side extra",
  )
  expect parse("plan 1420MHz 20MHz {rest}") fails :usage(_)
}

expect parse([0xff]) fails :unknown_command
