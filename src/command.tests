import ./interference { Interferer }

test "a frequency reads exactly in every unit" (frequency: Hz) {
  expect parse_frequency("{frequency}") == frequency
  expect parse_frequency("{frequency}Hz") == frequency
  for (unit, places) in [("", 0), ("Hz", 0), ("kHz", 3), ("MHz", 6), ("GHz", 9)] {
    digits = frequency.zero_pad(places + 1)
    point = digits.size - places
    number = "{digits[..point]}.{digits[point..]}"
    for spelling in [number, "{number}0", "+{number}000", "{frequency}e-{places}"] {
      expect parse_frequency("{spelling}{unit}") == frequency
    }

    // A tenth of a hertz more is never rounded away.
    expect parse_frequency("{number}1{unit}") is none
  }
}

expect parse_frequency("1420000000.0Hz") == 1_420_000_000

test "a request reads exactly as it's written" (
  center: Hz,
  width: Hz,
  channels: ChannelCount,
  feed: Feed,
  lo1: Hz,
  mix1: Conversion,
  lo2: Hz,
  mix2: Conversion,
) {
  route = Route {
    feed,
    first: Mixer { oscillator: lo1, conversion: mix1 },
    second: Mixer { oscillator: lo2, conversion: mix2 },
  }

  settings = " {feed.name} {lo1} {mix1.name} {lo2} {mix2.name}"
  for is_given in [false, true] {
    request = Request { center, width, channels, route: if is_given { route } else { none } }
    words = "{center} {width} {channels}" + if is_given { settings } else { "" }
    expect parse("plan {words}") == :plan(request)
    expect parse("tune {words}") == :tune(request)
  }
}

test "gains and recordings read exactly as they're written" (
  gains: Gains,
  setup: Size,
  seconds: RecordingSeconds,
) {
  expect parse("gain {gains.first} {gains.second}") == :gain(gains, none)
  expect parse("record {setup} {seconds}") == :record(setup, seconds)
}

test "a shift or a gain reads its setup exactly" (offset: Offset, gains: Gains, setup: Size) {
  expect parse("shift {offset} from {setup}") == :shift(offset, setup)
  expect parse("gain {gains.first} {gains.second} from {setup}") == :gain(gains, setup)
  expect parse("gain auto from 00{setup}") == :gain(none, setup)
}

test "a setup's number is only digits, in every command that names one" {
  setup = each("", "+1", "-1", "1.0", "1e0", "setup=1", "9223372036854775808", "1 from 1")
  expect parse("record {setup} 60") fails :usage(_)
  expect parse("{each("shift 1", "gain 5 5", "gain auto")} from {setup}") fails :usage(_)
}

test "refuses a frequency that isn't whole, in range and in a known unit" {
  word = each(
    "1420.4057517MHz",
    "1.5",
    "-1MHz",
    "1001GHz",
    "1e999GHz",
    "99999999999999999999",
    "MHz",
    "5mHz",
  )
  expect parse_frequency(word) is none
}

test "an offset reads exactly, with either sign or none" (size: Hz) {
  for word in ["{size}", "{size}Hz", "{size}e-3kHz", "{size}e-6MHz", "{size}.0e-9GHz"] {
    expect parse("shift {word}") == :shift(size, none)
    expect parse("shift +{word}") == :shift(size, none)
    expect parse("shift -{word}") == :shift(-size, none)
  }
}

test "an offset is one whole frequency, with one sign at most" {
  word = each("+", "-", "-kHz", "++1", "+-1", "-+1", "--0", "+-0", "1-", "-0.5", "-1001GHz", "−1")
  expect parse("shift {word}") fails :usage(_)
}

test "a request with a bad count or half a route isn't guessed at" {
  rest = each(
    "",
    "0",
    "4097",
    "-1",
    "4 l",
    "4 x 1GHz low_side 356MHz low_side",
    "4 l 1GHz low 356MHz low",
    "4 l 1GHz low_side 356MHz low_side extra",
  )
  expect parse("plan 1420MHz 20MHz {rest}") fails :usage(_)
}

test "a report reads exactly as it's written, up to each of its limits" {
  name = each("a", "_", "0", "none_", "abcdefghijklmnopqrstuv_9", "wxyz012345678")
  (low, high) = each((0, 1), (0, 4_000_000_000), (3_999_999_999, 4_000_000_000))
  dbm = each(-150, -30)
  expect parse("rfi add {name} {low} {high} {dbm}")
    == :rfi_add(Interferer { name, band: Band { low, high }, dbm, origin: :reported })
}

test "any other form of rfi gets the usage" {
  rest = each(
    "",
    "show",
    "list all",
    "remove",
    "remove a b",
    "add",
    "add a 1MHz 2MHz",
    "add a 1MHz 2MHz -90 extra",
    "add none 1MHz 2MHz -90",
    "add a,b 1MHz 2MHz -90",
    "add A 1MHz 2MHz -90",
    "add é 1MHz 2MHz -90",
    "add abcdefghijklmnopqrstuvwxy 1MHz 2MHz -90",
    "add a 2MHz 2MHz -90",
    "add a 3MHz 2MHz -90",
    "add a -1 2MHz -90",
    "add a 0.5 2MHz -90",
    "add a 1MHz 4000000001 -90",
    "add a 1MHz 2MHz -29",
    "add a 1MHz 2MHz -151",
    "add a 1MHz 2MHz 90",
    "add a 1MHz 2MHz -90.5",
  )
  expect parse("rfi {rest}") fails :usage(_)
}

expect parse([0xff]) fails :unknown_command
