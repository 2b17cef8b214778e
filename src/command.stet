// Parses the lines that clients send.
import ./band { Band, Hz, Offset }
import ./hardware { Feed, Gain, max_gain }
import ./mixer { Conversion, Mixer }
import ./planner { Request }
import ./power { Gains }
import ./receiver { RecordingSeconds, max_recording_seconds }
import ./report { Report, checked_report, report_usage }
import ./route { Route }
import ./slice { ChannelCount, max_channels }

pub type Command =
  | feeds
  | plan(Request)
  | tune(Request)
  | shift(offset: Offset, from: Int?)
  | gain(wanted: Gains?, from: Int?)
  | status
  | wait
  | spectrum
  | record(setup: Int, seconds: RecordingSeconds)
  | stop(key: Text)
  | rfi_add(Report)
  | rfi_remove(name: Text)
  | rfi_list

pub spec fn Command.named_setup(self) -> Int? {
  match self {
    :shift(_, from) | :gain(_, from) => from
    :record(setup, _) => setup
    :feeds | :plan(_) | :tune(_) | :status | :wait | :spectrum | :stop(_) => none
    :rfi_add(_) | :rfi_remove(_) | :rfi_list => none
  }
}

pub type BadLine = unknown_command | usage(Text)

const request_usage: Text = "CENTER WIDTH CHANNELS [FEED LO1 MIX1 LO2 MIX2], in whole hertz, with 1 to {max_channels} channels"

table Verb | usage: Text {
  feeds    | "feeds"
  plan     | "plan {request_usage}"
  tune     | "tune {request_usage}"
  shift    | "shift OFFSET [from SETUP], where OFFSET is in whole hertz, with an optional + or - directly before it"
  gain     | "gain auto [from SETUP], or gain DB1 DB2 [from SETUP] with each gain from 0 to {max_gain}"
  status   | "status"
  wait     | "wait"
  spectrum | "spectrum"
  record   | "record SETUP SECONDS, for 1 to {max_recording_seconds} seconds"
  stop     | "stop KEY"
  rfi      | "rfi list, rfi remove NAME, or rfi add {report_usage}"
}

pub fn parse(line: [u8]) -> Command {
  text = line.utf8() else fail BadLine.unknown_command
  words = text.words().list()
  name = words.first() else fail BadLine.unknown_command
  verb = Verb.from_name(name) else fail BadLine.unknown_command
  parse_arguments(verb, words[1..]) else fail BadLine.usage(verb.usage)
}

// Reads what would follow `rfi add`.
pub fn parse_report_line(line: [u8]) -> Report? { parse_report(line.utf8_lossy().words().list()) }

fn parse_arguments(verb: Verb, arguments: [Str]) -> Command? {
  match (verb, arguments) {
    (:feeds, []) => :feeds
    (:plan, _) => :plan(try parse_request(arguments))
    (:tune, _) => :tune(try parse_request(arguments))
    (:shift, [offset]) => :shift(try parse_offset(offset), none)
    (:shift, [offset, "from", setup]) => :shift(try parse_offset(offset), try parse_setup(setup))
    (:gain, ["auto"]) => :gain(none, none)
    (:gain, ["auto", "from", setup]) => :gain(none, try parse_setup(setup))
    (:gain, [first, second]) => :gain(try parse_gains(first, second), none)
    (:gain, [first, second, "from", setup]) =>
      :gain(try parse_gains(first, second), try parse_setup(setup))
    (:status, []) => :status
    (:wait, []) => :wait
    (:spectrum, []) => :spectrum
    (:record, [setup, seconds]) =>
      :record(try parse_setup(setup), try RecordingSeconds.of(try seconds.parse_digits(10)))
    (:stop, [key]) => :stop(key)
    (:rfi, ["add", ..]) => :rfi_add(try parse_report(arguments[1..]))
    (:rfi, ["remove", name]) => :rfi_remove(name)
    (:rfi, ["list"]) => :rfi_list
    else => none
  }
}

fn parse_setup(word: Str) -> Int? { word.parse_digits(10) }

fn parse_request(words: [Str]) -> Request? {
  [center, width, channels, ..] = words else return none
  Request {
    center: try parse_frequency(center),
    width: try parse_frequency(width),
    channels: try ChannelCount.of(try channels.parse_digits(10)),
    route: if words.size == 3 { none } else { try parse_route(words[3..]) },
  }
}

fn parse_route(words: [Str]) -> Route? {
  [feed, lo1, mix1, lo2, mix2] = words else return none
  Route {
    feed: try Feed.from_name(feed),
    first: try parse_mixer(lo1, mix1),
    second: try parse_mixer(lo2, mix2),
  }
}

fn parse_mixer(oscillator: Str, conversion: Str) -> Mixer? {
  Mixer {
    oscillator: try parse_frequency(oscillator),
    conversion: try Conversion.from_name(conversion),
  }
}

fn parse_offset(word: Str) -> Offset? {
  is_down = word.starts_with("-")
  unsigned = word.trim_prefix(if is_down { "-" } else { "+" })

  // parse_frequency would take a second sign.
  if unsigned.starts_with("+") or unsigned.starts_with("-") { return none }
  size = try parse_frequency(unsigned)
  if is_down { -size } else { size }
}

fn parse_gains(first: Str, second: Str) -> Gains? {
  Gains { first: try parse_gain(first), second: try parse_gain(second) }
}

fn parse_gain(word: Str) -> Gain? { Gain.of(try word.parse_digits(10)) }

fn parse_report(words: [Str]) -> Report? {
  [name, low, high, strength] = words else return none
  band = Band { low: try parse_frequency(low), high: try parse_frequency(high) }
  checked_report(name, band, try strength.to_int())
}

// The last place of each is one hertz, and reading one refuses anything finer.
type Gigahertz = Decimal(9)
type Megahertz = Decimal(6)
type Kilohertz = Decimal(3)
type Hertz = Decimal(0)

fn parse_frequency(word: Str) -> Hz? {
  if word.strip_suffix("GHz") is some(number) { return Hz.of(try Gigahertz.read(number)?.units) }
  if word.strip_suffix("MHz") is some(number) { return Hz.of(try Megahertz.read(number)?.units) }
  if word.strip_suffix("kHz") is some(number) { return Hz.of(try Kilohertz.read(number)?.units) }
  Hz.of(try Hertz.read(word.trim_suffix("Hz"))?.units)
}
