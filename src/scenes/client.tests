// What the tests in this folder share: ways to send commands and read replies, and some inputs.
import tasks
import server/scenarios { write_bytes }

// Sends a line on the named connection, which stays open, and returns what arrives within a minute,
// without its last newline. A reply takes 100 ms of simulated time.
pub fn ask(connection: Str, line: Str) -> Text {
  write_bytes(connection, "{line}\n", 1m).bytes().utf8_lossy().trim_suffix("\n")
}

// The line that ends the reply.
pub fn outcome(connection: Str, line: Str) -> Text { last_line(ask(connection, line)) }

// Sends each line from a client of its own, all at once, and returns their replies. The test then
// runs many times, with the clients in different orders.
pub fn race(lines: [Text]) -> List<Text> {
  simulate(only: [], () => tasks.map_index(lines.size, i => ask("client-{i}", lines[i])))
}

pub fn tune_and_wait(request: Str) {
  expect outcome("a", "tune {request}").starts_with("ok")
  expect ask("a", "wait").starts_with("ok")
}

pub fn wait_then_shift(offset: Str) -> Text {
  expect ask("a", "wait").starts_with("ok")
  ask("a", "shift {offset}")
}

pub fn report(words: Str) { expect ask("reporter", "rfi add {words}") == "ok" }

pub fn withdraw(name: Str) { expect ask("reporter", "rfi remove {name}") == "ok" }

// The line that ends a status, with N for any time that's left.
pub fn status_line() -> Text {
  outcome("watcher", "status")
    .words()
    .map(word => if word.starts_with("ms_left=") { "ms_left=N" } else { word })
    .join(" ")
}

pub fn last_line(answer: Str) -> Text { answer.lines().last() else panic("there was no reply") }

pub fn key_in(answer: Str) -> Text {
  answer.strip_prefix("ok key=") else panic("it isn't recording")
}

pub fn setup_in(answer: Str) -> Text {
  last_line(answer).words().filter_map(word => word.strip_prefix("setup=")).first()
    else panic("it names no setup")
}

pub fn changed_to(setup: Str) -> Text { "error setup_changed: the receiver now has setup={setup}" }

pub fn overloaded_at(dbm: Int) -> Text {
  "error overload: the second mixer would get {dbm} dBm, and can take -10"
}

// A report that overloads the usual settings for 1420 MHz, but that another lo1 keeps out.
pub const fence: Text = "fence 1470MHz 1471MHz -50"

// Arguments that `plan` and `tune` both refuse, each with its reason.
pub const refused_requests: List<(Text, Text)> = [
  (
    "1420MHz 1MHz 3",
    "uneven: a channel must be an even number of hertz wide, so try a width of 999996 or 1000002",
  ),
  ("1420MHz 5 3", "uneven: a channel must be an even number of hertz wide, so try a width of 6"),
  ("0 1000GHz 1", "no_feed: no feed covers all of that band"),
  ("1420MHz 100MHz 1", "too_wide: no setting fits that band into 16000000..112000000"),
  ("2620MHz 20MHz 1", "mirror: the sky at 1810000000..1830000000 would land in the channels too"),
  (
    "900MHz 20MHz 1 l 1300MHz high_side 336MHz low_side",
    "mirror: the sky at 1690000000..1710000000 would land in the channels too",
  ),
  (
    "900MHz 20MHz 1 l 1000GHz sum 336MHz low_side",
    "oscillator: lo1 makes 100000000..4000000000 in steps of 10000000",
  ),
  (
    "900MHz 20MHz 1 s 500MHz low_side 336MHz low_side",
    "no_feed: that feed doesn't cover all of that band",
  ),
  (
    "900MHz 20MHz 1 l 500MHz sum 336MHz low_side",
    "filter: if1=1390000000..1410000000 isn't within 345000000..455000000",
  ),
  (
    "900MHz 20MHz 1 l 500MHz low_side 336MHz sum",
    "filter: if2=726000000..746000000 isn't within 16000000..112000000",
  ),
]
