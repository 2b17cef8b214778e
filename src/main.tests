// These tests run the real main on a simulated network and clock, so a wait takes no time and a
// race can be repeated.
import server/scenarios { checkpoint, close, send_sigterm, wait, write_bytes }
import ./scenes/client {
  ask, changed_to, fence, key_in, last_line, outcome, overloaded_at, race, refused_requests, report,
  setup_in, status_line, tune_and_wait, wait_then_shift, withdraw,
}

// The server's arguments: the address that the tests connect to, and then `options`.
fn command_line(options: Str) -> Text { "--listen 127.0.0.1:{scenarios.port} {options}".trim() }

// Until it's restarted, the server numbers its setups from 1.
pub fn with_server(options: Str = "", files: [(Str, [u8])] = [], scenario: fn()) {
  Random.below.answer_next(0)
  arguments = command_line(options)
  scenarios.run(main, settings: arguments.words().list(), files: files, scenario)
}

pub fn with_warm_server(scenario: fn()) { with_server("--warm-up 0s", scenario) }

// For a test that starts the server itself.
fn with_stopped_server(scenario: fn()) { scenarios.run(main, autostart: false, scenario) }

// Starts the server, in place of any that's running.
pub fn restart(options: Str = "") {
  scenarios.start(command_line(options).words().map(word => "{word}"))
}

test "gains can be set by hand, short of an overload" with scenarios {
  with_server(() => {
    wait(30s)
    expect ask("a", "gain 5 5") == "error not_now: state=untuned"
    tune_and_wait("1420MHz 20MHz 8")
    by_hand = ask("a", "gain 10 5")
    expect by_hand.ends_with("gain db1=10 db2=5 if1_dbm=-41 if2_dbm=-43\nok setup=2 state=ready")

    expect ask("a", "gain 30 30") == "error overload: the sampler would get 2 dBm, and can take 0"
    expect ask("a", "gain 31 0").starts_with("error usage")
    expect ask("b", "record 1 10").starts_with("error setup_changed")
    expect ask("a", "status") == by_hand
    expect ask("a", "gain auto").contains("gain db1=29 db2=17 if1_dbm=-22 if2_dbm=-12\n")
  })
}

test "a report overloads the setup in force, until another tuning avoids it" with scenarios {
  with_server(() => {
    settings = ask("a", "tune 1420MHz 4MHz 4").cut_text(" if1_dbm").0
    expect settings.contains(" lo1=1020000000 ") and settings.ends_with("gain db1=29 db2=17")
    expect ask("a", "wait") == "ok setup=1"

    report(fence)
    status = "{settings} if1_dbm=33 if2_dbm=43\nok setup=1 state=ready overloaded=true"
    expect ask("a", "status") == status
    expect ask("a", "wait") == "ok setup=1"
    for line in ["spectrum", "record 1 60"] { expect ask("a", line) == overloaded_at(33) }
    given = "1420MHz 4MHz 4 l 1020MHz low_side 336MHz low_side"
    for line in ["gain auto", "gain 0 0", "plan {given}", "tune {given}"] {
      expect ask("a", line) == overloaded_at(4)
    }

    expect ask("a", "record 2 60").starts_with("error setup_changed")
    expect ask("a", "status") == status

    tuned = ask("a", "tune 1420MHz 4MHz 4")
    expect tuned.contains(" lo1=1000000000 mix1=low_side ") and tuned.contains(" lo2=356000000 ")
    expect tuned.ends_with(
      "gain db1=29 db2=17 if1_dbm=-22 if2_dbm=-12\nok setup=2 state=locking ms_left=520"
    )
    expect ask("a", "wait") == "ok setup=2"
    expect outcome("a", "spectrum") == "ok setup=2"
  })
}

test "a band is refused once it overloads every clean setting" with scenarios {
  with_server(() => {
    report("x 1420MHz 1421MHz -64")
    tuned = ask("a", "tune 1420MHz 4MHz 4")
    expect tuned.contains(" lo1=1020000000 ")
    expect tuned.contains("gain db1=0 db2=5 if1_dbm=-10 if2_dbm=-12\n")

    withdraw("x")
    report("x 1420MHz 1421MHz -63")
    for verb in ["plan", "tune"] {
      expect ask("a", "{verb} 1420MHz 4MHz 4") == overloaded_at(-9)
    }

    expect setup_in(ask("a", "status")) == "1"
  })
}

test "a recording goes on through reports and an overload" with scenarios {
  with_server(() => {
    tune_and_wait("1420MHz 4MHz 4")
    key = key_in(ask("a", "record 1 600"))
    report("x 1420MHz 1421MHz -95")
    expect ask("a", "spectrum").lines()[2] == "channel 2 sky=1420500000 dbm=-3.0 rfi=x"

    report(fence)
    expect ask("a", "spectrum") == overloaded_at(33)
    status = ask("a", "status")
    expect status.contains(" db1=29 db2=17 ") and status.contains("\nok setup=1 state=recording ")
    expect status.ends_with(" overloaded=true")

    for name in ["x", "fence"] { withdraw(name) }
    expect ask("a", "spectrum").lines()[2] == "channel 2 sky=1420500000 dbm=-33.6 rfi=none"
    expect ask("a", "stop {key}") == "ok spoiled=true"
  })
}

test "lower gains clear an overload, even one of the sampler alone" with scenarios {
  with_server(() => {
    tune_and_wait("1420MHz 4MHz 4")
    expect outcome("a", "gain 29 29") == "ok setup=2 state=ready"
    report("x 1420MHz 1421MHz -105")
    expect outcome("a", "status") == "ok setup=2 state=ready overloaded=true"
    for line in ["spectrum", "record 2 60"] {
      expect ask("a", line) == "error overload: the sampler would get 3 dBm, and can take 0"
    }

    expect outcome("a", "gain {each("29 26", "auto")}") == "ok setup=3 state=ready"
    expect outcome("a", "spectrum") == "ok setup=3"
  })
}

test "any other refusal comes before an overload" with scenarios {
  with_server(() => {
    everywhere = "x 0 4GHz -30"
    expect outcome("a", "tune 1420MHz 4MHz 4").starts_with("ok")
    report(everywhere)
    for (request, reason) in refused_requests {
      for verb in ["plan", "tune"] { expect ask("a", "{verb} {request}") == "error {reason}" }
    }

    expect ask("a", "status").ends_with(" overloaded=true")
    for line in ["spectrum", "record 1 60"] {
      expect ask("a", line).starts_with("error not_now: state=warming")
    }

    withdraw("x")
    expect ask("a", "wait") == "ok setup=1"
    key = key_in(ask("a", "record 1 600"))
    report(everywhere)
    for line in ["tune 1420MHz 4MHz 4", "gain auto", "record 1 60"] {
      expect ask("a", line).starts_with("error not_now: state=recording")
    }

    expect ask("a", "tune 2620MHz 20MHz 1").starts_with("error mirror")
    expect ask("a", "plan 1420MHz 4MHz 4").starts_with("error overload")
    expect ask("a", "stop {key}") == "ok spoiled=true"
  })
}

test "a spectrum that races a loud report is from before it, or is refused" with scenarios {
  with_server(() => {
    tune_and_wait("1420MHz 4MHz 4")
    quiet = ask("a", "spectrum")
    answers = race(["spectrum", "rfi add x 1420MHz 1421MHz -50", "record 1 60"])
    expect answers[0] == quiet or answers[0] == overloaded_at(33)
    expect answers[1] == "ok"

    state = if answers[2] == overloaded_at(33) { "ready" } else { "recording" }
    status = outcome("a", "status")
    expect status.starts_with("ok setup=1 state={state} ") and status.ends_with(" overloaded=true")
  })
}

// The report is in the first filter all along, and the shift brings it into the second.
test "a shift into an overload is refused, and one out of it is taken" with scenarios {
  with_server(() => {
    tune_and_wait("1420MHz 4MHz 4")
    expect outcome("a", "gain 20 30") == "ok setup=2 state=ready"
    loud = "x 1485MHz 1486MHz -90"
    refusal = "error overload: the sampler would get 7 dBm, and can take 0"

    report(loud)
    before = ask("a", "status")
    expect wait_then_shift("10MHz") == refusal
    expect ask("a", "status") == before

    withdraw("x")
    expect setup_in(wait_then_shift("10MHz")) == "3"
    report(loud)
    expect wait_then_shift("0") == refusal
    expect last_line(wait_then_shift("-10MHz")) == "ok setup=4 state=locking ms_left=210"
  })
}

const burst: Text = "x 1419MHz 1420MHz -30"

test "an overload spoils my recording, even once it has passed" with scenarios {
  with_warm_server(() => {
    tune_and_wait("1420MHz 4MHz 4")
    key = key_in(ask("a", "record 1 60"))
    report(burst)
    expect status_line() == "ok setup=1 state=recording ms_left=N spoiled=true overloaded=true"
    withdraw("x")
    expect status_line() == "ok setup=1 state=recording ms_left=N spoiled=true"
    expect ask("a", "stop {key}") == "ok spoiled=true"
    expect ask("a", "shift 1GHz").starts_with("error oscillator: ")
    expect status_line() == "ok setup=1 state=ready spoiled=true"

    next_key = key_in(ask("a", "record 1 60"))
    expect status_line() == "ok setup=1 state=recording ms_left=N"
    expect ask("a", "stop {next_key}") == "ok"
  })
}

test "a recording whose time is up stays spoiled, but can't become so" with scenarios {
  with_warm_server(() => {
    tune_and_wait("1420MHz 4MHz 4")
    _ = key_in(ask("a", "record 1 1"))
    expect ask("b", "rfi add {burst}\nrfi remove x") == "ok\nok"
    wait(2s)
    expect status_line() == "ok setup=1 state=ready spoiled=true"
    expect outcome("a", "shift 0") == "ok setup=2 state=ready"

    _ = key_in(ask("a", "record 2 1"))
    report("weak 1419MHz 1420MHz -120")
    wait(2s)
    report(burst)
    expect status_line() == "ok setup=2 state=ready overloaded=true"
  })
}

test "when a stop and a loud report race, stop and status agree" with scenarios {
  with_warm_server(() => {
    tune_and_wait("1420MHz 4MHz 4")
    answers = race(["stop {key_in(ask("a", "record 1 60"))}", "rfi add {burst}"])
    mark = if answers[0] == "ok" { "" } else { " spoiled=true" }
    expect answers == ["ok{mark}", "ok"]
    expect status_line() == "ok setup=1 state=ready{mark} overloaded=true"
  })
}

const site_file: Text = "# site survey\n\n{fence}\n"

test "a file's reports are made at each start, and it's never written" with scenarios {
  options = "--interferers site.txt"
  with_server(options, files: [("site.txt", site_file.bytes)], () => {
    listed = ask("a", "rfi list")
    expect listed.contains("interferer fence sky=1470000000..1471000000 dbm=-50 origin=reported\n")
    expect ask("a", "plan 1420MHz 4MHz 4").contains(" lo1=1000000000 ")
    withdraw("fence")
    expect ask("a", "plan 1420MHz 4MHz 4").contains(" lo1=1020000000 ")
    report("later 1MHz 2MHz -90")

    send_sigterm()
    expect scenarios.read_file("site.txt") == site_file
    restart(options)
    expect ask("b", "rfi list") == listed
  })
}

test "a file that's refused or can't be read stops the server before it listens" with scenarios {
  (file, reason) = each(
    ("twice.txt", `twice.txt line 4: "error name_taken: `),
    ("missing.txt", `can't read "missing.txt": no such file`),
  )
  with_stopped_server(() => {
    scenarios.write_file("twice.txt", "{site_file}{fence}\n")
    ended = scenarios.run_command(command_line("--interferers {file}"))
    expect ended.exit_code == 2 and ended.stdout == ""
    expect ended.stderr.contains(reason)
  })
}

// Each has the number of the line whose CR is astray, and how many reports it holds.
const files_with_cr: List<(Text, Int, Int)> = [
  ("# survey\r{fence}\r", 1, 1),
  ("a 1MHz 2MHz -90\n# old\rb 3MHz 4MHz -90\n", 2, 2),
]

test "a report behind a CR stops the server, and one behind a CR LF is loaded" with scenarios {
  (contents, line, reports) = each(files_with_cr)
  options = "--interferers site.txt"
  with_stopped_server(() => {
    scenarios.write_file("site.txt", contents)
    server = scenarios.start_command(command_line(options))
    expect server.wait_for_exit(1s) == 2 and server.stdout() == ""
    expect server.stderr().contains("site.txt line {line}: ")

    scenarios.write_file("site.txt", contents.replace("\r", "\r\n"))
    restart(options)
    expect ask("a", "rfi list").count(" origin=reported\n") == reports
  })
}

test "a line that isn't a command closes the connection" with scenarios {
  with_server(() => {
    answer = write_bytes("a", "{each("HELO dish", "")}\nfeeds\n", 1s)
    expect answer.bytes() == "error unknown_command: closing the connection\n"
    expect answer.is_closed()
  })
}

test "wrong arguments get the usage, and the connection stays open" with scenarios {
  with_server(() => {
    expect ask("a", "feeds all") == "error usage: feeds"
    expect ask("a", "feeds\r").ends_with("\nok")
  })
}

test "a line that's too long closes the connection" with scenarios {
  with_server(() => {
    answer = write_bytes("a", "feeds".pad_end(1025) + "\n", 1s)
    expect answer.bytes() == "error too_long: a line may have 1024 bytes\n"
    expect answer.is_closed()
  })
}

test "a shutdown doesn't wait for an idle client" with scenarios {
  with_server(() => {
    expect ask("a", "feeds").ends_with("\nok")
    since = checkpoint()
    send_sigterm()
    expect since.exit_codes() == [0]
    expect checkpoint().at - since.at < 1000
  })
}

test "a shutdown answers a waiting client at once" with scenarios {
  with_server(() => {
    expect write_bytes("a", "wait\n", 1s).bytes() == ""
    since = checkpoint()
    send_sigterm()
    expect since.exit_codes() == [0]
    expect checkpoint().at - since.at < 1000
    expect write_bytes("a", "", 1s).bytes().starts_with("error not_now: state=warming")
  })
}
