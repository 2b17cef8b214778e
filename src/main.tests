// These tests run the real main on a simulated network and clock, so a wait takes no time and a
// race can be repeated.
import server/scenarios { checkpoint, close, send_sigterm, wait, write_bytes }
import ./scenes/client {
  ask, changed_to, fence, key_in, last_line, outcome, overloaded_at, race, refused_requests, report,
  setup_in, status_line, tune_and_wait, wait_then_shift, withdraw,
}

// The server's arguments: the address that the tests connect to, and then `options`.
fn command_line(options: Str) -> Text { "--listen 127.0.0.1:{scenarios.port} {options}".trim() }

// Until it's restarted, the server numbers its setups from 1.
pub fn with_server(options: Str = "", files: [(Str, [u8])] = [], scenario: fn()) {
  Random.below.answer_next(0)
  arguments = command_line(options)
  scenarios.run(main, settings: arguments.words().list(), files: files, scenario)
}

pub fn with_warm_server(scenario: fn()) { with_server("--warm-up 0s", scenario) }

// For a test that starts the server itself.
fn with_stopped_server(scenario: fn()) { scenarios.run(main, autostart: false, scenario) }

// Starts the server, in place of any that's running.
pub fn restart(options: Str = "") {
  scenarios.start(command_line(options).words().map(word => "{word}"))
}

test "every reply names the same channels when the first mixer adds" with scenarios {
  with_server(() => {
    landings = """

      rfi fm_radio sky=100000000..108000000 if2=54000000..62000000 channels=0..1
      rfi airband sky=118000000..120000000 if2=72000000..74000000 channels=3..3
      ok
      """
    for line in ["plan 110MHz 20MHz 4", "tune 110MHz 20MHz 4", "gain auto", "status"] {
      answer = ask("a", line)
      expect answer.contains(" mix1=sum ") and answer.contains(landings)
      expect answer.count("rfi") == 2
    }

    expect ask("a", "wait") == "ok setup=2"
    expect ask("a", "spectrum").lines().filter_map(line => line.cut_text(" rfi=").1)
      == ["fm_radio", "fm_radio", "none", "airband"]
  })
}

test "gains can be set by hand, short of an overload" with scenarios {
  with_server(() => {
    wait(30s)
    expect ask("a", "gain 5 5") == "error not_now: state=untuned"
    tune_and_wait("1420MHz 20MHz 8")
    by_hand = ask("a", "gain 10 5")
    expect by_hand.ends_with("gain db1=10 db2=5 if1_dbm=-41 if2_dbm=-43\nok setup=2 state=ready")

    expect ask("a", "gain 30 30") == "error overload: the sampler would get 2 dBm, and can take 0"
    expect ask("a", "gain 31 0").starts_with("error usage")
    expect ask("b", "record 1 10").starts_with("error setup_changed")
    expect ask("a", "status") == by_hand
    expect ask("a", "gain auto").contains("gain db1=29 db2=17 if1_dbm=-22 if2_dbm=-12\n")
  })
}

// Channel 2 has only noise: 2 MHz is -122.6 dBm at the feed, and the chain adds 46 + 10 + 5 dB.
test "a flipped spectrum runs down the sky, and names its interferers" with scenarios {
  with_server(() => {
    tune_and_wait("1610MHz 20MHz 10 l 2010MHz high_side 336MHz low_side")
    expect outcome("a", "gain 10 5") == "ok setup=2 state=ready"
    expect ask("a", "spectrum") == """
      channel 0 sky=1619000000 dbm=-24.4 rfi=iridium
      channel 1 sky=1617000000 dbm=-24.4 rfi=iridium
      channel 2 sky=1615000000 dbm=-61.6 rfi=none
      channel 3 sky=1613000000 dbm=-61.6 rfi=none
      channel 4 sky=1611000000 dbm=-61.6 rfi=none
      channel 5 sky=1609000000 dbm=-61.6 rfi=none
      channel 6 sky=1607000000 dbm=-61.6 rfi=none
      channel 7 sky=1605000000 dbm=-37.0 rfi=glonass_l1
      channel 8 sky=1603000000 dbm=-37.0 rfi=glonass_l1
      channel 9 sky=1601000000 dbm=-37.0 rfi=glonass_l1
      ok setup=2
      """
  })
}

test "a spectrum needs a locked receiver, and can be read during a recording" with scenarios {
  with_server(() => {
    expect outcome("a", "tune 1090MHz 2MHz 1").starts_with("ok")
    expect ask("a", "spectrum").starts_with("error not_now: state=warming")
    wait(30s)
    expect ask("a", "spectrum").starts_with("error not_now: state=locking")
    expect ask("a", "wait") == "ok setup=1"

    before = ask("b", "spectrum")
    expect before.ends_with(" rfi=aircraft_dme,ads_b\nok setup=1")
    _ = key_in(ask("a", "record 1 60"))
    expect ask("b", "spectrum") == before
  })
}

test "every client sees the reports, in order of low edge and then of name" with scenarios {
  with_server(() => {
    before = ask("b", "rfi list")
    report("camera 1665MHz 1666000001 -100")
    report("beacon 1665MHz 1666MHz -110")
    lines = ask("b", "rfi list").lines()
    expect lines.size == 25 and lines[24] == "ok"
    expect lines[18..22] == [
      "interferer iridium sky=1616000000..1627000000 dbm=-78 origin=built_in",
      "interferer beacon sky=1665000000..1666000000 dbm=-110 origin=reported",
      "interferer camera sky=1665000000..1666000001 dbm=-100 origin=reported",
      "interferer wifi sky=2400000000..2484000000 dbm=-100 origin=built_in",
    ]

    for name in ["camera", "beacon"] { expect ask("b", "rfi remove {name}") == "ok" }
    expect ask("a", "rfi list") == before
  })
}

test "a report counts in the settings, the gains, the rfi lines and the channels" with scenarios {
  with_server(() => {
    report("camera 1665MHz 1666000001 -100")
    report("beacon 1665MHz 1666MHz -110")
    tuned = ask("a", "tune 1666MHz 4MHz 4")
    expect tuned.contains(" lo1=2100000000 mix1=high_side ") and tuned.contains(" db1=23 db2=17 ")
    expect tuned.lines().filter(line => line.starts_with("rfi ")) == [
      "rfi beacon sky=1665000000..1666000000 if2=64000000..65000000 channels=2..2",
      "rfi camera sky=1665000000..1666000001 if2=63999999..65000000 channels=1..2",
    ]

    expect ask("a", "wait") == "ok setup=1"
    expect ask("a", "spectrum") == """
      channel 0 sky=1667500000 dbm=-39.6 rfi=none
      channel 1 sky=1666500000 dbm=-39.6 rfi=camera
      channel 2 sky=1665500000 dbm=-13.6 rfi=beacon,camera
      channel 3 sky=1664500000 dbm=-39.6 rfi=none
      ok setup=1
      """
  })
}

// The band starts at 1618 MHz, so the parts that land in it all have the same low edge.
test "rfi lines and channels have the list's order, whatever part lands" with scenarios {
  with_server(() => {
    tune_and_wait("1620MHz 4MHz 1")
    for name in ["j", "a_", "a9", "a10", "aa", "a"] { report("{name} 1616MHz 1619MHz -120") }
    report("z 1615999999 1630MHz -120")

    names = "z,a,a10,a9,a_,aa,iridium,j"
    landed = ask("a", "status").lines().filter_map(line => line.strip_prefix("rfi "))
    expect landed.map(line => line.cut(' ').0).join(",") == names
    expect ask("a", "spectrum").ends_with(" rfi={names}\nok setup=1")
  })
}

test "reports are refused for usage, then for their name, then for their number" with scenarios {
  with_server(() => {
    for name in ["iridium", "a", "none", "A,b"] {
      expect ask("a", "rfi remove {name}") == "error not_reported: no report has that name"
    }

    report("a 0 4GHz -150")
    for number in 0..99 { report("r{number} 1MHz 2MHz -90") }
    full = ask("a", "rfi list")
    expect ask("a", "rfi").starts_with("error usage: rfi list, ")
    expect ask("a", "rfi add a 1MHz 2MHz -29").starts_with("error usage: ")
    for name in ["iridium", "a"] {
      expect ask("a", "rfi add {name} 1MHz 2MHz -90")
        == "error name_taken: another interferer has that name"
    }

    refusal = write_bytes("a", "rfi add b 1MHz 2MHz -90\n", 1s)
    expect refusal.bytes() == "error too_many: 100 reports stand already\n"
    expect not refusal.is_closed() and ask("a", "rfi list") == full
    withdraw("a")
    report("b 1MHz 2MHz -90")
  })
}

test "when reports race for a name or for the last place, just one wins" with scenarios {
  with_server(() => {
    (standing, names, code) =
      each((1, ["x", "x", "x"], "name_taken"), (99, ["x", "y", "z"], "too_many"))
    _ = ask("a", List.filled_by(standing, number => "rfi add r{number} 1MHz 2MHz -90").join("\n"))
    answers = race(List.filled_by(3, i => "rfi add {names[i]} {i} 9 -90"))
    expect answers.count(answer => answer == "ok") == 1
    expect answers.count(answer => answer.starts_with("error {code}:")) == 2

    listed = ask("a", "rfi list")
    for i, answer in answers {
      expect listed.contains("interferer {names[i]} sky={i}..9 ") == (answer == "ok")
    }
  })
}

test "a report overloads the setup in force, until another tuning avoids it" with scenarios {
  with_server(() => {
    settings = ask("a", "tune 1420MHz 4MHz 4").cut_text(" if1_dbm").0
    expect settings.contains(" lo1=1020000000 ") and settings.ends_with("gain db1=29 db2=17")
    expect ask("a", "wait") == "ok setup=1"

    report(fence)
    status = "{settings} if1_dbm=33 if2_dbm=43\nok setup=1 state=ready overloaded=true"
    expect ask("a", "status") == status
    expect ask("a", "wait") == "ok setup=1"
    for line in ["spectrum", "record 1 60"] { expect ask("a", line) == overloaded_at(33) }
    given = "1420MHz 4MHz 4 l 1020MHz low_side 336MHz low_side"
    for line in ["gain auto", "gain 0 0", "plan {given}", "tune {given}"] {
      expect ask("a", line) == overloaded_at(4)
    }

    expect ask("a", "record 2 60").starts_with("error setup_changed")
    expect ask("a", "status") == status

    tuned = ask("a", "tune 1420MHz 4MHz 4")
    expect tuned.contains(" lo1=1000000000 mix1=low_side ") and tuned.contains(" lo2=356000000 ")
    expect tuned.ends_with(
      "gain db1=29 db2=17 if1_dbm=-22 if2_dbm=-12\nok setup=2 state=locking ms_left=520"
    )
    expect ask("a", "wait") == "ok setup=2"
    expect outcome("a", "spectrum") == "ok setup=2"
  })
}

test "a band is refused once it overloads every clean setting" with scenarios {
  with_server(() => {
    report("x 1420MHz 1421MHz -64")
    tuned = ask("a", "tune 1420MHz 4MHz 4")
    expect tuned.contains(" lo1=1020000000 ")
    expect tuned.contains("gain db1=0 db2=5 if1_dbm=-10 if2_dbm=-12\n")

    withdraw("x")
    report("x 1420MHz 1421MHz -63")
    for verb in ["plan", "tune"] {
      expect ask("a", "{verb} 1420MHz 4MHz 4") == overloaded_at(-9)
    }

    expect setup_in(ask("a", "status")) == "1"
  })
}

test "a recording goes on through reports and an overload" with scenarios {
  with_server(() => {
    tune_and_wait("1420MHz 4MHz 4")
    key = key_in(ask("a", "record 1 600"))
    report("x 1420MHz 1421MHz -95")
    expect ask("a", "spectrum").lines()[2] == "channel 2 sky=1420500000 dbm=-3.0 rfi=x"

    report(fence)
    expect ask("a", "spectrum") == overloaded_at(33)
    status = ask("a", "status")
    expect status.contains(" db1=29 db2=17 ") and status.contains("\nok setup=1 state=recording ")
    expect status.ends_with(" overloaded=true")

    for name in ["x", "fence"] { withdraw(name) }
    expect ask("a", "spectrum").lines()[2] == "channel 2 sky=1420500000 dbm=-33.6 rfi=none"
    expect ask("a", "stop {key}") == "ok spoiled=true"
  })
}

test "lower gains clear an overload, even one of the sampler alone" with scenarios {
  with_server(() => {
    tune_and_wait("1420MHz 4MHz 4")
    expect outcome("a", "gain 29 29") == "ok setup=2 state=ready"
    report("x 1420MHz 1421MHz -105")
    expect outcome("a", "status") == "ok setup=2 state=ready overloaded=true"
    for line in ["spectrum", "record 2 60"] {
      expect ask("a", line) == "error overload: the sampler would get 3 dBm, and can take 0"
    }

    expect outcome("a", "gain {each("29 26", "auto")}") == "ok setup=3 state=ready"
    expect outcome("a", "spectrum") == "ok setup=3"
  })
}

test "any other refusal comes before an overload" with scenarios {
  with_server(() => {
    everywhere = "x 0 4GHz -30"
    expect outcome("a", "tune 1420MHz 4MHz 4").starts_with("ok")
    report(everywhere)
    for (request, reason) in refused_requests {
      for verb in ["plan", "tune"] { expect ask("a", "{verb} {request}") == "error {reason}" }
    }

    expect ask("a", "status").ends_with(" overloaded=true")
    for line in ["spectrum", "record 1 60"] {
      expect ask("a", line).starts_with("error not_now: state=warming")
    }

    withdraw("x")
    expect ask("a", "wait") == "ok setup=1"
    key = key_in(ask("a", "record 1 600"))
    report(everywhere)
    for line in ["tune 1420MHz 4MHz 4", "gain auto", "record 1 60"] {
      expect ask("a", line).starts_with("error not_now: state=recording")
    }

    expect ask("a", "tune 2620MHz 20MHz 1").starts_with("error mirror")
    expect ask("a", "plan 1420MHz 4MHz 4").starts_with("error overload")
    expect ask("a", "stop {key}") == "ok spoiled=true"
  })
}

test "a spectrum that races a loud report is from before it, or is refused" with scenarios {
  with_server(() => {
    tune_and_wait("1420MHz 4MHz 4")
    quiet = ask("a", "spectrum")
    answers = race(["spectrum", "rfi add x 1420MHz 1421MHz -50", "record 1 60"])
    expect answers[0] == quiet or answers[0] == overloaded_at(33)
    expect answers[1] == "ok"

    state = if answers[2] == overloaded_at(33) { "ready" } else { "recording" }
    status = outcome("a", "status")
    expect status.starts_with("ok setup=1 state={state} ") and status.ends_with(" overloaded=true")
  })
}

test "a shift keeps my gains, and is a new setup" with scenarios {
  with_server(() => {
    tune_and_wait("1420MHz 4MHz 4")
    expect outcome("a", "gain 20 10") == "ok setup=2 state=ready"
    expect wait_then_shift("25kHz") == """
      band sky=1418025000..1422025000 feed=l
      stage1 lo1=1020000000 mix1=low_side if1=398025000..402025000
      stage2 lo2=336025000 mix2=low_side if2=62000000..66000000
      output channels=4 width=1000000 flipped=false
      gain db1=20 db2=10 if1_dbm=-31 if2_dbm=-28
      ok setup=3 state=locking ms_left=201
      """
    expect ask("a", "spectrum").starts_with("error not_now: state=locking")
    expect ask("a", "wait") == "ok setup=3"
    expect ask("a", "spectrum").starts_with("channel 0 sky=1418525000 dbm=-49.6 rfi=none\n")
    expect ask("a", "record 2 60") == changed_to("3")
  })
}

test "a shift keeps lo1 where a fresh tuning moves it" with scenarios {
  with_server(() => {
    tune_and_wait("3335MHz 4MHz 4")
    expect wait_then_shift("+0.1MHz").starts_with("""
      band sky=3333100000..3337100000 feed=s
      stage1 lo1=3730000000 mix1=high_side if1=392900000..396900000
      stage2 lo2=330900000 mix2=low_side if2=62000000..66000000
      """)
    expect ask("a", "tune 3335.1MHz 4MHz 4").contains(" lo1=3740000000 ")
  })
}

test "a flipped band goes down the sky too, for every client" with scenarios {
  with_server(() => {
    tune_and_wait("1666MHz 4MHz 4")
    shifted = wait_then_shift("-30kHz")
    expect shifted.starts_with("band sky=1663970000..1667970000 feed=l\n")
    expect shifted.contains(" lo2=380030000 ") and shifted.contains(" flipped=true\n")
    expect ask("b", "wait") == "ok setup=2"
    expect ask("b", "spectrum").starts_with("channel 0 sky=1667470000 dbm=-32.6 rfi=none\n")
  })
}

test "a shift keeps the settings that I gave" with scenarios {
  with_server(() => {
    tune_and_wait("1420MHz 4MHz 4 l 1020MHz low_side 450MHz high_side")
    shifted = wait_then_shift("1e6")
    expect shifted.starts_with("band sky=1419000000..1423000000 feed=l\n")
    expect shifted.contains(" lo2=451000000 mix2=high_side if2=48000000..52000000\n")
  })
}

test "shifts add up, and each rounds lo2's move by itself" with scenarios {
  with_server(() => {
    tune_and_wait("1420MHz 4MHz 4")
    up = wait_then_shift("499")
    expect up.starts_with("band sky=1418000499..1422000499 feed=l\n")
    expect up.contains(" lo2=336000000 mix2=low_side if2=62000499..66000499\n")
    expect last_line(up) == "ok setup=2 state=ready"

    down = wait_then_shift("-1.5kHz").cut_text("ok ").0
    expect down.starts_with("band sky=1417998999..1421998999 feed=l\n")
    expect down.contains(" lo2=335998000 mix2=low_side if2=62000999..66000999\n")
    expect wait_then_shift("0") == "{down}ok setup=4 state=ready"
  })
}

test "a shift names the interference that it meets, and can be undone" with scenarios {
  with_server(() => {
    tuned = ask("a", "tune 1612MHz 4MHz 4").cut_text("ok ").0
    expect not tuned.contains("rfi")
    shifted = wait_then_shift("3MHz")
    expect shifted.contains(" db1=2 db2=17 ")
    expect shifted.contains(
      "\nrfi iridium sky=1616000000..1617000000 if2=65000000..66000000 channels=3..3\n"
    )
    expect ask("a", "wait") == "ok setup=2"
    expect ask("a", "spectrum").lines()[3] == "channel 3 sky=1616500000 dbm=-23.4 rfi=iridium"
    expect wait_then_shift("-3MHz") == "{tuned}ok setup=3 state=locking ms_left=203"
  })
}

test "a shift needs a tuning and one offset" with scenarios {
  with_server(() => {
    wait(30s)
    expect ask("a", "shift 1kHz") == "error not_now: state=untuned"
    tune_and_wait("1420MHz 4MHz 4")
    for rest in ["", " - 1kHz", " --1kHz", " 0.5Hz", " 1kHz 2kHz"] {
      answer = write_bytes("a", "shift{rest}\n", 1s)
      expect answer.bytes().starts_with("error usage: shift OFFSET") and not answer.is_closed()
    }

    expect outcome("a", "status") == "ok setup=1 state=ready"
  })
}

test "says why a shift is refused, before any overload, and changes nothing" with scenarios {
  (center, offset, reason) = each(
    (1420, "-2GHz", "oscillator: lo2 makes 250000000..550000000 in steps of 1000"),
    (1710, "1", "no_feed: that feed doesn't cover all of that band"),
    (1420, "54MHz", "filter: if1=452000000..456000000 isn't within 345000000..455000000"),
    (2590, "5MHz", "filter: if1=453000000..457000000 isn't within 345000000..455000000"),
    (2590, "-8MHz", "mirror: the sky at 1700000000..1700000000 would land in the channels too"),
  )
  with_server(() => {
    tune_and_wait("{center}MHz 4MHz 4")
    if each(false, true) { report("x 0 4GHz -30") }
    before = ask("a", "status")
    expect wait_then_shift(offset) == "error {reason}"
    expect ask("a", "status") == before
  })
}

// The report is in the first filter all along, and the shift brings it into the second.
test "a shift into an overload is refused, and one out of it is taken" with scenarios {
  with_server(() => {
    tune_and_wait("1420MHz 4MHz 4")
    expect outcome("a", "gain 20 30") == "ok setup=2 state=ready"
    loud = "x 1485MHz 1486MHz -90"
    refusal = "error overload: the sampler would get 7 dBm, and can take 0"

    report(loud)
    before = ask("a", "status")
    expect wait_then_shift("10MHz") == refusal
    expect ask("a", "status") == before

    withdraw("x")
    expect setup_in(wait_then_shift("10MHz")) == "3"
    report(loud)
    expect wait_then_shift("0") == refusal
    expect last_line(wait_then_shift("-10MHz")) == "ok setup=4 state=locking ms_left=210"
  })
}

test "clients that shift at once each start from the last one's settings" with scenarios {
  with_server(() => {
    tune_and_wait("1420MHz 4MHz 4")
    answers = race(["shift 1kHz", "shift 20kHz", "shift 300kHz"])
    expect answers.map(answer => setup_in(answer)).sorted() == ["2", "3", "4"]
    status = ask("a", "status")
    expect status.starts_with("band sky=1418321000..") and status.contains(" lo2=336321000 ")
  })
}

const burst: Text = "x 1419MHz 1420MHz -30"

test "an overload spoils my recording, even once it has passed" with scenarios {
  with_warm_server(() => {
    tune_and_wait("1420MHz 4MHz 4")
    key = key_in(ask("a", "record 1 60"))
    report(burst)
    expect status_line() == "ok setup=1 state=recording ms_left=N spoiled=true overloaded=true"
    withdraw("x")
    expect status_line() == "ok setup=1 state=recording ms_left=N spoiled=true"
    expect ask("a", "stop {key}") == "ok spoiled=true"
    expect ask("a", "shift 1GHz").starts_with("error oscillator: ")
    expect status_line() == "ok setup=1 state=ready spoiled=true"

    next_key = key_in(ask("a", "record 1 60"))
    expect status_line() == "ok setup=1 state=recording ms_left=N"
    expect ask("a", "stop {next_key}") == "ok"
  })
}

test "a recording whose time is up stays spoiled, but can't become so" with scenarios {
  with_warm_server(() => {
    tune_and_wait("1420MHz 4MHz 4")
    _ = key_in(ask("a", "record 1 1"))
    expect ask("b", "rfi add {burst}\nrfi remove x") == "ok\nok"
    wait(2s)
    expect status_line() == "ok setup=1 state=ready spoiled=true"
    expect outcome("a", "shift 0") == "ok setup=2 state=ready"

    _ = key_in(ask("a", "record 2 1"))
    report("weak 1419MHz 1420MHz -120")
    wait(2s)
    report(burst)
    expect status_line() == "ok setup=2 state=ready overloaded=true"
  })
}

test "when a stop and a loud report race, stop and status agree" with scenarios {
  with_warm_server(() => {
    tune_and_wait("1420MHz 4MHz 4")
    answers = race(["stop {key_in(ask("a", "record 1 60"))}", "rfi add {burst}"])
    mark = if answers[0] == "ok" { "" } else { " spoiled=true" }
    expect answers == ["ok{mark}", "ok"]
    expect status_line() == "ok setup=1 state=ready{mark} overloaded=true"
  })
}

const site_file: Text = "# site survey\n\n{fence}\n"

test "a file's reports are made at each start, and it's never written" with scenarios {
  options = "--interferers site.txt"
  with_server(options, files: [("site.txt", site_file.bytes)], () => {
    listed = ask("a", "rfi list")
    expect listed.contains("interferer fence sky=1470000000..1471000000 dbm=-50 origin=reported\n")
    expect ask("a", "plan 1420MHz 4MHz 4").contains(" lo1=1000000000 ")
    withdraw("fence")
    expect ask("a", "plan 1420MHz 4MHz 4").contains(" lo1=1020000000 ")
    report("later 1MHz 2MHz -90")

    send_sigterm()
    expect scenarios.read_file("site.txt") == site_file
    restart(options)
    expect ask("b", "rfi list") == listed
  })
}

test "a file that's refused or can't be read stops the server before it listens" with scenarios {
  (file, reason) = each(
    ("twice.txt", `twice.txt line 4: "error name_taken: `),
    ("missing.txt", `can't read "missing.txt": no such file`),
  )
  with_stopped_server(() => {
    scenarios.write_file("twice.txt", "{site_file}{fence}\n")
    ended = scenarios.run_command(command_line("--interferers {file}"))
    expect ended.exit_code == 2 and ended.stdout == ""
    expect ended.stderr.contains(reason)
  })
}

// Each has the number of the line whose CR is astray, and how many reports it holds.
const files_with_cr: List<(Text, Int, Int)> = [
  ("# survey\r{fence}\r", 1, 1),
  ("a 1MHz 2MHz -90\n# old\rb 3MHz 4MHz -90\n", 2, 2),
]

test "a report behind a CR stops the server, and one behind a CR LF is loaded" with scenarios {
  (contents, line, reports) = each(files_with_cr)
  options = "--interferers site.txt"
  with_stopped_server(() => {
    scenarios.write_file("site.txt", contents)
    server = scenarios.start_command(command_line(options))
    expect server.wait_for_exit(1s) == 2 and server.stdout() == ""
    expect server.stderr().contains("site.txt line {line}: ")

    scenarios.write_file("site.txt", contents.replace("\r", "\r\n"))
    restart(options)
    expect ask("a", "rfi list").count(" origin=reported\n") == reports
  })
}

test "a line that isn't a command closes the connection" with scenarios {
  with_server(() => {
    answer = write_bytes("a", "{each("HELO dish", "")}\nfeeds\n", 1s)
    expect answer.bytes() == "error unknown_command: closing the connection\n"
    expect answer.is_closed()
  })
}

test "wrong arguments get the usage, and the connection stays open" with scenarios {
  with_server(() => {
    expect ask("a", "feeds all") == "error usage: feeds"
    expect ask("a", "feeds\r").ends_with("\nok")
  })
}

test "a line that's too long closes the connection" with scenarios {
  with_server(() => {
    answer = write_bytes("a", "feeds".pad_end(1025) + "\n", 1s)
    expect answer.bytes() == "error too_long: a line may have 1024 bytes\n"
    expect answer.is_closed()
  })
}

test "a shutdown doesn't wait for an idle client" with scenarios {
  with_server(() => {
    expect ask("a", "feeds").ends_with("\nok")
    since = checkpoint()
    send_sigterm()
    expect since.exit_codes() == [0]
    expect checkpoint().at - since.at < 1000
  })
}

test "a shutdown answers a waiting client at once" with scenarios {
  with_server(() => {
    expect write_bytes("a", "wait\n", 1s).bytes() == ""
    since = checkpoint()
    send_sigterm()
    expect since.exit_codes() == [0]
    expect checkpoint().at - since.at < 1000
    expect write_bytes("a", "", 1s).bytes().starts_with("error not_now: state=warming")
  })
}
