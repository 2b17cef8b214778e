// These tests run the real main on a simulated network and clock, so a wait takes no time and a
// race can be repeated. This file has the ways to start the server, and tests how it starts and
// stops. The commands are tested in src/scenes/, which has a file for each subject.
import server/scenarios { checkpoint, send_sigterm, write_bytes }
import ./scenes/client { ask, fence, report, withdraw }

const site_file: Text = "# site survey\n\n{fence}\n"

// Each has the number of the line whose CR is astray, and how many reports it holds.
const files_with_cr: List<(Text, Int, Int)> = [
  ("# survey\r{fence}\r", 1, 1),
  ("a 1MHz 2MHz -90\n# old\rb 3MHz 4MHz -90\n", 2, 2),
]

// The server's arguments: the address that the tests connect to, and then `options`.
fn command_line(options: Str) -> Text { "--listen 127.0.0.1:{scenarios.port} {options}".trim() }

// Until it's restarted, the server numbers its setups from 1.
pub fn with_server(options: Str = "", files: [(Str, [u8])] = [], scenario: fn()) {
  Random.below.answer_next(0)
  arguments = command_line(options)
  scenarios.run(main, settings: arguments.words().list(), files: files, scenario)
}

pub fn with_warm_server(scenario: fn()) { with_server("--warm-up 0s", scenario) }

// For a test that starts the server itself.
fn with_stopped_server(scenario: fn()) { scenarios.run(main, autostart: false, scenario) }

// Starts the server, in place of any that's running.
pub fn restart(options: Str = "") {
  scenarios.start(command_line(options).words().map(word => "{word}"))
}

test "a negative warm-up stops the server before it listens" with scenarios {
  with_stopped_server(() => {
    ended = scenarios.run_command(command_line("--warm-up -1s"))
    expect ended.exit_code == 2 and ended.stdout == ""
  })
}

test "a second server on the same port stops before it listens" with scenarios {
  with_warm_server(() => {
    ended = scenarios.run_command(command_line("--warm-up 0s"))
    expect ended.exit_code == 1 and ended.stdout == ""
  })
}

test "a file's reports are made at each start, and it's never written" with scenarios {
  options = "--interferers site.txt"
  with_server(options, files: [("site.txt", site_file.bytes)], () => {
    listed = ask("a", "rfi list")
    expect listed.contains("interferer fence sky=1470000000..1471000000 dbm=-50 origin=reported\n")
    expect ask("a", "plan 1420MHz 4MHz 4").contains(" lo1=1000000000 ")
    withdraw("fence")
    expect ask("a", "plan 1420MHz 4MHz 4").contains(" lo1=1020000000 ")
    report("later 1MHz 2MHz -90")

    send_sigterm()
    expect scenarios.read_file("site.txt") == site_file
    restart(options)
    expect ask("b", "rfi list") == listed
  })
}

test "a file that's refused or can't be read stops the server before it listens" with scenarios {
  (file, reason) = each(
    ("twice.txt", `twice.txt line 4: "error name_taken: `),
    ("missing.txt", `can't read "missing.txt": no such file`),
  )
  with_stopped_server(() => {
    scenarios.write_file("twice.txt", "{site_file}{fence}\n")
    ended = scenarios.run_command(command_line("--interferers {file}"))
    expect ended.exit_code == 2 and ended.stdout == ""
    expect ended.stderr.contains(reason)
  })
}

test "says just what's wrong with a line of the file" with scenarios {
  (contents, reason) = each(
    (
      "a 1 2 -29",
      "usage: NAME LOW HIGH DBM, where NAME is 1 to 24 of a-z, 0-9 and _ and isn't none, LOW is below HIGH, HIGH is at most 4GHz, and DBM is a whole number from -150 to -30",
    ),
    ("# a\rb", "usage: a line ends at LF, and may only have a CR as its last byte"),
    ("iridium 1 2 -90", "name_taken: another interferer has that name"),
  )
  with_stopped_server(() => {
    scenarios.write_file("site.txt", contents)
    ended = scenarios.run_command(command_line("--interferers site.txt"))
    expect ended.stderr.ends_with("site.txt line 1: \"error {reason}\"\n")
  })
}

test "a report behind a CR stops the server, and one behind a CR LF is loaded" with scenarios {
  (contents, line, reports) = each(files_with_cr)
  options = "--interferers site.txt"
  with_stopped_server(() => {
    scenarios.write_file("site.txt", contents)
    server = scenarios.start_command(command_line(options))
    expect server.wait_for_exit(1s) == 2 and server.stdout() == ""
    expect server.stderr().contains("site.txt line {line}: ")

    scenarios.write_file("site.txt", contents.replace("\r", "\r\n"))
    restart(options)
    expect ask("a", "rfi list").count(" origin=reported\n") == reports
  })
}

test "a shutdown doesn't wait for an idle client" with scenarios {
  with_server(() => {
    expect ask("a", "feeds").ends_with("\nok")
    since = checkpoint()
    send_sigterm()
    expect since.exit_codes() == [0]
    expect checkpoint().at - since.at < 1000
  })
}

test "a shutdown answers a waiting client at once" with scenarios {
  with_server(() => {
    expect write_bytes("a", "wait\n", 1s).bytes() == ""
    since = checkpoint()
    send_sigterm()
    expect since.exit_codes() == [0]
    expect checkpoint().at - since.at < 1000
    expect write_bytes("a", "", 1s).bytes().starts_with("error not_now: state=warming")
  })
}
