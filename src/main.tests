// These tests run the real main on a simulated network and clock, so a wait takes no time and a
// race can be repeated.
import server/scenarios { checkpoint, send_sigterm, write_bytes }

fn with_server(scenario: fn()) {
  scenarios.run(main, settings: ["--listen", "127.0.0.1:8090"], scenario)
}

// Sends a line on the named connection, which stays open, and returns what arrives within a second,
// without its last newline. A reply takes 100 ms of simulated time.
fn ask(connection: Str, line: Str) -> Text {
  write_bytes(connection, "{line}\n", 1s).bytes().utf8_lossy().trim_suffix("\n")
}

test "lists the feeds" with scenarios {
  with_server(() => {
    expect ask("a", "feeds") == """
      feed vhf pass=50000000..250000000 reach=40000000..260000000
      feed uhf pass=544000000..1088000000 reach=514000000..1118000000
      feed l pass=856000000..1712000000 reach=816000000..1752000000
      feed s pass=1750000000..3500000000 reach=1700000000..3550000000
      ok
      """
  })
}

test "a line that isn't a command closes the connection" with scenarios {
  with_server(() => {
    answer = write_bytes("a", "{each("HELO dish", "")}\nfeeds\n", 1s)
    expect answer.bytes() == "error unknown_command: closing the connection\n"
    expect answer.is_closed()
  })
}

test "wrong arguments get the usage, and the connection stays open" with scenarios {
  with_server(() => {
    expect ask("a", "feeds all") == "error usage: feeds"
    expect ask("a", "feeds\r").ends_with("\nok")
  })
}

test "a line that's too long closes the connection" with scenarios {
  with_server(() => {
    answer = write_bytes("a", "feeds".pad_end(1025) + "\n", 1s)
    expect answer.bytes() == "error too_long: a line may have 1024 bytes\n"
    expect answer.is_closed()
  })
}

test "a shutdown doesn't wait for an idle client" with scenarios {
  with_server(() => {
    expect ask("a", "feeds").ends_with("\nok")
    since = checkpoint()
    send_sigterm()
    expect since.exit_codes() == [0]
    expect checkpoint().at - since.at < 1000
  })
}
