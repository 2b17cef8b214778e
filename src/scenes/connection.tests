// The lines that a connection takes, and what closes it.
import server/scenarios { wait, write_bytes }
import /src/main { with_server, with_warm_server }
import ./client { ask }

test "a line that isn't a command closes the connection" with scenarios {
  with_server(() => {
    answer = write_bytes("a", "{each("HELO dish", "")}\nfeeds\n", 1s)
    expect answer.bytes() == "error unknown_command: closing the connection\n"
    expect answer.is_closed()
  })
}

test "wrong arguments get the usage, and the connection stays open" with scenarios {
  with_server(() => {
    expect ask("a", "feeds all") == "error usage: feeds"
    expect ask("a", "feeds\r").ends_with("\nok")
  })
}

test "a line may have 1024 bytes" with scenarios {
  with_warm_server(() => {
    expect ask("a", "status".pad_end(1024)) == "ok state=untuned"
  })
}

test "a line that's too long closes the connection" with scenarios {
  with_server(() => {
    answer = write_bytes("a", "feeds".pad_end(1025) + "\n", 1s)
    expect answer.bytes() == "error too_long: a line may have 1024 bytes\n"
    expect answer.is_closed()
  })
}

test "a client may be silent for a minute, and is then dropped without a word" with scenarios {
  with_warm_server(() => {
    expect ask("a", "status") == "ok state=untuned"
    wait(59s)
    expect ask("a", "status") == "ok state=untuned"
    wait(62s)
    heard = write_bytes("a", "", 1ms)
    expect heard.is_closed() and heard.bytes() == ""
  })
}
