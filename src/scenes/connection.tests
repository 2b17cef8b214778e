// The lines that a connection takes, and what closes it.
import server/scenarios { write_bytes }
import /src/main { with_server }
import ./client { ask }

test "a line that isn't a command closes the connection" with scenarios {
  with_server(() => {
    answer = write_bytes("a", "{each("HELO dish", "")}\nfeeds\n", 1s)
    expect answer.bytes() == "error unknown_command: closing the connection\n"
    expect answer.is_closed()
  })
}

test "wrong arguments get the usage, and the connection stays open" with scenarios {
  with_server(() => {
    expect ask("a", "feeds all") == "error usage: feeds"
    expect ask("a", "feeds\r").ends_with("\nok")
  })
}

test "a line that's too long closes the connection" with scenarios {
  with_server(() => {
    answer = write_bytes("a", "feeds".pad_end(1025) + "\n", 1s)
    expect answer.bytes() == "error too_long: a line may have 1024 bytes\n"
    expect answer.is_closed()
  })
}
