// Clients that close their connection, or its sending half, during a `wait`.
import net
import server/scenarios { close, wait, write_bytes }
import /src/main { with_warm_server }
import ./client { ask, setup_in, status_line, tune_and_wait }

const abandoned: Text =
  "error not_now: you closed the connection, or its sending half, during a wait"

type Leaving = close | half_close | reset
type Queued = wait | status | record

// The first lock takes 1420 ms, and the tune's reply takes 100 of those.
type MillisecondsLocking = Int where 1 <= it <= 1300

// Closes just the sending half, and returns the lines that come until the server closes too.
fn finish_sending(socket: net.Conn) -> List<Text> {
  Net.shutdown(socket)
  var received = List<u8>()
  while socket.next() is some(bytes) { received.extend(bytes) }
  received.utf8_lossy().lines().map(line => "{line}")
}

test "a client that leaves during its wait doesn't hold the receiver" with scenarios {
  with_warm_server(() => {
    expect setup_in(ask("a", "tune 1420MHz 4MHz 4")) == "1"
    expect write_bytes("a", "wait\nrecord 1 86400\n", 100ms).bytes() == ""
    close("a")
    wait(3s)
    expect status_line() == "ok setup=1 state=ready"
  })
}

test "a client that stays through its wait gets its key, though another leaves" with scenarios {
  with_warm_server(() => {
    expect setup_in(ask("a", "tune 1420MHz 4MHz 4")) == "1"
    expect write_bytes("b", "wait\n", 100ms).bytes() == ""
    close("b")
    expect ask("a", "wait\nrecord 1 86400").starts_with("ok setup=1\nok key=")
  })
}

test "a client that stops sending during its wait is only refused its record" with scenarios {
  with_warm_server(() => {
    expect setup_in(ask("a", "tune 1420MHz 4MHz 4")) == "1"
    socket = net.connect("127.0.0.1", scenarios.port)
    socket.add("wait\nrecord 1 60\nspectrum\ngain 20 10\n")
    lines = finish_sending(socket)
    expect lines[..2] == ["ok setup=1", abandoned]
    for channel in 0..4 { expect lines[2 + channel].starts_with("channel {channel} ") }
    expect lines[6] == "ok setup=1" and lines.last() == "ok setup=2 state=ready"
  })
}

test "behind a wait that I left, only usage comes before that refusal" with scenarios {
  with_warm_server(() => {
    expect setup_in(ask("a", "tune 1420MHz 4MHz 4")) == "1"
    socket = net.connect("127.0.0.1", scenarios.port)
    socket.add("wait\nrecord 1 0\nrecord 2 60\n")
    expect finish_sending(socket)
      == ["ok setup=1", "error usage: record SETUP SECONDS, for 1 to 86400 seconds", abandoned]
  })
}

test "nobody records from behind a wait, however and whenever they left it" (
  leaving: Leaving,
  delay: MillisecondsLocking,
  queued: [Queued; 4],
  is_sent_together: Bool,
) with scenarios {
  lines = queued.map(verb => if verb is :record { "record 1 86400\n" } else { "{verb.name}\n" })
  with_warm_server(() => {
    expect setup_in(ask("a", "tune 1420MHz 4MHz 4")) == "1"
    socket = net.connect("127.0.0.1", scenarios.port)
    socket.add("wait\n" + if is_sent_together { lines.join("") } else { "" })
    wait(delay * 1ms)
    if not is_sent_together { socket.add(lines.join("")) }
    match leaving {
      :close => Net.close(socket)
      :reset => net.reset(socket)
      :half_close => {
        answers = finish_sending(socket)
        expect answers[0] == "ok setup=1"
        expect answers.count(answer => answer == abandoned) == queued.count(verb => verb is :record)
      }
    }

    wait(3s)
    expect status_line() == "ok setup=1 state=ready"
  })
}

test "a close is remembered through a later wait, which still lasts its time" with scenarios {
  with_warm_server(() => {
    expect setup_in(ask("a", "tune 1420MHz 4MHz 4")) == "1"
    socket = net.connect("127.0.0.1", scenarios.port)
    socket.add("wait\nshift 25kHz\nwait\nrecord 2 60\n")
    expect finish_sending(socket).last_items(2) == ["ok setup=2", abandoned]
  })
}

test "the other commands behind a wait still run, even after a reset" with scenarios {
  with_warm_server(() => {
    expect setup_in(ask("a", "tune 1420MHz 4MHz 4")) == "1"
    socket = net.connect("127.0.0.1", scenarios.port)
    socket.add("wait\ngain 20 10\n")
    wait(100ms)
    if each(false, true) { net.reset(socket) } else { Net.close(socket) }
    expect status_line() == "ok setup=1 state=locking ms_left=N"
    wait(3s)
    expect status_line() == "ok setup=2 state=ready"
  })
}

test "a client that stops sending gets its key if it had nothing to wait for" with scenarios {
  with_warm_server(() => {
    tune_and_wait("1420MHz 4MHz 4")
    socket = net.connect("127.0.0.1", scenarios.port)
    socket.add("wait\nrecord 1 60\n")
    expect finish_sending(socket)[1].starts_with("ok key=")
  })
}
