// Warm-up, locking and `wait`.
import server/scenarios { wait, write_bytes }
import /src/main { restart, with_server }
import ./client { ask, key_in, last_line, outcome, setup_in, tune_and_wait }

test "a tuning warms up and locks, and every client sees it" with scenarios {
  with_server(() => {
    settings = ask("a", "plan 1660MHz 20MHz 8").trim_suffix("ok")
      + "gain db1=29 db2=18 if1_dbm=-22 if2_dbm=-12\n"
    expect ask("a", "tune 1660MHz 20MHz 8")
      .starts_with("{settings}ok setup=1 state=warming ms_left=29")
    wait(30s)
    expect outcome("b", "status").starts_with("ok setup=1 state=locking ms_left=")
    expect ask("a", "wait") == "ok setup=1"
    expect ask("b", "status") == "{settings}ok setup=1 state=ready"
  })
}

test "the warm-up takes as long as it's told to, from each start" with scenarios {
  with_server(() => {
    tune_and_wait("1420MHz 20MHz 8")
    _ = key_in(ask("a", "record 1 600"))

    restart("--warm-up 5s")
    wait(4s)
    expect ask("b", "status").starts_with("ok state=warming")
    wait(1s)
    expect ask("b", "status") == "ok state=untuned"
  })
}

test "the warm-up takes 30 s by default" with scenarios {
  launched = Clock.monotonic()
  with_server(() => {
    left = ask("a", "status").trim_prefix("ok state=warming ms_left=").to_int()
      else panic("it isn't warming")
    answered = Clock.monotonic() - 100ms
    expect 30s - (answered - launched) <= left * 1ms <= 30s
  })
}

test "a cold, untuned receiver is warming, in a refusal as in status" with scenarios {
  with_server(() => {
    for line in ["shift 1", "gain auto", "gain 5 5", "shift 1 from 5"] {
      answers = ask("a", "status\n{line}").lines()
      left = answers[0].strip_prefix("ok state=warming ms_left=") else panic("it isn't warming")
      expect answers[1] == "error not_now: state=warming ms_left={left}"
    }

    expect setup_in(ask("a", "tune 1420MHz 4MHz 4")) == "1"
    expect outcome("a", "shift 1 from 1").starts_with("ok setup=2 state=warming ")
  })
}

test "a gain doesn't hurry a lock, of either oscillator" with scenarios {
  with_server(() => {
    tune_and_wait("1420MHz 20MHz 8")

    // One moves just lo1, and the other just lo2, which takes 328 ms.
    request = each("3400MHz 20MHz 8", "1420MHz 20MHz 8 l 1020MHz low_side 464MHz high_side")
    lines = "tune {request}\ngain {each("0 0", "auto")}\nspectrum\nrecord 3 10"
    outcomes = ask("a", lines).lines().filter(line => line.contains("state="))
    left = outcomes[0].strip_prefix("ok setup=2 state=locking ") else panic("it isn't locking")
    expect outcomes[1..] == [
      "ok setup=3 state=locking {left}",
      "error not_now: state=locking {left}",
      "error not_now: state=locking {left}",
    ]
  })
}

test "a wait ends even if the receiver isn't ready" with scenarios {
  with_server(() => {
    expect ask("a", "wait") == "error not_now: state=untuned"

    // The tune's reply mustn't be held back behind the wait.
    early = write_bytes("a", "tune 1420MHz 20MHz 8\nwait\n", 1s).bytes().utf8_lossy()
    expect last_line(early) == "ok setup=1 state=locking ms_left=1420"
    expect outcome("b", "tune 3400MHz 20MHz 8").starts_with("ok setup=2")
    expect write_bytes("a", "", 2s).bytes().starts_with("error not_now: state=locking")
  })
}

test "a wait can outlast the minute that a client may be silent" with scenarios {
  with_server(() => {
    restart("--warm-up 3m")
    expect write_bytes("a", "wait\nsta", 4m).bytes() == "error not_now: state=untuned\n"
    expect ask("a", "tus") == "ok state=untuned"
  })
}
