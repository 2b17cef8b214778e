// A recording holds the settings until its key or its time ends it.
import server/scenarios { close, wait }
import /src/main { with_server }
import ./client { ask, changed_to, key_in, last_line, outcome, race, tune_and_wait }

// Each has the band in force and the lines that race. The second line is the change, and it moves
// no oscillator.
const recording_races: List<(Text, List<Text>)> = [
  ("1420MHz 20MHz 8", ["record 1 60", "tune 1420MHz 10MHz 8", "record 1 60"]),
  ("1420MHz 4MHz 4", ["record 1 60", "shift 1"]),
]

test "a recording needs a locked receiver, still set as its client left it" with scenarios {
  with_server(() => {
    expect ask("a", "record 1 10").starts_with("error not_now: state=warming")
    tune_and_wait("1420MHz 20MHz 8")
    expect outcome("b", "tune 1660MHz 20MHz 8").starts_with("ok setup=2")
    expect ask("b", "record 2 10").starts_with("error not_now: state=locking")
    expect ask("b", "wait") == "ok setup=2"
    expect ask("a", "record 1 10") == changed_to("2")
    expect ask("a", "record 7 10") == changed_to("2")
    for seconds in [0, 86_401] {
      expect ask("b", "record 2 {seconds}").starts_with("error usage")
    }
  })
}

test "a recording outlives its connection, and only its key stops it" with scenarios {
  with_server(() => {
    tune_and_wait("1420MHz 20MHz 8")
    before = ask("b", "status")
    key = key_in(ask("a", "record 1 600"))
    close("a")

    for client in ["a", "b"] {
      expect ask(client, "tune 1660MHz 20MHz 8").starts_with("error not_now: state=recording")
      for offset in ["1kHz", "1", "0", "-1000GHz"] {
        expect ask(client, "shift {offset}").starts_with("error not_now: state=recording")
      }

      expect ask(client, "gain 0 0").starts_with("error not_now: state=recording")
      expect ask(client, "gain auto").starts_with("error not_now: state=recording")
      expect ask(client, "record 1 1").starts_with("error not_now: state=recording")
      expect ask(client, "stop {key[1..]}") == "error wrong_key: that isn't this recording's key"
      expect outcome(client, "plan 1660MHz 20MHz 8") == "ok"
      expect not ask(client, "status").contains(key)
    }

    expect ask("a", "stop {key}") == "ok"
    expect ask("b", "status") == before
    expect outcome("b", "tune 1660MHz 20MHz 8").starts_with("ok setup=2")
  })
}

test "a recording ends by itself, and its key can't stop the next" with scenarios {
  with_server(() => {
    tune_and_wait("1420MHz 20MHz 8")
    key = key_in(ask("a", "record 1 10"))
    wait(9s)
    expect outcome("a", "status").starts_with("ok setup=1 state=recording")
    wait(1s)
    expect ask("a", "stop {key}") == "error not_now: state=ready"
    expect key_in(ask("b", "record 1 10")) != key
    expect ask("a", "stop {key}").starts_with("error wrong_key")
  })
}

test "no reply to another client holds a recording's key, or any long part of it" with scenarios {
  with_server(() => {
    tune_and_wait("1420MHz 20MHz 8")
    key = key_in(ask("a", "record 1 600"))
    expect key.size == 32

    lines = [
      "feeds", "plan 1GHz 2 1", "tune 1GHz 2 1", "gain auto", "status", "wait", "spectrum",
      "record 1 1", "record 2 1", "stop x", "rfi add x 1 2 -90", "rfi list", "rfi remove x",
      "shift 1kHz",
    ]
    answers = lines.map(line => ask("b", line)).join("\n")
    for at in 0..=24 { expect not answers.contains(key[at..at + 8]) }
  })
}

test "when recordings race a tuning or a shift, just one wins" with scenarios {
  (request, lines) = each(recording_races)
  with_server(() => {
    tune_and_wait(request)
    answers = race(lines).map(answer => last_line(answer))
    expect answers.count(answer => answer.starts_with("ok")) == 1

    expected = if answers[1].starts_with("ok") { "2 state=ready" } else { "1 state=recording" }
    expect outcome("a", "status").starts_with("ok setup={expected}")
  })
}
