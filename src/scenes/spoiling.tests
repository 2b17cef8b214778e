// An overload during a recording spoils it, but doesn't end it.
import server/scenarios { wait }
import /src/main { with_server, with_warm_server }
import ./client {
  ask, fence, key_in, outcome, overloaded_at, race, report, status_line, tune_and_wait, withdraw,
}

const burst: Text = "x 1419MHz 1420MHz -30"

test "a recording goes on through reports and an overload" with scenarios {
  with_server(() => {
    tune_and_wait("1420MHz 4MHz 4")
    key = key_in(ask("a", "record 1 600"))
    report("x 1420MHz 1421MHz -95")
    expect ask("a", "spectrum").lines()[2] == "channel 2 sky=1420500000 dbm=-3.0 rfi=x"

    report(fence)
    expect ask("a", "spectrum") == overloaded_at(33)
    status = ask("a", "status")
    expect status.contains(" db1=29 db2=17 ") and status.contains("\nok setup=1 state=recording ")
    expect status.ends_with(" overloaded=true")

    for name in ["x", "fence"] { withdraw(name) }
    expect ask("a", "spectrum").lines()[2] == "channel 2 sky=1420500000 dbm=-33.6 rfi=none"
    expect ask("a", "stop {key}") == "ok spoiled=true"
  })
}

test "an overload spoils my recording, even once it has passed" with scenarios {
  with_warm_server(() => {
    tune_and_wait("1420MHz 4MHz 4")
    key = key_in(ask("a", "record 1 60"))
    report(burst)
    expect status_line() == "ok setup=1 state=recording ms_left=N spoiled=true overloaded=true"
    withdraw("x")
    expect status_line() == "ok setup=1 state=recording ms_left=N spoiled=true"
    expect ask("a", "stop {key}") == "ok spoiled=true"
    expect ask("a", "shift 1GHz").starts_with("error oscillator: ")
    expect status_line() == "ok setup=1 state=ready spoiled=true"

    next_key = key_in(ask("a", "record 1 60"))
    expect status_line() == "ok setup=1 state=recording ms_left=N"
    expect ask("a", "stop {next_key}") == "ok"
  })
}

test "a recording whose time is up stays spoiled, but can't become so" with scenarios {
  with_warm_server(() => {
    tune_and_wait("1420MHz 4MHz 4")
    _ = key_in(ask("a", "record 1 1"))
    expect ask("b", "rfi add {burst}\nrfi remove x") == "ok\nok"
    wait(2s)
    expect status_line() == "ok setup=1 state=ready spoiled=true"
    expect outcome("a", "shift 0") == "ok setup=2 state=ready"

    _ = key_in(ask("a", "record 2 1"))
    report("weak 1419MHz 1420MHz -120")
    wait(2s)
    report(burst)
    expect status_line() == "ok setup=2 state=ready overloaded=true"
  })
}

test "when a stop and a loud report race, stop and status agree" with scenarios {
  with_warm_server(() => {
    tune_and_wait("1420MHz 4MHz 4")
    answers = race(["stop {key_in(ask("a", "record 1 60"))}", "rfi add {burst}"])
    mark = if answers[0] == "ok" { "" } else { " spoiled=true" }
    expect answers == ["ok{mark}", "ok"]
    expect status_line() == "ok setup=1 state=ready{mark} overloaded=true"
  })
}
