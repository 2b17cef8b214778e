// Gains, and what an overloaded stage refuses.
import server/scenarios { wait }
import /src/main { with_server }
import ./client {
  ask, fence, key_in, last_line, outcome, overloaded_at, race, refused_requests, report, setup_in,
  tune_and_wait, wait_then_shift, withdraw,
}

test "gains can be set by hand, short of an overload" with scenarios {
  with_server(() => {
    wait(30s)
    expect ask("a", "gain 5 5") == "error not_now: state=untuned"
    tune_and_wait("1420MHz 20MHz 8")
    by_hand = ask("a", "gain 10 5")
    expect by_hand.ends_with("gain db1=10 db2=5 if1_dbm=-41 if2_dbm=-43\nok setup=2 state=ready")

    expect ask("a", "gain 30 30") == "error overload: the sampler would get 2 dBm, and can take 0"
    expect ask("a", "gain 31 0").starts_with("error usage")
    expect ask("b", "record 1 10").starts_with("error setup_changed")
    expect ask("a", "status") == by_hand
    expect ask("a", "gain auto").contains("gain db1=29 db2=17 if1_dbm=-22 if2_dbm=-12\n")
  })
}

test "lower gains clear an overload, even one of the sampler alone" with scenarios {
  with_server(() => {
    tune_and_wait("1420MHz 4MHz 4")
    expect outcome("a", "gain 29 29") == "ok setup=2 state=ready"
    report("x 1420MHz 1421MHz -105")
    expect outcome("a", "status") == "ok setup=2 state=ready overloaded=true"
    for line in ["spectrum", "record 2 60"] {
      expect ask("a", line) == "error overload: the sampler would get 3 dBm, and can take 0"
    }

    expect outcome("a", "gain {each("29 26", "auto")}") == "ok setup=3 state=ready"
    expect outcome("a", "spectrum") == "ok setup=3"
  })
}

test "a report overloads the setup in force, until another tuning avoids it" with scenarios {
  with_server(() => {
    settings = ask("a", "tune 1420MHz 4MHz 4").cut_text(" if1_dbm").0
    expect settings.contains(" lo1=1020000000 ") and settings.ends_with("gain db1=29 db2=17")
    expect ask("a", "wait") == "ok setup=1"

    report(fence)
    status = "{settings} if1_dbm=33 if2_dbm=43\nok setup=1 state=ready overloaded=true"
    expect ask("a", "status") == status
    expect ask("a", "wait") == "ok setup=1"
    for line in ["spectrum", "record 1 60"] { expect ask("a", line) == overloaded_at(33) }
    given = "1420MHz 4MHz 4 l 1020MHz low_side 336MHz low_side"
    for line in ["gain auto", "gain 0 0", "plan {given}", "tune {given}"] {
      expect ask("a", line) == overloaded_at(4)
    }

    expect ask("a", "record 2 60").starts_with("error setup_changed")
    expect ask("a", "status") == status

    tuned = ask("a", "tune 1420MHz 4MHz 4")
    expect tuned.contains(" lo1=1000000000 mix1=low_side ") and tuned.contains(" lo2=356000000 ")
    expect tuned.ends_with(
      "gain db1=29 db2=17 if1_dbm=-22 if2_dbm=-12\nok setup=2 state=locking ms_left=520"
    )
    expect ask("a", "wait") == "ok setup=2"
    expect outcome("a", "spectrum") == "ok setup=2"
  })
}

test "a band is refused once it overloads every clean setting" with scenarios {
  with_server(() => {
    report("x 1420MHz 1421MHz -64")
    tuned = ask("a", "tune 1420MHz 4MHz 4")
    expect tuned.contains(" lo1=1020000000 ")
    expect tuned.contains("gain db1=0 db2=5 if1_dbm=-10 if2_dbm=-12\n")

    withdraw("x")
    report("x 1420MHz 1421MHz -63")
    for verb in ["plan", "tune"] {
      expect ask("a", "{verb} 1420MHz 4MHz 4") == overloaded_at(-9)
    }

    expect setup_in(ask("a", "status")) == "1"
  })
}

// The report is in the first filter all along, and the shift brings it into the second.
test "a shift into an overload is refused, and one out of it is taken" with scenarios {
  with_server(() => {
    tune_and_wait("1420MHz 4MHz 4")
    expect outcome("a", "gain 20 30") == "ok setup=2 state=ready"
    loud = "x 1485MHz 1486MHz -90"
    refusal = "error overload: the sampler would get 7 dBm, and can take 0"

    report(loud)
    before = ask("a", "status")
    expect wait_then_shift("10MHz") == refusal
    expect ask("a", "status") == before

    withdraw("x")
    expect setup_in(wait_then_shift("10MHz")) == "3"
    report(loud)
    expect wait_then_shift("0") == refusal
    expect last_line(wait_then_shift("-10MHz")) == "ok setup=4 state=locking ms_left=210"
  })
}

test "any other refusal comes before an overload" with scenarios {
  with_server(() => {
    everywhere = "x 0 4GHz -30"
    expect outcome("a", "tune 1420MHz 4MHz 4").starts_with("ok")
    report(everywhere)
    for (request, reason) in refused_requests {
      for verb in ["plan", "tune"] { expect ask("a", "{verb} {request}") == "error {reason}" }
    }

    expect ask("a", "status").ends_with(" overloaded=true")
    for line in ["spectrum", "record 1 60"] {
      expect ask("a", line).starts_with("error not_now: state=warming")
    }

    withdraw("x")
    expect ask("a", "wait") == "ok setup=1"
    key = key_in(ask("a", "record 1 600"))
    report(everywhere)
    for line in ["tune 1420MHz 4MHz 4", "gain auto", "record 1 60"] {
      expect ask("a", line).starts_with("error not_now: state=recording")
    }

    expect ask("a", "tune 2620MHz 20MHz 1").starts_with("error mirror")
    expect ask("a", "plan 1420MHz 4MHz 4").starts_with("error overload")
    expect ask("a", "stop {key}") == "ok spoiled=true"
  })
}

test "a spectrum that races a loud report is from before it, or is refused" with scenarios {
  with_server(() => {
    tune_and_wait("1420MHz 4MHz 4")
    quiet = ask("a", "spectrum")
    answers = race(["spectrum", "rfi add x 1420MHz 1421MHz -50", "record 1 60"])
    expect answers[0] == quiet or answers[0] == overloaded_at(33)
    expect answers[1] == "ok"

    state = if answers[2] == overloaded_at(33) { "ready" } else { "recording" }
    status = outcome("a", "status")
    expect status.starts_with("ok setup=1 state={state} ") and status.ends_with(" overloaded=true")
  })
}
