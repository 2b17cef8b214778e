// Moving the band in force with `shift`.
import server/scenarios { wait, write_bytes }
import /src/main { with_server, with_warm_server }
import ./client {
  ask, changed_to, key_in, last_line, outcome, race, report, setup_in, tune_and_wait,
  wait_then_shift,
}

test "a shift keeps my gains, and is a new setup" with scenarios {
  with_server(() => {
    tune_and_wait("1420MHz 4MHz 4")
    expect outcome("a", "gain 20 10") == "ok setup=2 state=ready"
    expect wait_then_shift("25kHz") == """
      band sky=1418025000..1422025000 feed=l
      stage1 lo1=1020000000 mix1=low_side if1=398025000..402025000
      stage2 lo2=336025000 mix2=low_side if2=62000000..66000000
      output channels=4 width=1000000 flipped=false
      gain db1=20 db2=10 if1_dbm=-31 if2_dbm=-28
      ok setup=3 state=locking ms_left=201
      """
    expect ask("a", "spectrum").starts_with("error not_now: state=locking")
    expect ask("a", "wait") == "ok setup=3"
    expect ask("a", "spectrum").starts_with("channel 0 sky=1418525000 dbm=-49.6 rfi=none\n")
    expect ask("a", "record 2 60") == changed_to("3")
  })
}

test "a shift keeps lo1 where a fresh tuning moves it" with scenarios {
  with_server(() => {
    tune_and_wait("3335MHz 4MHz 4")
    expect wait_then_shift("+0.1MHz").starts_with("""
      band sky=3333100000..3337100000 feed=s
      stage1 lo1=3730000000 mix1=high_side if1=392900000..396900000
      stage2 lo2=330900000 mix2=low_side if2=62000000..66000000
      """)
    expect ask("a", "tune 3335.1MHz 4MHz 4").contains(" lo1=3740000000 ")
  })
}

test "a flipped band goes down the sky too, for every client" with scenarios {
  with_server(() => {
    tune_and_wait("1666MHz 4MHz 4")
    shifted = wait_then_shift("-30kHz")
    expect shifted.starts_with("band sky=1663970000..1667970000 feed=l\n")
    expect shifted.contains(" lo2=380030000 ") and shifted.contains(" flipped=true\n")
    expect ask("b", "wait") == "ok setup=2"
    expect ask("b", "spectrum").starts_with("channel 0 sky=1667470000 dbm=-32.6 rfi=none\n")
  })
}

test "a shift keeps the settings that I gave" with scenarios {
  with_server(() => {
    tune_and_wait("1420MHz 4MHz 4 l 1020MHz low_side 450MHz high_side")
    shifted = wait_then_shift("1e6")
    expect shifted.starts_with("band sky=1419000000..1423000000 feed=l\n")
    expect shifted.contains(" lo2=451000000 mix2=high_side if2=48000000..52000000\n")
  })
}

test "shifts add up, and each rounds lo2's move by itself" with scenarios {
  with_server(() => {
    tune_and_wait("1420MHz 4MHz 4")
    up = wait_then_shift("499")
    expect up.starts_with("band sky=1418000499..1422000499 feed=l\n")
    expect up.contains(" lo2=336000000 mix2=low_side if2=62000499..66000499\n")
    expect last_line(up) == "ok setup=2 state=ready"

    down = wait_then_shift("-1.5kHz").cut_text("ok ").0
    expect down.starts_with("band sky=1417998999..1421998999 feed=l\n")
    expect down.contains(" lo2=335998000 mix2=low_side if2=62000999..66000999\n")
    expect wait_then_shift("0") == "{down}ok setup=4 state=ready"
  })
}

test "a shift names the interference that it meets, and can be undone" with scenarios {
  with_server(() => {
    tuned = ask("a", "tune 1612MHz 4MHz 4").cut_text("ok ").0
    expect not tuned.contains("rfi")
    shifted = wait_then_shift("3MHz")
    expect shifted.contains(" db1=2 db2=17 ")
    expect shifted.contains(
      "\nrfi iridium sky=1616000000..1617000000 if2=65000000..66000000 channels=3..3\n"
    )
    expect ask("a", "wait") == "ok setup=2"
    expect ask("a", "spectrum").lines()[3] == "channel 3 sky=1616500000 dbm=-23.4 rfi=iridium"
    expect wait_then_shift("-3MHz") == "{tuned}ok setup=3 state=locking ms_left=203"
  })
}

test "I can follow a line, by recording, stopping and shifting in turn" with scenarios {
  with_warm_server(() => {
    tune_and_wait("1420MHz 4MHz 4")
    var shifted = ""
    for setup in 1..=3 {
      key = key_in(ask("a", "record {setup} 600"))
      expect ask("a", "stop {key}") == "ok"
      shifted = ask("a", "shift 25kHz from {setup}")
      expect ask("a", "wait") == "ok setup={setup + 1}"
    }

    expect shifted.starts_with("band sky=1418075000..1422075000 feed=l\n")
    expect shifted.contains(" lo2=336075000 ") and shifted.contains(" db1=29 db2=17 ")
    expect setup_in(shifted) == "4"
    expect ask("a", "spectrum").starts_with("channel 0 sky=1418575000 dbm=-33.6 rfi=none\n")
  })
}

test "a band that's tuned to the edge of if1 can only shift away from it" with scenarios {
  with_warm_server(() => {
    expect ask("a", "tune 1665MHz 20MHz 4")
      .contains("\nstage1 lo1=2110000000 mix1=high_side if1=435000000..455000000\n")
    expect ask("a", "shift -1")
      == "error filter: if1=435000001..455000001 isn't within 345000000..455000000"
    expect outcome("a", "shift 1").starts_with("ok setup=2 ")
  })
}

test "small shifts walk the band to the edge of if2" with scenarios {
  with_warm_server(() => {
    expect setup_in(ask("a", "tune 1420MHz 95.99MHz 1")) == "1"
    for setup in 2..=10 {
      expect outcome("a", "shift 499").starts_with("ok setup={setup} ")
    }

    expect ask("a", "shift 499")
      .contains("\nstage2 lo2=336000000 mix2=low_side if2=16009990..111999990\n")
    expect ask("a", "shift 499")
      == "error filter: if2=16010489..112000489 isn't within 16000000..112000000"
  })
}

test "a shift needs a tuning and one offset" with scenarios {
  with_server(() => {
    wait(30s)
    expect ask("a", "shift 1kHz") == "error not_now: state=untuned"
    tune_and_wait("1420MHz 4MHz 4")
    for rest in ["", " - 1kHz", " --1kHz", " 0.5Hz", " 1kHz 2kHz"] {
      answer = write_bytes("a", "shift{rest}\n", 1s)
      expect answer.bytes().starts_with("error usage: shift OFFSET") and not answer.is_closed()
    }

    expect outcome("a", "status") == "ok setup=1 state=ready"
  })
}

test "says why a shift is refused, before any overload, and changes nothing" with scenarios {
  (center, offset, reason) = each(
    (1420, "-2GHz", "oscillator: lo2 makes 250000000..550000000 in steps of 1000"),
    (1710, "1", "no_feed: that feed doesn't cover all of that band"),
    (1420, "54MHz", "filter: if1=452000000..456000000 isn't within 345000000..455000000"),
    (2590, "5MHz", "filter: if1=453000000..457000000 isn't within 345000000..455000000"),
    (2590, "-8MHz", "mirror: the sky at 1700000000..1700000000 would land in the channels too"),
  )
  with_server(() => {
    tune_and_wait("{center}MHz 4MHz 4")
    if each(false, true) { report("x 0 4GHz -30") }
    before = ask("a", "status")
    expect wait_then_shift(offset) == "error {reason}"
    expect ask("a", "status") == before
  })
}

test "clients that shift at once each start from the last one's settings" with scenarios {
  with_server(() => {
    tune_and_wait("1420MHz 4MHz 4")
    answers = race(["shift 1kHz", "shift 20kHz", "shift 300kHz"])
    expect answers.map(answer => setup_in(answer)).sorted() == ["2", "3", "4"]
    status = ask("a", "status")
    expect status.starts_with("band sky=1418321000..") and status.contains(" lo2=336321000 ")
  })
}
