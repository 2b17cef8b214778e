// What `spectrum` gives, and when.
import server/scenarios { wait }
import /src/main { with_server, with_warm_server }
import ./client { ask, key_in, outcome, tune_and_wait }

// Channel 2 has only noise: 2 MHz is -122.6 dBm at the feed, and the chain adds 46 + 10 + 5 dB.
test "a flipped spectrum runs down the sky, and names its interferers" with scenarios {
  with_server(() => {
    tune_and_wait("1610MHz 20MHz 10 l 2010MHz high_side 336MHz low_side")
    expect outcome("a", "gain 10 5") == "ok setup=2 state=ready"
    expect ask("a", "spectrum") == """
      channel 0 sky=1619000000 dbm=-24.4 rfi=iridium
      channel 1 sky=1617000000 dbm=-24.4 rfi=iridium
      channel 2 sky=1615000000 dbm=-61.6 rfi=none
      channel 3 sky=1613000000 dbm=-61.6 rfi=none
      channel 4 sky=1611000000 dbm=-61.6 rfi=none
      channel 5 sky=1609000000 dbm=-61.6 rfi=none
      channel 6 sky=1607000000 dbm=-61.6 rfi=none
      channel 7 sky=1605000000 dbm=-37.0 rfi=glonass_l1
      channel 8 sky=1603000000 dbm=-37.0 rfi=glonass_l1
      channel 9 sky=1601000000 dbm=-37.0 rfi=glonass_l1
      ok setup=2
      """
  })
}

test "a spectrum at the chosen settings and gains shows Iridium and GLONASS" with scenarios {
  with_warm_server(() => {
    expect outcome("a", "tune 1612.231MHz 32MHz 8") == "ok setup=1 state=locking ms_left=2410"
    expect ask("a", "wait") == "ok setup=1"
    expect ask("a", "spectrum") == """
      channel 0 sky=1626231000 dbm=-19.0 rfi=iridium
      channel 1 sky=1622231000 dbm=-17.4 rfi=iridium
      channel 2 sky=1618231000 dbm=-17.4 rfi=iridium
      channel 3 sky=1614231000 dbm=-29.8 rfi=iridium
      channel 4 sky=1610231000 dbm=-54.6 rfi=none
      channel 5 sky=1606231000 dbm=-33.5 rfi=glonass_l1
      channel 6 sky=1602231000 dbm=-30.0 rfi=glonass_l1
      channel 7 sky=1598231000 dbm=-32.5 rfi=glonass_l1
      ok setup=1
      """
  })
}

test "a spectrum needs a locked receiver, and can be read during a recording" with scenarios {
  with_server(() => {
    expect outcome("a", "tune 1090MHz 2MHz 1").starts_with("ok")
    expect ask("a", "spectrum").starts_with("error not_now: state=warming")
    wait(30s)
    expect ask("a", "spectrum").starts_with("error not_now: state=locking")
    expect ask("a", "wait") == "ok setup=1"

    before = ask("b", "spectrum")
    expect before.ends_with(" rfi=aircraft_dme,ads_b\nok setup=1")
    _ = key_in(ask("a", "record 1 60"))
    expect ask("b", "spectrum") == before
  })
}

test "every reply names the same channels when the first mixer adds" with scenarios {
  with_server(() => {
    landings = """

      rfi fm_radio sky=100000000..108000000 if2=54000000..62000000 channels=0..1
      rfi airband sky=118000000..120000000 if2=72000000..74000000 channels=3..3
      ok
      """
    for line in ["plan 110MHz 20MHz 4", "tune 110MHz 20MHz 4", "gain auto", "status"] {
      answer = ask("a", line)
      expect answer.contains(" mix1=sum ") and answer.contains(landings)
      expect answer.count("rfi") == 2
    }

    expect ask("a", "wait") == "ok setup=2"
    expect ask("a", "spectrum").lines().filter_map(line => line.cut_text(" rfi=").1)
      == ["fm_radio", "fm_radio", "none", "airband"]
  })
}
