// Reporting and withdrawing interferers. The `--interferers` file is in src/main.tests.
import server/scenarios { write_bytes }
import /src/main { with_server }
import ./client { ask, race, report, tune_and_wait, withdraw }

test "every client sees the reports, in order of low edge and then of name" with scenarios {
  with_server(() => {
    before = ask("b", "rfi list")
    report("camera 1665MHz 1666000001 -100")
    report("beacon 1665MHz 1666MHz -110")
    lines = ask("b", "rfi list").lines()
    expect lines.size == 25 and lines[24] == "ok"
    expect lines[18..22] == [
      "interferer iridium sky=1616000000..1627000000 dbm=-78 origin=built_in",
      "interferer beacon sky=1665000000..1666000000 dbm=-110 origin=reported",
      "interferer camera sky=1665000000..1666000001 dbm=-100 origin=reported",
      "interferer wifi sky=2400000000..2484000000 dbm=-100 origin=built_in",
    ]

    for name in ["camera", "beacon"] { expect ask("b", "rfi remove {name}") == "ok" }
    expect ask("a", "rfi list") == before
  })
}

test "a report counts in the settings, the gains, the rfi lines and the channels" with scenarios {
  with_server(() => {
    report("camera 1665MHz 1666000001 -100")
    report("beacon 1665MHz 1666MHz -110")
    tuned = ask("a", "tune 1666MHz 4MHz 4")
    expect tuned.contains(" lo1=2100000000 mix1=high_side ") and tuned.contains(" db1=23 db2=17 ")
    expect tuned.lines().filter(line => line.starts_with("rfi ")) == [
      "rfi beacon sky=1665000000..1666000000 if2=64000000..65000000 channels=2..2",
      "rfi camera sky=1665000000..1666000001 if2=63999999..65000000 channels=1..2",
    ]

    expect ask("a", "wait") == "ok setup=1"
    expect ask("a", "spectrum") == """
      channel 0 sky=1667500000 dbm=-39.6 rfi=none
      channel 1 sky=1666500000 dbm=-39.6 rfi=camera
      channel 2 sky=1665500000 dbm=-13.6 rfi=beacon,camera
      channel 3 sky=1664500000 dbm=-39.6 rfi=none
      ok setup=1
      """
  })
}

// The band starts at 1618 MHz, so the parts that land in it all have the same low edge.
test "rfi lines and channels have the list's order, whatever part lands" with scenarios {
  with_server(() => {
    tune_and_wait("1620MHz 4MHz 1")
    for name in ["j", "a_", "a9", "a10", "aa", "a"] { report("{name} 1616MHz 1619MHz -120") }
    report("z 1615999999 1630MHz -120")

    names = "z,a,a10,a9,a_,aa,iridium,j"
    landed = ask("a", "status").lines().filter_map(line => line.strip_prefix("rfi "))
    expect landed.map(line => line.cut(' ').0).join(",") == names
    expect ask("a", "spectrum").ends_with(" rfi={names}\nok setup=1")
  })
}

test "reports are refused for usage, then for their name, then for their number" with scenarios {
  with_server(() => {
    for name in ["iridium", "a", "none", "A,b"] {
      expect ask("a", "rfi remove {name}") == "error not_reported: no report has that name"
    }

    report("a 0 4GHz -150")
    for number in 0..99 { report("r{number} 1MHz 2MHz -90") }
    full = ask("a", "rfi list")
    expect ask("a", "rfi").starts_with("error usage: rfi list, ")
    expect ask("a", "rfi add a 1MHz 2MHz -29").starts_with("error usage: ")
    for name in ["iridium", "a"] {
      expect ask("a", "rfi add {name} 1MHz 2MHz -90")
        == "error name_taken: another interferer has that name"
    }

    refusal = write_bytes("a", "rfi add b 1MHz 2MHz -90\n", 1s)
    expect refusal.bytes() == "error too_many: 100 reports stand already\n"
    expect not refusal.is_closed() and ask("a", "rfi list") == full
    withdraw("a")
    report("b 1MHz 2MHz -90")
  })
}

test "when reports race for a name or for the last place, just one wins" with scenarios {
  with_server(() => {
    (standing, names, code) =
      each((1, ["x", "x", "x"], "name_taken"), (99, ["x", "y", "z"], "too_many"))
    _ = ask("a", List.filled_by(standing, number => "rfi add r{number} 1MHz 2MHz -90").join("\n"))
    answers = race(List.filled_by(3, i => "rfi add {names[i]} {i} 9 -90"))
    expect answers.count(answer => answer == "ok") == 1
    expect answers.count(answer => answer.starts_with("error {code}:")) == 2

    listed = ask("a", "rfi list")
    for i, answer in answers {
      expect listed.contains("interferer {names[i]} sky={i}..9 ") == (answer == "ok")
    }
  })
}
