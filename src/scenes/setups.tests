// Setup numbers, which keep a client from acting on someone else's settings.
import server/scenarios { close }
import /src/main { restart, with_server, with_warm_server }
import ./client { ask, changed_to, key_in, last_line, race, setup_in, tune_and_wait }

type Upset = retune | regain | restart

test "clients that tune at once each get their own band and number" with scenarios {
  with_server(() => {
    answers = race(List.filled_by(3, i => "tune 14{i}1MHz 2MHz 1"))
    for i, answer in answers {
      expect answer.starts_with("band sky=14{i}0000000..14{i}2000000 ")
      expect answers.count(other => other.contains("ok setup={i + 1} ")) == 1
    }
  })
}

test "a shift or a gain from my setup doesn't touch someone else's band" with scenarios {
  with_warm_server(() => {
    expect setup_in(ask("a", "tune 1420MHz 4MHz 4")) == "1"
    expect setup_in(ask("b", "tune 1666MHz 4MHz 4")) == "2"
    for line in ["shift 25kHz", "shift 1GHz", "gain 20 10", "gain 30 30", "gain auto"] {
      expect ask("a", "{line} from 1") == changed_to("2")
    }

    expect ask("a", "shift 1GHz from 2").starts_with("error oscillator: ")
    expect ask("a", "gain 30 30 from 2").starts_with("error overload: ")
    shifted = ask("a", "shift 25kHz from 2")
    expect shifted.starts_with("band sky=1664025000..1668025000 feed=l\n")
    expect setup_in(shifted) == "3"
    expect ask("a", "shift 25kHz from 2") == changed_to("3")
    expect ask("a", "gain 20 10 from 3").contains("\ngain db1=20 db2=10 if1_dbm=-32 if2_dbm=-29\n")
  })
}

test "usage and not_now come before setup_changed" with scenarios {
  with_warm_server(() => {
    expect ask("a", "shift 1kHz from 5") == "error not_now: state=untuned"
    tune_and_wait("1420MHz 4MHz 4")
    malformed = [
      "shift 1kHz 1", "shift 1kHz from", "shift 1kHz from -1", "gain 20 from 1",
      "gain auto from 1 1", "gain 31 0 from 2",
    ]
    for line in malformed { expect ask("a", line).starts_with("error usage: ") }

    _ = key_in(ask("a", "record 1 60"))
    for line in ["shift 1kHz", "gain 20 10", "gain auto"] {
      for setup in [1, 2] {
        expect ask("a", "{line} from {setup}").starts_with("error not_now: state=recording ")
      }
    }
  })
}

test "when changes from the same setup race, just one wins" with scenarios {
  with_warm_server(() => {
    tune_and_wait("1420MHz 4MHz 4")
    answers = race(["shift 1kHz from 1", "gain 5 5 from 1", "gain auto from 1"])
      .map(answer => last_line(answer))
    expect answers.count(answer => answer.starts_with("ok setup=2 ")) == 1
    expect answers.count(answer => answer == changed_to("2")) == 2
  })
}

test "a setup's number from before a restart doesn't record someone else's band" with scenarios {
  with_server(() => {
    mine = setup_in(ask("a", "tune 1420MHz 20MHz 8"))
    close("a")
    restart()
    theirs = setup_in(ask("b", "tune 900MHz 20MHz 8"))
    expect ask("b", "wait") == "ok setup={theirs}"
    expect ask("a", "record {mine} 600") == changed_to(theirs)
  })
}

test "only the number of the setup in force is obeyed" (upsets: [Upset; 6]) with scenarios {
  with_server(() => {
    var numbers: List<Text> = [setup_in(ask("a", "tune 1420MHz 20MHz 8"))]
    for at, upset in upsets {
      if upset is :restart {
        close("a")
        restart()
      }

      line = if upset is :regain { "gain {at} 0" } else { "tune 90{at}MHz 20MHz 8" }
      numbers.push(setup_in(ask("a", line)))
    }

    current = numbers.pop() else panic("there was a first setup")
    expect ask("a", "wait") == "ok setup={current}"
    before = ask("a", "status")
    for number in numbers {
      expect ask("a", "record {number} 1") == changed_to(current)
      for line in ["shift 1kHz", "gain 5 5", "gain auto"] {
        expect ask("a", "{line} from {number}") == changed_to(current)
      }
    }

    expect ask("a", "status") == before
    _ = key_in(ask("a", "record {current} 1"))
  })
}
