// README.md's examples, taken in order as one session.
import server/scenarios
import /src/main { with_warm_server }
import ./client { ask, key_in }

const readme: [u8] = embed "../../README.md"

// The page's setup number, for the first `tune`.
const first_setup = 603_418_227

// Each command that follows a `>`, with the reply that's shown for it.
fn examples() -> List<(Text, Text)> {
  // The server under test numbers its setups from 1.
  page = readme.utf8_lossy().replace("{first_setup}", "1").replace("{first_setup + 1}", "2")
  page.split_text("\n    > ").list()[1..].map(example => {
    (line, shown) = example.cut_text("\n\n").0.replace("\n    ", "\n").cut('\n')
    ("{line}", "{shown else panic("an example has no reply")}")
  })
}

test "the examples in README.md run as shown, apart from their keys" with scenarios {
  expect examples().size == 9
  with_warm_server(() => {
    var shown_key = "KEY", key = "KEY"
    for (line, shown) in examples() {
      answer = ask("a", line.replace(shown_key, key))
      if line.starts_with("record ") {
        shown_key = key_in(shown)
        key = key_in(answer)
      }

      expect answer == shown.replace(shown_key, key)
    }
  })
}
