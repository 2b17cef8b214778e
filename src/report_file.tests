fn reported_names(contents: [u8]) -> List<Text> {
  parse(contents).interferers
    .filter(listed => listed.origin is :reported)
    .map(listed => listed.name)
}

expect reported_names("") == []

expect reported_names("# site\r\n\r\n \t\nb\t2MHz  3MHz -90\r\n#c 1 2 -90\n a 1MHz 2MHz -90")
  == ["a", "b"]

// A comment needn't be UTF-8.
expect reported_names(concat(["# 30", [0xb0], " south\na 1 2 -90\n"])) == ["a"]

fn expect_refusal(contents: [u8], number: Int, code: Str) {
  _ = parse(contents) catch refused {
    expect refused.number == number and refused.reason().starts_with("error {code}: ")
    return
  }

  panic("the file wasn't refused")
}

test "names the first line that rfi add would refuse, counting those that it skips" {
  expect_refusal("# site\n\na 1 2 -29\nb\n", 3, "usage")
  expect_refusal(each("a 1 2 -90 # gate", " # site", "rfi add a 1 2 -90"), 1, "usage")
  expect_refusal(concat(["\n", [0xff], " 1 2 -90"]), 2, "usage")
  expect_refusal("iridium 1 2 -90", 1, "name_taken")
}

test "a file may have 100 reports, and no more" {
  full = List.filled_by(100, number => "r{number} 1 2 -90\n").join("")
  expect reported_names(full).size == 100
  expect_refusal("{full}a 1 2 -90", 101, "too_many")
}

type Entry = report | comment | empty | spaces

table Ending | bytes: Str {
  lf         | "\n"
  cr_lf      | "\r\n"
  cr         | "\r"
  cr_cr_lf   | "\r\r\n"
}

test "every report is loaded, or else the first stray CR is refused" (
  entries: List<(Entry, Ending)>,
) {
  var contents = "", names = List<Text>()
  for at, (entry, ending) in entries.first_items(100) {
    name = at.zero_pad(2)
    if entry is :report { names.push(name) }
    contents += match entry {
      :report => "{name} 1 2 -90"
      :comment => "# note"
      :empty => ""
      :spaces => " \t"
    }

    contents += ending.bytes
  }

  (before, after) = contents.trim_suffix("\r").replace("\r\n", "\n").cut('\r')
  if after is none {
    expect reported_names(contents) == names
  } else {
    expect_refusal(contents, before.count("\n") + 1, "usage")
  }
}

test "a CR isn't a space between a report's words" {
  expect_refusal(each("a\r1 2 -90", "\ra 1 2 -90", "a 1 2 -90\r \n"), 1, "usage")
}
