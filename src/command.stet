// Parses the lines that clients send.

pub type Command = feeds

pub type BadLine = unknown_command | usage(Text)

table Verb | usage: Str {
  feeds    | "feeds"
}

pub fn parse(line: [u8]) -> Command {
  text = line.utf8() else fail BadLine.unknown_command
  words = text.words().list()
  name = words.first() else fail BadLine.unknown_command
  verb = Verb.from_name(name) else fail BadLine.unknown_command
  parse_arguments(verb, words[1..]) else fail BadLine.usage(verb.usage)
}

fn parse_arguments(verb: Verb, arguments: [Str]) -> Command? {
  match (verb, arguments) {
    (:feeds, []) => :feeds
    else => none
  }
}
