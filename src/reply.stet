// Words the replies. Each is any number of lines of data, and then a line that begins with `ok` or
// `error`.
import ./command { BadLine }
import ./hardware { Feed }

pub fn error(code: Str, explanation: Str) -> Text { "error {code}: {explanation}\n" }

pub fn bad_line(problem: BadLine) -> Text {
  match problem {
    :unknown_command => error("unknown_command", "closing the connection")
    :usage(usage) => error("usage", usage)
  }
}

pub fn feeds() -> Text { Feed.all.map(feed_line).join("") + "ok\n" }

fn feed_line(feed: Feed) -> Text {
  "feed {feed.name} pass={feed.filter.pass} reach={feed.filter.reach}\n"
}
