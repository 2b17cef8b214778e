// Reads the reports that the server starts with, each just as `rfi add` would.
import ./command { BadLine }
import ./reply
import ./survey { ReportRefusal, Survey }

// Lines are numbered from 1, and `reason` is worded as a refusal of `rfi add` is.
pub data RefusedLine { number: Int, reason: Text }

pub fn parse(contents: [u8]) -> Survey {
  // Nothing is hidden behind a CR, even in a line that's skipped.
  claim if succeeds {
    every line in contents.split('\n').list() {
      every at in 0..line.size - 1 { line[at] != '\r' }
    }
  }

  var survey = Survey()
  for at, line in contents.split('\n').list() {
    add_line(edit survey, line) catch e {
      answer = match e {
        BadLine(problem) => reply.bad_line(problem)
        ReportRefusal(refusal) => reply.report_refused(refusal)
      }

      fail RefusedLine { number: at + 1, reason: answer.trim_end() }
    }
  }

  survey
}

fn add_line(edit survey: Survey, line: [u8]) {
  // An editor may show a CR as a new line, so a report could hide behind one in a comment.
  if line.find('\r') is some(at) and at < line.size - 1 {
    fail BadLine.usage("a line ends at LF, and may only have a CR as its last byte")
  }

  if line.trim().is_empty() or line.starts_with("#") { return }
  survey.add(command.parse_report_line(line))
}
