// Reads the reports that the server starts with, each just as `rfi add` would.
import ./command
import ./report { report_usage }
import ./survey { ReportRefusal, Survey }

pub type Problem = stray_cr | malformed | refused(ReportRefusal)

// Lines are numbered from 1.
pub data RefusedLine { number: Int, problem: Problem }

// This has the form of a refusal of `rfi add`, with the same codes.
pub fn RefusedLine.reason(self) -> Text {
  match @problem {
    :stray_cr => "error usage: a line ends at LF, and may only have a CR as its last byte"
    :malformed => "error usage: {report_usage}"
    :refused(refusal) => "error {refusal.name}: {refusal.explanation}"
  }
}

pub fn parse(contents: [u8]) -> Survey {
  // Nothing is hidden behind a CR, even in a line that's skipped.
  claim if succeeds {
    every line in contents.split('\n').list() {
      every at in 0..line.size - 1 { line[at] != '\r' }
    }
  }

  var survey = Survey()
  for at, line in contents.split('\n').list() {
    add_line(edit survey, line) catch problem { fail RefusedLine { number: at + 1, problem } }
  }

  survey
}

fn add_line(edit survey: Survey, line: [u8]) {
  // An editor may show a CR as a new line, so a report could hide behind one in a comment.
  if line.find('\r') is some(at) and at < line.size - 1 { fail Problem.stray_cr }
  if line.trim().is_empty() or line.starts_with("#") { return }
  report = command.parse_report_line(line) else fail Problem.malformed
  survey.add(report) catch refusal { fail Problem.refused(refusal) }
}
