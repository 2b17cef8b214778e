// Reads the reports that the server starts with, each just as `rfi add` would.
import ./command { BadLine }
import ./reply
import ./survey { ReportRefusal, Survey }

// Lines are numbered from 1, and `reason` is what `rfi add` would have answered.
pub data RefusedLine { number: Int, reason: Text }

pub fn parse(contents: [u8]) -> Survey {
  // Nothing is hidden behind a CR, even in a line that's skipped.
  claim if succeeds {
    every line in contents.split('\n').list() {
      every at in 0..line.size - 1 { line[at] != '\r' }
    }
  }

  var survey = Survey()
  for at, line in contents.split('\n').list() {
    if line.trim().is_empty() or line.starts_with("#") { continue }
    survey.add(command.parse_report_line(line)) catch e {
      answer = match e {
        BadLine(problem) => reply.bad_line(problem)
        ReportRefusal(refusal) => reply.report_refused(refusal)
      }

      fail RefusedLine { number: at + 1, reason: answer.trim_end() }
    }
  }

  survey
}
