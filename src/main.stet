// A radio telescope's receiver, played by a TCP server. README.md has its protocol.
import cli
import io
import net
import shared_state
import tasks
import server/config
import server/listener
import ./receiver { Receiver }
import ./report_file
import ./survey { Survey }
import ./talk { Shared }

claim never uses shared_state.change except [talk.answer]

type WarmUp = Duration where it >= 0s

// Tunes a simulated radio telescope receiver, and shows where interference lands.
data Options is cli.Cli {
  listen: net.Address,     // where clients connect
  warm_up: WarmUp = 30s,   // how long the receiver takes to warm up
  interferers: cli.File?,  // reports to start with, one NAME LOW HIGH DBM to a line
}

// The exit code is 2 for a bad option or file of interferers, and 1 for any other failure.
fn main() {
  Options { listen: address, warm_up, interferers } = cli.read<Options>("tuner")
  survey = if interferers is some(file) { read_survey(file) } else { Survey() }

  // Setups are numbered from a random point, or a client's number from before a restart would soon
  // name someone else's settings.
  receiver = Receiver(
    warm_at: Clock.monotonic() + warm_up,
    base_number: Random.below(1_000_000_000),
    survey: survey,
  )
  with Shared = shared_state.new(receiver) {
    has_listened = listener.serve(
      address.host,
      address.port,
      talk.options,
      port => Console.line("listening on {address.line_with_port(port)}"),
      connection => talk.handle_connection(edit connection),
      talk.send_goodbye,
    )
    if not has_listened { tasks.quit(1) }
  }
}

fn read_survey(file: cli.File) -> Survey {
  contents = io.read(file.path()) catch e { fail config.exit_error(2, "can't read {e}") }
  report_file.parse(contents) catch line {
    fail config.exit_error(2, "{file} line {line.number}: {line.reason()}")
  }
}
