// A radio telescope's receiver, played by a TCP server. README.md has its protocol.
import cli
import net
import shared_state
import tasks
import server/listener
import ./receiver { Receiver }
import ./talk { Shared }

claim never uses shared_state.change except [talk.answer]

type WarmUp = Duration where it >= 0s

// Tunes a simulated radio telescope receiver, and shows where interference lands.
data Options is cli.Cli {
  listen: net.Address,    // where clients connect
  warm_up: WarmUp = 30s,  // how long the receiver takes to warm up
}

// The exit code is 2 for a bad option, and 1 for any other failure.
fn main() {
  Options { listen: address, warm_up } = cli.read<Options>("tuner")

  // Setups are numbered from a random point, or a client's number from before a restart would soon
  // name someone else's settings.
  receiver =
    Receiver(warm_at: Clock.monotonic() + warm_up, base_number: Random.below(1_000_000_000))
  with Shared = shared_state.new(receiver) {
    has_listened = listener.serve(
      address.host,
      address.port,
      talk.options,
      port => Console.line("listening on {address.line_with_port(port)}"),
      connection => talk.handle_connection(edit connection),
      talk.send_goodbye,
    )
    if not has_listened { tasks.quit(1) }
  }
}
