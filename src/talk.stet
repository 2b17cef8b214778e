// Handles one connection: it reads each line, runs its command, and sends the reply.
import net
import shared_state { SharedState }
import tasks
import server/listener
import ./command { Command }
import ./planner { Untunable }
import ./receiver { NotNow, Receiver }
import ./reply
import ./slice { Uneven }
import ./tuning { Flaw, Tuning }

pub shared port Shared = SharedState<Receiver>

const max_line_size = 1024

pub const options: listener.Options = listener.Options {
  files_per_connection: 0,
  shutdown_timeout: 4s,
  limits: tasks.Limits { cpu: :per_slice(10s), memory: 1 << 20 },
}

pub fn handle_connection(edit connection: listener.Connection) {
  loop {
    connection.mark_idle()  // A shutdown doesn't wait for a connection that is between requests.
    line = connection.read_line(max_line_size)
    request = command.parse(line) catch problem {
      connection.send(reply.bad_line(problem))

      // The client may be speaking some other protocol, whose later lines mustn't be obeyed.
      if problem is :unknown_command { return }
      continue
    }

    if request is :wait { wait_until_settled(edit connection) }
    connection.send(answer(request))
  }
}

// The deadline is fixed at the start, so other clients' retuning can't make a wait endless.
fn wait_until_settled(edit connection: listener.Connection) {
  connection.flush()
  deadline = snapshot().settled_at()
  while Clock.monotonic() < deadline and not listener.is_draining() {
    if tasks.sleep(min(deadline - Clock.monotonic(), 250ms)) is not :woke { return }
  }
}

fn answer(request: Command) -> Text {
  run(request) catch e {
    match e {
      Uneven(problem) => reply.uneven(problem)
      Untunable(reason) => reply.untunable(reason)
      Flaw(flaw) => reply.flawed(flaw)
      NotNow(refusal) => reply.not_now(refusal.state)
    }
  }
}

fn run(request: Command) -> Text {
  match request {
    :feeds => reply.feeds()
    :plan(wanted) => reply.plan(planner.plan(wanted))
    :tune(wanted) => tune(planner.plan(wanted))
    :status => reply.status(snapshot(), Clock.monotonic())
    :wait => reply.settled(snapshot().settled_setup(Clock.monotonic()))
  }
}

fn snapshot() -> Receiver { shared_state.read(Shared, state => state) }

fn tune(chosen: Tuning) -> Text {
  shared_state.change(Shared, (state, _) => {
    now = Clock.monotonic()
    state.tune(chosen, now)
    reply.status(state, now)
  })
}

// The listener calls this whenever a connection ends, unless handle_connection returned normally.
pub fn send_goodbye(socket: net.Conn, reason: listener.EndReason) {
  goodbye = match reason {
    :full => reply.error("full", "the server has too many clients")
    :too_long => reply.error("too_long", "a line may have {max_line_size} bytes")
    :draining | :idle | :stopped(_) | :closed | :aborted => return
  }

  _ = Net.write(socket, goodbye)
}
