// Handles one connection: it reads each line, runs its command, and sends the reply.
import net
import tasks
import server/listener
import ./command { Command }
import ./planner { Untunable }
import ./reply
import ./slice { Uneven }
import ./tuning { Flaw }

const max_line_size = 1024

pub const options: listener.Options = listener.Options {
  files_per_connection: 0,
  shutdown_timeout: 4s,
  limits: tasks.Limits { cpu: :per_slice(10s), memory: 1 << 20 },
}

pub fn handle_connection(edit connection: listener.Connection) {
  loop {
    connection.mark_idle()  // A shutdown doesn't wait for a connection that is between requests.
    line = connection.read_line(max_line_size)
    request = command.parse(line) catch problem {
      connection.send(reply.bad_line(problem))

      // The client may be speaking some other protocol, whose later lines mustn't be obeyed.
      if problem is :unknown_command { return }
      continue
    }

    connection.send(answer(request))
  }
}

fn answer(request: Command) -> Text {
  run(request) catch e {
    match e {
      Uneven(problem) => reply.uneven(problem)
      Untunable(reason) => reply.untunable(reason)
      Flaw(flaw) => reply.flawed(flaw)
    }
  }
}

fn run(request: Command) -> Text {
  match request {
    :feeds => reply.feeds()
    :plan(wanted) => reply.plan(planner.plan(wanted))
  }
}

// The listener calls this whenever a connection ends, unless handle_connection returned normally.
pub fn send_goodbye(socket: net.Conn, reason: listener.EndReason) {
  goodbye = match reason {
    :full => reply.error("full", "the server has too many clients")
    :too_long => reply.error("too_long", "a line may have {max_line_size} bytes")
    :draining | :idle | :stopped(_) | :closed | :aborted => return
  }

  _ = Net.write(socket, goodbye)
}
