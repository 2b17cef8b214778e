// Handles one connection: it reads each line, runs its command, and sends the reply.
part secrecy

import codec
import net
import shared_state { SharedState }
import tasks
import server/listener
import ./command { Command }
import ./planner { Untunable }
import ./power { Gains }
import ./receiver { Receiver, RecordingSeconds, Refusal, Setup }
import ./reply
import ./slice { Uneven, max_channels }
import ./tuning { Flaw, Tuning }

pub shared port Shared = SharedState<Receiver>

const max_line_size = 1024

// A channel's line has under 80 bytes, and the text is copied as it grows.
const spectrum_memory = 3 * 80 * max_channels

pub const options: listener.Options = listener.Options {
  files_per_connection: 0,
  memory_per_connection: spectrum_memory,
  shutdown_timeout: 4s,
  limits: tasks.Limits { cpu: :per_slice(10s), memory: 2 << 20 },
}

pub fn handle_connection(edit connection: listener.Connection) {
  // No command gets around the receiver's rules by making a new one.
  claim never uses Receiver.new

  loop {
    connection.mark_idle()  // A shutdown doesn't wait for a connection that is between requests.
    line = connection.read_line(max_line_size)
    request = command.parse(line) catch problem {
      connection.send(reply.bad_line(problem))

      // The client may be speaking some other protocol, whose later lines mustn't be obeyed.
      if problem is :unknown_command { return }
      continue
    }

    if request is :wait { wait_until_settled(edit connection) }
    if request is :spectrum { connection.reserve_memory(spectrum_memory) }
    connection.send(answer(request))
  }
}

// The deadline is fixed at the start, so other clients' retuning can't make a wait endless.
fn wait_until_settled(edit connection: listener.Connection) {
  connection.flush()
  deadline = with_receiver((state, _) => state.settled_at())
  while Clock.monotonic() < deadline and not listener.is_draining() {
    if tasks.sleep(min(deadline - Clock.monotonic(), 250ms)) is not :woke { return }
  }
}

fn answer(request: Command) -> Text {
  run(request) catch e {
    match e {
      Uneven(problem) => reply.uneven(problem)
      Untunable(reason) => reply.untunable(reason)
      Flaw(flaw) => reply.flawed(flaw)
      Refusal(refusal) => reply.refused(refusal)
    }
  }
}

fn run(request: Command) -> Text {
  // The receiver is only changed as the client asked.
  claim before Receiver.tune(_, tuning, _) {
    request is :tune(wanted) and last planner.plan(wanted) returned tuning
  }

  claim before Receiver.set_gains(_, gains, _) { request == :gain(gains) }
  claim before Receiver.record(_, setup, seconds, _, _) { request == :record(setup, seconds) }
  claim before Receiver.stop(_, key, _) { request is :stop(given) and key == given }

  // The settings, the landings and the spectrum are sent as they were worked out.
  claim if succeeds {
    match request {
      :plan(wanted) => result == reply.plan(planner.plan(wanted))
      :tune(_) | :gain(_) | :status => last reply.status returned result
      :spectrum => last reply.channels returned result
      :feeds | :wait | :record(_, _) | :stop(_) => true
    }
  }

  match request {
    :feeds => reply.feeds()
    :plan(wanted) => reply.plan(planner.plan(wanted))
    :tune(wanted) => tune(planner.plan(wanted))
    :gain(wanted) => set_gains(wanted)
    :status => with_receiver((state, now) => reply.status(state, now))
    :wait => reply.settled(settled_setup())
    :spectrum => reply.channels(settled_setup())
    :record(setup, seconds) => record(setup, seconds)
    :stop(key) => stop(key)
  }
}

// Runs `action` on the receiver as it is at one instant, with no other client acting meanwhile.
fn with_receiver<R: Owned, E>(action: pure fn(edit Receiver, MonotonicTime) -> R fails E) -> R {
  shared_state.change(Shared, (state, _) => {
    now = Clock.monotonic()
    state.expire(now)
    action(edit state, now)
  })
}

fn settled_setup() -> Setup { with_receiver((state, now) => state.settled_setup(now)) }

fn tune(chosen: Tuning) -> Text {
  with_receiver((state, now) => {
    state.tune(chosen, now)
    reply.status(state, now)
  })
}

fn set_gains(wanted: Gains?) -> Text {
  with_receiver((state, now) => {
    state.set_gains(wanted, now)
    reply.status(state, now)
  })
}

fn record(setup: Int, seconds: RecordingSeconds) -> Text {
  // The key is 16 fresh random bytes, and it's the one that the client is given.
  claim before Receiver.record(_, _, _, given, _) {
    last Random.bytes(16) returned bytes and given == codec.hex(bytes)
  }

  claim if succeeds {
    any Receiver.record(_, _, _, given, _) returned _ { result == reply.recording(given) }
  }

  key = codec.hex(Random.bytes(16))
  with_receiver((state, now) => state.record(setup, seconds, key, now))
  reply.recording(key)
}

fn stop(key: Str) -> Text {
  with_receiver((state, now) => state.stop(key, now))
  reply.done
}

// The listener calls this whenever a connection ends, unless handle_connection returned normally.
pub fn send_goodbye(socket: net.Conn, reason: listener.EndReason) {
  goodbye = match reason {
    :full => reply.error("full", "the server has too many clients")
    :too_long => reply.error("too_long", "a line may have {max_line_size} bytes")
    :draining | :idle | :stopped(_) | :closed | :aborted => return
  }

  _ = Net.write(socket, goodbye)
}
