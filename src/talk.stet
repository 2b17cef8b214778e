// Handles one connection: it reads each line, runs its command, and sends the reply.

import codec
import net
import shared_state { SharedState }
import tasks
import server/listener
import ./command { Command }
import ./control
import ./planner { Untunable }
import ./receiver { Receiver, Refusal }
import ./reply
import ./report { max_name_size }
import ./slice { Uneven, max_channels }
import ./survey { ReportRefusal, max_reports }
import ./tuning { Flaw }

pub shared port Shared = SharedState<Receiver>

const max_line_size = 1024

// A shutdown doesn't interrupt a pause, so a wait is made of short ones, and looks for a shutdown
// after each. At this length its client is answered promptly, well within `shutdown_timeout`.
const shutdown_check_interval = 250ms

// The client's sending half, as far as its waits could see.
type Sender = open | closed

pub fn handle_connection(edit connection: listener.Connection) {
  // No command gets around the receiver's rules by making a new one.
  claim never uses Receiver.new

  // What's run is what was read, and what's sent is its reply, untouched.
  claim before answer(request) { last command.parse returned request }
  claim before listener.Connection.send(_, bytes) {
    (last answer returned text and bytes == text)
      or (last reply.bad_line returned text and bytes == text)
      or (last command.parse returned :record(_, _)
        and wait_until_settled returned :closed
        and bytes == reply.closed_during_wait)
  }

  // A client that closed during a wait may never read a key, so it starts no recording.
  claim before answer(request) {
    if request is :record(_, _) { wait_until_settled never returned :closed }
  }

  var sender = Sender.open
  loop {
    invariant (sender is :closed) == (wait_until_settled returned :closed)

    connection.mark_idle()  // A shutdown doesn't wait for a connection that is between requests.
    line = connection.read_line(max_line_size)
    request = command.parse(line) catch problem {
      connection.send(reply.bad_line(problem))

      // The client may be speaking some other protocol, whose later lines mustn't be obeyed.
      if problem is :unknown_command { return }
      continue
    }

    // A command runs in an instant, so any waiting is done here, before it.
    match request {
      :wait => sender = wait_until_settled(edit connection, sender)
      :spectrum => reserve_for_spectrum(edit connection)
      :record(_, _) if sender is :closed => {
        connection.send(reply.closed_during_wait)
        continue
      }
      else => {}
    }

    connection.send(answer(request))
  }
}

fn answer(request: Command) -> Text {
  // The command runs as it was read, by the clock's time and with 16 fresh random bytes for
  // a key. No other client acts meanwhile.
  claim before control.run(_, given, key, now) {
    given == request
      and last Clock.monotonic returned now
      and last Random.bytes(16) returned bytes
      and key == codec.hex(bytes)
  }

  // Its reply is passed on untouched, and a refusal is told as an error.
  claim last control.run returned result or (control.run failed and result.starts_with("error "))

  new_key = codec.hex(Random.bytes(16))
  shared_state.change(Shared, (state, _) => {
    // Nothing else changes the receiver, before the command or after it.
    claim before control.run(found, _, _, _) { found == old state }
    claim every control.run(left, _, _, _) returned _ { state == left }

    control.run(edit state, request, new_key, Clock.monotonic())
  }) catch e {
    match e {
      Uneven(problem) => reply.uneven(problem)
      Untunable(reason) => reply.untunable(reason)
      Flaw(flaw) => reply.flawed(flaw)
      Refusal(refusal) => reply.refused(refusal)
      ReportRefusal(refusal) => reply.report_refused(refusal)
    }
  }
}

// Returns what's known of the sender afterward. The deadline is fixed at the start, so other
// clients' retuning can't make a wait endless. A close doesn't cut it short, since the commands
// behind it still count on it.
fn wait_until_settled(edit connection: listener.Connection, known: Sender) -> Sender {
  claim if succeeds and known is :closed { result is :closed }

  connection.flush()
  deadline = shared_state.read(Shared, state => state.settled_at())
  var sender = known
  while Clock.monotonic() < deadline and not listener.is_draining() {
    pause = min(deadline - Clock.monotonic(), shutdown_check_interval)
    match sender {
      :open => sender = watch_sender(edit connection, pause)
      :closed => if tasks.sleep(pause) is not :woke { break }
    }
  }

  sender
}

// `wait_for` is used because it sees a close even from behind unread commands. It also waits for a
// condition, and there's none here. So it gets a Notify that nobody wakes and a test that's never
// true, which leaves only a close or the timeout to end it.
fn watch_sender(edit connection: listener.Connection, timeout: Duration) -> Sender {
  ended = connection.wait_for(tasks.Notify.new(), timeout, () => false) catch :aborted {
    return :closed  // The commands that came before a reset still run.
  }

  if ended is :peer_closed { :closed } else { :open }
}

// A channel's line has under 80 bytes besides the reports that it names, and the text is copied as
// it grows.
fn spectrum_memory(reports: Int) -> Int { 3 * (80 + reports * (max_name_size + 1)) * max_channels }

// Reports can make a spectrum 30 times as large. That's rare, so such a spectrum waits for its
// memory, and doesn't count toward how many clients fit.
pub const options: listener.Options = listener.Options {
  files_per_connection: 0,
  memory_per_connection: spectrum_memory(reports: 0),
  shutdown_timeout: 4s,
  limits: tasks.Limits { cpu: :per_slice(10s), memory: spectrum_memory(max_reports) + (1 << 20) },
}

// More may be reported while it waits for memory, so it counts them again afterward.
fn reserve_for_spectrum(edit connection: listener.Connection) {
  loop {
    reports = report_count()
    connection.reserve_memory(spectrum_memory(reports))
    if report_count() <= reports { return }
  }
}

fn report_count() -> Int {
  shared_state.read(Shared, state => state.survey.report_count())
}

// The listener calls this whenever a connection ends, unless handle_connection returned normally.
pub fn send_goodbye(socket: net.Conn, reason: listener.EndReason) {
  goodbye = match reason {
    :full => reply.error("full", "the server has too many clients")
    :too_long => reply.error("too_long", "a line may have {max_line_size} bytes")
    :draining | :idle | :stopped(_) | :closed | :aborted => return
  }

  _ = Net.write(socket, goodbye)
}
