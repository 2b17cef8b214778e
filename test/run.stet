// Tries the built server on real sockets. PROGRAM is its path, and PORT is a free port.
import exec
import net
import settings
import tasks
import unix
import server/listener

// Sends one command on a new connection, and returns the lines of its reply, which must be `ok`.
fn ask(port: net.Port, command: Str) -> List<Text> {
  socket = net.connect("127.0.0.1", port)
  var connection = listener.wrap_outgoing(socket.id(), 30s), lines = List<Text>()
  connection.send("{command}\n")
  loop {
    line = connection.read_line(4096).utf8_lossy()
    if line.starts_with("error") { panic("a command was refused") }
    lines.push(line)
    if line.starts_with("ok") { return lines }
  }
}

// Only a real socket shows that the system reports a close from behind unread commands.
fn leave_during_wait(port: net.Port) {
  tuned = ask(port, "tune 1420MHz 4MHz 4").last() else panic("there was no reply")
  setup = tuned.trim_prefix("ok setup=").cut(' ').0
  socket = net.connect("127.0.0.1", port)
  socket.add("wait\n" + "status\n".repeat(9000) + "record {setup} 86400\n")
  Net.shutdown(socket)
  while socket.next() is not none {}
  if ask(port, "status").last() != "ok setup={setup} state=ready" {
    panic("a client that left its wait started a recording")
  }
}

// The widest band in the most channels, flipped, follows a line for a thousand shifts.
fn shift_largest_band(port: net.Port) {
  _ = ask(port, "tune 1640MHz 95.993856MHz 4096")
  _ = tasks.map_index(1000, max_tasks: 10, _ => ask(port, "shift -1001"))
  _ = ask(port, "wait")
  lines = ask(port, "spectrum")
  for channel in 0..4096 {
    sky = 1_687_985_210 - 1_001_000 - 23_436 * channel
    if not lines[channel].starts_with("channel {channel} sky={sky} ") {
      panic("a channel didn't move by the sum of the shifts")
    }
  }
}

// A hundred clients at once read the widest band in the most channels, flipped, during a recording.
fn read_largest_spectrum(port: net.Port) {
  _ = ask(port, "tune 1640MHz 95.993856MHz 4096")
  setup = ask(port, "wait")[0].trim_prefix("ok setup=")
  _ = ask(port, "record {setup} 86400")
  _ = tasks.map_index(100, _ => {
    lines = ask(port, "spectrum")
    if lines.size != 4097 { panic("the spectrum has the wrong number of channels") }
    for channel in 0..4096 {
      sky = 1_687_985_210 - 23_436 * channel
      if not lines[channel].starts_with("channel {channel} sky={sky} ") {
        panic("a channel has the wrong frequency")
      }
    }
  })
}

// The most reports, with the longest names, land in every channel of that spectrum.
fn read_most_crowded_spectrum(port: net.Port) {
  names = List.filled_by(100, number => number.zero_pad(24))
  for name in names { _ = ask(port, "rfi add {name} 0 4GHz -150") }
  listed = " rfi={names.join(",")}"
  _ = tasks.map_index(8, _ => {
    lines = ask(port, "spectrum")
    if lines.size != 4097 or not lines[..4096].all(line => line.contains(listed)) {
      panic("a channel doesn't name every report")
    }
  })
}

fn main() {
  program = Env.get("PROGRAM") else panic("PROGRAM isn't set")
  port = settings.port("PORT") else panic("PORT isn't set")
  command = exec.any_program(program, ["--listen", "127.0.0.1:{port}", "--warm-up", "200ms"])
  :started(server) = exec.start(command, exec.Start { output: :pipe, error: :inherit })
    else panic("the server didn't start")
  if Exec.stream(server, :output)?.next() is none { panic("the server didn't start") }

  if ask(port, "feeds").size != 5 { panic("a client didn't get the four feeds") }
  leave_during_wait(port)
  shift_largest_band(port)
  read_largest_spectrum(port)
  read_most_crowded_spectrum(port)

  // On Windows, :term is a kill.
  stopped = exec.stop(server, :term, 10s)
  if stopped is not :exited(0) and Process.system() is not :windows {
    panic("the server didn't stop cleanly")
  }
}
