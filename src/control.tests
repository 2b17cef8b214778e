// The line that ends a command's reply, or none if the command is refused.
fn ok_line(edit receiver: Receiver, line: Str, now: MonotonicTime) -> Text? {
  request = command.parse(line)
  answer = run(edit receiver, request, "key", now) catch _ { return none }
  answer.lines().last()
}

// The faint report overloads nothing, and the moderate one only the sampler, at the high gains.
table Step        | line: Str {
  record          | "record SETUP 3"
  stop            | "stop key"
  stop_wrongly    | "stop guess"
  tune            | "tune 1420MHz 4MHz 4 l 1020MHz low_side 336MHz low_side"
  shift           | "shift 0"
  shift_too_far   | "shift 1GHz"
  lower_gains     | "gain 0 0"
  raise_gains     | "gain 29 29"
  add_faint       | "rfi add faint 1MHz 2MHz -150"
  add_moderate    | "rfi add x 1420MHz 1421MHz -105"
  add_loud        | "rfi add x 1419MHz 1420MHz -30"
  remove          | "rfi remove x"
  wait_one_second | "wait"
}

test "a recording is called spoiled exactly when it was ever overloaded" (steps: [Step; 40]) {
  var now = Clock.monotonic(), receiver = Receiver(now, base_number: 0)
  _ = ok_line(edit receiver, Step.tune.line, now)
  now += 10s

  var setup = 1, is_spoiled = false
  for step in steps {
    if step is :wait_one_second { now += 1s }
    if ok_line(edit receiver, step.line.replace("SETUP", "{setup}"), now) is some(answer) {
      if step is :stop {
        expect answer == if is_spoiled { "ok spoiled=true" } else { "ok" }
      }

      is_new_setup = step is :tune | :shift | :lower_gains | :raise_gains
      if is_new_setup { setup += 1 }
      if is_new_setup or step is :record { is_spoiled = false }
    }

    // This asks a copy, since an overload has to be remembered even if nobody looks.
    var watched = copy receiver
    status = ok_line(edit watched, "status", now) else panic("status is never refused")
    is_overloaded = status.ends_with(" overloaded=true")
    if is_overloaded and status.contains(" state=recording ") { is_spoiled = true }
    expect status.trim_suffix(" overloaded=true").ends_with(" spoiled=true") == is_spoiled
  }
}
