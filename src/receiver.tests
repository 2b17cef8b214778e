import ./helpers { route_in_mhz, slice_in_mhz }

fn hydrogen(lo1: Int = 1020, lo2: Int = 336) -> Tuning {
  Tuning(slice_in_mhz(1420, 20), route_in_mhz(:l, (lo1, :low_side), (lo2, :low_side)))
}

test "locking starts when the warm-up ends" {
  start = Clock.monotonic()
  var receiver = Receiver(start + 30s)
  expect receiver.state(start + 30s) == :untuned

  receiver.tune(hydrogen(), start)
  expect receiver.state(start + 29s) == :warming(1s)
  expect receiver.state(start + 30s) == :locking(1420ms)
  expect receiver.settled_setup(start + 31420ms - 1us) fails :not_now(:locking(_))
  expect receiver.state(start + 31420ms) == :ready
}

test "only an oscillator that moves has to lock again" {
  start = Clock.monotonic()
  var receiver = Receiver(start)
  receiver.tune(hydrogen(), start)

  receiver.tune(hydrogen(), start + 10s)
  expect receiver.state(start + 10s) == :ready
  receiver.tune(hydrogen(lo2: 330), start + 20s)
  expect receiver.state(start + 20s) == :locking(206ms)
  receiver.tune(hydrogen(lo1: 1030, lo2: 330), start + 30s)
  expect receiver.state(start + 30s) == :locking(510ms)
}

test "retuning doesn't hurry a lock" {
  start = Clock.monotonic()
  var receiver = Receiver(start)
  receiver.tune(hydrogen(), start)
  receiver.tune(hydrogen(lo1: each(1020, 1030)), start)
  expect receiver.state(start) == :locking(1420ms)
}

test "a recording holds the tuning until its last microsecond" {
  start = Clock.monotonic()
  var receiver = Receiver(start)
  receiver.tune(hydrogen(), start)
  receiver.record(1, max_recording_seconds, "key", start + 10s)

  end = start + 10s + 24h
  receiver.expire(end - 1us)
  expect receiver.tune(hydrogen(lo2: 330), end - 1us) fails :not_now(:recording(_))
  receiver.expire(end)
  receiver.tune(hydrogen(lo2: 330), end)
  expect receiver.setup?.number == 2
}
