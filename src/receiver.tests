import ./helpers { route_in_mhz, slice_in_mhz }

fn hydrogen(lo1: Int = 1020, lo2: Int = 336) -> Tuning {
  Tuning(slice_in_mhz(1420, 20), route_in_mhz(:l, (lo1, :low_side), (lo2, :low_side)))
}

test "locking starts when the warm-up ends" {
  start = Clock.monotonic()
  var receiver = Receiver(start + 30s, base_number: 0)
  expect receiver.state(start + 30s) == :untuned

  receiver.tune(hydrogen(), start)
  expect receiver.state(start + 29s) == :warming(1s)
  expect receiver.state(start + 30s) == :locking(1420ms)
  expect receiver.settled_setup(start + 31420ms - 1us) fails :not_now(:locking(_))
  expect receiver.state(start + 31420ms) == :ready
}

test "only an oscillator that moves has to lock again" {
  start = Clock.monotonic()
  var receiver = Receiver(start, base_number: 0)
  receiver.tune(hydrogen(), start)

  receiver.tune(hydrogen(), start + 10s)
  expect receiver.state(start + 10s) == :ready
  receiver.tune(hydrogen(lo2: 330), start + 20s)
  expect receiver.state(start + 20s) == :locking(206ms)
  receiver.tune(hydrogen(lo1: 1030, lo2: 330), start + 30s)
  expect receiver.state(start + 30s) == :locking(510ms)
}

test "retuning doesn't hurry a lock" {
  start = Clock.monotonic()
  var receiver = Receiver(start, base_number: 0)
  receiver.tune(hydrogen(), start)
  (lo1, left) = each((1010, 1420ms), (1020, 1420ms), (1030, 1430ms))
  receiver.tune(hydrogen(lo1), start)
  expect receiver.state(start) == :locking(left)
}

test "retuning in hops is no faster than going straight there" {
  start = Clock.monotonic()
  var receiver = Receiver(start + each(0s, 30s), base_number: 0)
  for lo1 in [990, 1020, 1050] { receiver.tune(hydrogen(lo1, 1420 - 64 - lo1), start) }
  expect receiver.settled_at() == receiver.warm_at + 950ms + 500ms
}

test "an oscillator that's retuned as it slews goes on from where it has got to" {
  start = Clock.monotonic()
  var receiver = Receiver(start, base_number: 0)
  low = hydrogen()
  high = Tuning(slice_in_mhz(3400, 20), route_in_mhz(:s, (3800, :high_side), (336, :low_side)))
  middle = Tuning(slice_in_mhz(2400, 20), route_in_mhz(:s, (2000, :low_side), (336, :low_side)))

  // It has slewed from 100 MHz up to 1100.
  receiver.tune(middle, start)
  receiver.tune(high, start + 1s)
  expect receiver.state(start + 1s) == :locking(2700ms + 500ms)

  // It has slewed from 3800 MHz down to 3500.
  receiver.tune(middle, start + 10s)
  receiver.tune(low, start + 10300ms)
  expect receiver.state(start + 10300ms) == :locking(2480ms + 500ms)

  // It's at 1120 MHz, but turning back never takes less than the distance between the settings.
  receiver.tune(middle, start + 20s)
  receiver.tune(low, start + 20100ms)
  expect receiver.state(start + 20100ms) == :locking(980ms + 500ms)
}

test "a shift doesn't hurry the warm-up or a lock" {
  start = Clock.monotonic()
  var receiver = Receiver(start + 30s, base_number: 0)
  receiver.tune(hydrogen(), start)
  receiver.shift(1000, none, start)
  expect receiver.state(start + 30s) == :locking(1420ms)

  receiver.shift(40_000_000, none, start + 40s)
  receiver.shift(each(0, 499, -1000), none, start + 40010ms)
  expect receiver.state(start + 40010ms) == :locking(230ms)
}

test "a recording holds the tuning until its last microsecond" {
  start = Clock.monotonic()
  var receiver = Receiver(start, base_number: 0)
  receiver.tune(hydrogen(), start)
  receiver.record(1, max_recording_seconds, "key", start + 10s)

  end = start + 10s + 24h
  receiver.expire(end - 1us)
  expect receiver.tune(hydrogen(lo2: 330), end - 1us) fails :not_now(:recording(_))
  receiver.expire(end)
  receiver.tune(hydrogen(lo2: 330), end)
  expect receiver.setup?.number == 2
}
