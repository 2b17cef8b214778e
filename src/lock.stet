// One oscillator's way to the frequency that it's set to.
import ./band { mhz }
import ./hardware { Oscillator }

// It leaves `from` at the time `since`, and is locked on `frequency` at the time `at`.
pub type Lock {
  pub readonly oscillator: Oscillator,
  pub readonly frequency: Int,
  pub readonly at: MonotonicTime,
  from: Int,
  since: MonotonicTime,
}

// Its first setting, which it slews to from the bottom of its range.
pub fn Lock.new(oscillator: Oscillator, frequency: Int, start: MonotonicTime) -> Lock {
  from = oscillator.range.low
  at = start + oscillator.lock_time(from, frequency)
  Lock { oscillator, frequency, at, from, since: start }
}

pub fn Lock.moved_to(self, frequency: Int, start: MonotonicTime) -> Lock {
  if frequency == @frequency { return self }

  // It may not have reached its last setting, so it's timed from where it has got to as well.
  from = @position(start)
  delay = max(@oscillator.lock_time(@frequency, frequency), @oscillator.lock_time(from, frequency))

  // A small jump can't cut short a large one that's still under way.
  Lock { ..self, frequency, at: max(@at, start + delay), from, since: max(@since, start) }
}

fn Lock.position(self, now: MonotonicTime) -> Int {
  if now >= @at { return @frequency }
  slewed = max(now - @since, 0s).ms() * mhz
  @frequency.clamp(@from - slewed, @from + slewed)
}
