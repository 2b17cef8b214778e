// One oscillator's way to the frequency that it's set to.
import ./band { mhz }
import ./hardware { Oscillator }

// It leaves `from` at the time `since`, and is locked on `frequency` at the time `at`.
pub type Lock {
  pub readonly oscillator: Oscillator,
  pub readonly frequency: Int,
  pub readonly at: MonotonicTime,
  from: Int,
  since: MonotonicTime,
  origin: ProofOnly<Departure>,
}
  // However often it's retuned on the way, it's never locked sooner than if it had gone straight
  // from where it was last locked.
  claim @at >= earliest_lock(@oscillator, @origin.frequency, @origin.at, @frequency)
  // That follows from these two, which say that each leg of the way keeps to the slew rate.
  claim @origin.at <= @since
    and (@from - @origin.frequency).abs() <= (@since - @origin.at).ms() * mhz
  claim @at >= earliest_lock(@oscillator, @from, @since, @frequency)

// Where an oscillator was last at rest, and when it left.
data Departure { frequency: Int, at: MonotonicTime }

// A millisecond for each megahertz or part of one, and then the time to settle. This mustn't share
// Oscillator.lock_time, which it checks.
pub spec fn earliest_lock(
  oscillator: Oscillator,
  from: Int,
  start: MonotonicTime,
  to: Int,
) -> MonotonicTime {
  megahertz = (max(from, to) - min(from, to) + 999_999) / 1_000_000
  start + (megahertz * 1ms + oscillator.settling)
}

// An oscillator that moves is unlocked for its lock time, and no longer if it was at rest. One that
// doesn't move keeps its lock, and no lock is ever brought forward. This mustn't share
// `relock`, which it checks.
pub spec fn is_timed_right(lock: Lock, previous: Lock?, start: MonotonicTime) -> Bool {
  from = previous?.frequency else lock.oscillator.range.low
  due = earliest_lock(lock.oscillator, from, start, lock.frequency)
  was = previous else return lock.at == due
  if lock.frequency == was.frequency { return lock.at == was.at }
  if was.at <= start { lock.at == due } else { lock.at >= max(due, was.at) }
}

// `previous` is none if the oscillator has never been set.
pub fn relock(
  oscillator: Oscillator,
  previous: Lock?,
  frequency: Int,
  start: MonotonicTime,
) -> Lock {
  previous?.moved_to(frequency, start) else Lock(oscillator, frequency, start)
}

// Its first setting, which it slews to from the bottom of its range.
pub fn Lock.new(oscillator: Oscillator, frequency: Int, start: MonotonicTime) -> Lock {
  from = oscillator.range.low
  at = start + oscillator.lock_time(from, frequency)
  spec origin = Departure { frequency: from, at: start }
  Lock { oscillator, frequency, at, from, since: start, origin: proof_only(origin) }
}

pub fn Lock.moved_to(self, frequency: Int, now: MonotonicTime) -> Lock {
  // Its way is measured afresh when it leaves a lock, and at no other time.
  spec leaves_at = max(now, @since)
  claim if leaves_at >= @at and frequency != @frequency {
    result.origin.frequency == @frequency and result.origin.at == leaves_at
  } else {
    result.origin == @origin
  }

  if frequency == @frequency { return self }
  start = max(now, @since)

  // It may not have reached its last setting, so it's timed from where it has got to as well.
  from = @position(start)
  delay = max(@oscillator.lock_time(@frequency, frequency), @oscillator.lock_time(from, frequency))

  // A small jump can't cut short a large one that's still under way.
  at = max(@at, start + delay)
  spec origin = if start >= @at { Departure { frequency: @frequency, at: start } } else { @origin }
  Lock { oscillator: @oscillator, frequency, at, from, since: start, origin: proof_only(origin) }
}

fn Lock.position(self, now: MonotonicTime) -> Int {
  require now >= @since

  if now >= @at { return @frequency }
  slewed = (now - @since).ms() * mhz
  @frequency.clamp(@from - slewed, @from + slewed)
}
