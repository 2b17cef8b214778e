// The one receiver that all clients share: how it's set, and when it can be used. Warm-up and
// locking are deadlines, so nothing has to run in the background.
import ./hardware { Oscillator }
import ./tuning { Tuning }

// The frequency that an oscillator is set to, and when it's locked there.
pub data Lock { frequency: Int, at: MonotonicTime }

// The settings in force. Each change gets the next number.
pub data Setup { number: Int, tuning: Tuning, first: Lock, second: Lock }

pub type Receiver { pub readonly warm_at: MonotonicTime, pub readonly setup: Setup? = none }
  // The locks are for this tuning's frequencies, and neither comes before the warm-up's end.
  claim if @setup is some(setup) {
    setup.first.frequency == setup.tuning.route.first.oscillator
      and setup.second.frequency == setup.tuning.route.second.oscillator
      and min(setup.first.at, setup.second.at) >= @warm_at
  }

// What the receiver is doing, with how much longer it will be.
pub type State = warming(Duration) | untuned | locking(Duration) | ready

// The receiver can't do that in this state.
pub data NotNow { state: State }

pub fn Receiver.new(warm_at: MonotonicTime) -> Receiver { Receiver { warm_at } }

fn Setup.locked_at(self) -> MonotonicTime { max(@first.at, @second.at) }

// When it will have finished warming up and locking, unless it's retuned.
pub fn Receiver.settled_at(self) -> MonotonicTime { @setup?.locked_at() else @warm_at }

pub fn Receiver.state(self, now: MonotonicTime) -> State {
  if now < @warm_at { return :warming(@warm_at - now) }
  setup = @setup else return :untuned
  if now < setup.locked_at() { :locking(setup.locked_at() - now) } else { :ready }
}

// The setup, if the receiver's output can be trusted.
pub fn Receiver.settled_setup(self, now: MonotonicTime) -> Setup {
  claim succeeds
    == (@setup is some(setup)
      and now >= @warm_at
      and now >= setup.first.at
      and now >= setup.second.at)
  claim if succeeds { @setup == result }

  if @setup is some(setup) and now >= setup.locked_at() { return setup }
  fail NotNow { state: @state(now) }
}

// A cold receiver takes a tuning too, and starts to lock once it's warm.
pub fn Receiver.tune(edit self, tuning: Tuning, now: MonotonicTime) {
  claim @setup?.tuning == tuning

  start = max(now, @warm_at)
  @setup = Setup {
    number: (@setup?.number else 0) + 1,
    tuning,
    first: relock(:lo1, @setup?.first, tuning.route.first.oscillator, start),
    second: relock(:lo2, @setup?.second, tuning.route.second.oscillator, start),
  }
}

fn relock(oscillator: Oscillator, previous: Lock?, frequency: Int, start: MonotonicTime) -> Lock {
  lock = previous else return Lock {
    frequency,
    at: start + oscillator.lock_time(oscillator.range.low, frequency),
  }

  if lock.frequency == frequency { return lock }

  // A small jump can't cut short a large one that's still under way.
  Lock { frequency, at: max(lock.at, start + oscillator.lock_time(lock.frequency, frequency)) }
}
