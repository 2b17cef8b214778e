// The one receiver that all clients share: how it's set, and when it can be used. Warm-up,
// locking and recordings end at deadlines, so nothing has to run in the background.
import sha256
import ./band { Offset }
import ./lock { Lock, is_timed_right, relock }
import ./power { Gains, Overload, no_gain }
import ./report { Report }
import ./survey { Survey }
import ./tuning { Tuning }

// The settings in force. Each change gets the next number.
pub data Setup { number: Int, tuning: Tuning, gains: Gains, first: Lock, second: Lock }

// A day's limit keeps a lost key from holding the receiver for good.
pub const max_recording_seconds = 86_400

pub type RecordingSeconds = Int where 1 <= it <= max_recording_seconds

// A recording outlives its client's connection, so it's owned by whoever has the key.
pub data Recording { key: Text, ends_at: MonotonicTime }

pub type Receiver {
  pub readonly warm_at: MonotonicTime,
  base_number: Int,  // The first setup gets the number after this.
  pub readonly survey: Survey,
  pub readonly setup: Setup? = none,
  recording: Recording? = none,

  // A stage was overloaded during the latest recording of this setup, which may have ended.
  pub readonly is_spoiled: Bool = false,
}
  // Nothing is retuned during a recording.
  claim every method {
    if (old @recording) is not none { @setup == old @setup }
  }

  // A recording is never replaced, and only its key or its time ends it.
  claim every method except [stop, expire] {
    if (old @recording) is not none { @recording == old @recording }
  }

  // No overload during a recording goes unmarked.
  claim if @recording is not none and @is_overloaded() { @is_spoiled }

  // A new setup or a new recording starts unspoiled.
  claim every method except [stop, expire, add_report, remove_report] {
    if succeeds { not @is_spoiled }
  }

  // It never uses a setup's number again for other settings.
  claim every method {
    if @setup != old @setup { @setup?.number == (old self).next_number() }
  }

  // Only a tuning touches lo1's lock, and only a tuning or a shift touches lo2's.
  claim every pub method except [tune] { @setup?.first == (old @setup)?.first }
  claim every pub method except [tune, shift] { @setup?.second == (old @setup)?.second }

  // Nothing moves the end of the warm-up.
  claim every method {
    @warm_at == old @warm_at and @base_number == old @base_number
  }

  // Only a report or its withdrawal changes the list of interferers.
  claim every method except [add_report, remove_report] { @survey == old @survey }

  // A refused command changes nothing.
  claim every method {
    if fails { self == old self }
  }

  // The locks are for this tuning's frequencies, and neither comes before the warm-up's end.
  claim if @setup is some(setup) {
    setup.first.oscillator == :lo1
      and setup.second.oscillator == :lo2
      and setup.first.frequency == setup.tuning.route.first.oscillator
      and setup.second.frequency == setup.tuning.route.second.oscillator
      and min(setup.first.at, setup.second.at) >= @warm_at
  }

// What the receiver is doing, with how much longer it will be.
pub type State = warming(Duration) | untuned | locking(Duration) | ready | recording(Duration)

pub type Refusal = not_now(State) | setup_changed(current: Int) | wrong_key | overload(Overload)

pub fn Receiver.new(
  warm_at: MonotonicTime,
  base_number: Int,
  take survey: Survey = Survey(),
) -> Receiver {
  Receiver { warm_at, base_number, survey }
}

fn Setup.locked_at(self) -> MonotonicTime { max(@first.at, @second.at) }

// When it will have finished warming up and locking, unless it's retuned.
pub fn Receiver.settled_at(self) -> MonotonicTime {
  claim result
    == if @setup is some(setup) { max(setup.first.at, setup.second.at) } else { @warm_at }

  @setup?.locked_at() else @warm_at
}

pub fn Receiver.state(self, now: MonotonicTime) -> State {
  // It's only called ready or recording when it is.
  claim (result is :recording(_)) == (@recording is not none)
  claim (result is :ready)
    == (@recording is none
      and @setup is some(setup)
      and now >= @warm_at
      and now >= setup.first.at
      and now >= setup.second.at)

  // The time left is exact.
  claim match result {
    :warming(left) => left > 0s and now + left == @warm_at
    :locking(left) => left > 0s and now >= @warm_at and now + left == @settled_at()
    :recording(left) => @recording?.ends_at == now + left
    :untuned => @setup is none and now >= @warm_at
    :ready => true
  }

  if @recording is some(recording) { return :recording(recording.ends_at - now) }
  if now < @warm_at { return :warming(@warm_at - now) }
  setup = @setup else return :untuned
  if now < setup.locked_at() { :locking(setup.locked_at() - now) } else { :ready }
}

// The setup, once the receiver is warm and locked.
pub fn Receiver.settled_setup(self, now: MonotonicTime) -> Setup {
  claim succeeds
    == (@setup is some(setup)
      and now >= @warm_at
      and now >= setup.first.at
      and now >= setup.second.at)
  claim if succeeds { @setup == result }

  if @setup is some(setup) and now >= setup.locked_at() { return setup }
  fail Refusal.not_now(@state(now))
}

// Every question about an overload comes down to this one.
fn overload_at(tuning: Tuning, gains: Gains, survey: Survey) -> Overload? {
  power.overload(tuning.route, gains, survey.interferers)
}

fn Setup.overload(self, survey: Survey) -> Overload? { overload_at(@tuning, @gains, survey) }

// A report can overload the setup in force, since it never changes the gains.
pub fn Receiver.overload(self) -> Overload? { @setup?.overload(@survey) }

// The setup, if the receiver's output can be trusted.
pub fn Receiver.trusted_setup(self, now: MonotonicTime) -> Setup {
  setup = @settled_setup(now)
  @refuse_overload(setup.tuning, setup.gains)
  setup
}

pub fn Receiver.refuse_overload(self, tuning: Tuning, gains: Gains) {
  claim succeeds == @can_take(tuning, gains)

  if overload_at(tuning, gains, @survey) is some(overload) { fail Refusal.overload(overload) }
}

// Neither stage would be overloaded. This mustn't share `overload_at`, which it checks.
pub spec fn Receiver.can_take(self, tuning: Tuning, gains: Gains) -> Bool {
  levels = power.levels(tuning.route, gains, @survey.interferers)
  levels.first <= -10 and levels.second <= 0
}

pub spec fn Receiver.is_overloaded(self) -> Bool {
  @setup is some(setup) and not @can_take(setup.tuning, setup.gains)
}

// A cold receiver takes a tuning too, and starts to lock once it's warm.
pub fn Receiver.tune(edit self, tuning: Tuning, now: MonotonicTime) {
  claim succeeds == ((old @recording) is none and @can_take(tuning, no_gain))
  claim if succeeds { @setup?.tuning == tuning }
  claim if succeeds {
    @setup?.gains == power.choose_gains(tuning.route, @survey.interferers)
      and @setup?.number == (old self).next_number()
  }

  claim if succeeds and @setup is some(setup) {
    is_timed_right(setup.first, (old @setup)?.first, max(now, @warm_at))
      and is_timed_right(setup.second, (old @setup)?.second, max(now, @warm_at))
  }

  claim if succeeds { @has_setup_after(old self, now) }

  @refuse_if_recording(now)
  @refuse_overload(tuning, no_gain)
  @put_in_force(tuning, power.choose_gains(tuning.route, @survey.interferers), now)
}

// The gains are kept, so the moved band has to be taken at those.
pub fn Receiver.shift(edit self, offset: Offset, from_setup: Int?, now: MonotonicTime) {
  claim if (old @recording) is none
      and (old @setup) is some(was)
      and (from_setup is none or from_setup == was.number)
      and was.tuning.shifted(offset) returns moved
      and @can_take(moved, was.gains) {
    lock = was.second.moved_to(moved.route.second.oscillator, max(now, @warm_at))
    succeeds and @setup == Setup { ..was, number: was.number + 1, tuning: moved, second: lock }
  } else {
    fails
  }

  claim if succeeds and @setup is some(setup) {
    is_timed_right(setup.second, (old @setup)?.second, max(now, @warm_at))
  }

  claim if succeeds { @has_setup_after(old self, now) }

  setup = @setup_to_adjust(from_setup, now)
  tuning = setup.tuning.shifted(offset)
  @refuse_overload(tuning, setup.gains)
  @put_in_force(tuning, setup.gains, now)
}

// With no gains given, it goes back to the ones that it would choose.
pub fn Receiver.set_gains(edit self, wanted: Gains?, from_setup: Int?, now: MonotonicTime) {
  claim @setup?.tuning == (old @setup)?.tuning

  // Any gains that overload nothing are taken as they are, once it's tuned and not recording.
  claim if (old @recording) is none
      and (old @setup) is some(was)
      and (from_setup is none or from_setup == was.number) {
    asked = wanted else power.choose_gains(was.tuning.route, @survey.interferers)
    succeeds == @can_take(was.tuning, asked)
      and if succeeds { @setup?.gains == asked and @setup?.number == was.number + 1 }
  } else {
    fails
  }

  claim if succeeds { @has_setup_after(old self, now) }

  setup = @setup_to_adjust(from_setup, now)
  gains = wanted else power.choose_gains(setup.tuning.route, @survey.interferers)
  @refuse_overload(setup.tuning, gains)
  @put_in_force(setup.tuning, gains, now)
}

// The client may name the setup that it means to adjust, since another may have retuned meanwhile.
fn Receiver.setup_to_adjust(self, from_setup: Int?, now: MonotonicTime) -> Setup {
  @refuse_if_recording(now)
  setup = @setup else fail Refusal.not_now(@state(now))
  if from_setup is some(number) and number != setup.number {
    fail Refusal.setup_changed(setup.number)
  }

  setup
}

fn Receiver.refuse_if_recording(self, now: MonotonicTime) {
  if @recording is not none { fail Refusal.not_now(@state(now)) }
}

// Every change of settings ends here, once nothing can refuse it. An oscillator that doesn't move
// keeps its lock.
fn Receiver.put_in_force(edit self, tuning: Tuning, gains: Gains, now: MonotonicTime) {
  proved require @recording is none

  start = max(now, @warm_at)
  @setup = Setup {
    number: (@setup?.number else @base_number) + 1,
    tuning,
    gains,
    first: relock(:lo1, @setup?.first, tuning.route.first.oscillator, start),
    second: relock(:lo2, @setup?.second, tuning.route.second.oscillator, start),
  }

  @is_spoiled = false
}

// The client names the setup that it means to record, since another may have retuned meanwhile.
pub fn Receiver.record(
  edit self,
  number: Int,
  seconds: RecordingSeconds,
  key: Str,
  now: MonotonicTime,
) {
  claim succeeds
    == ((old @recording) is none
      and @setup is some(setup)
      and setup.number == number
      and @can_take(setup.tuning, setup.gains)
      and now >= @warm_at
      and now >= setup.first.at
      and now >= setup.second.at)
  claim if succeeds {
    @recording is some(started) and started.key == key and started.ends_at == now + seconds * 1s
  }

  @refuse_if_recording(now)
  current = @settled_setup(now)
  if current.number != number { fail Refusal.setup_changed(current.number) }
  @refuse_overload(current.tuning, current.gains)
  @is_spoiled = false
  @recording = Recording { key, ends_at: now + seconds * 1s }
}

pub fn Receiver.stop(edit self, key: Str, now: MonotonicTime) {
  claim succeeds == ((old @recording) is some(running) and running.key == key)
  claim if succeeds { @recording is none } else { @recording == old @recording }

  recording = @recording else fail Refusal.not_now(@state(now))
  if not sha256.constant_time_eq(recording.key, key) { fail Refusal.wrong_key }
  @recording = none
}

pub fn Receiver.add_report(edit self, report: Report) {
  claim succeeds == (old @survey).can_add(report.name)
  claim if succeeds { @survey.is_with(old @survey, report) }
  claim if succeeds {
    @is_spoiled == (old @is_spoiled or (@recording is not none and @is_overloaded()))
  }

  @survey.add(report)
  if is_spoiling(@recording, @setup, @survey) { @is_spoiled = true }
}

// A withdrawal shouldn't raise a level, but levels aren't proved, so this doesn't rely on that.
pub fn Receiver.remove_report(edit self, name: Str) {
  claim succeeds == (old @survey).has_report(name)
  claim if succeeds { @survey.is_without(old @survey, name) }
  claim if succeeds {
    @is_spoiled == (old @is_spoiled or (@recording is not none and @is_overloaded()))
  }

  @survey.remove(name)
  if is_spoiling(@recording, @setup, @survey) { @is_spoiled = true }
}

// This can't be a method. It's called when the survey has changed but `is_spoiled` hasn't yet, and
// a Receiver can't be passed on while its claims may be broken.
fn is_spoiling(recording: Recording?, setup: Setup?, survey: Survey) -> Bool {
  recording is not none and setup?.overload(survey) is not none
}

// Ends a recording whose time is up. Call it before the other methods, with the same `now`.
pub fn Receiver.expire(edit self, now: MonotonicTime) {
  claim if (old @recording) is some(running) and now < running.ends_at {
    @recording == running
  } else {
    @recording is none
  }

  if @recording is some(recording) and now >= recording.ends_at { @recording = none }
}

// The recording that's under way, whether or not one whose time is up has been cleared away.
pub spec fn Receiver.recording_at(self, now: MonotonicTime) -> Recording? {
  if @recording is some(running) and now < running.ends_at { running } else { none }
}

pub spec fn Receiver.next_number(self) -> Int { (@setup?.number else @base_number) + 1 }

pub spec fn Receiver.has_key(self, key: Str) -> Bool {
  @recording is some(running) and running.key == key
}

// This has to compare every field but the key.
pub spec fn Receiver.differs_only_by_key(self, other: Receiver) -> Bool {
  @warm_at == other.warm_at
    and @base_number == other.base_number
    and @survey == other.survey
    and @setup == other.setup
    and @is_spoiled == other.is_spoiled
    and @recording?.ends_at == other.recording?.ends_at
}

// A new setup follows from its tuning, its gains, the setup before it and the time, and from
// nothing else. src/secrecy.stet relies on each method that makes one to claim this.
spec fn Receiver.has_setup_after(self, before: Receiver, now: MonotonicTime) -> Bool {
  start = max(now, before.warm_at)
  @setup is some(made)
    and made == setup_after(before.setup, before.next_number(), made.tuning, made.gains, start)
}

// This mustn't share `put_in_force`, which it checks.
spec fn setup_after(
  previous: Setup?,
  number: Int,
  tuning: Tuning,
  gains: Gains,
  start: MonotonicTime,
) -> Setup {
  opaque  // The proof about the key only needs equal arguments to give equal setups.

  Setup {
    number,
    tuning,
    gains,
    first: relock(:lo1, previous?.first, tuning.route.first.oscillator, start),
    second: relock(:lo2, previous?.second, tuning.route.second.oscillator, start),
  }
}
