// Proves that a recording's key doesn't show in what other clients are told. Nothing calls this.
part of control

// Two receivers that differ only in their recordings' keys give the same replies.
pub fn keeps_key_secret(
  one: Receiver,
  other: Receiver,
  request: Command,
  tuning: Tuning,
  now: MonotonicTime,
) -> Bool fails nothing {
  proved require one.differs_only_by_key(other)
  proved require if request is :stop(guess) { not one.has_key(guess) and not other.has_key(guess) }
  claim result

  told(one, request, tuning, now) == told(other, request, tuning, now)
}

// All that `run` takes from the receiver for a request. `tuning` stands for the planner's answer.
fn told(
  take receiver: Receiver,
  request: Command,
  tuning: Tuning,
  now: MonotonicTime,
) -> (Refusal?, Text, MonotonicTime) {
  receiver.expire(now)
  var refusal: Refusal? = none
  {
    match request {
      :feeds | :plan(_) | :status => {}
      :tune(_) => receiver.tune(tuning, now)
      :gain(wanted) => receiver.set_gains(wanted, now)
      :wait | :spectrum => _ = receiver.settled_setup(now)
      :record(setup, seconds) => receiver.record(setup, seconds, "a new key", now)
      :stop(guess) => receiver.stop(guess, now)
    }
  } catch problem {
    refusal = problem
  }

  (refusal, reply.status(receiver, now), receiver.settled_at())
}
