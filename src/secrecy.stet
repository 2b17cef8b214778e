// Proves that a recording's key doesn't show in what other clients are told. Nothing calls this.
part of control

// Two receivers that differ only in their recordings' keys give the same reply to any command but
// a right guess. They still differ only by the key afterward, so that goes for any run of commands.
pub fn keeps_key_secret(
  edit one: Receiver,
  edit other: Receiver,
  request: Command,
  new_key: Str,
  now: MonotonicTime,
) -> ProofOnly<Bool> fails nothing {
  proved require one.differs_only_by_key(other)
  proved require if request is :stop(guess) { not one.has_key(guess) and not other.has_key(guess) }
  claim result

  is_same = told(edit one, request, new_key, now) == told(edit other, request, new_key, now)

  // The receivers agree afterward. The search is too long unless it takes a field at a time.
  prove one.survey == other.survey by {
    unfold told
    unfold run
    cases request
  }

  prove one.setup?.number == other.setup?.number by {
    unfold told
    unfold run
    cases request
  }

  prove one.setup?.tuning == other.setup?.tuning by {
    unfold told
    unfold run
    cases request
  }

  prove one.setup?.gains == other.setup?.gains by {
    unfold told
    unfold run
    cases request
  }

  prove one.setup?.first == other.setup?.first by {
    unfold told
    unfold run
    cases request
  }

  prove one.setup?.second == other.setup?.second by {
    unfold told
    unfold run
    cases request
  }

  prove one.differs_only_by_key(other) by {
    unfold told
    unfold run
    cases request  // No command copies the key into the rest of the receiver.
  }

  // So do the replies. Those that are worded from the whole receiver each need their own search.
  prove one.state(now) == other.state(now)
  prove reply.status(one, now) == reply.status(other, now)
  prove if request is :status { is_same } by {
    unfold told
    unfold run
  }

  prove if request is :gain(_, _) { is_same } by {
    unfold told
    unfold run
  }

  prove if request is :shift(_, _) { is_same } by {
    unfold told
    unfold run
  }

  prove if request is :tune(_) { is_same } by {
    unfold told
    unfold run
  }

  prove is_same by {
    unfold told
    unfold run
    cases request
  }

  proof_only(is_same and one.differs_only_by_key(other))
}

type Told =
  | reply(Text)
  | uneven(Uneven)
  | untunable(Untunable)
  | flaw(Flaw)
  | refusal(Refusal)
  | report_refusal(ReportRefusal)

fn told(edit receiver: Receiver, request: Command, new_key: Str, now: MonotonicTime) -> Told {
  Told.reply(run(edit receiver, request, new_key, now)) catch e {
    match e {
      Uneven(problem) => :uneven(problem)
      Untunable(reason) => :untunable(reason)
      Flaw(flaw) => :flaw(flaw)
      Refusal(refusal) => :refusal(refusal)
      ReportRefusal(refusal) => :report_refusal(refusal)
    }
  }
}
