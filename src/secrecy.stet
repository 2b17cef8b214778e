// Proves that a recording's key doesn't show in what other clients are told. Nothing calls this.
//
// To keep it proved:
// - A new field of Receiver or Recording goes in `differs_only_by_key`, and one of Setup in
//   `setup_after`. Both are in src/receiver.stet.
// - A new command needs no step here. Its method should claim exactly what it leaves in each field
//   that it changes, so that the prover needn't work that out twice. For a new setup, that's
//   `has_setup_after`.
// - A new type of failure needs a case in `Told`.
//
// The search is near the prover's limit, so use `stet prove --thorough`, and commit proofs/found/.
// If it runs out, add a step like the one below for just the field or the command that it names, as
// in `prove if request is :status { is_same }`.
part of control

// Two receivers that differ only in their recordings' keys give the same reply to any command but
// a right guess. They still differ only by the key afterward, so that goes for any run of commands.
pub fn keeps_key_secret(
  edit one: Receiver,
  edit other: Receiver,
  request: Command,
  new_key: Str,
  now: MonotonicTime,
) -> ProofOnly<Bool> fails nothing {
  proved require one.differs_only_by_key(other)
  proved require if request is :stop(guess) { not one.has_key(guess) and not other.has_key(guess) }
  claim result

  is_same = told(edit one, request, new_key, now) == told(edit other, request, new_key, now)

  // The receivers agree afterward, since no command copies the key into the rest of the receiver.
  // From that, the prover sees that the replies agree too.
  prove one.differs_only_by_key(other) by {
    unfold told
    unfold run
    cases request
  }

  proof_only(is_same and one.differs_only_by_key(other))
}

type Told =
  | reply(Text)
  | uneven(Uneven)
  | untunable(Untunable)
  | flaw(Flaw)
  | refusal(Refusal)
  | report_refusal(ReportRefusal)

fn told(edit receiver: Receiver, request: Command, new_key: Str, now: MonotonicTime) -> Told {
  Told.reply(run(edit receiver, request, new_key, now)) catch e {
    match e {
      Uneven(problem) => :uneven(problem)
      Untunable(reason) => :untunable(reason)
      Flaw(flaw) => :flaw(flaw)
      Refusal(refusal) => :refusal(refusal)
      ReportRefusal(refusal) => :report_refusal(refusal)
    }
  }
}
