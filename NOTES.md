# Notes

## Open questions
- **What is the real hardware?** SPEC.md gives no figures, so the feeds, filters, oscillators, lock times and signal strengths are made up, loosely after the Karoo's telescopes. Replace them before trusting a result at a real dish.
- **Must the second mixer be able to add?** Both mixers make sums, and both are checked for mirrors that way. But the second has to shift the band down to the sampler, so its filter always stops its sum.
- **When is a mirror "through"?** Here, when any of it would land in an output channel, even by a filter's skirt or on the band's very edge. A mirror that is sampled but falls outside every channel does no harm, and is allowed.
- **Should a recording keep data?** Here it only holds the settings still, for whatever stores the samples. Nothing is saved, so a restart is a power cycle: the recording ends, and the receiver comes back cold and untuned.
- **Who may use the receiver?** SPEC.md names no accounts, so anyone who can reach the port may tune and record.
- **Should an operator be able to end a recording?** Here only its key can. If the key is lost, or its reply never arrives, the receiver is held for up to a day, unless the server is restarted.
- **Is a band a mirror of itself?** Settings that bring the band into the channels twice, by two products, are refused as a mirror, as in `52MHz 2MHz 1 vhf 400MHz sum 400MHz low_side`. No other sky gets in there, but the two copies could add or cancel.

## Rules that must always hold
1. The frequency on a channel is exactly the sky frequency at its center, in whole hertz, even when the band is flipped.
2. I get the band that I asked for, all of it and unrounded, or I'm told why not.
3. No mirror band ever lands in my channels. A tuning that would let one through is refused.
4. While I'm recording, nobody changes the feed, an oscillator, the channels or a gain, and nobody else ends my recording.
5. I never get a spectrum or start a recording before the receiver is warm and both oscillators are locked.
6. Every channel that a known interferer lands in names it, and no other channel does.

## Other rules
- The planner takes the clean setting that best centers the band in the first filter. On a tie it prefers an unflipped band, and then the lower feed. It doesn't steer around interference.
- Near 2.6 GHz the S feed lets a mirror in on either side, so bands there are refused. The gap grows with the band's width, from centers of about 2595–2655 MHz for the narrowest to 2448–2802 MHz for the widest.
- A band within 1 kHz of the full 96 MHz only fits if lo2 has a step close enough to center it.
- An `uneven` refusal suggests the nearest even widths on both sides, since the wider may not fit.
- A refused command changes nothing.
- Every `tune` or `gain` that succeeds gets the next setup number, even if the settings are the same. At each start the numbers begin from a random point below a billion, so one from before a restart has about one chance in a billion of naming the setup in force.
- `tune` chooses the gains afresh, and aims for 12 dB of headroom. Gains are refused if they'd give the second mixer over −10 dBm, or the sampler over 0 dBm.
- A cold receiver takes a tuning, and starts to lock once it's warm. An oscillator that moves takes 1 ms for each megahertz, plus 500 ms for lo1 or 200 ms for lo2. It starts from the bottom of its range.
- An oscillator that's retuned as it slews is timed from its last setting or from where it has got to, whichever is farther. Retuning never brings a lock forward.
- `wait` answers `not_now` if the receiver is still unusable afterward, because it's untuned, it was retuned meanwhile or the server is stopping.
- A recording goes on when its client disconnects. Anyone may use `plan`, `status` and `spectrum` during it.
- A spectrum is the average power of the noise and the interferers, so the same settings always give the same one. An interferer that only touches a channel's edge isn't in it.
- A blank line counts as an unknown command. A line may have 1024 bytes, and a client that's silent for a minute is disconnected.
