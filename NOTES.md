# Notes

## Open questions
- **What is the real hardware?** SPEC.md gives no figures, so the feeds, filters, oscillators, lock times and signal strengths are made up, loosely after the Karoo's telescopes. Replace them before trusting a result at a real dish.
- **When is a mirror "through"?** Here, when any of it would land in an output channel, even by a filter's skirt or on the band's very edge. A mirror that is sampled but falls outside every channel does no harm, and is allowed.
- **Should a recording keep data?** Here it only holds the settings still, for whatever stores the samples. Nothing is saved, so a restart is a power cycle: the recording ends, and the receiver comes back cold and untuned.
- **Who may use the receiver?** SPEC.md names no accounts, so anyone who can reach the port may tune and record.

## Rules that must always hold
1. The frequency on a channel is exactly the sky frequency at its center, in whole hertz, even when the band is flipped.
2. I get the band that I asked for, all of it and unrounded, or I'm told why not.
3. No mirror band ever lands in my channels. A tuning that would let one through is refused.
4. While I'm recording, nobody changes the feed, an oscillator, the channels or a gain, and nobody else ends my recording.
5. I never get a spectrum or start a recording before the receiver is warm and both oscillators are locked.
6. Every channel that a known interferer lands in names it, and no other channel does.
