# Notes

## Open questions
None.

## Rules that must always hold
1. The frequency on a channel is exactly the sky frequency at its center, in whole hertz, even when the band is flipped.
2. I get the band that I asked for, all of it and unrounded, or I'm told why not.
3. No mirror band ever lands in my channels. A tuning that would let one through is refused.
4. While I'm recording, nobody changes the feed, an oscillator, the channels or a gain, and nobody else ends my recording.
5. I never get a spectrum or start a recording before the receiver is warm and both oscillators are locked.
6. Every channel that a listed interferer lands in names it, built in or reported, and no other channel does.
7. I never get a spectrum or start a recording while a stage is overloaded.
8. When the receiver chooses for me, no clean setting has a lower `if1_dbm` at gains 0 0, and avoiding interference never lets in a mirror or cuts my band.
9. A shift that succeeds moves every channel's sky frequency by exactly its offset.
10. A shift never changes the feed, lo1, the channel count, the width or a gain.
11. A command that names a setup changes nothing unless that setup is in force.
12. `stop` says `spoiled=true` exactly when a stage was overloaded at some moment of that recording.
13. The server never starts with a report in its file lost behind a CR.

## Other rules
- The planner takes the clean setting with the lowest `if1_dbm` at gains 0 0, in whole dBm. On a tie it prefers the band that's best centered in the first filter, then an unflipped band, then the lower feed, and last the lower lo1.
- A mirror is through when any of it would land in a channel, even by a filter's skirt or on the band's very edge. One that's sampled but falls outside every channel is allowed.
- A band that gets into the channels twice, by two products, is a mirror, as in `52MHz 2MHz 1 vhf 400MHz sum 400MHz low_side`.
- The second mixer's filter always stops its sum, so given settings that ask for it are refused.
- Near 2.6 GHz the S feed lets a mirror in on either side, so bands there are refused. The gap grows with the band's width, from centers of about 2595–2655 MHz for the narrowest to 2448–2802 MHz for the widest.
- A band within 1 kHz of the full 96 MHz only fits if lo2 has a step close enough to center it.
- An `uneven` refusal suggests the nearest even widths on both sides, since the wider may not fit.
- A refused command changes nothing.
- Every `tune`, `shift` or `gain` that succeeds gets the next setup number, even if the settings are the same. At each start the numbers begin from a random point below a billion, so one from before a restart has about one chance in a billion of naming the setup in force.
- `tune` chooses the gains afresh, and aims for 12 dB of headroom. Gains are refused if they'd give the second mixer over −10 dBm, or the sampler over 0 dBm.
- `plan`, `tune` and `gain auto` get `overload` if a stage would be over its limit even at gains 0 0. Every other refusal comes before an `overload`.
- A `shift` gets `not_now` if the receiver is untuned or recording, whatever its offset. Otherwise it gets the first that applies of `setup_changed`, `oscillator`, `no_feed`, `filter`, `mirror` and `overload`. No feed covers a band below 0 Hz.
- A `shift` is judged by where it ends. One that clears an overload is taken, and one that doesn't is refused, even `shift 0`.
- A tuned receiver takes a `shift` while it's warming up or locking.
- An offset has one sign at most, so `-+1kHz` and `--0` get `usage`. So does one over 1 THz, like any frequency.
- A report counts at once, for every client and in any state. It can overload the setup in force and spoil a recording, but never ends one, or changes a setting, a lock or the setup number.
- A cold receiver takes a tuning, and starts to lock once it's warm. An oscillator that moves takes 1 ms for each megahertz, plus 500 ms for lo1 or 200 ms for lo2. It starts from the bottom of its range.
- An oscillator that's retuned as it slews is timed from its last setting or from where it has got to, whichever is farther. Retuning never brings a lock forward.
- `wait` answers `not_now` if the receiver is still unusable afterward, because it's untuned, it was retuned meanwhile or the server is stopping.
- A `record` behind a `wait` that its client left gets `usage` if it's malformed. Otherwise it gets that `not_now`, which names no state, before any other refusal. A reset counts as a close.
- A recording goes on when its client disconnects. Anyone may use `plan`, `status`, `spectrum` and `rfi` during it.
- A recording only holds the settings still, and keeps no data. A lost key has no override, so it holds the receiver until the recording's time is up.
- Nothing is saved, so a restart is a power cycle. A recording ends, the receiver comes back cold and untuned, and the only reports are those in the `--interferers` file.
- A spectrum is the average power of the noise and the interferers, so the same settings and reports always give the same one. An interferer that only touches a channel's edge isn't in it.
- In the `--interferers` file, a line of only spaces is blank, and a `#` only makes a comment as a line's first byte.
- `rfi remove` answers `not_reported`, and not `usage`, even for a word that couldn't be a name.
- With 100 long names in every channel, a spectrum's line has over 2,500 bytes, and the reply can be 10 MB. If the server has no memory for it after a wait, the client gets `full`.
- A blank line counts as an unknown command. A line may have 1024 bytes, and a client that's silent for a minute is disconnected.
