# Notes

## Rules that must always hold
1. The frequency on a channel is exactly the sky frequency at its center, in whole hertz, even when the band is flipped.
2. I get the band that I asked for, all of it and unrounded, or I'm told why not. Avoiding interference never cuts it.
3. No mirror band ever lands in my channels, not even to avoid interference. A tuning that would let one through is refused.
4. While I'm recording, nobody changes the feed, an oscillator, the channels or a gain, and nobody else ends my recording.
5. I never get a spectrum or start a recording unless the receiver is warm, both oscillators are locked and no stage is overloaded.
6. Every channel that a listed interferer lands in names it, built in or reported, and no other channel does.
7. When the receiver chooses for me, no clean setting has a lower `if1_dbm` with both gains at 0.
8. A shift that succeeds moves every channel's sky frequency by exactly its offset. It never changes the feed, lo1, the channel count, the width or a gain.
9. A command that names a setup changes nothing unless that setup is in force.
10. `stop` says `spoiled=true` exactly when a stage was overloaded at some moment of that recording.
11. The server never starts with a report in its file lost behind a CR.

## Other rules
- A mirror is through when any of it would land in a channel, even by a filter's skirt or on the band's very edge. One that's sampled but falls outside every channel is allowed.
- The second mixer's filter always stops its sum, so given settings that ask for it are refused.
- Near 2.6 GHz the S feed lets a mirror in on either side, so nearly all bands there are refused. The gap grows with the band's width, from centers of about 2595–2655 MHz for the narrowest to 2448–2802 MHz for the widest.
- A band within 1 kHz of the full 96 MHz only fits if lo2 has a step close enough to center it.
- An `uneven` refusal suggests the nearest even widths on both sides, since the wider may not fit.
- A frequency or an offset over 1 THz gets `usage`, and so does an offset with two signs, such as `-+1kHz` or `--0`. A shift to below 0 Hz is judged like any other, and no feed covers it.
- At each start the setup numbers begin from a random point below a billion, so one from before a restart has about one chance in a billion of naming the setup in force.
- `tune` chooses the gains afresh, as `gain auto` does, and aims for 12 dB of headroom.
- The receiver takes a `tune` while it's warming up or locking, and a `shift` too once it's tuned. Locking starts when it's warm.
- An oscillator starts from the bottom of its range. A move takes 1 ms for each megahertz, plus 500 ms for lo1 or 200 ms for lo2. One that's retuned as it slews is timed from its last setting or from where it has got to, whichever is farther, and retuning never brings a lock forward.
- `wait` answers `not_now` if the receiver is still unusable afterward, because it's untuned, it was retuned meanwhile or the server is stopping.
- The `not_now` for a `record` behind a `wait` that its client left names no state, and comes before every refusal but `usage`. A reset counts as a close.
- A spectrum is the average power of the noise and the interferers, so the same settings and reports always give the same one. An interferer that only touches a channel's edge isn't in it.
- With 100 long names in every channel, a spectrum's line has over 2,500 bytes, and the reply can be 10 MB. If the server has no memory for it after a wait, the client gets `full`.
- In the `--interferers` file, a line of only spaces is blank, and a `#` only makes a comment as a line's first byte.
- `rfi remove` answers `not_reported`, and not `usage`, even for a word that couldn't be a name.
- A blank line counts as an unknown command. A line may have 1024 bytes.
- The server exits with 2 for a bad option, and with 1 if it can't listen.
