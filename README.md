# Radio telescope receiver tuner

A TCP server that plays the receiver of a dish in the Karoo. Ask for a slice of sky, and it chooses a feed, two oscillator settings and two gains, warms up, locks, and returns a coarse spectrum with the known interferers named. Report a new interferer, and the next tuning steers around it if it can.

    stet build
    tmp/main --listen 127.0.0.1:7147 --warm-up 0s

Warming up takes 30 seconds unless you say otherwise. There's no sign-in, so listen only on a network that you trust. Connect with any line client. Here `>` marks what you type:

    > tune 1612.231MHz 32MHz 8
    band sky=1596231000..1628231000 feed=l
    stage1 lo1=2010000000 mix1=high_side if1=381769000..413769000
    stage2 lo2=333769000 mix2=low_side if2=48000000..80000000
    output channels=8 width=4000000 flipped=true
    gain db1=2 db2=17 if1_dbm=-22 if2_dbm=-12
    rfi glonass_l1 sky=1598000000..1606000000 if2=70231000..78231000 channels=5..7
    rfi iridium sky=1616000000..1627000000 if2=49231000..60231000 channels=0..3
    ok setup=603418227 state=locking ms_left=2410
    > wait
    ok setup=603418227
    > spectrum
    channel 0 sky=1626231000 dbm=-19.0 rfi=iridium
    channel 1 sky=1622231000 dbm=-17.4 rfi=iridium
    channel 2 sky=1618231000 dbm=-17.4 rfi=iridium
    channel 3 sky=1614231000 dbm=-29.8 rfi=iridium
    channel 4 sky=1610231000 dbm=-54.6 rfi=none
    channel 5 sky=1606231000 dbm=-33.5 rfi=glonass_l1
    channel 6 sky=1602231000 dbm=-30.0 rfi=glonass_l1
    channel 7 sky=1598231000 dbm=-32.5 rfi=glonass_l1
    ok setup=603418227
    > tune 900MHz 20MHz 8 l 1300MHz high_side 336MHz low_side
    error mirror: the sky at 1690000000..1710000000 would land in the channels too

## The receiver

The hardware's figures are invented, loosely after the Karoo's telescopes, and so are the built-in interferers' strengths. Replace them before you trust a result at a real dish.

    feed → mixer (lo1) → filter (if1) → gain → mixer (lo2) → filter (if2) → gain → sampler

| Part | MHz | |
|-|-|-|
| feeds `vhf`, `uhf`, `l`, `s` | 50–250, 544–1088, 856–1712, 1750–3500 | skirts of 10, 30, 40 and 50 MHz |
| lo1 | 100–4000 | steps of 10 MHz |
| if1 | 345–455 | skirts of 15 MHz |
| lo2 | 250–550 | steps of 1 kHz |
| if2 | 16–112 | skirts of 12 MHz, sampled at 256 MHz |

A mixer makes the `sum` (input + oscillator) and the difference, which is `low_side` (input − oscillator) or `high_side` (oscillator − input, which flips the band). A mirror is any other sky that reaches your channels by the products that you didn't want.

Settings are clean if all of your band passes and no mirror does. Of those, `plan` and `tune` choose the feed, lo1 and mix1 whose `if1_dbm` would be lowest at gains 0 0, in whole dBm. Ties go to the band that's best centered in if1, then an unflipped band, the lower feed and the lower lo1. The second mixer centers the band in if2.

The quietest setting wins even if it leaves no room to shift. `tune 1665MHz 20MHz 4` puts the band on the edge of if1 to keep Iridium out, and then even `shift -1` gets `filter`. If you need room, give your own settings.

## The built-in interferers

The power is at the feed, spread evenly over the band. A test holds the program to this table.

| Interferer | MHz | dBm |
|-|-|-|
| `fm_radio` | 88–108 | −85 |
| `airband` | 118–137 | −95 |
| `orbcomm` | 137–138 | −82 |
| `vhf_tv` | 174–238 | −100 |
| `uhf_tv` | 582–590 | −100 |
| `lte_downlink` | 791–821 | −98 |
| `gsm_uplink` | 880–915 | −100 |
| `gsm_downlink` | 925–960 | −82 |
| `aircraft_dme` | 962–1213 | −92 |
| `secondary_radar` | 1029–1031 | −95 |
| `ads_b` | 1089–1091 | −82 |
| `gps_l5` | 1166–1187 | −90 |
| `gps_l2` | 1217–1238 | −91 |
| `glonass_l2` | 1242–1249 | −94 |
| `galileo_e6` | 1260–1300 | −91 |
| `inmarsat` | 1525–1559 | −86 |
| `gps_l1` | 1565–1586 | −88 |
| `glonass_l1` | 1598–1606 | −92 |
| `iridium` | 1616–1627 | −78 |
| `wifi` | 2400–2484 | −100 |
| `globalstar` | 2483–2500 | −88 |
| `airport_radar` | 2700–2900 | −96 |

## Commands

| Command | What it does |
|-|-|
| `feeds` | Lists the feeds. |
| `tune CENTER WIDTH CHANNELS` | Chooses settings and applies them. To give your own, add `FEED LO1 MIX1 LO2 MIX2`. |
| `plan …` | Takes the same arguments, and shows the settings and the interference without changing anything. |
| `shift OFFSET` | Moves the band in force by OFFSET on the sky, as in `shift -30kHz`. Only lo2 follows. It may end with `from SETUP`. |
| `gain DB1 DB2`, `gain auto` | Sets the gains, each from 0 to 30 dB, or chooses them again. Either may end with `from SETUP`. |
| `status` | Shows the settings, and the state: `warming`, `untuned`, `locking`, `ready` or `recording`. |
| `wait` | Answers once the warm-up and locking that are under way have ended. It names the setup then in force, which may be someone else's. |
| `spectrum` | Gives each channel's center on the sky, its power and its interferers, in the sampler's order. |
| `record SETUP SECONDS` | Freezes the settings for up to a day, and answers `ok key=KEY`. SETUP is the number from `tune`, `shift`, `gain` or `status`, so that you can't record someone else's change by accident. Keep the key: a lost one has no override, so the receiver is held until the time is up or the server restarts. |
| `stop KEY` | Ends a recording early. It answers `ok spoiled=true` if a stage was overloaded at any moment of it. |
| `rfi add NAME LOW HIGH DBM` | Reports an interferer, for all clients. |
| `rfi remove NAME` | Withdraws a report. A built-in interferer can't be removed. |
| `rfi list` | Gives `interferer NAME sky=LOW..HIGH dbm=DBM origin=built_in`, or `origin=reported`, for each. |

A command that names a SETUP gets `setup_changed` unless that's the setup in force. That comes after `usage` and `not_now`, and before every other refusal. Without `from`, `shift` and `gain` change whatever is in force, even if it's someone else's.

A frequency is in hertz, or has a unit (`Hz`, `kHz`, `MHz` or `GHz`), and must come to whole hertz. It may have a decimal point or an exponent, as in `1.42e9`. A band can be up to 96 MHz wide, in 1 to 4096 channels. Each channel must be an even number of hertz wide, so that its center is whole.

A reply ends with a line that begins `ok` or `error CODE:`. The codes are `usage`, `uneven`, `no_feed`, `too_wide`, `oscillator`, `filter`, `mirror`, `overload`, `not_now`, `setup_changed`, `wrong_key`, `name_taken`, `too_many` and `not_reported`. After `unknown_command`, `too_long` or `full`, the server closes the connection. The state in a refusal is always the one that `status` would give.

## Leaving during a wait

You can send commands without waiting for their replies, and they run in order. If you close your connection, or just its sending half, while your `wait` is still waiting, any `record` behind that `wait` gets `not_now`, since nobody might read its key. Your other commands still run, until a reply can't be sent.

The server can't always see that a client has gone. It sees nothing if your machine or the network dies, or a proxy keeps the connection open. It may miss a close that comes just as the `wait` ends, or that's stuck behind more than 64 KB of commands. And it only looks while a `wait` is waiting, so not if the receiver has settled already. In those cases the recording starts, and holds the receiver until its time is up, so ask for no more seconds than you need.

## Shifting

OFFSET is a frequency, with an optional `+` or `-` directly before it. `-` moves the band down the sky, flipped or not. Every channel moves by exactly OFFSET. The feed, lo1, mix1, mix2, the width, the channel count and both gains stay as they are. The reply is like that of `tune`, with the next setup number, even for `shift 0`.

lo2 moves by OFFSET's size, rounded to the nearest kilohertz with a half going up, in the direction that keeps the band's place in if2, and then locks as usual. Each shift starts from the settings in force, so shifts add up. Each is rounded by itself, so what the rounding leaves over adds up too, and many small shifts can walk the band to the edge of if2, where the next gets `filter`. A later `tune` starts afresh.

A shift gets `not_now` if the receiver is untuned or recording. It gets `oscillator`, `no_feed`, `filter` or `mirror` if the moved settings wouldn't be clean.

### Following a line

A recording refuses `shift`, so each nudge lets go of the receiver, and someone else may retune it. Shift `from` the setup that you were recording, and record the one that your `shift` gave. Don't take the number from `wait` or `status`, since theirs may be someone else's.

    > stop 9f0c4e7a51b2d8366e1fa0c47d93b5e2
    ok
    > shift 25kHz from 603418227
    …
    ok setup=603418228 state=locking ms_left=201
    > wait
    ok setup=603418228
    > record 603418228 600
    ok key=27d1b96c03e84fa5c8720b3e6d41f9a8

If the `shift` or the `record` gets `setup_changed`, the settings are no longer yours, so `tune` again.

## Reports

NAME is 1 to 24 of `a-z`, `0-9` and `_`, and isn't `none` or another interferer's. LOW is below HIGH, which is at most 4 GHz. DBM is a whole number from -150 to -30. Up to 100 reports may stand.

A report counts at once, just as a built-in interferer does. Reports may be added and removed in any state, and that never ends a recording, or changes a setting, a lock or the setup number. Interferers are everywhere in order of low edge, and then of name.

Reports aren't saved, so a restart forgets those made by `rfi add`. Any client may withdraw any report, even one from the file below, and even during your recording. Your channels then no longer name it.

`--interferers FILE` makes reports at the start, one `NAME LOW HIGH DBM` to a line. Lines end at LF. Blank lines, and those that begin with `#`, are skipped. If the file can't be read, `rfi add` would refuse a line, or any line, even a comment, has a CR anywhere but as its last byte, the server says why and exits with 2 before it listens. The file is never written, so a restart forgets later changes.

## Overload

A stage is overloaded if `if1_dbm` is over -10, or `if2_dbm` is over 0. Any other refusal comes before `overload`.
- `plan` and `tune` get `overload` if the settings that you give, or else all clean ones, overload a stage even at gains 0 0. So does `gain auto`, if the settings in force do, and `gain DB1 DB2` if those gains would.
- `shift` gets `overload` if a stage would be overloaded afterward, at the gains in force, even `shift 0`. It never lowers the gains, so do that first.
- A report can overload the setup in force. Then `spectrum` and `record` get `overload`, and the `ok` line of `status` ends with `overloaded=true`. The state and `wait` are unaffected, and a recording goes on. Lower gains, another tuning, a shift or withdrawing the report can clear it.
- An overload at any moment of a recording spoils it. From then on the `ok` line of `status` ends with `spoiled=true`, followed only by any `overloaded=true`. That outlasts the recording, however it ends, until any client's next `tune`, `shift`, `gain` or `record` that succeeds. So to be sure of hearing, `stop` your recording before its time is up.

## What's proved, and what's tested

These rules are proved for ideal mixers and filters, as src/physics.stet describes them, and are numbered as in NOTES.md. Working out a power level is only tested. So where a rule speaks of an overload or of `if1_dbm`, the proof takes the program's own levels as right.
1. **Frequencies.** The channels share the band out equally, flipped or not. A signal at a channel's sky frequency lands exactly on its center, and no other signal does. The spectrum prints that frequency for every channel, in order.
2. **The band.** A tuning has exactly the center, width and channels that you asked for. All of the band passes every filter, and the oscillators can make their settings. A `plan` or `tune` is refused only if:
   - its channels are uneven,
   - the settings that you give aren't clean, or you give none and no clean ones exist,
   - the settings, given or chosen, overload a stage at gains 0 0, or
   - it's a `tune` during a recording.
3. **Mirrors.** No tuning, chosen, given or shifted, lets a mirror into any channel. Settings that would bring your own band in twice are refused as a mirror too, but that's only tested.
4. **Recordings.** The settings can't change during a recording. While the server runs, only the recording's key or its time ends it, but a restart ends it too. The key is 16 random bytes, and no later reply gives any of it away, unless a client guesses all of it.
5. **Warm-up and locking.** You only get a spectrum when the receiver is warm and locked. `record` succeeds exactly when the receiver is warm, locked, not overloaded, not already recording, and has the setup that you named, unless a `wait` of yours saw you close, and then it never does. An oscillator that moves is unlocked for at least its lock time, and moving it in several hops never locks it sooner than going straight there. Only `tune` and `shift` touch a lock.
6. **Interference.** A channel of the spectrum names the listed interferers that overlap it, built in or reported, and no others. The `rfi` lines of `plan`, `tune`, `shift`, `gain` and `status` give just the same channels. The list of interferers is in order, has no name twice and keeps every built-in one. While the server runs, only `rfi add` and `rfi remove` change it, each by just its one report, and they work in any state.
7. **Overload.** You get no spectrum, and no recording starts, while a stage is overloaded, counting the interferers listed at that moment. `status` says `overloaded=true` exactly then. A report can still overload a recording that has already started.
8. **Choosing.** When the receiver chooses the settings, no clean ones have a lower `if1_dbm` at gains 0 0. Rules 2 and 3 hold whatever is reported.
9. **Shifting.** A shift moves every channel's sky frequency by exactly its offset. lo2 moves by the offset's size to the nearest kilohertz, with a half going up. Each shift moves the band in if2 by 500 Hz at most, though that can add up over many. A shift is refused if the receiver is untuned or recording, if it names a setup that isn't in force, or if a stage would be overloaded afterward. Otherwise it's only refused if the moved settings aren't clean.
10. **What a shift keeps.** A shift never changes the feed, lo1 or its lock, mix1, mix2, the channel count, the width or a gain.
11. **Naming a setup.** A `record`, or a `shift` or `gain` with `from`, is refused and changes nothing unless the setup that it names is in force.
12. **Spoiled recordings.** `stop` says `spoiled=true` exactly when a stage was overloaded at some moment of that recording. `status` says so from that moment until the next `tune`, `shift`, `gain` or `record` that succeeds, or a restart, and at no other time.
13. **CRs in the file.** An `--interferers` file is only accepted if no line has a CR before its last byte. That all of its reports are then loaded, and that a refused file stops the server, is only tested.

It's also proved that a `tune`, `shift`, `gain`, `record` or `stop` that succeeds has done what it asked, and that nothing else changes the settings, not even a refused command. A refusal carries the state that `status` would give. Locks and recordings are judged by the clock's time.

The proofs start once a command has been read, and end at the text of its reply, apart from the lines listed below. They don't rule out a panic, and they take the hardware's figures and the built-in interferers as given. The proof about the key (src/secrecy.stet) says nothing of how long a reply takes.

Only tested:
- That the hardware's figures and the built-in interferers are those on this page, and how long the warm-up is.
- Reading commands and, beyond rule 13, the `--interferers` file, running and answering each command just once, and clients that act at once.
- What's printed in the `feed`, `band`, `stage`, `output`, `gain`, `interferer` and `ok` lines, and the order of a channel's names.
- Which refusal comes first, the reason and advice that it gives, how long `wait` waits, and that it sees its client close.
- That a setup's number from before a restart is refused.
- How a tie between the quietest settings is broken.
- That the second stage is never the only one overloaded, at gains 0 0 or at chosen gains. So `plan` and `tune` only refuse a band as an overload if all its clean settings are, and a new tuning is never overloaded.
- Power levels, the choice of gains, and which gains overload a stage. A slow model checks the levels.
