# Radio telescope receiver tuner

This program is a TCP server that simulates the receiver of a radio dish in the Karoo. An astronomer asks it for a band of sky frequencies, split into channels. It works out how to set the receiver, and then gives each channel's exact frequency, its power, and the known transmitters that interfere with it. All clients share the one receiver, so an astronomer can also start a recording, which stops anyone from changing the settings meanwhile.

The hardware's figures are invented, loosely after the Karoo's telescopes, and so are the built-in interferers' strengths. Replace them before you trust a result at a real dish. There's no sign-in, so listen only on a network that you trust.

## How the receiver works

The sampler only takes a narrow range of low frequencies, so the receiver moves your band there in two stages.

    feed → mixer (lo1) → filter (if1) → gain (db1) → mixer (lo2) → filter (if2) → gain (db2) → sampler

- A **feed** is an antenna that picks up one part of the sky's frequencies.
- Each stage has a **mixer**, which combines the signal with an oscillator. The oscillators' frequencies are `lo1` and `lo2`. One that has moved takes a moment to **lock** onto its new frequency.
- A mixer makes both a sum and a difference, and `mix1` and `mix2` say which one is wanted. That's the `sum` (input + oscillator), the `low_side` (input − oscillator) or the `high_side` (oscillator − input). The high side turns the band upside down. If just one stage does that, the band is **flipped**, and its channels run from the highest sky frequency to the lowest.
- `if1` and `if2` are where your band lies after each mixer, and it has to fit through the **filter** there. A filter or a feed also lets a little through just outside its range, in its **skirts**.
- The **gains** `db1` and `db2` amplify each stage, and `if1_dbm` and `if2_dbm` are the power that comes out. Too much power **overloads** the stage.
- A **mirror** is any other part of the sky that reaches your channels by a sum or a difference that you didn't want. Settings are **clean** if the oscillators can make them, all of your band passes and no mirror does. The server only accepts clean settings.

| Part | Range in MHz | Details |
|-|-|-|
| feeds `vhf`, `uhf`, `l`, `s` | 50–250, 544–1088, 856–1712, 1750–3500 | skirts of 10, 30, 40 and 50 MHz |
| lo1 | 100–4000 | steps of 10 MHz |
| if1 | 345–455 | skirts of 15 MHz |
| lo2 | 250–550 | steps of 1 kHz |
| if2 | 16–112 | skirts of 12 MHz, sampled at 256 MHz |

## A first observation

Build the server and start it. The receiver takes 30 seconds to warm up, unless you give another time, as here.

    stet build
    tmp/main --listen 127.0.0.1:7147 --warm-up 0s

Connect from another terminal with any line client, such as `nc 127.0.0.1 7147`. If you're silent for a minute, the server disconnects you, but you can connect again and go on.

In the examples, `>` marks what you type. **The setup number and the key differ from run to run, so type the ones that you were given.** Everything else is as shown, if you go through the examples in order on a fresh server.

First ask for a band 32 MHz wide, centered on 1612.231 MHz, in 8 channels.

    > tune 1612.231MHz 32MHz 8
    band sky=1596231000..1628231000 feed=l
    stage1 lo1=2010000000 mix1=high_side if1=381769000..413769000
    stage2 lo2=333769000 mix2=low_side if2=48000000..80000000
    output channels=8 width=4000000 flipped=true
    gain db1=2 db2=17 if1_dbm=-22 if2_dbm=-12
    rfi glonass_l1 sky=1598000000..1606000000 if2=70231000..78231000 channels=5..7
    rfi iridium sky=1616000000..1627000000 if2=49231000..60231000 channels=0..3
    ok setup=603418227 state=locking ms_left=2410

The reply shows the settings that the server chose, with every frequency in hertz. Each `rfi` line names a source of radio interference, and the channels that it lands in. The last line gives these settings a **setup number**, and says that the oscillators need 2410 ms to lock. Wait for that, and then read the spectrum.

    > wait
    ok setup=603418227
    > spectrum
    channel 0 sky=1626231000 dbm=-19.0 rfi=iridium
    channel 1 sky=1622231000 dbm=-17.4 rfi=iridium
    channel 2 sky=1618231000 dbm=-17.4 rfi=iridium
    channel 3 sky=1614231000 dbm=-29.8 rfi=iridium
    channel 4 sky=1610231000 dbm=-54.6 rfi=none
    channel 5 sky=1606231000 dbm=-33.5 rfi=glonass_l1
    channel 6 sky=1602231000 dbm=-30.0 rfi=glonass_l1
    channel 7 sky=1598231000 dbm=-32.5 rfi=glonass_l1
    ok setup=603418227

Each line has a channel's center on the sky, its power and its interferers. Now record that setup for 600 seconds. You're given a **key**, which lets you stop early.

    > record 603418227 600
    ok key=9f0c4e7a51b2d8366e1fa0c47d93b5e2
    > stop 9f0c4e7a51b2d8366e1fa0c47d93b5e2
    ok

Nothing is saved. After a restart the receiver is cold and untuned, and any recording has ended.

## Commands

| Command | What it does |
|-|-|
| `feeds` | Lists the feeds. |
| `tune CENTER WIDTH CHANNELS` | Chooses settings and applies them. To give your own, add `FEED LO1 MIX1 LO2 MIX2`. |
| `plan …` | Takes the same arguments, and shows the settings and the interference without changing anything. |
| `shift OFFSET` | Moves the band in force by OFFSET on the sky, as in `shift -30kHz`. It may end with `from SETUP`. |
| `gain DB1 DB2`, `gain auto` | Sets the gains, each from 0 to 30 dB, or chooses them again. Either may end with `from SETUP`. |
| `status` | Shows the settings, and the state: `warming`, `untuned`, `locking`, `ready` or `recording`. |
| `wait` | Answers once the warm-up and locking that are under way have ended. |
| `spectrum` | Gives each channel's center on the sky, its power and its interferers, in the sampler's order. |
| `record SETUP SECONDS` | Freezes the settings for up to a day, and answers `ok key=KEY`. |
| `stop KEY` | Ends a recording early. |
| `rfi add NAME LOW HIGH DBM` | Reports an interferer. |
| `rfi remove NAME` | Withdraws a report. A built-in interferer can't be removed. |
| `rfi list` | Gives `interferer NAME sky=LOW..HIGH dbm=DBM origin=built_in`, or `origin=reported`, for each. |

A frequency is in hertz, or has a unit (`Hz`, `kHz`, `MHz` or `GHz`), and must come to whole hertz. It may have a decimal point or an exponent, as in `1.42e9`.

You can send commands without waiting for their replies, and they run in order. A reply ends with a line that begins `ok` or `error CODE:`, and a refused command changes nothing.

| Code | What it means |
|-|-|
| `usage` | The command's arguments are malformed or out of range. |
| `not_now` | The receiver's state doesn't allow the command. A state in a refusal is always the one that `status` would give. |
| `setup_changed` | The setup that you named isn't the one in force. |
| `uneven`, `too_wide` | The band doesn't divide into such channels, or doesn't fit through if2. |
| `oscillator`, `no_feed`, `filter`, `mirror` | The settings aren't clean, because of the part that the code names. |
| `overload` | A stage is overloaded, or would be. |
| `wrong_key` | That isn't the recording's key. |
| `name_taken`, `too_many`, `not_reported` | A report can't be added or withdrawn. |
| `unknown_command`, `too_long`, `full` | The line isn't a command or is too long, or the server has no room. The server then closes the connection. |

## Tuning

A band can be up to 96 MHz wide, in 1 to 4096 channels. Each channel must be an even number of hertz wide, so that its center is whole.

Of all the clean settings, `plan` and `tune` choose the quietest. That's the feed, lo1 and mix1 whose `if1_dbm` would be lowest with both gains at 0, in whole dBm. Ties go to the band that's best centered in if1, then an unflipped band, the lower feed and the lower lo1. The second mixer centers the band in if2.

The quietest setting wins even if it leaves no room to shift. For example, `tune 1665MHz 20MHz 4` puts the band on the edge of if1 to keep Iridium out, and then it can't move down by even 1 Hz. If you need room, give your own settings. They have to be clean too, which these aren't:

    > tune 900MHz 20MHz 8 l 1300MHz high_side 336MHz low_side
    error mirror: the sky at 1690000000..1710000000 would land in the channels too

## Setup numbers

Another client may change the settings at any time that nobody is recording. So every `tune`, `shift` or `gain` that succeeds gets the next setup number, even if it changes nothing. You name that number in `record`, and after `from` in `shift` or `gain`, to be sure that the settings are still yours.

Use the number that your own `tune`, `shift` or `gain` gave. `wait` and `status` name whichever setup is in force, which may be someone else's. Without `from`, `shift` and `gain` also change whatever is in force, even if it's someone else's.

If you get `setup_changed`, the settings are no longer yours, so `tune` again. That refusal comes after `usage` and `not_now`, and before every other.

## Recording

A recording only holds the settings still, and keeps no data. Anyone may use `plan`, `status`, `spectrum` and `rfi` during it, and it goes on if you disconnect. Keep the key, since a lost one has no override. The receiver is then held until the time is up or the server restarts.

An overload at any moment of a recording **spoils** it. `stop` then answers `ok spoiled=true`. From that moment the `ok` line of `status` also ends with `spoiled=true`, followed only by any `overloaded=true`. That outlasts the recording, however it ends, but only until any client's next `tune`, `shift`, `gain` or `record` that succeeds. So to be sure of hearing, `stop` your recording before its time is up.

### Leaving during a wait

If you close your connection, or just its sending half, while your `wait` is still waiting, any `record` behind that `wait` gets `not_now`, since nobody might read its key. Your other commands still run, until a reply can't be sent.

The server can't always see that a client has gone. It sees nothing if your machine or the network dies, or a proxy keeps the connection open. It may miss a close that comes just as the `wait` ends, or that's stuck behind more than 64 KB of commands. And it only looks while a `wait` is waiting, so not if the receiver has settled already. In those cases the recording starts, and holds the receiver until its time is up, so ask for no more seconds than you need.

## Shifting

A shift moves every channel by exactly OFFSET, which is a frequency with an optional `+` or `-` directly before it. `-` moves the band down the sky, flipped or not. The only setting that follows is lo2, so the feed, lo1, mix1, mix2, the width, the channel count and both gains stay as they are.

lo2 moves by OFFSET's size, rounded to the nearest kilohertz with a half going up, in the direction that keeps the band's place in if2. It then locks as usual. Each shift starts from the settings in force, so shifts add up. Each is rounded by itself, so what the rounding leaves over adds up too, and many small shifts can walk the band to the edge of if2, where it can go no farther.

A well-formed shift gets the first of these refusals that applies:
1. It gets `not_now` if the receiver is untuned or recording.
2. It gets `setup_changed` if it names a setup that isn't in force.
3. It gets `oscillator`, `no_feed`, `filter` or `mirror`, in that order, if the moved settings wouldn't be clean.
4. It gets `overload` if a stage would be overloaded afterward, even for `shift 0`. A shift never lowers the gains, so do that first.

### Following a line

To follow a spectral line that drifts, you stop recording, shift, wait and record again. Each round lets go of the receiver, and someone else may retune it. So shift `from` the setup that you were recording, and record the one that your `shift` gave. This goes on from the first observation:

    > shift 25kHz from 603418227
    band sky=1596256000..1628256000 feed=l
    stage1 lo1=2010000000 mix1=high_side if1=381744000..413744000
    stage2 lo2=333744000 mix2=low_side if2=48000000..80000000
    output channels=8 width=4000000 flipped=true
    gain db1=2 db2=17 if1_dbm=-22 if2_dbm=-12
    rfi glonass_l1 sky=1598000000..1606000000 if2=70256000..78256000 channels=5..7
    rfi iridium sky=1616000000..1627000000 if2=49256000..60256000 channels=0..3
    ok setup=603418228 state=locking ms_left=201
    > wait
    ok setup=603418228
    > record 603418228 600
    ok key=27d1b96c03e84fa5c8720b3e6d41f9a8

## Interferers

The server goes by a list of interferers, which it always shows in order of low edge, and then of name. These are built in. Each one's power is at the feed, spread evenly over its band.

| Interferer | MHz | dBm |
|-|-|-|
| `fm_radio` | 88–108 | −85 |
| `airband` | 118–137 | −95 |
| `orbcomm` | 137–138 | −82 |
| `vhf_tv` | 174–238 | −100 |
| `uhf_tv` | 582–590 | −100 |
| `lte_downlink` | 791–821 | −98 |
| `gsm_uplink` | 880–915 | −100 |
| `gsm_downlink` | 925–960 | −82 |
| `aircraft_dme` | 962–1213 | −92 |
| `secondary_radar` | 1029–1031 | −95 |
| `ads_b` | 1089–1091 | −82 |
| `gps_l5` | 1166–1187 | −90 |
| `gps_l2` | 1217–1238 | −91 |
| `glonass_l2` | 1242–1249 | −94 |
| `galileo_e6` | 1260–1300 | −91 |
| `inmarsat` | 1525–1559 | −86 |
| `gps_l1` | 1565–1586 | −88 |
| `glonass_l1` | 1598–1606 | −92 |
| `iridium` | 1616–1627 | −78 |
| `wifi` | 2400–2484 | −100 |
| `globalstar` | 2483–2500 | −88 |
| `airport_radar` | 2700–2900 | −96 |

### Reporting another

`rfi add NAME LOW HIGH DBM` adds to the list, and the next tuning steers around the new interferer if it can. NAME has 1 to 24 of `a-z`, `0-9` and `_`, and isn't `none` or another interferer's. LOW is below HIGH, which is at most 4 GHz. DBM is a whole number from -150 to -30. Up to 100 reports may stand.

A report counts at once, for all clients, just as a built-in interferer does. Reports may be added and removed in any state, and that never ends a recording, or changes a setting, a lock or the setup number.

Any client may withdraw any report, even one from the file below, and even during your recording. Your channels then no longer name it. A restart forgets all that `rfi add` and `rfi remove` did.

To make reports at each start, run the server with `--interferers FILE`, which it only reads. The file has one `NAME LOW HIGH DBM` to a line, and lines end at LF. Blank lines, and those that begin with `#`, are skipped. The server says why and exits with 2 before it listens if the file can't be read, if `rfi add` would refuse a line, or if any line, even a comment, has a CR anywhere but as its last byte.

## Overload

A stage is overloaded if `if1_dbm` is over -10, or `if2_dbm` is over 0. Any other refusal comes before `overload`.
- `plan` and `tune` get `overload` if the settings that you give, or else all clean ones, overload a stage even with both gains at 0.
- `gain auto` gets it if the settings in force do that, and `gain DB1 DB2` if those gains would overload a stage.
- A report can overload the setup in force. Then `spectrum` and `record` get `overload`, and the `ok` line of `status` ends with `overloaded=true`. The state and `wait` are unaffected, and a recording goes on. Lower gains, another tuning, a shift or withdrawing the report can clear it.

## What's proved, and what's only tested

Stet's compiler proves the rules below for every input, where a test only tries some. The proofs have these limits:
- They're about ideal hardware. A mixer makes exactly the sum and the difference, and a filter or a feed stops everything beyond its skirts. They take the hardware's figures and the built-in interferers as given.
- They take the program's own power levels as right, wherever a rule speaks of an overload or of `if1_dbm`.
- They start once a command has been read, and end at the text of its reply, apart from the lines that are listed as only tested.
- They don't rule out a panic, which is the program stopping at an internal error.

### Proved

The rules are numbered as in NOTES.md.
1. **Frequencies.** The channels share the band out equally, flipped or not. A signal at a channel's sky frequency lands exactly on its center, and no other signal does. The spectrum prints that frequency for every channel, in order.
2. **The band.** Whatever is reported, a tuning has exactly the center, width and channels that you asked for. All of the band passes every filter, and the oscillators can make their settings. A `plan` or `tune` is refused only if:
   - its channels are uneven,
   - the settings that you give aren't clean, or you give none and no clean ones exist,
   - the settings, given or chosen, overload a stage with both gains at 0, or
   - it's a `tune` during a recording.
3. **Mirrors.** Whatever is reported, no tuning lets a mirror into any channel, whether it's chosen, given or shifted. Settings that would bring your own band in twice are refused as a mirror too, but that's only tested.
4. **Recordings.** The settings can't change during a recording. While the server runs, only the recording's key or its time ends it, but a restart ends it too. The key is 16 random bytes, and no later reply gives any of it away, unless a client guesses all of it. That's proved of what a reply says, and not of how long it takes.
5. **Warm, locked and not overloaded.**
   - You only get a spectrum when the receiver is warm, locked and not overloaded, counting the interferers listed at that moment.
   - `record` succeeds exactly when that's so, nobody is recording, and the setup that you named is in force. But it never does once a `wait` of yours has seen you close.
   - `status` says `overloaded=true` exactly when a stage is overloaded. A report can still overload a recording that has already started.
   - An oscillator that moves is unlocked for at least its lock time, and moving it in several hops never locks it sooner than going straight there. Only `tune` and `shift` touch a lock.
6. **Interference.** A channel of the spectrum names the listed interferers that overlap it, built in or reported, and no others. The `rfi` lines of `plan`, `tune`, `shift`, `gain` and `status` give just the same channels. The list of interferers is in order, has no name twice and keeps every built-in one. While the server runs, only `rfi add` and `rfi remove` change it, each by just its one report, and they work in any state.
7. **Choosing.** When the receiver chooses the settings, no clean ones have a lower `if1_dbm` with both gains at 0.
8. **Shifting.** A shift moves every channel's sky frequency by exactly its offset, and lo2 by the rounded amount given under [Shifting](#shifting). It changes no other setting, and leaves lo1's lock alone. Each shift moves the band in if2 by 500 Hz at most, though that can add up over many. A shift is only refused for one of the four reasons listed there, and it's always refused for the first, the second or the fourth.
9. **Naming a setup.** A `record`, or a `shift` or `gain` with `from`, is refused and changes nothing unless the setup that it names is in force.
10. **Spoiled recordings.** `stop` says `spoiled=true` exactly when a stage was overloaded at some moment of that recording. `status` says so for just as long as [Recording](#recording) describes, or until a restart, and at no other time.
11. **CRs in the file.** An `--interferers` file is only accepted if no line has a CR before its last byte. That all of its reports are then loaded, and that a refused file stops the server, is only tested.

It's also proved that a `tune`, `shift`, `gain`, `record` or `stop` that succeeds has done what it asked, and that nothing else changes the settings, not even a refused command. A refusal carries the state that `status` would give. Locks and recordings are judged by the clock's time.

### Only tested

Only tests check:
- that the hardware's figures and the built-in interferers are those on this page, and how long the warm-up is.
- how commands are read, and the `--interferers` file too, beyond rule 11.
- that each command is run and answered just once, and what happens when clients act at once.
- what's printed in the `feed`, `band`, `stage`, `output`, `gain`, `interferer` and `ok` lines, and the order of a channel's names.
- which refusal comes first, and the reason and advice that it gives.
- how long `wait` waits, and that it sees its client close.
- that a setup's number from before a restart is refused.
- how a tie between the quietest settings is broken.
- the power levels, the choice of gains, and which gains overload a stage. The levels are compared with a second, slower calculation.
- that the second stage is never the only one overloaded, with both gains at 0 or at the gains that the server chooses. It follows that `plan` and `tune` only refuse a band as an overload if all its clean settings are overloaded, and that a new tuning is never overloaded.
- that the examples on this page run as shown.
