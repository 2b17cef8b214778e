# Reviews

The owner has settled questions 1 to 9 below. Those numbered 2, 7, 8 and 9 were fixed, and README.md warns of the others.

## 2027-01-08, at 658395b: no bug found

### What I tried, on the built server
- About 130,000 random `plan`, `tune`, `shift`, `gain` and `rfi` commands and 55 spectra, against a separate model of README.md's rules. They had chosen and given settings, flipped bands, and reports on a band's very edge. Every setting, level, `rfi` line, channel and refusal code agreed.
- Odd numbers (`1e999`, `-0`, 900 digits, past 64 bits), lines of 1024 and 1025 bytes, bytes that aren't UTF-8, a command cut short by a disconnect, and an HTTP request.
- `--interferers` with CRLF, a byte order mark, a name twice, a last line cut short, 3 million comments, a link, a folder and standard input.
- 4,000 shifts from 20 clients at once, a stranger's `shift` and `stop` during a recording, a recording that outlives its idle client, a `wait` of over a minute, a shutdown during a `wait`, and a kill and restart during a recording.
- The largest spectrum, of 10 MB, which took 0.03 s. It also came whole to 40 clients at once, and to 60 that stalled before reading.

### For the owner to decide
I saw each of these. They follow README.md, NOTES.md or the ticket, but could hurt a user.
1. **Chosen settings may leave no room to shift.** `tune 1665MHz 20MHz 4` puts the band at `if1=435000000..455000000`, on the filter's edge, to keep Iridium out. Then even `shift -1` gets `filter`, and the astronomer has to tune and calibrate again. Of the 3,032 bands of 4 MHz that I could tune at whole megahertz, 76 couldn't move 1 Hz one way, though a feed covered the move. Should the planner leave a margin?
2. **An overload during a recording leaves no trace.** While recording 1420 MHz, `rfi add x 1419MHz 1420MHz -30` makes `status` say `overloaded=true`. After `rfi remove x` that's gone, and `stop` answers a plain `ok`. A recorder who wasn't polling never learns of it. Should `stop` or `status` say so?
3. **Reports can vanish without warning.** A restart forgets those made by `rfi add`. Any client can also withdraw any report, even one from the file, during someone else's recording. Their channels then say `rfi=none`. Should reports be saved, or the file's be protected?
4. **A lost key holds the receiver for up to a day.** Anyone who can reach the port can start a recording, and only a restart frees it sooner. That loses the reports too. Should an operator be able to end one?
5. **A shift into an overload is refused** (the open question in NOTES.md). After `tune 1420MHz 4MHz 4`, `gain 10 30` and `rfi add y 1483MHz 1484MHz -80`, `shift 5MHz` gets `overload`, though the report is far from the channels. The line can't be followed without changing the gains.
6. **Small shifts walk the band across if2,** since each is rounded by itself, as the ticket asks. After `tune 1420MHz 95.99MHz 1`, the eleventh `shift 499` gets `filter`, where moving lo2 would have kept the band in.

## 2027-01-08, at 0c54388: no bug found in a second look

### What I tried, on the built server
I kept to what the review above left out, which was mostly timing and connections.
- About 1,100 replies to `tune`, `shift`, `gain` and `status`, sent cold, in mid-slew and at rest, against a separate model of the lock times. `ms_left` agreed to 3 ms, and `wait` to 2 ms. A recording of 1 s ended on time. I also tried `--warm-up` from 1 µs to a thousand years.
- `plan` at every 250 kHz up to 3.6 GHz, in four widths. It only refused bands outside the feeds, and in the gap near 2.6 GHz. A few centers inside the range that NOTES.md gives for that gap do tune, such as 2602 MHz at 2 Hz wide, and rightly so.
- 2,600 random tunings, each given back as my own settings, and then shifted there and back where the shift was taken. Each came back the same.
- Commands sent ahead of their replies: before a half close, a reset, a blank line or one that's too long. A key still arrived when the next line closed the connection.
- Floods of up to 5 million commands from one client. Other clients that were connected got their answers within 15 ms. New ones waited up to 5 s, and 300 abandoned `wait`s under a low limit on files got their address `full` until the warm-up ended. Both are the listener's way of holding off callers.
- A silent client, half a line left hanging, and a command typed over a minute.
- Decimal commas, `mhz`, a Unicode minus, a no-break space, tabs, and reports named `ok`, `error` and `add`.
- `--interferers` with UTF-16, Latin-1, CR alone, NULs at the end, a built-in name, and 100 and 101 reports.

### For the owner to decide
I saw each of these. No rule forbids them, but they could hurt a user. The numbers go on from those above.

7. **A client that has gone can still start a recording.** After `tune 1420MHz 4MHz 4`, send `wait` and `record S 86400` together, and disconnect while it's locking, as a script stopped by Ctrl-C would. `status` says `locking` then, and `recording` two seconds later. Nobody got the key, so the receiver is held for a day (question 4). A `tune` sent behind a `wait` also runs, even after a reset. Should the commands behind a `wait` be dropped when their client has gone? A client that only half closes relies on their being run.
8. **Following a line means letting go of the receiver, and `shift` moves whatever band it finds.** A recording refuses `shift`, so each nudge takes `stop`, `shift`, `wait` and `record`. I stopped a recording of 1420 MHz, and a second client sent `tune 1666MHz 4MHz 4`. My `shift 25kHz` then moved their band, and `record` took the shift's setup number and recorded 1664.025–1668.025 MHz. Each of those answered `ok`, so I'd have had to read the shift's `band` line, or notice a skipped number. README.md says that the number keeps me from recording someone else's change by accident, but here it doesn't. Should `shift` and `gain` be able to name the setup that they start from?
9. **A file whose lines end in CR alone can load no reports, without warning.** With `# survey`, CR, `fence 1470MHz 1471MHz -50`, CR, the whole file is one comment, and the server starts without the fence. Such files are rare now. Should a CR inside a line be refused?
