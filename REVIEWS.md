# Reviews

## 2027-01-08, at 658395b: no bug found

### What I tried, on the built server
- About 130,000 random `plan`, `tune`, `shift`, `gain` and `rfi` commands and 55 spectra, against a separate model of README.md's rules. They had chosen and given settings, flipped bands, and reports on a band's very edge. Every setting, level, `rfi` line, channel and refusal code agreed.
- Odd numbers (`1e999`, `-0`, 900 digits, past 64 bits), lines of 1024 and 1025 bytes, bytes that aren't UTF-8, a command cut short by a disconnect, and an HTTP request.
- `--interferers` with CRLF, a byte order mark, a name twice, a last line cut short, 3 million comments, a link, a folder and standard input.
- 4,000 shifts from 20 clients at once, a stranger's `shift` and `stop` during a recording, a recording that outlives its idle client, a `wait` of over a minute, a shutdown during a `wait`, and a kill and restart during a recording.
- The largest spectrum, of 10 MB, which took 0.03 s. It also came whole to 40 clients at once, and to 60 that stalled before reading.

### For the owner to decide
I saw each of these. They follow README.md, NOTES.md or the ticket, but could hurt a user.
1. **Chosen settings may leave no room to shift.** `tune 1665MHz 20MHz 4` puts the band at `if1=435000000..455000000`, on the filter's edge, to keep Iridium out. Then even `shift -1` gets `filter`, and the astronomer has to tune and calibrate again. Of the 3,032 bands of 4 MHz that I could tune at whole megahertz, 76 couldn't move 1 Hz one way, though a feed covered the move. Should the planner leave a margin?
2. **An overload during a recording leaves no trace.** While recording 1420 MHz, `rfi add x 1419MHz 1420MHz -30` makes `status` say `overloaded=true`. After `rfi remove x` that's gone, and `stop` answers a plain `ok`. A recorder who wasn't polling never learns of it. Should `stop` or `status` say so?
3. **Reports can vanish without warning.** A restart forgets those made by `rfi add`. Any client can also withdraw any report, even one from the file, during someone else's recording. Their channels then say `rfi=none`. Should reports be saved, or the file's be protected?
4. **A lost key holds the receiver for up to a day.** Anyone who can reach the port can start a recording, and only a restart frees it sooner. That loses the reports too. Should an operator be able to end one?
5. **A shift into an overload is refused** (the open question in NOTES.md). After `tune 1420MHz 4MHz 4`, `gain 10 30` and `rfi add y 1483MHz 1484MHz -80`, `shift 5MHz` gets `overload`, though the report is far from the channels. The line can't be followed without changing the gains.
6. **Small shifts walk the band across if2,** since each is rounded by itself, as the ticket asks. After `tune 1420MHz 95.99MHz 1`, the eleventh `shift 499` gets `filter`, where moving lo2 would have kept the band in.
