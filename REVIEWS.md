# Reviews

## 2027-01-07, of 172a10d, after deleting a datasheet was added
**No bug found.**

### What I tried
All of it was on the built server.
- **Figures.** I compared 2,000 drawn pairs, half of them typical and half from the ends of the ranges, with a separate model of README.md's formulas. Both parts were revised, deleted and entered again as it went. Reports, sheets, comparisons and `auto` agreed with it, but for two extreme pairs whose negative resistance was within a floating-point error of a whole milliohm.
- **Input.** Odd paths for `DELETE`, odd bodies, 44 odd queries on each of the report, the sheet and the comparison, 64-character part numbers, and repeats with an idempotency key.
- **Crashes and races.** 25 kills during 16,000 revisions and deletions lost none that was acknowledged, and reused no number. Nine readers were never served a part after its deletion. Of 32 callers who delete one part, or race for the last of the 10,000 places, one wins. A list's `next` outlasts a restart and the deletion of its part.
- **The data folder.** It works through a link. A second server on it is refused, and so is a deletion after it's replaced while in use.
- **The comparison's script,** in Node.js over real connections, and not in a browser. I tried several parts gone and back, a kill, hidden tabs, a long silence and 60 bursts of changes. It always ended up current, or naming a part that was gone.
- **The largest requests.** The slowest known 200 searches take 0.1 s, and 80 such requests from 40 callers were all answered. 100 open comparisons heard of a deletion within 20 ms.

### For the owner to decide
These are gaps that README.md or NOTES.md names, or that the store has, and that could hurt someone. X16 is README.md's crystal, and U3 is its U1 with 10 mA/V and a swing of 3,300 mV.
1. **Anyone can delete any datasheet, and its values can't be got back.** A `DELETE` with `If-Match: "2"` deleted a crystal that was at revision 3, with 204. So an engineer can delete a correction that they haven't seen. Only a backup has the values, and README.md doesn't say how to make one.
2. **`auto` can pass an overdriven watch crystal.** W32 with RTC, from the tickets, passes with 560 kΩ, where the formula gives 0.94 µW. That's nearly twice what a 0.5 µW crystal allows, and 1 µW is the lowest maximum that can be entered. The last ticket keeps this limit.
3. **The drive can peak between a sweep's points.** X16 with a band of 1 to 40 MHz and a maximum of 261 µW passes with U3, 2,318 Ω and a factor of 1, though the formula gives 261.001 µW at 34,845,136 Hz. With a band of 1 kHz to 1 GHz and 5,600 Ω, the points miss the peak by 1.2%. With X16's real band they miss nothing. The last ticket keeps this limit too.
4. **After a crash, a data file that's cut short can go unnoticed.** I entered 20 crystals, deleted 10, killed the server, and cut `state.1` by hand. With its last 300 bytes of records gone, it started with six deleted crystals back, and logged that it had dropped an incomplete line. With half gone, it started with one crystal and no warning. After a clean stop it refuses to start on the same cuts. No kill alone did this, but a bad copy of the folder could.
5. **Deleted part numbers can fill the memory, and nothing removes them.** One client entered and deleted 830,000 in four minutes. Started on that data with `STET_MEMORY=24M`, the server refused new parts with 507 while it held only a few. Reports, revisions and deletions still worked. With a usual amount of memory it would take many millions, so a runaway script is the only likely cause.
