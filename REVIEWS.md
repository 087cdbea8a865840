# Reviews

## 2027-01-07, of 172a10d, after deleting a datasheet was added
**No bug found.**

### What I tried
All of it was on the built server.
- **Figures.** I compared 2,000 drawn pairs, half of them typical and half from the ends of the ranges, with a separate model of README.md's formulas. Both parts were revised, deleted and entered again as it went. Reports, sheets, comparisons and `auto` agreed with it, but for two extreme pairs whose negative resistance was within a floating-point error of a whole milliohm.
- **Input.** Odd paths for `DELETE`, odd bodies, 44 odd queries on each of the report, the sheet and the comparison, 64-character part numbers, and repeats with an idempotency key.
- **Crashes and races.** 25 kills during 16,000 revisions and deletions lost none that was acknowledged, and reused no number. Nine readers were never served a part after its deletion. Of 32 callers who delete one part, or race for the last of the 10,000 places, one wins. A list's `next` outlasts a restart and the deletion of its part.
- **The data folder.** It works through a link. A second server on it is refused, and so is a deletion after it's replaced while in use.
- **The comparison's script,** in Node.js over real connections, and not in a browser. I tried several parts gone and back, a kill, hidden tabs, a long silence and 60 bursts of changes. It always ended up current, or naming a part that was gone.
- **The largest requests.** The slowest known 200 searches take 0.1 s, and 80 such requests from 40 callers were all answered. 100 open comparisons heard of a deletion within 20 ms.

### For the owner to decide
These are gaps that README.md or NOTES.md names, or that the store has, and that could hurt someone. X16 is README.md's crystal, and U3 is its U1 with 10 mA/V and a swing of 3,300 mV.
1. **Anyone can delete any datasheet, and its values can't be got back.** A `DELETE` with `If-Match: "2"` deleted a crystal that was at revision 3, with 204. So an engineer can delete a correction that they haven't seen. Only a backup has the values, and README.md doesn't say how to make one.
2. **`auto` can pass an overdriven watch crystal.** W32 with RTC, from the tickets, passes with 560 kΩ, where the formula gives 0.94 µW. That's nearly twice what a 0.5 µW crystal allows, and 1 µW is the lowest maximum that can be entered. The last ticket keeps this limit.
3. **The drive can peak between a sweep's points.** X16 with a band of 1 to 40 MHz and a maximum of 261 µW passes with U3, 2,318 Ω and a factor of 1, though the formula gives 261.001 µW at 34,845,136 Hz. With a band of 1 kHz to 1 GHz and 5,600 Ω, the points miss the peak by 1.2%. With X16's real band they miss nothing. The last ticket keeps this limit too.
4. **After a crash, a data file that's cut short can go unnoticed.** I entered 20 crystals, deleted 10, killed the server, and cut `state.1` by hand. With its last 300 bytes of records gone, it started with six deleted crystals back, and logged that it had dropped an incomplete line. With half gone, it started with one crystal and no warning. After a clean stop it refuses to start on the same cuts. No kill alone did this, but a bad copy of the folder could.
5. **Deleted part numbers can fill the memory, and nothing removes them.** One client entered and deleted 830,000 in four minutes. Started on that data with `STET_MEMORY=24M`, the server refused new parts with 507 while it held only a few. Reports, revisions and deletions still worked. With a usual amount of memory it would take many millions, so a runaway script is the only likely cause.

## 2027-01-07, of 8a84aa9, looking where the review above didn't
**No bug found.**

### What I tried
All of it was on the built server.
- **Other releases.** Data from 37dfeb3 went to this release, back through 1a8fb65 and forward again, after clean stops and after kills. Its 300 crystals, their sheets and a list's `next` stayed the same. After a deletion, 1a8fb65 refuses the data and leaves it whole, even if the part has been entered again.
- **The store.** 16 kills while it rewrote its log, among 448,000 writes, lost nothing that was acknowledged. Nor did writes that ran into a limit on file size, which got 507. It refused to start on each of 60 flipped bits. Six hand-overs to a new process under load lost no revision and served no older one.
- **Little memory, and one core.** I asked for 200 pairs with `auto` from up to 100 callers, while their amplifier was revised, with as little as 32 MB. Each request got all of its rows or 503.
- **Streams.** Two that had been quiet for nearly seven minutes still heard of each revision, deletion and new entry within 3 ms. After 3,000 hang-ups, all 100 places were free again within seconds.
- **HTTP.** Bodies cut short, pipelined reads and writes, `HEAD`, `Range`, conditional reads, other sites' origins and host names, parts named `sweep.csv` and `events`, and numbers as a form can send them.
- **The circuit.** I solved README.md's network at the point where the oscillation settles, and compared its load with the report's. See gap 1.

I had no browser either, and no real full disk.

### For the owner to decide
These are besides the five above, which still stand. X25 and W32 are the tickets' crystals.
1. **`on_load` ignores the series resistor, which can pull the crystal well off its load.** `GET /pairs/X25/U3?series_resistor_ohm=auto` chooses 2,700 Ω, and says `load_ff` 10000 and `on_load` true. By README.md's own network, the crystal then sees about 11,700 fF, which is 17% more. X16 with U3 sees 8,700 for 8,000, and W32 with RTC sees 13,800 for 12,500. For a watch crystal with a typical motional capacitance of 3 fF, that's about 10 ppm, or nearly a second a day. To get these, I took Zc = Z / (1 + jω·C0·Z) at the gm where −Re(Zc) = Rm, and the load as −1 / (ω·Im(Zc)) − C0. With no resistor, that agrees with the report to 0.5%. The ticket defines `load_ff` as Cs, so the program does as it was told, but README.md calls it "the load that the crystal then sees".
2. **After a backup is restored, a revision's number can stand for other values.** I copied the data with X16 at revision 1, and revised its motional resistance to 300 Ω. On the copy I revised it to 60 Ω. Both gave a sheet named `X16-r2_U1-r1.csv`, one with a margin of 3.75 and one with 18.79. Rule 5 in NOTES.md makes no exception for a restore.
3. **Entering a new part under a number that's taken replaces that datasheet for good.** A `PUT` of X16's values to `/crystals/X25`, with `If-None-Match: *`, made them X25's revision 2. NOTES.md says so, but it leaves no safe way to enter a part only if it's new.
4. **Many revisions at once can hold up an open comparison on a slow link.** I revised all 200 crystals of one in 3 seconds. Its script, in Node.js with six connections, fetched the whole page about 130 times, which is 7.5 MB. At a simulated 2 Mbit/s, it kept its old figures and said "Updating…" for 28 seconds more, and another request from that browser waited as long. At 10 Mbit/s it was 3 seconds.
5. **A list starts over, with 200, if `from` isn't one of its own cursors.** `GET /crystals?from=X16` and `?from=null` both give the first page. So a script that passes a part number, or the last page's null, goes round for ever.
6. **Behind a proxy, it answers to any host name unless `HOSTS` is set, and README.md doesn't mention `HOSTS`.** With `STET_BEHIND_PROXY=http`, a read with another site's name as its `Host` and `Origin` got 200. So a page that points its own name at the service could read the datasheets. Its `DELETE` got 403. With `HOSTS` set, both got 421.
