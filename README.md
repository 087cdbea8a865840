# Oscillator Margin Service

An HTTP service that tells whether a quartz crystal and an oscillator amplifier will start reliably, and whether the amplifier overdrives the crystal. It allows for the board's stray capacitance, and can choose a series resistor. It sweeps each pair across the crystal's band, and keeps the result in a cache in memory until either datasheet is revised.

## Running it

    stet build
    tmp/main

It listens on http://127.0.0.1:8080 and saves its data in data/. `HOST`, `PORT` and `DATA` change those. **Nobody signs in, so anyone who can reach it can revise or delete any datasheet.**

Enter a crystal and an amplifier, and ask about the pair:

    curl -X PUT 127.0.0.1:8080/crystals/X16 --json '{"band": {"low_hz": 15998400, "high_hz": 16001600},
      "motional_resistance_mohm": 40000, "shunt_capacitance_ff": 2000, "load_capacitance_ff": 8000, "max_drive_uw": 100}'
    curl -X PUT 127.0.0.1:8080/amplifiers/U1 --json '{"transconductance_na_per_v": 5000000,
      "input_capacitance_ff": 5000, "output_capacitance_ff": 4000, "swing_mv": 600}'
    curl 127.0.0.1:8080/pairs/X16/U1
    curl -OJ 127.0.0.1:8080/pairs/X16/U1/sweep.csv

The report has the worst figures in the band, the capacitors to fit from each end of the crystal to ground, and the load that they make.

```json
{"crystal":"X16","crystal_revision":1,"amplifier":"U1","amplifier_revision":1,
 "passes":true,"meets_margin":true,"within_drive":true,"negative_resistance_mohm":1127643,
 "margin":28.19,"required_margin":5.00,"drive_uw":8,"max_drive_uw":100,
 "input_capacitor_ff":11000,"output_capacitor_ff":12000,
 "series_resistor_ohm":0,"stray_ff":0,"load_ff":8000,"on_load":true}
```

`load_ff` counts only the capacitances. **A series resistor can move the real load either way, and the frequency then has to be measured on the board.** So `on_load` is false if `load_ff` isn't the crystal's load capacitance. Otherwise it's true if the resistor used is 0, and `null` if it isn't, where a comparison's row reads as in "10,000 fF, but the resistor shifts it". The load never fails a pair.

| Route | What it does |
|-|-|
| `PUT /crystals/:part`, `PUT /amplifiers/:part` | Enters a whole datasheet, or its next revision |
| `DELETE /crystals/:part`, `DELETE /amplifiers/:part` | Deletes a datasheet, and answers 204, or 404 if there's no such part. The part number may be used again, and its revisions then go on from the last |
| `GET /crystals/:part`, `GET /amplifiers/:part` | Shows the current revision, whose number in quotes is the `ETag` |
| `GET /crystals`, `GET /amplifiers` | Lists them, up to `?limit=200` at a time. Pass a page's `next` as `?from=`, until it's `null`. An empty `from` gives the first page, and one that no page of that list could have given gets 400 |
| `GET /pairs/:crystal/:amplifier` | Reports on a pair |
| `GET /pairs/:crystal/:amplifier/sweep.csv` | Downloads each point's frequency, negative resistance, margin and drive level. Its name has the revisions, and the resistor and the stray unless both are 0, as in `X16-r1_U3-r1_5600ohm_0ff.csv` |
| `GET /` | A page for choosing parts to compare |
| `GET /compare?crystal=…&amplifier=…` | A page that compares each crystal named with each amplifier, and refreshes when one is revised, while it's in view. If one is deleted, it takes down its figures and says which. Each row has its resistor and its load, and links to its sheet |
| `GET /compare/events?…` | The server-sent events that refresh that page |
| `GET /healthz` | Says whether the service is ready |

If two engineers revise one datasheet, the later revision wins. To guard against that, send a condition. If it's false, the request gets 412 with `precondition_failed`, and changes nothing, even if its values are the ones stored.

    # Enter X25 only if there's no such part. A deleted part counts as none.
    curl -X PUT 127.0.0.1:8080/crystals/X25 -H 'If-None-Match: *' --json @x25.json

    # Revise or delete X16 only if it's there, at the revision that you read.
    curl -X PUT 127.0.0.1:8080/crystals/X16 -H 'If-Match: "1"' --json @x16.json
    curl -X DELETE 127.0.0.1:8080/crystals/X16 -H 'If-Match: "2"'

Deleting a part that isn't there gets 404, whatever the condition. Other forms of those two headers, such as `If-Match: *` or a list of tags, mean what HTTP says.

A report, a sheet or a comparison that names a deleted or unknown part gets 404, with `unknown_crystal` or `unknown_amplifier`:

```json
{"error":"unknown_crystal","message":"there's no crystal X61","part":"X61"}
```

The report, the sheet and the comparison take these query fields, as in `?stray_ff=3000&series_resistor_ohm=auto`. A bad, repeated or unknown field gets a 400 that names it.

| Field | Default | What it is |
|-|-|-|
| `required_margin` | 5 | The factor that the margin has to meet |
| `stray_ff` | 0 | The board's capacitance from each end of the crystal to ground, a whole number up to 100,000 |
| `series_resistor_ohm` | 0 | The resistor between the output pin and the crystal, a whole number up to 10,000,000, or `auto` |

`auto` uses the smallest candidate with which the pair passes, by the request's factor and stray. The candidates are 0 and the E24 values from 10 Ω to 1 MΩ. If none passes, the answer is the one for 0, and a comparison's row says "no resistor helps".

## Limits

Every datasheet value is a whole number from 1 up, in the unit that ends its name. Bands lie from 1 kHz to 1 GHz. The other limits are 1 MΩ, 1 nF, 1 W, 1 A/V and 20 V.

- **Drive levels are whole microwatts.** The lowest maximum that can be entered is 1 µW. Some watch crystals allow only 0.5 µW, and a pass against 1 µW doesn't show that one of those is safe. Nor does the resistor that `auto` chooses for it, which only brings the drive down to 1 µW.
- **A browser can have five comparisons in view at once.** It has six HTTP/1.1 connections to the service, and each comparison in view keeps one. With six, none refreshes, and no other page loads until one is hidden or closed. They warn after 45 seconds. An HTTP/2 proxy should lift the limit.
- **A deleted part's number and last revision are kept for good,** so that no revision's number stands for other values. They take about 50 bytes of memory, and none of the room for 10,000 parts of each kind. Once anything has been deleted, a release from before the `DELETE` routes won't start on the data.

## The circuit

It's a Pierce oscillator. Its legs C1 and C2, from each end of the crystal to ground, are twice the crystal's load capacitance, or the pin's capacitance plus the stray if that's more. The capacitor to fit is the leg less the pin and the stray. Their load on the crystal, `load_ff`, is Cs = C1·C2 / (C1 + C2). C0 is the shunt capacitance, Rm is the motional resistance, and V is `swing_mv`, the peak-to-peak swing at whichever pin swings more. With no series resistor:

    negative resistance = gm·C1·C2 / ((gm·C0)² + ω²·(C1·C2 + C0·C1 + C0·C2)²)
    margin              = negative resistance / Rm
    drive level         = Rm · (ω·(C0 + Cs)·V)² / 2

A series resistor Rs sits between the output pin and the crystal. Cp is that pin's capacitance, and Cb = C2 − Cp is the rest of the leg, on the crystal's side.

    d  = 1 + jω·Rs·Cp
    Y1 = jω·C1
    Y2 = jω·(Cb + Cp/d)
    Z  = (Y1 + Y2 + gm/d) / (Y1·Y2)
    negative resistance = −Re(Z / (1 + jω·C0·Z))
    drive level         = unrounded drive with no resistor / (1 + Rs·Rm·(ω·Cb·(1 + C0/Cs))²)²

At each point, that negative resistance counts as at least 0, and at most its value with no resistor. With a resistor the drive level can peak inside the band, and only the sweep's points are judged.

Negative resistance and margin are rounded down, and drive level and load are rounded up. This is a first-order model, which hasn't been compared with a real board.

## What's proved, and what isn't

**Proved**
- A pair passes exactly when, at each point of its sweep, the margin meets the required factor and the drive level is at or below the crystal's maximum. It never passes if its negative resistance is under the motional resistance at one of those points.
- A report's negative resistance, margin and drive level are the worst in its sweep. The factor and the maximum that it shows are the ones that it was judged by.
- Every sweep frequency lies inside the crystal's band, the frequencies strictly increase, and they include both edges. Each point's figures are worked out for its own frequency, and for the sweep's crystal, amplifier, resistor and stray.
- A report is for the stored datasheets of the two parts that you asked for, and shows their revisions and its sweep's resistor and stray. A comparison's sweeps are for each crystal with each amplifier, in order, as their datasheets all stood at one moment.
- A report and a comparison are judged by the factor that you asked for.
- Keeping a sweep changes none of its figures. Sweeps and searches for different revisions or boards are kept apart, and so are searches for different factors.
- The search for `auto` gives the smallest candidate with which the pair passes, or 0 if none does. That a request for `auto` gets the result of that search, by the request's own factor, is only tested.
- A capacitor to fit brings its leg to twice the load, or is 0 if the pin and the stray are already over that. A pair is off load exactly when one of its legs is over. That a report shows these for the right pin and stray is only tested.
- A report never calls a pair with a series resistor on load. A comparison's row goes by the same proved rule, but its words are only tested.
- Entering a datasheet stores those values under that part number, and changes no other part of its kind.
- Deleting a datasheet removes that part, and no other of its kind. If there's no such part, it's refused.
- Entering or deleting a datasheet goes ahead only if the request's conditions were checked, in that same change, against the revision that it replaces. If they're refused, nothing changes. What each header allows is only tested.
- Each change to a datasheet's values raises its revision by one. A part never gets a revision number that it has had before, even if it was deleted in between.

The proofs leave out the two ends of a request. It's only tested that the sheet, the comparison, `PUT` and `DELETE` act on the parts, kinds and values that you sent, and that each response's JSON, CSV or HTML shows what was worked out. The proofs also take it that Stet's store, cache and server work as their authors say, and they don't cover a request that panics.

**Checked on every request**
- Once a revision or a deletion commits, you're not served an answer from the older datasheet. After its sweeps, a request reads the datasheets again. It starts over if one was revised, and gets 404 if one was deleted. It's proved that no route gets figures without that check, and that the report, the sheet and the comparison wait for nothing after it. But a response that's already being written or sent isn't called back.
- A kept sweep is refused unless it records the values of both datasheets that it's served for.
- It's also refused unless it records the stray and the resistor that you asked for, or the resistor that `auto` chose. For the stray, and for a resistor that you give by number, it's proved that no report, sheet or comparison skips that check.

**Only tested**
- The formulas, against calculations by hand and a separate model of the network, and that the points are evenly spaced.
- That with no resistor and no stray the figures are exactly those of the earlier formulas.
- The list of candidates, the figure in `load_ff`, and that `auto` gives the same report as its resistor by number.
- Reading the query, and refusing a bad, repeated or unknown field.
- What reports, sheets and comparisons show, including a sheet's name and a row's link. All three are compared with one plain model, on randomly drawn datasheets, boards, revisions and deletions, and each is raced against revisions and deletions of both kinds.
- That sweeps and searches are reused, and that an acknowledged revision or deletion of either kind survives a crash, a power loss or a full disk.
- What `If-Match` and `If-None-Match` allow, and a datasheet's `ETag`. They're compared with a plain model of HTTP's rules, one request at a time and in races.
- That a list goes on from each `next` that it gives, even after a restart or a deletion, and refuses any other `from`.
- That a deleted part leaves its list and the first page and frees its room, that someone partway through a list gets each remaining part once, and that a 404 names the unknown part.
- That an open comparison is told of each revision and deletion, and the limit on how many can be open.
- The script that refreshes a comparison, src/compare.js, with deleted parts, slow replies, failures, many open tabs and connections that die silently. Whatever bursts of changes come on a slow link, it has one fetch of itself under way at most, and puts up no figures from before a change that it has heard of. It runs in Node.js with stand-ins for the browser, against the built server and a simulated one. Those tests are skipped unless there's a `nodejs` command, or `NODEJS` names another.

**Not tested**
- The pages and their script haven't been run in a real browser.

To run all the checks, use `stet prove --thorough` and then `stet test --thorough --scripts`.
