# Oscillator Margin Service

This is an HTTP service for engineers who pair a quartz crystal with an oscillator amplifier. You enter both datasheets, and it tells you whether the circuit will start reliably, and whether it overdrives the crystal. It allows for the board's stray capacitance, and can choose a series resistor.

To answer, it sweeps the pair across the crystal's band, and keeps that sweep in memory until either datasheet is revised. The *margin* is the circuit's negative resistance over the crystal's motional resistance. A pair passes if the margin meets a required factor, and the drive level is at or below the crystal's maximum.

## Checking a pair

Build the server and start it:

    stet build
    tmp/main

It listens on http://127.0.0.1:8080 and saves its data in data/. `HOST`, `PORT` and `DATA` change those. **Nobody signs in, so anyone who can reach it can revise or delete any datasheet.**

In another terminal, enter a crystal and an amplifier. Then ask for their report, and download their sweep as a sheet:

    curl -X PUT 127.0.0.1:8080/crystals/X16 --json '{"band": {"low_hz": 15998400, "high_hz": 16001600},
      "motional_resistance_mohm": 40000, "shunt_capacitance_ff": 2000, "load_capacitance_ff": 8000, "max_drive_uw": 100}'
    curl -X PUT 127.0.0.1:8080/amplifiers/U1 --json '{"transconductance_na_per_v": 5000000,
      "input_capacitance_ff": 5000, "output_capacitance_ff": 4000, "swing_mv": 600}'
    curl 127.0.0.1:8080/pairs/X16/U1
    curl -OJ 127.0.0.1:8080/pairs/X16/U1/sweep.csv

The report has the worst figures in the band, the capacitors to fit from each end of the crystal to ground, and the load that they make.

```json
{"crystal":"X16","crystal_revision":1,"amplifier":"U1","amplifier_revision":1,
 "passes":true,"meets_margin":true,"within_drive":true,"negative_resistance_mohm":1127643,
 "margin":28.19,"required_margin":5.00,"drive_uw":8,"max_drive_uw":100,
 "input_capacitor_ff":11000,"output_capacitor_ff":12000,
 "series_resistor_ohm":0,"stray_ff":0,"load_ff":8000,"on_load":true}
```

To see pairs side by side, open http://127.0.0.1:8080/ in a browser and choose their parts. That comparison refreshes when one of them is revised, for as long as it's in view. If one is deleted, the page takes down its figures and says which.

### Describing your board

The report, the sheet and the comparison take three query fields. A bad, repeated or unknown field gets a 400 that names it.

    curl '127.0.0.1:8080/pairs/X16/U1?stray_ff=3000&series_resistor_ohm=auto'

| Field | Default | What it is |
|-|-|-|
| `required_margin` | 5 | The factor that the margin has to meet |
| `stray_ff` | 0 | The board's capacitance from each end of the crystal to ground, a whole number up to 100,000 |
| `series_resistor_ohm` | 0 | The resistor between the output pin and the crystal, a whole number up to 10,000,000, or `auto` |

`auto` uses the smallest candidate with which the pair passes, by the request's factor and stray. The candidates are 0 and the E24 values from 10 Ω to 1 MΩ. If none passes, the answer is the one for 0, and a comparison's row says "no resistor helps".

`load_ff` counts only the capacitances. **A series resistor can move the real load either way, and the frequency then has to be measured on the board.** So `on_load` is false if `load_ff` isn't the crystal's load capacitance. Otherwise it's true if the resistor used is 0, and `null` if it isn't, where a comparison's row reads as in "10,000 fF, but the resistor shifts it". The load never fails a pair.

### Revising a datasheet

To revise a datasheet, enter it again. If two engineers revise one, the later revision wins. To guard against that, send a condition:

    # Enter U3 only if there's no such part. A deleted part counts as none.
    curl -X PUT 127.0.0.1:8080/amplifiers/U3 -H 'If-None-Match: *' --json '{"transconductance_na_per_v": 10000000,
      "input_capacitance_ff": 5000, "output_capacitance_ff": 4000, "swing_mv": 3300}'

    # Revise it, and then delete it, only if it's at the revision that you last read.
    curl -X PUT 127.0.0.1:8080/amplifiers/U3 -H 'If-Match: "1"' --json '{"transconductance_na_per_v": 10000000,
      "input_capacitance_ff": 5000, "output_capacitance_ff": 4000, "swing_mv": 1800}'
    curl -X DELETE 127.0.0.1:8080/amplifiers/U3 -H 'If-Match: "2"'

If the condition is false, the request gets 412 with `precondition_failed` and changes nothing, even if its values are the ones stored. Other forms of those two headers, such as `If-Match: *` or a list of tags, mean what HTTP says.

## Routes

| Route | What it does |
|-|-|
| `PUT /crystals/:part`, `PUT /amplifiers/:part` | Enters a whole datasheet, or its next revision |
| `DELETE /crystals/:part`, `DELETE /amplifiers/:part` | Deletes a datasheet, and answers 204. If there's no such part it answers 404, whatever the condition. The part number may be used again, and its revisions then go on from the last |
| `GET /crystals/:part`, `GET /amplifiers/:part` | Shows the current revision, whose number in quotes is the `ETag` |
| `GET /crystals`, `GET /amplifiers` | Lists them, up to `?limit=200` at a time. Pass a page's `next` as `?from=`, until it's `null`. An empty `from` gives the first page, and one that no page of that list could have given gets 400 |
| `GET /pairs/:crystal/:amplifier` | Reports on a pair |
| `GET /pairs/:crystal/:amplifier/sweep.csv` | Downloads each point's frequency, negative resistance, margin and drive level. Its name has the revisions, and the resistor and the stray unless both are 0, as in `X16-r1_U3-r1_5600ohm_0ff.csv` |
| `GET /` | Shows a page for choosing parts to compare |
| `GET /compare?crystal=…&amplifier=…` | Shows a page that compares each crystal named with each amplifier. Each row has its resistor and its load, and links to its sheet |
| `GET /compare/events?…` | Sends the events that refresh that page |
| `GET /healthz` | Says whether the service is ready |

A report, a sheet or a comparison that names a deleted or unknown part gets 404, with `unknown_crystal` or `unknown_amplifier`:

```json
{"error":"unknown_crystal","message":"there's no crystal X61","part":"X61"}
```

## Running it for others

**Host names.** Set `HOSTS` to the server's names, with commas between them. A request under any other name that has a dot then gets 421. Without `HOSTS`, a read under any host name is answered, so another site that points its own name at the server could read your datasheets.

    HOSTS=margins.example tmp/main

**Backups.** To back up, stop the server and copy its data folder. To restore, start it on that copy.

    cp -a data ../margins-backup
    DATA=../margins-backup tmp/main

A restore loses every change since the backup, and the revision numbers of those changes are given out again. So after one, a revision's number, and with it an `ETag` or a sheet's name, can stand for other values. Take care that a copy is whole, since a data file that's cut short after a crash can open without a warning, with changes missing.

**Memory.** The cache of sweeps grows to a 32nd of the memory limit, which is the machine's or the container's memory unless `STET_MEMORY` sets it. With a full cache, the server took about 800 MB on a machine with 24 GB, and about 80 MB with `STET_MEMORY=2G`. A sweep that's out of date, or whose part was deleted, takes up room until newer ones push it out.

## Limits

Every datasheet value is a whole number from 1 up, in the unit that ends its name. Bands lie from 1 kHz to 1 GHz. The other limits are 1 MΩ, 1 nF, 1 W, 1 A/V and 20 V.

- **Drive levels are whole microwatts.** The lowest maximum that can be entered is 1 µW. Some watch crystals allow only 0.5 µW, and a pass against 1 µW doesn't show that one of those is safe. Nor does the resistor that `auto` chooses for it, which only brings the drive down to 1 µW.
- **Only the sweep's points are judged.** With a series resistor, the drive level can peak inside the band, between two of them.
- **A browser can have five comparisons in view at once.** It has six HTTP/1.1 connections to the service, and each comparison in view keeps one. With six, none refreshes, and no other page loads until one is hidden or closed. They warn after 45 seconds. An HTTP/2 proxy should lift the limit.
- **A deleted part's number and last revision are kept for good,** so that no revision's number stands for other values. They take about 50 bytes of memory, and none of the room for 10,000 parts of each kind. Once anything has been deleted, a release from before the `DELETE` routes won't start on the data.

## The circuit

It's a Pierce oscillator. Its legs C1 and C2, from each end of the crystal to ground, are twice the crystal's load capacitance, or the pin's capacitance plus the stray if that's more. The capacitor to fit is the leg less the pin and the stray. Their load on the crystal, `load_ff`, is Cs = C1·C2 / (C1 + C2). C0 is the shunt capacitance, Rm is the motional resistance, and V is `swing_mv`, the peak-to-peak swing at whichever pin swings more. With no series resistor:

    negative resistance = gm·C1·C2 / ((gm·C0)² + ω²·(C1·C2 + C0·C1 + C0·C2)²)
    margin              = negative resistance / Rm
    drive level         = Rm · (ω·(C0 + Cs)·V)² / 2

A series resistor Rs sits between the output pin and the crystal. Cp is that pin's capacitance, and Cb = C2 − Cp is the rest of the leg, on the crystal's side.

    d  = 1 + jω·Rs·Cp
    Y1 = jω·C1
    Y2 = jω·(Cb + Cp/d)
    Z  = (Y1 + Y2 + gm/d) / (Y1·Y2)
    negative resistance = −Re(Z / (1 + jω·C0·Z))
    drive level         = unrounded drive with no resistor / (1 + Rs·Rm·(ω·Cb·(1 + C0/Cs))²)²

At each point, that negative resistance counts as at least 0, and at most its value with no resistor.

Negative resistance and margin are rounded down, and drive level and load are rounded up. This is a first-order model, which hasn't been compared with a real board.

## What's proved, and what's only tested

These are the three rules of the brief, SPEC.md.

1. **A pair passes only if it meets the margin and keeps to the drive level.** It's proved that a pair passes exactly when it does both at every point of its sweep, by the factor that you asked for.
2. **Every sweep frequency lies inside the crystal's band, and the frequencies strictly increase.** This is proved, and so is that they include both edges.
3. **Once a revision commits, no answer from the older one is served.** This is checked on every request, which reads its datasheets again after its sweeps. It starts over if one was revised, and gets 404 if one was deleted. It's proved that no route gets figures without that check, and that the report, the sheet and the comparison wait for nothing after it. A response that's already being written or sent isn't called back.

A kept sweep is also checked each time, and is refused unless it records the datasheets, the stray and the resistor that it's served for.

**These are proved too:**
- A report is for the stored datasheets of the two parts that you asked for, and its negative resistance, margin and drive level are the worst in their sweep. It never calls a pair with a series resistor on load.
- Keeping a sweep changes none of its figures. Sweeps for different revisions or boards are kept apart.
- The search for `auto` finds the smallest candidate with which the pair passes, or 0 if none does.
- Entering or deleting a datasheet goes ahead only after its conditions are checked in the same change, and touches no other part of its kind.
- Each change to a datasheet's values raises its revision by one. A part never gets a revision number twice, even if it's deleted in between.

The proofs take it that Stet's store, cache and server work as their authors say. They don't cover a request that panics, or a restored backup.

**These are only tested:**
- The formulas match calculations by hand and a separate model of the network. The points are evenly spaced, and `auto` has the candidates that are listed above.
- Each route acts on the parts, values and fields that you sent, and a request for `auto` gets the result of its own search. Each response shows what was worked out, including the capacitors and the load. Reports, sheets and comparisons are compared with one plain model, and raced against revisions and deletions.
- Sweeps and searches are reused. An acknowledged revision or deletion survives a crash, a power loss or a full disk.
- `If-Match` and `If-None-Match` allow what HTTP says, and a list gives each part once, whatever is deleted meanwhile.
- An open comparison hears of each change, and puts up no figures from before one that it has heard of. Its script runs in Node.js, against the built server and a simulated one. **The pages and their script haven't been run in a real browser.**

To run all the checks, use the commands below. The script's tests are skipped unless there's a `nodejs` command, or `NODEJS` names another.

    stet prove --thorough
    stet test --thorough --scripts
