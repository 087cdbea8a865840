# Notes

## Open questions
- **What is the required factor?** The spec gives no number. It's 5, the usual rule of thumb, and a request can ask for another.
- **How hard does an amplifier swing?** A drive level can't be worked out from transconductance and pin capacitances alone, so an amplifier's datasheet also has to give its peak-to-peak swing. There's no default, since a guess could pass a pair that overdrives its crystal.
- **Which circuit is it?** The spec doesn't say. It's taken to be a Pierce oscillator with no series resistor, whose board pads each pin to twice the crystal's load capacitance. So a pin's capacitance changes the margin only when it's more than that. Below that, it changes the capacitor to fit.
- **Should a pair fail if its pins overload the crystal?** Pins of 30 pF put 15 pF on a crystal that's cut for 8 pF, which pulls it off frequency. The spec judges only margin and drive level, so such a pair can pass. The only sign is a capacitor of 0 in its report.
- **Are whole microwatts fine enough?** Some watch crystals allow only 0.5 µW. The spec stores whole microwatts, so the lowest maximum that can be entered is 1 µW, and a pass against that doesn't show that such a crystal is safe.
- **Who may revise a datasheet?** The spec has no accounts, so anyone who can reach the service may.
- **Should one engineer be stopped from overwriting another's revision?** The later `PUT` wins, even with `If-Match` or `If-None-Match: *`, and the values that it replaces are gone. The service could refuse such a `PUT`, or keep old revisions.
- **Is it enough to keep sweeps in a cache?** The spec keeps a sweep until a revision, and then discards it. Here an outdated sweep is never served, but it takes up room until it's evicted, so it can push out a current one. A restart loses them all. Storing them would follow the spec to the letter, but sweeping 200 pairs again adds only about 7 ms.
- **Will anyone have six comparisons in view at once?** A browser has six HTTP/1.1 connections to the service, and each comparison in view keeps one. With six side by side, none refreshes, and no other page loads until one is hidden or closed. They warn after 45 seconds. An HTTP/2 proxy should lift the limit, and so would a change to WebSockets.

## Rules that must always hold
1. A pair never passes if its margin is under the required factor anywhere in the sweep.
2. A pair never passes if its drive level is over the crystal's maximum anywhere in the sweep.
3. Every sweep frequency lies inside the crystal's declared band, and the frequencies strictly increase.
4. Once a revision to either datasheet commits, I'm never again served an answer from the older one.
5. A revision that I was told is saved is never lost, and its number never stands for other values.
6. A pair whose datasheets haven't changed isn't swept again while its result is kept.

## Other rules
- Sweeps are kept in memory. A pair is swept again after a restart, or if the cache filled up and its sweep was the least recently used. Requests that race for a pair's first sweep may each make one.
- A request whose datasheets are revised while it sweeps starts over. If that happens five times running, it gets 503 with `being_revised`, and never the older answer.
- A part number has 1 to 64 letters, digits, `-`, `_` or `.`, and begins with a letter or a digit. Case matters. Any other gets 404 in a path.
- Entering the values that a datasheet already has isn't a revision. If two engineers revise one at once, each gets a revision, and the later one stands.
- Only a datasheet's current revision is kept, and a datasheet can't be deleted.
- There's room for 10,000 crystals and 10,000 amplifiers. One more gets 507.
- A sweep has 201 evenly spaced points, at whole hertz. A band under 200 Hz wide has one at each hertz, so a band of one frequency has one point.
- A required factor is at least 1, and has at most two decimal places. A misspelled query field is ignored, so `?required-margin=10` is judged by 5, and its report says 5.
- A comparison has 1 to 200 pairs.
- One client address can have 100 comparisons refreshing at once, whichever parts they show. The next one's page loads, but its event stream gets 429. Everyone behind a proxy counts as one address, unless `STET_BEHIND_PROXY` is set.
- An open comparison keeps its old figures until the new ones arrive, and says "Updating…" meanwhile. If a refresh fails, or its event stream is lost or refused, it says that its results may be out of date, and tries again after 2 seconds, for as long as it takes. A refresh that takes 45 seconds has failed, and a stream that's silent for that long is lost.
- A comparison in a hidden tab doesn't refresh, and says that its results may be out of date. It catches up when it's shown again.
- Reports, sheets and pages are sent as `no-store`, so that no browser or proxy keeps one past a revision.
