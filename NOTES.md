# Notes

## Open questions
None.

## Rules that must always hold
1. A pair never passes if its margin is under the required factor anywhere in the sweep.
2. A pair never passes if its drive level is over the crystal's maximum anywhere in the sweep.
3. Every sweep frequency lies inside the crystal's declared band, and the frequencies strictly increase.
4. Once a revision to either datasheet commits, I'm never again served an answer from the older one.
5. A revision that I was told is saved is never lost, unless its datasheet is deleted. Its number never stands for other values, even if the part number is used again. README.md says what restoring a backup does to this.
6. Asking again, for the same datasheets and fields, repeats no sweep or search while the result is kept.
7. I'm never served figures for another resistor or stray than I asked for.
8. A resistor that `auto` chooses gives the same report when I ask for it by number, and no smaller candidate passes. If `auto` fails a pair, no candidate passes.
9. With no resistor and no stray, every figure is exactly what README.md's formulas for no series resistor give. The terms for a resistor and a stray don't even change how it rounds.
10. A deletion that I was told is done isn't undone by a restart or a crash. It changes no other part's datasheet, and no answer that doesn't involve the deleted part.
11. A pair with a series resistor is never called on load.
12. A write whose condition is false when it would commit changes nothing, however many callers race.
13. An open comparison never puts up figures from before a change that it has heard of.

## Other rules
### Datasheets
- A part number has 1 to 64 letters, digits, `-`, `_` or `.`, and begins with a letter or a digit. Case matters. Any other gets 404 in a path.
- A body with a bad or unknown field gets 400, whatever the request's condition. One over 64 KiB gets 413.
- Entering the values that a datasheet already has isn't a revision. Engineers who enter different values at once, with no condition, each get a revision.
- There's room for 10,000 crystals and 10,000 amplifiers. One more gets 507.
- Only a datasheet's current revision is kept, so deleting it can't be undone. Entering the part again gets 201 and a new revision, even if its values are the same as before.
- A write gets 412 if its `If-Match` or `If-None-Match` has no tag that can be read, such as an empty one or a `2` with no quotes, or has over 2 KB of tags. Of the reads, only a datasheet's follows those headers, so it can get 304 or 412.
- Datasheets have no dates, so `If-Unmodified-Since` is ignored. But together with `If-None-Match`, it gets 412 for a part that isn't there.
- A list goes by part number, 50 to a page unless `limit` is given. Its `next` names the list and the page's last part, as in `crystals~X16`. That's taken as `from` if the list has ever had that part and one that sorts after it. So it never expires, and someone who is partway through gets each remaining part once, whatever is deleted meanwhile.

### Reports, sheets and comparisons
- A sweep has 201 evenly spaced points, at whole hertz. A band under 200 Hz wide has one at each hertz, so a band of one frequency has one point.
- A pair has one sweep for each resistor and stray, whatever factor is asked for, and whether `auto` or a number gave the resistor. It has one search for each stray and factor. One is made again after a restart, or if a full cache dropped it as the least recently used. Requests that race for the first one may each make it.
- A request whose datasheets are revised while it sweeps starts over. If that happens five times running, it gets 503 with `being_revised`. If one is deleted meanwhile, it gets 404.
- A required factor is at least 1, and has at most two decimal places. On a sheet, it only decides which resistor `auto` chooses.
- An empty query field is a bad one, and a 400 has the field's name in `field`. A comparison's events take the same query as the comparison, in which only `crystal` and `amplifier` may be repeated. Routes that don't take a factor ignore unknown query fields.
- Reports, sheets and pages are sent as `no-store`, so that no browser or proxy keeps one past a revision.
- A comparison has 1 to 200 pairs. Each row links to the sweep for the resistor that it shows, by number. So if a datasheet is revised before the link is followed, the sheet has the new revision with that same resistor.
- One client address can have 100 comparisons refreshing at once, whichever parts they show. The next one's page loads, but its event stream gets 429. Everyone behind a proxy counts as one address, unless `STET_BEHIND_PROXY` is set.
- An open comparison is current within two fetches of the last change, or says why it isn't. It fetches itself once at a time, and catches up after it was hidden or not connected.

  | While | It shows |
  |-|-|
  | it's fetching, even if changes come faster than it can fetch | its old figures, and "Updating…" |
  | a fetch has failed or taken 45 seconds, or its event stream is lost, refused or silent for that long | its old figures, and that they may be out of date. It tries again after 2 seconds, for as long as it takes. A change doesn't cut short a fetch that hangs |
  | its tab is hidden | the same warning, and it doesn't refresh |
  | any of its parts is deleted | no figures, and the name of one part that's gone |
