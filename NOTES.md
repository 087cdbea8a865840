# Notes

## Open questions
None.

## Rules that must always hold
1. A pair never passes if its margin is under the required factor anywhere in the sweep.
2. A pair never passes if its drive level is over the crystal's maximum anywhere in the sweep.
3. Every sweep frequency lies inside the crystal's declared band, and the frequencies strictly increase.
4. Once a revision to either datasheet commits, I'm never again served an answer from the older one.
5. A revision that I was told is saved is never lost, unless its datasheet is deleted. Its number never stands for other values, even if the part number is used again.
6. Asking again, for the same datasheets and fields, repeats no sweep or search while the result is kept.
7. I'm never served figures for another resistor or stray than I asked for.
8. A resistor that `auto` chooses gives the same report when I ask for it by number, and no smaller candidate passes. If `auto` fails a pair, no candidate passes.
9. With no resistor and no stray, every figure is as it was before the service took those fields.
10. A deletion that I was told is done isn't undone by a restart or a crash.
11. Deleting a part changes no other part's datasheet, and no answer that doesn't involve it.
12. A pair with a series resistor is never called on load.
13. A write whose condition is false when it would commit changes nothing, however many callers race.
14. An open comparison never puts up figures from before a change that it has heard of.

## Other rules
- A pair has one sweep for each resistor and stray, whatever factor is asked for, and whether `auto` or a number gave the resistor. It has one search for each stray and factor.
- Sweeps and searches are kept in memory. One is made again after a restart, or if the cache filled up and it was the least recently used. One that's outdated, or whose part was deleted, takes up room until then. Requests that race for the first one may each make it.
- A request whose datasheets are revised while it sweeps starts over. If that happens five times running, it gets 503 with `being_revised`, and never the older answer. If one is deleted meanwhile, it gets 404.
- A part number has 1 to 64 letters, digits, `-`, `_` or `.`, and begins with a letter or a digit. Case matters. Any other gets 404 in a path.
- Entering the values that a datasheet already has isn't a revision. If two engineers revise one at once with no condition, each gets a revision, and the later one stands.
- Only a datasheet's current revision is kept. Deleting it can't be undone.
- A write whose `If-Match` or `If-None-Match` has no tag that can be read, such as an empty one or a `2` with no quotes, gets 412. So does one whose list of tags is over 2 KB. A bad body gets 400, whatever the condition.
- Reading a datasheet follows those two headers too, so it can get 304 or 412. No other read does.
- Datasheets have no dates, so `If-Unmodified-Since` is ignored. But together with `If-None-Match`, it gets 412 for a part that isn't there.
- A deleted part that's entered again gets 201, and the revision after its last one, even if its values are the same as before. Starting again at 1 would break rule 5.
- Someone who is partway through a list gets each of the remaining parts once, whatever is deleted meanwhile.
- A list's `next` names the list and the page's last part, as in `crystals~X16`, and never expires. It's taken as `from` if that list has ever had that part, and one that sorts after it. A `next` in the form that earlier releases gave gets 400.
- There's room for 10,000 crystals and 10,000 amplifiers. One more gets 507. Deleted parts don't count.
- A sweep has 201 evenly spaced points, at whole hertz. A band under 200 Hz wide has one at each hertz, so a band of one frequency has one point.
- A required factor is at least 1, and has at most two decimal places.
- On a report, a sheet, a comparison and its events, a query field that's bad, empty, repeated or unknown gets 400, with its name in `field`. Only a comparison's `crystal` and `amplifier` may be repeated. The other routes ignore unknown fields.
- A sheet's `required_margin` only decides which resistor `auto` chooses.
- A comparison's row links to the sweep for the resistor that it shows, by number. So if a datasheet is revised before the link is followed, the sheet has the new revision with that same resistor.
- A comparison has 1 to 200 pairs.
- One client address can have 100 comparisons refreshing at once, whichever parts they show. The next one's page loads, but its event stream gets 429. Everyone behind a proxy counts as one address, unless `STET_BEHIND_PROXY` is set.
- An open comparison keeps its old figures until the new ones arrive, and says "Updating…" meanwhile. If a refresh fails, or its event stream is lost or refused, it says that its results may be out of date, and tries again after 2 seconds, for as long as it takes. A refresh that takes 45 seconds has failed, and a stream that's silent for that long is lost.
- An open comparison has at most one fetch of itself under way, and is current within two fetches of the last change. So while changes come faster than it can fetch itself, it keeps its old figures. A change doesn't cut short a fetch that hangs, which still has its 45 seconds.
- If one of its parts is deleted, an open comparison takes down all of its figures, and says which part is gone, or one of them if several are. It shows figures again once all of its parts have been entered again. One that was hidden or not connected does the same when it catches up.
- A comparison in a hidden tab doesn't refresh, and says that its results may be out of date. It catches up when it's shown again.
- Reports, sheets and pages are sent as `no-store`, so that no browser or proxy keeps one past a revision.
