// Tests the comparison page's script against the built server, on the server's own pages.
import assert from "node:assert/strict";
import { setImmediate as settle } from "node:timers/promises";
import { get, open, put, remove, withServer } from "./built_server.mjs";
import { runTests } from "./run_tests.mjs";
import { CHANGED } from "./tab.mjs";

const query = "?crystal=X1&amplifier=U1&required_margin=10&stray_ff=3000&series_resistor_ohm=auto";
const comparison = `/compare${query}`;

const amplifier = {
  transconductance_na_per_v: 10_000_000,
  input_capacitance_ff: 5_000,
  output_capacitance_ff: 4_000,
  swing_mv: 3_300,  // enough to need a series resistor
};

let crystalOhms = 40;

// Returns the words by which a page names the new revision.
async function reviseCrystal(part = "X1") {
  const revision = await put(`/crystals/${part}`, {
    band: { low_hz: 15_998_400, high_hz: 16_001_600 },
    motional_resistance_mohm: 1_000 * crystalOhms++,
    shunt_capacitance_ff: 2_000,
    load_capacitance_ff: 8_000,
    max_drive_uw: 100,
  });
  return `${part} rev ${revision}`;
}

// Opens a comparison that has just loaded a new revision of X1, which is `first`.
async function openLatest() {
  const first = await reviseCrystal();
  return { ...(await open(comparison)), first };
}

function expectFigures(tab, crystal, notice) {
  assert.deepEqual(tab.html.match(/X1 rev \d+/g), [crystal]);
  assert.match(tab.notice, notice);
}

function expectNoFigures(tab, notice) {
  assert.doesNotMatch(tab.html, /<td/);
  assert.equal(tab.notice, notice);
}

const UP_TO_DATE = /^Up to date\.$/;
const UPDATING = /^Updating…$/;
const OUT_OF_DATE = /may be out of date/;

const failures = {
  "no connection": ({ reject }) => reject(new TypeError("failed to fetch")),
  "a 503": ({ resolve }) => resolve({ ok: false, status: 503, text: async () => "<table></table>" }),
  "a proxy's sign-in page": ({ resolve }) => resolve({ ok: true, status: 200, text: async () => "<p>Sign in</p>" }),
  "a proxy's 404 page": ({ resolve }) => resolve(new Response("<p>Not found</p>", { status: 404 })),
  "a 404 that isn't about a part": ({ resolve }) => resolve(Response.json({ error: "not_found" }, { status: 404 })),
};

const refusals = {
  "a 429": ({ resolve }) => resolve(new Response(CHANGED, { status: 429 })),
  "a reply that ends with no event": ({ resolve }) => resolve(new Response("<p>Sign in</p>")),
  "a proxy's 404 page": failures["a proxy's 404 page"],
  "a 404 that isn't about a part": failures["a 404 that isn't about a part"],
};

const tests = {
  async "the server's own events bring each revision to the page"() {
    const { tab, link, first } = await openLatest();
    assert.equal(link.stream.url.search, query);
    const passOnEvent = await link.connect();
    assert.match(await passOnEvent(), /^heartbeat: 15000$/m, "the script counts on these pings");
    expectFigures(tab, first, UP_TO_DATE);
    for (let round = 0; round < 2; round++) {
      const revised = await reviseCrystal();
      await passOnEvent();
      expectFigures(tab, revised, UP_TO_DATE);
      assert.equal(tab.html, await get(comparison));
      assert.match(tab.html, /series_resistor_ohm=[1-9]\d*&amp;stray_ff=3000/, "it keeps both fields");
    }
  },

  async "200 revisions to a page of 200 rows share the fetch that follows the one under way"() {
    const parts = Array.from({ length: 200 }, (_, i) => `C${i + 1}`);
    for (const part of parts) await reviseCrystal(part);
    const { tab, link } = await open(`/compare?amplifier=U1&crystal=${parts.join("&crystal=")}`);
    await link.announceChange();
    const deliverOlder = await link.answerLater();
    for (const part of parts) {
      await reviseCrystal(part);
      await link.announceChange();
    }
    assert.deepEqual(link.requests, []);

    await deliverOlder();
    await link.answer();
    assert.deepEqual(tab.html.match(/C\d+ rev \d+/g), parts.map((part) => `${part} rev 2`));
    assert.match(tab.notice, UP_TO_DATE);
    assert.deepEqual(link.requests, []);
  },

  async "a reply that a revision overtook isn't shown, or called up to date"() {
    const { tab, link, first } = await openLatest();
    await reviseCrystal();
    await link.announceChange();
    const deliverOlder = await link.answerLater();
    const revised = await reviseCrystal();
    await link.announceChange();
    await deliverOlder();
    expectFigures(tab, first, UPDATING);
    await link.answer();
    expectFigures(tab, revised, UP_TO_DATE);
  },

  async "a refresh that fails says so, and is tried until it works"() {
    const { tab, link, first } = await openLatest();
    const revised = await reviseCrystal();
    await link.announceChange();
    for (const fail of Object.values(failures)) {
      fail(link.takeRequest());
      await settle();
      expectFigures(tab, first, OUT_OF_DATE);
      await link.waitForRetry();
    }
    await link.answer();
    expectFigures(tab, revised, UP_TO_DATE);
  },

  async "a failure is forgotten once a later refresh has worked"() {
    const { tab, link, first } = await openLatest();
    await link.announceChange();
    failures["a 503"](link.takeRequest());
    await settle();
    await link.announceChange();
    const slow = link.takeRequest();
    await link.announceChange();
    failures["no connection"](slow);
    await settle();
    await link.answer();

    await link.waitForRetry();
    expectFigures(tab, first, UP_TO_DATE);
    assert.deepEqual(link.requests, []);
  },

  async "a page whose stream is lost or refused says so, until it has caught up"() {
    const { tab, link, first } = await openLatest();
    await link.announceChange();
    const deliver = await link.answerLater();
    const revised = await reviseCrystal();
    link.stream.body.error(new TypeError("connection reset"));
    await settle();
    await deliver();
    expectFigures(tab, first, OUT_OF_DATE);

    for (const refuse of Object.values(refusals)) {
      await link.waitForRetry();
      refuse(link.stream);
      await settle();
      assert.deepEqual(link.streams, []);
    }
    await link.waitForRetry();
    expectFigures(tab, first, OUT_OF_DATE);

    await link.announceChange();
    await link.answer();
    expectFigures(tab, revised, UP_TO_DATE);
  },

  async "a page says which part is gone until all of them are back, and another keeps its figures"() {
    const other = await openLatest();
    await reviseCrystal("W32");
    await put("/amplifiers/RTC", amplifier);
    const path = "/compare?crystal=W32&amplifier=RTC&amplifier=U1";
    const { tab, link } = await open(path);
    const passOnEvent = await link.connect();
    await passOnEvent();
    await (await other.link.connect())();

    await remove("/amplifiers/RTC");
    await passOnEvent();
    expectNoFigures(tab, "Amplifier RTC is gone.");
    expectFigures(other.tab, other.first, UP_TO_DATE);
    await other.link.announceChange();
    await other.link.answer();
    expectFigures(other.tab, other.first, UP_TO_DATE);

    await remove("/crystals/W32");
    await passOnEvent();
    await put("/amplifiers/RTC", amplifier);
    await passOnEvent();
    expectNoFigures(tab, "Crystal W32 is gone.");

    await reviseCrystal("W32");
    await passOnEvent();
    assert.equal(tab.html, await get(path));
    assert.match(tab.notice, UP_TO_DATE);
  },

  async "a page that had no stream when its part was deleted says so, and keeps trying"() {
    const { tab, link } = await openLatest();
    await remove("/crystals/X1");
    for (let round = 0; round < 2; round++) {
      await link.refuseStream();
      expectNoFigures(tab, "Crystal X1 is gone.");
      await link.waitForRetry();
    }

    const entered = await reviseCrystal();
    await (await link.connect())();
    expectFigures(tab, entered, UP_TO_DATE);
  },

  async "a slow reply doesn't bring back a deleted part's figures, or take down its new ones"() {
    const { tab, link, first } = await openLatest();
    await reviseCrystal();
    await link.announceChange();
    const deliverFigures = await link.answerLater();
    await remove("/crystals/X1");
    await link.announceChange();
    await deliverFigures();
    expectFigures(tab, first, UPDATING);
    await link.answer();
    expectNoFigures(tab, "Crystal X1 is gone.");

    await link.announceChange();
    const deliverRefusal = await link.answerLater();
    const entered = await reviseCrystal();
    await link.announceChange();
    await deliverRefusal();
    expectNoFigures(tab, "Crystal X1 is gone. Updating…");
    await link.answer();
    expectFigures(tab, entered, UP_TO_DATE);
  },
};

await withServer(async () => {
  await put("/amplifiers/U1", amplifier);
  await runTests(tests);
});
