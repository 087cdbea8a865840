// Runs the comparison page's script, as the built server sends it, on the server's own pages. The
// browser is a stand-in, in which a test decides when each reply, event and timer arrives.
import assert from "node:assert/strict";
import { spawn } from "node:child_process";
import { once } from "node:events";
import { setImmediate as settle } from "node:timers/promises";
import vm from "node:vm";

const origin = process.env.URL;
const query = "?crystal=X1&amplifier=U1&required_margin=10&stray_ff=3000&series_resistor_ohm=auto";
const address = `${origin}/compare${query}`;
const CHANGED = "event: changed\ndata: 1\n\n";

async function get(url) {
  const response = await fetch(url);
  assert.equal(response.status, 200, String(url));
  return response.text();
}

async function put(path, values) {
  const headers = { "content-type": "application/json" };
  const response = await fetch(origin + path, { method: "PUT", headers, body: JSON.stringify(values) });
  assert.ok(response.ok, path);
  return (await response.json()).revision;
}

async function remove(path) {
  assert.equal((await fetch(origin + path, { method: "DELETE" })).status, 204, path);
}

const amplifier = {
  transconductance_na_per_v: 10_000_000,
  input_capacitance_ff: 5_000,
  output_capacitance_ff: 4_000,
  swing_mv: 3_300,  // enough to need a series resistor
};

let crystalOhms = 40;

// Returns the words by which a page names the new revision.
async function reviseCrystal(part = "X1") {
  const revision = await put(`/crystals/${part}`, {
    band: { low_hz: 15_998_400, high_hz: 16_001_600 },
    motional_resistance_mohm: 1_000 * crystalOhms++,
    shunt_capacitance_ff: 2_000,
    load_capacitance_ff: 8_000,
    max_drive_uw: 100,
  });
  return `${part} rev ${revision}`;
}

// It has only what the script uses, so anything else throws.
class Document extends EventTarget {
  constructor(html) {
    super();
    this.html = html;
    this.notice = { textContent: "" };
  }

  getElementById(id) {
    return this.html.includes(`<p id="${id}"`) ? this.notice : null;
  }

  querySelector(tag) {
    const [html] = this.html.match(new RegExp(`<${tag}>.*</${tag}>`, "s")) ?? [];
    if (!html) return null;

    // As in a browser, what isn't an element is put in as text.
    const replaceWith = (other) => (this.html = this.html.replace(html, () => other?.html ?? `${other}`));
    return { html, replaceWith, replaceChildren: () => replaceWith(`<${tag}></${tag}>`) };
  }
}

const openStreams = [];

class Tab {
  requests = [];
  streams = [];
  timers = [];

  static async open(url = address) {
    const tab = new Tab();
    tab.document = new Document(await get(url));
    const [, source] = tab.document.html.match(/<script type="module" src="(.*?)">/);
    vm.runInNewContext(`"use strict";${await get(origin + source)}`, {
      document: tab.document,
      location: new URL(url),
      fetch: (...call) => tab.fetch(...call),
      AbortController,
      TextDecoder,
      setTimeout(action, delay) {
        tab.timers.push({ action, delay });
        return tab.timers.at(-1);
      },
      clearTimeout: (timer) => (tab.timers = tab.timers.filter((other) => other !== timer)),
      DOMParser: class {
        parseFromString(html, type) {
          assert.equal(type, "text/html");
          return new Document(html);
        }
      },
    });
    return tab;
  }

  // A stream's reply begins when the test first gives it something, or refuses it.
  fetch(url, { signal }) {
    return new Promise((resolve, reject) => {
      if (!url.startsWith("/compare/events")) return this.requests.push({ url, resolve, reject });
      const stream = { url: new URL(url, address), resolve };
      stream.response = new Response(new ReadableStream({ start: (body) => (stream.body = body) }));
      this.streams.push(stream);
      signal.addEventListener("abort", () => (this.streams = this.streams.filter((other) => other !== stream)));
    });
  }

  get stream() {
    assert.equal(this.streams.length, 1, "one stream is open");
    return this.streams[0];
  }

  async receive(bytes) {
    this.stream.resolve(this.stream.response);
    this.stream.body.enqueue(bytes);
    await settle();
  }

  hearOfChange() {
    return this.receive(Buffer.from(CHANGED));
  }

  // Has the server answer the script's one new request now, and returns a function that delivers
  // that reply. The headers arrive at once, since a body can be late by itself.
  async answerLater() {
    const { url, resolve } = this.takeRequest();
    const response = await fetch(new URL(url, address));
    const page = await response.text();
    let deliver;
    const text = () => new Promise((done) => (deliver = done));
    resolve({ ok: response.ok, status: response.status, text });
    await settle();
    return () => (deliver(page), settle());
  }

  async answer() {
    await (await this.answerLater())();
  }

  // Has the server refuse the script's new stream.
  async refuseStream() {
    const response = await fetch(this.stream.url);
    assert.equal(response.status, 404);
    this.stream.resolve(new Response(await response.text(), response));
    await settle();
  }

  // Opens the script's stream on the server, and returns a function that passes on its next event,
  // answers the refresh, and returns the text. It goes a byte at a time, since the network may split
  // it anywhere.
  async connect() {
    const events = (await fetch(this.stream.url)).body.getReader();
    openStreams.push(events);
    return async () => {
      let text = "";
      while (!text.endsWith(CHANGED)) {
        const { value, done } = await events.read();
        assert.ok(!done, "the stream stays open");
        for (const byte of value) await this.receive(Uint8Array.of(byte));
        text += Buffer.from(value);
      }
      await this.answer();
      return text;
    };
  }

  takeRequest() {
    assert.equal(this.requests.length, 1, "one request is waiting");
    return this.requests.pop();
  }

  // These tests never wait out a silence, which open_tabs.mjs does.
  runTimers() {
    for (const { action, delay } of this.timers.splice(0).filter(({ delay }) => delay !== 45_000)) {
      assert.equal(delay, 2_000);
      action();
    }
  }

  shows(crystal, notice) {
    assert.deepEqual(this.document.html.match(/X1 rev \d+/g), [crystal]);
    assert.match(this.document.notice.textContent, notice);
  }

  showsNoFigures(notice) {
    assert.doesNotMatch(this.document.html, /<td/);
    assert.equal(this.document.notice.textContent, notice);
  }
}

const UP_TO_DATE = /^Up to date\.$/;
const UPDATING = /^Updating…$/;
const OUT_OF_DATE = /may be out of date/;

const failures = {
  "no connection": ({ reject }) => reject(new TypeError("failed to fetch")),
  "a 503": ({ resolve }) => resolve({ ok: false, status: 503, text: async () => "<table></table>" }),
  "a proxy's sign-in page": ({ resolve }) => resolve({ ok: true, status: 200, text: async () => "<p>Sign in</p>" }),
  "a proxy's 404 page": ({ resolve }) => resolve(new Response("<p>Not found</p>", { status: 404 })),
  "a 404 that isn't about a part": ({ resolve }) => resolve(Response.json({ error: "not_found" }, { status: 404 })),
};

const refusals = {
  "a 429": ({ resolve }) => resolve(new Response(CHANGED, { status: 429 })),
  "a reply that ends with no event": ({ resolve }) => resolve(new Response("<p>Sign in</p>")),
  "a proxy's 404 page": failures["a proxy's 404 page"],
  "a 404 that isn't about a part": failures["a 404 that isn't about a part"],
};

// Each begins with a tab that has just loaded the revision `first`.
const tests = {
  async "the server's own events bring each revision to the page"(tab, first) {
    assert.equal(tab.stream.url.search, query);
    const passOnEvent = await tab.connect();
    assert.match(await passOnEvent(), /^heartbeat: 15000$/m, "the script counts on these pings");
    tab.shows(first, UP_TO_DATE);
    for (let round = 0; round < 2; round++) {
      const revised = await reviseCrystal();
      await passOnEvent();
      tab.shows(revised, UP_TO_DATE);
      assert.equal(tab.document.html, await get(address));
      assert.match(tab.document.html, /series_resistor_ohm=[1-9]\d*&amp;stray_ff=3000/, "it keeps both fields");
    }
  },

  async "200 revisions to a page of 200 rows share the fetch that follows the one under way"() {
    const parts = Array.from({ length: 200 }, (_, i) => `C${i + 1}`);
    for (const part of parts) await reviseCrystal(part);
    const tab = await Tab.open(`${origin}/compare?amplifier=U1&crystal=${parts.join("&crystal=")}`);
    await tab.hearOfChange();
    const deliverOlder = await tab.answerLater();
    for (const part of parts) {
      await reviseCrystal(part);
      await tab.hearOfChange();
    }
    assert.deepEqual(tab.requests, []);

    await deliverOlder();
    await tab.answer();
    assert.deepEqual(tab.document.html.match(/C\d+ rev \d+/g), parts.map((part) => `${part} rev 2`));
    assert.match(tab.document.notice.textContent, UP_TO_DATE);
    assert.deepEqual(tab.requests, []);
  },

  async "a reply that a revision overtook isn't shown, or called up to date"(tab, first) {
    await reviseCrystal();
    await tab.hearOfChange();
    const deliverOlder = await tab.answerLater();
    const revised = await reviseCrystal();
    await tab.hearOfChange();
    await deliverOlder();
    tab.shows(first, UPDATING);
    await tab.answer();
    tab.shows(revised, UP_TO_DATE);
  },

  async "a refresh that fails says so, and is tried until it works"(tab, first) {
    const revised = await reviseCrystal();
    await tab.hearOfChange();
    for (const fail of Object.values(failures)) {
      fail(tab.takeRequest());
      await settle();
      tab.shows(first, OUT_OF_DATE);
      tab.runTimers();
    }
    await tab.answer();
    tab.shows(revised, UP_TO_DATE);
  },

  async "a failure is forgotten once a later refresh has worked"(tab, first) {
    await tab.hearOfChange();
    failures["a 503"](tab.takeRequest());
    await settle();
    await tab.hearOfChange();
    const slow = tab.takeRequest();
    await tab.hearOfChange();
    failures["no connection"](slow);
    await settle();
    await tab.answer();

    tab.runTimers();
    tab.shows(first, UP_TO_DATE);
    assert.deepEqual(tab.requests, []);
  },

  async "a page whose stream is lost or refused says so, until it has caught up"(tab, first) {
    await tab.hearOfChange();
    const deliver = await tab.answerLater();
    const revised = await reviseCrystal();
    tab.stream.body.error(new TypeError("connection reset"));
    await settle();
    await deliver();
    tab.shows(first, OUT_OF_DATE);

    for (const refuse of Object.values(refusals)) {
      tab.runTimers();
      refuse(tab.stream);
      await settle();
      assert.deepEqual(tab.streams, []);
    }
    tab.runTimers();
    tab.shows(first, OUT_OF_DATE);

    await tab.hearOfChange();
    await tab.answer();
    tab.shows(revised, UP_TO_DATE);
  },

  async "a page says which part is gone until all of them are back, and another keeps its figures"(other, first) {
    await reviseCrystal("W32");
    await put("/amplifiers/RTC", amplifier);
    const url = `${origin}/compare?crystal=W32&amplifier=RTC&amplifier=U1`;
    const tab = await Tab.open(url);
    const passOnEvent = await tab.connect();
    await passOnEvent();
    await (await other.connect())();

    await remove("/amplifiers/RTC");
    await passOnEvent();
    tab.showsNoFigures("Amplifier RTC is gone.");
    other.shows(first, UP_TO_DATE);
    await other.hearOfChange();
    await other.answer();
    other.shows(first, UP_TO_DATE);

    await remove("/crystals/W32");
    await passOnEvent();
    await put("/amplifiers/RTC", amplifier);
    await passOnEvent();
    tab.showsNoFigures("Crystal W32 is gone.");

    await reviseCrystal("W32");
    await passOnEvent();
    assert.equal(tab.document.html, await get(url));
    assert.match(tab.document.notice.textContent, UP_TO_DATE);
  },

  async "a page that had no stream when its part was deleted says so, and keeps trying"(tab) {
    await remove("/crystals/X1");
    for (let round = 0; round < 2; round++) {
      await tab.refuseStream();
      tab.showsNoFigures("Crystal X1 is gone.");
      tab.runTimers();
    }

    const entered = await reviseCrystal();
    await (await tab.connect())();
    tab.shows(entered, UP_TO_DATE);
  },

  async "a slow reply doesn't bring back a deleted part's figures, or take down its new ones"(tab, first) {
    await reviseCrystal();
    await tab.hearOfChange();
    const deliverFigures = await tab.answerLater();
    await remove("/crystals/X1");
    await tab.hearOfChange();
    await deliverFigures();
    tab.shows(first, UPDATING);
    await tab.answer();
    tab.showsNoFigures("Crystal X1 is gone.");

    await tab.hearOfChange();
    const deliverRefusal = await tab.answerLater();
    const entered = await reviseCrystal();
    await tab.hearOfChange();
    await deliverRefusal();
    tab.showsNoFigures("Crystal X1 is gone. Updating…");
    await tab.answer();
    tab.shows(entered, UP_TO_DATE);
  },
};

const server = spawn(process.env.PROGRAM, { stdio: ["ignore", "pipe", "ignore"], timeout: 60_000 });
const exited = once(server, "exit");
try {
  const [greeting] = await once(server.stdout, "data");
  assert.match(String(greeting), /^ready/);
  await put("/amplifiers/U1", amplifier);

  for (const [name, test] of Object.entries(tests)) {
    console.log(name);
    const first = await reviseCrystal();
    await test(await Tab.open(), first);
    for (const events of openStreams.splice(0)) await events.cancel();
  }
} finally {
  server.kill();
  await exited;
}
