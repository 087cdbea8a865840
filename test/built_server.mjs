// Runs the built server, and opens its comparisons in tabs, with the script that it sends.
import assert from "node:assert/strict";
import { spawn } from "node:child_process";
import { once } from "node:events";
import { setImmediate as settle } from "node:timers/promises";
import { CHANGED, Clock, Tab } from "./tab.mjs";

const origin = process.env.URL;
const openStreams = [];

export async function withServer(action) {
  const server = spawn(process.env.PROGRAM, { stdio: ["ignore", "pipe", "ignore"], timeout: 60_000 });
  const exited = once(server, "exit");
  try {
    const [greeting] = await once(server.stdout, "data");
    assert.match(String(greeting), /^ready/);
    await action();
    for (const events of openStreams) await events.cancel();
  } finally {
    server.kill();
    await exited;
  }
}

export async function get(path) {
  const response = await fetch(origin + path);
  assert.equal(response.status, 200, path);
  return response.text();
}

export async function put(path, values) {
  const headers = { "content-type": "application/json" };
  const response = await fetch(origin + path, { method: "PUT", headers, body: JSON.stringify(values) });
  assert.ok(response.ok, path);
  return (await response.json()).revision;
}

export async function remove(path) {
  assert.equal((await fetch(origin + path, { method: "DELETE" })).status, 204, path);
}

// Returns the tab, and its link to the server.
export async function open(path) {
  const link = new Link(origin + path);
  const html = await get(path);
  const [, source] = html.match(/<script type="module" src="(.*?)">/);
  const tab = new Tab({
    url: link.address,
    html,
    script: await get(source),
    clock: link.clock,
    fetch: (url, options) => link.fetch(url, options),
  });
  return { tab, link };
}

// Holds one tab's calls, so that a test decides when each reply, event and timer arrives.
class Link {
  clock = new Clock();
  requests = [];
  streams = [];

  constructor(address) {
    this.address = address;
  }

  // A stream's reply begins when the test first gives it something, or refuses it.
  fetch(url, { signal }) {
    return new Promise((resolve, reject) => {
      if (!url.startsWith("/compare/events")) return this.requests.push({ url, resolve, reject });
      const stream = { url: new URL(url, this.address), resolve };
      stream.response = new Response(new ReadableStream({ start: (body) => (stream.body = body) }));
      this.streams.push(stream);
      signal.addEventListener("abort", () => (this.streams = this.streams.filter((other) => other !== stream)));
    });
  }

  get stream() {
    assert.equal(this.streams.length, 1, "one stream is open");
    return this.streams[0];
  }

  async receive(bytes) {
    this.stream.resolve(this.stream.response);
    this.stream.body.enqueue(bytes);
    await settle();
  }

  announceChange() {
    return this.receive(Buffer.from(CHANGED));
  }

  // Has the server answer the script's one new request now, and returns a function that delivers
  // that reply. The headers arrive at once, since a body can be late by itself.
  async answerLater() {
    const { url, resolve } = this.takeRequest();
    const response = await fetch(new URL(url, this.address));
    const page = await response.text();
    let deliver;
    const text = () => new Promise((done) => (deliver = done));
    resolve({ ok: response.ok, status: response.status, text });
    await settle();
    return () => (deliver(page), settle());
  }

  async answer() {
    await (await this.answerLater())();
  }

  // Has the server refuse the script's new stream.
  async refuseStream() {
    const response = await fetch(this.stream.url);
    assert.equal(response.status, 404);
    this.stream.resolve(new Response(await response.text(), response));
    await settle();
  }

  // Opens the script's stream on the server, and returns a function that passes on its next event,
  // answers the refresh, and returns the text. It goes a byte at a time, since the network may split
  // it anywhere.
  async connect() {
    const events = (await fetch(this.stream.url)).body.getReader();
    openStreams.push(events);
    return async () => {
      let text = "";
      while (!text.endsWith(CHANGED)) {
        const { value, done } = await events.read();
        assert.ok(!done, "the stream stays open");
        for (const byte of value) await this.receive(Uint8Array.of(byte));
        text += Buffer.from(value);
      }
      await this.answer();
      return text;
    };
  }

  takeRequest() {
    assert.equal(this.requests.length, 1, "one request is waiting");
    return this.requests.pop();
  }

  // The script's only other timers are for a silence, which open_tabs.mjs waits out.
  waitForRetry() {
    for (const { delay } of this.clock.timers) assert.ok([2_000, 45_000].includes(delay), `a timer of ${delay} ms`);
    return this.clock.wait(2_000);
  }
}
