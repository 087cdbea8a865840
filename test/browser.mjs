// A simulated browser, whose tabs run src/compare.js against a simulated server and clock. As over
// HTTP/1.1, its tabs share six connections, and any further call waits for one of those to close.
import { readFileSync } from "node:fs";
import { CHANGED, Clock, Tab } from "./tab.mjs";

const script = readFileSync(new URL("../src/compare.js", import.meta.url), "utf8");
const address = "http://service/compare?crystal=X1&amplifier=U1";

const CONNECTIONS = 6;
const LATENCY = 50;
const HEARTBEAT = 15_000;
const UNKNOWN = JSON.stringify({ error: "unknown_crystal", message: "there's no crystal X1", part: "X1" });

// A page's only figure is the revision that it was made from.
function pageOf(revision) {
  return `<table><td>X1 rev ${revision}</td></table><p id="notice"></p>`;
}

// The server, and the way to it.
class Service {
  revision = 1;
  isDeleted = false;
  isReachable = true;
  callsMade = 0;
  calls = [];  // in order, so the first six are the ones that have connections
  linkFreeAt = 0;

  // Pages cross the link one after another, and each takes `pageTime`. Events don't wait for them.
  constructor(clock, pageTime) {
    this.clock = clock;
    this.pageTime = pageTime;
  }

  // `caller` has onText, onEnd and onError.
  call(url, caller) {
    const call = { ...caller, isStream: String(url).includes("/events") };
    this.calls.push(call);
    this.callsMade++;
    this.connect();
    return call;
  }

  connect() {
    for (const call of this.calls.slice(0, CONNECTIONS).filter((call) => !call.isSent)) {
      call.isSent = true;
      call.isDead = !this.isReachable;
      this.clock.after(LATENCY, () => this.answer(call));
    }
  }

  answer(call) {
    if (call.isStream && !this.isDeleted) {
      call.isWatching = true;
      this.sendAndKeepAlive(call, `: open\nheartbeat: ${HEARTBEAT}\n\n${CHANGED}`);
    } else if (this.isDeleted) {
      this.finish(call, UNKNOWN, 404);
    } else {
      const page = pageOf(this.revision);
      this.linkFreeAt = Math.max(this.linkFreeAt, this.clock.now) + this.pageTime;
      this.clock.after(this.linkFreeAt - this.clock.now, () => this.finish(call, page));
    }
  }

  finish(call, text, status) {
    if (!this.send(call, text, status)) return;
    this.close(call);
    call.onEnd();
  }

  sendAndKeepAlive(call, text) {
    if (this.send(call, text)) this.clock.after(HEARTBEAT, () => this.sendAndKeepAlive(call, ": ping\n\n"));
  }

  // Returns whether the text arrived.
  send(call, text, status = 200) {
    if (call.isDead || !this.calls.includes(call)) return false;
    call.onText(text, status);
    call.referee?.onText(call, text);
    return true;
  }

  close(call) {
    this.calls = this.calls.filter((other) => other !== call);
    this.connect();
  }

  // This also enters a deleted crystal again.
  revise() {
    this.revision++;
    this.isDeleted = false;
    this.announce();
  }

  delete() {
    if (this.isDeleted) return;
    this.isDeleted = true;
    this.announce();
  }

  // The revision that a page should show, or null if it should have no figures.
  get current() {
    return this.isDeleted ? null : this.revision;
  }

  announce() {
    for (const call of this.calls.filter((call) => call.isWatching)) this.send(call, CHANGED);
  }

  restart() {
    const reset = this.calls.filter((call) => call.isSent && !call.isDead);
    for (const call of reset) this.close(call);
    for (const call of reset) call.onError(new TypeError("connection reset"));
  }

  // As when a VPN drops, nothing says so. The connections never work again, and nor do any that are
  // made before the network is back.
  loseNetwork() {
    this.isReachable = false;
    for (const call of this.calls) call.isDead = true;
  }

  regainNetwork() {
    this.isReachable = true;
  }

  // This may be a refresh's, while its page's stream stays alive.
  loseNewestConnection() {
    const call = this.calls.findLast((call) => call.isSent);
    if (call) call.isDead = true;
  }

  fetch(url, { signal } = {}, referee) {
    return new Promise((resolve, reject) => {
      let body, response;
      const stream = new ReadableStream({ start: (controller) => (body = controller) });
      const call = this.call(url, {
        referee,
        onText(text, status) {
          resolve((response ??= new Response(stream, { status })));
          body.enqueue(new TextEncoder().encode(text));
        },
        onEnd: () => body.close(),
        onError: (error) => (reject(error), body.error(error)),
      });
      signal?.addEventListener("abort", () => (this.close(call), call.onError(signal.reason)));
      referee?.onCall();
    });
  }
}

// Watches one tab's calls, and notes each rule that it breaks. It doesn't throw, since the script
// would catch that.
class Referee {
  oldestAllowed = 1;
  repliesSinceChange = 0;

  constructor(service, brokenRules) {
    this.service = service;
    this.brokenRules = brokenRules;
  }

  check(holds, rule) {
    if (!holds) this.brokenRules.add(rule);
  }

  onCall() {
    const underWay = this.service.calls.filter((call) => call.referee === this && !call.isStream);
    this.check(underWay.length <= 1, "a page has at most one fetch of itself under way");
  }

  onText(call, text) {
    if (text.includes(CHANGED)) {
      this.oldestAllowed = this.service.current ?? this.service.revision + 1;
      this.repliesSinceChange = 0;
    } else if (!call.isStream) {
      this.check(++this.repliesSinceChange <= 2, "a page needs at most two fetches after the last change");
    }
  }

  onFigures(revision) {
    this.check(revision >= this.oldestAllowed, "a page puts up no figures from before a change that it has heard of");
  }
}

export class Browser {
  clock = new Clock();
  tabs = [];
  brokenRules = new Set();

  constructor({ pageTime = 0 } = {}) {
    this.service = new Service(this.clock, pageTime);
  }

  get inView() {
    return this.tabs.filter((tab) => !tab.document.hidden);
  }

  // The new tab has just loaded the latest revision, which may have been deleted since.
  open({ hidden = false } = {}) {
    const referee = new Referee(this.service, this.brokenRules);
    const tab = new Tab({
      url: address,
      html: pageOf(this.service.revision),
      script,
      clock: this.clock,
      fetch: (url, options) => this.service.fetch(url, options, referee),
      hidden,
      onChange: () => tab.revision && referee.onFigures(tab.revision),
    });
    this.tabs.push(tab);
    return tab;
  }

  // Puts these tabs in view, side by side, and hides the rest.
  show(...tabs) {
    for (const tab of this.tabs) tab.setHidden(!tabs.includes(tab));
  }

  // Fails if any tab has broken one of the referee's rules.
  async wait(seconds) {
    await this.clock.wait(seconds * 1_000);
    if (this.brokenRules.size) throw new Error(`broken: ${[...this.brokenRules].join("; ")}`);
  }

  // Returns whether a link to the service, such as a sheet's, loads within a second.
  async canFollowLink() {
    let hasLoaded = false;
    this.service.fetch("/").then(() => (hasLoaded = true), () => {});
    await this.wait(1);
    return hasLoaded;
  }
}
