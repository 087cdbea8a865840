// The stand-in for a browser's tab, in which every test of src/compare.js runs it. A test gives it a
// clock and a `fetch`, from browser.mjs's simulated server or from built_server.mjs.
import assert from "node:assert/strict";
import { setImmediate as settle } from "node:timers/promises";
import vm from "node:vm";

// The server's event for a change to one of a page's parts.
export const CHANGED = "event: changed\ndata: 1\n\n";

export class Clock {
  now = 0;
  timers = new Set();

  after(delay, action) {
    const timer = { at: this.now + delay, delay, action };
    this.timers.add(timer);
    return timer;
  }

  async wait(delay) {
    let isOver = false;
    this.after(delay, () => (isOver = true));
    await settle();
    while (!isOver) {
      const next = [...this.timers].reduce((first, timer) => (timer.at < first.at ? timer : first));
      this.timers.delete(next);
      this.now = next.at;
      next.action();
      await settle();
    }
  }
}

// It has only what the script uses, so anything else throws.
class Document extends EventTarget {
  notice = { textContent: "" };

  constructor(html, onChange) {
    super();
    this.html = html;
    this.onChange = onChange;
  }

  getElementById(id) {
    return this.html.includes(`<p id="${id}"`) ? this.notice : null;
  }

  querySelector(tag) {
    const [html] = this.html.match(new RegExp(`<${tag}>.*</${tag}>`, "s")) ?? [];
    if (!html) return null;

    // As in a browser, what isn't an element is put in as text.
    const replaceWith = (other) => {
      this.html = this.html.replace(html, () => other?.html ?? `${other}`);
      this.onChange?.();
    };
    return { html, replaceWith, replaceChildren: () => replaceWith(`<${tag}></${tag}>`) };
  }
}

class DOMParser {
  parseFromString(html, type) {
    assert.equal(type, "text/html");
    return new Document(html);
  }
}

export class Tab {
  // The tab has just loaded `html` from `url`. It calls `onChange` whenever the script edits that.
  constructor({ url, html, script, clock, fetch, hidden = false, onChange }) {
    this.document = Object.assign(new Document(html, onChange), { hidden });
    vm.runInNewContext(`"use strict";${script}`, {
      document: this.document,
      location: new URL(url),
      fetch,
      setTimeout: (action, delay) => clock.after(delay, action),
      clearTimeout: (timer) => clock.timers.delete(timer),
      AbortController,
      DOMParser,
      TextDecoder,
    });
  }

  get html() {
    return this.document.html;
  }

  get notice() {
    return this.document.notice.textContent;
  }

  // Most tests compare the crystal X1. This is null if the page has no figures for it.
  get revision() {
    const match = this.html.match(/X1 rev (\d+)/);
    return match && Number(match[1]);
  }

  // What someone who looks at it reads.
  get shown() {
    return `${this.revision ? `rev ${this.revision}` : "no figures"}: ${this.notice}`;
  }

  setHidden(hidden) {
    if (this.document.hidden === hidden) return;
    this.document.hidden = hidden;
    this.document.dispatchEvent(new Event("visibilitychange"));
  }
}
