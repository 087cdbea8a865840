// What an engineer sees in comparisons that stay open in one browser, against a simulated server.
import assert from "node:assert/strict";
import { Browser } from "./browser.mjs";
import { runTests } from "./run_tests.mjs";

// The sixth connection is left for refreshes and links.
const MAX_IN_VIEW = 5;

// Returns a function that picks from a list, in the same way each time for one seed.
function picker(seed) {
  return (choices) => {
    seed = (Math.imul(seed, 1_664_525) + 1_013_904_223) >>> 0;
    return choices[Math.floor((seed / 2 ** 32) * choices.length)];
  };
}

const everydaySteps = {
  "open a tab": (browser) => browser.show(browser.open()),
  "open one in the background": (browser) => browser.open({ hidden: true }),
  "switch tabs": (browser, pick) => browser.show(pick(browser.tabs)),
  "add a window": (browser, pick) => browser.show(pick(browser.tabs), ...browser.inView.slice(1 - MAX_IN_VIEW)),
  "look away": (browser) => browser.show(),
  "revise": (browser) => browser.service.revise(),
  "restart the server": (browser) => browser.service.restart(),
};

const deletionSteps = { "delete": (browser) => browser.service.delete() };

const networkSteps = {
  "lose the network": (browser) => browser.service.loseNetwork(),
  "regain the network": (browser) => browser.service.regainNetwork(),
  "lose the newest connection": (browser) => browser.service.loseNewestConnection(),
};

async function reviseOften(browser, count, pause) {
  for (; count > 0; count--) {
    await browser.wait(pause);
    browser.service.revise();
  }
}

const burstSteps = {
  "revise in a burst": (browser, pick) => reviseOften(browser, pick([2, 10, 40]), pick([0, 0.015, 0.1])),
};

// A page of 200 rows is about 50 KB, which takes this many milliseconds at 2 Mbit/s.
const slowLink = { pageTime: 200 };

// Takes drawn steps, some so close together that their calls overlap, and checks after every few.
// Half of the sessions also delete the crystal.
async function checkDrawnSessions(usualSteps, check, link) {
  for (let seed = 1; seed <= 200; seed++) {
    const steps = seed <= 100 ? usualSteps : { ...usualSteps, ...deletionSteps };
    const pick = picker(seed);
    const browser = new Browser(link);
    const taken = [];
    browser.open();
    try {
      for (let round = 0; round < 10; round++) {
        for (let count = pick([1, 3, 8]); count > 0; count--) {
          const [name, pause] = [pick(Object.keys(steps)), pick([0, 0.02, 0.07, 1, 2, 20])];
          taken.push(`${name}, wait ${pause} s`);
          await steps[name](browser, pick);
          await browser.wait(pause);
        }

        await check(browser);
      }
    } catch (cause) {
      throw new Error(`seed ${seed}, after:\n  ${taken.join("\n  ")}\n${cause.message}`);
    }
  }
}

async function expectCaughtUp(browser) {
  const { current } = browser.service;
  const expected = current ? `rev ${current}: Up to date.` : "no figures: Crystal X1 is gone.";
  for (const tab of browser.inView) assert.equal(tab.shown, expected);
  assert.ok(await browser.canFollowLink(), "a link loads");
}

const tests = {
  async "with six comparisons open, the one in front gets a revision, and links still load"() {
    const browser = new Browser();
    for (let count = 0; count < 6; count++) {
      browser.show(browser.open());
      await browser.wait(1);
    }

    browser.service.revise();
    await browser.wait(1);
    assert.equal(browser.tabs[5].shown, "rev 2: Up to date.");
    assert.ok(await browser.canFollowLink());
  },

  async "however many tabs are open, those in view catch up within seconds, and links still load"() {
    await checkDrawnSessions(everydaySteps, async (browser) => {
      await browser.wait(3);
      await expectCaughtUp(browser);
    });
  },

  async "a page whose stream dies without a word stops saying that it's up to date"() {
    const browser = new Browser();
    const tab = browser.open();
    await browser.wait(1);
    browser.service.loseNetwork();
    browser.service.revise();
    await browser.wait(45);
    assert.equal(tab.shown, "rev 1: Not connected, so these results may be out of date.");
  },

  async "whichever connections die, a page in view is current or warns, and then recovers"() {
    await checkDrawnSessions({ ...everydaySteps, ...networkSteps }, async (browser) => {
      // Three pings are overdue after 45 s. The warning has to last, and not just flash up.
      await browser.wait(45);
      for (let look = 0; look < 5; look++) {
        await browser.wait(3);
        for (const tab of browser.inView.filter((tab) => tab.revision !== browser.service.current)) {
          assert.match(tab.shown, /may be out of date/);
        }
      }

      browser.service.regainNetwork();
      await browser.wait(48);
      await expectCaughtUp(browser);
    });
  },

  async "six pages in view leave no connection for a refresh, and warn until one is hidden"() {
    const browser = new Browser();
    for (let count = 0; count < 6; count++) browser.open();
    browser.service.revise();
    await browser.wait(45);
    for (let look = 0; look < 10; look++) {
      await browser.wait(10);
      for (const tab of browser.tabs) assert.match(tab.shown, /^rev 1: .*may be out of date/);
    }

    browser.show(...browser.tabs.slice(1));
    await browser.wait(3);
    await expectCaughtUp(browser);
  },

  async "a page goes on saying that its part is gone, whether or not it saw the deletion"() {
    const browser = new Browser();
    const tabs = [browser.open(), browser.open({ hidden: true })];
    await browser.wait(1);
    browser.service.delete();
    browser.show(...tabs);
    for (let look = 0; look < 300; look++) {
      await browser.wait(0.2);
      for (const tab of tabs) assert.equal(tab.shown, "no figures: Crystal X1 is gone.");
    }

    browser.service.revise();
    await browser.wait(3);
    await expectCaughtUp(browser);
  },

  async "200 revisions in 3 seconds don't stall a page of 200 rows on a link of 2 Mbit/s"() {
    const browser = new Browser(slowLink);
    const tab = browser.open();
    await browser.wait(1);
    await reviseOften(browser, 200, 0.015);
    assert.ok(await browser.canFollowLink(), "a link loads");
    await browser.wait(1);
    assert.equal(tab.shown, "rev 201: Up to date.");
  },

  // Five pages in view may each wait 2 s to reconnect, and then share the link and one connection.
  async "whatever bursts of changes come, pages on a slow link catch up, and links still load"() {
    const check = async (browser) => {
      await browser.wait(5);
      await expectCaughtUp(browser);
    };

    await checkDrawnSessions({ ...everydaySteps, ...burstSteps }, check, slowLink);
  },

  async "a refresh whose connection has died doesn't hold up a page that has connected again"() {
    const browser = new Browser(slowLink);
    const tab = browser.open();
    await browser.wait(1);
    browser.service.revise();
    await browser.wait(0.1);
    browser.service.loseNewestConnection();
    browser.service.restart();
    await browser.wait(3);
    assert.equal(tab.shown, "rev 2: Up to date.");
  },

  async "a page whose stream is quiet but alive is left alone"() {
    const browser = new Browser();
    browser.open();
    await browser.wait(600);
    assert.equal(browser.service.callsMade, 2, "it made one stream and one refresh");
    await expectCaughtUp(browser);
  },
};

await runTests(tests);
