// What an engineer sees in comparisons that stay open in one browser.
import assert from "node:assert/strict";
import { Browser } from "./browser.mjs";

const tests = {
  async "with six comparisons open, the one in front gets a revision, and links still load"() {
    const browser = new Browser();
    for (let count = 0; count < 6; count++) {
      browser.show(browser.open());
      await browser.wait(1);
    }

    browser.service.revise();
    await browser.wait(1);
    assert.equal(browser.tabs[5].shown, "rev 2: Up to date.");
    assert.ok(await browser.canFollowLink());
  },
};

let failed = 0;
for (const [name, test] of Object.entries(tests)) {
  await test().then(
    () => console.log(`passed: ${name}`),
    (error) => (failed++, console.log(`FAILED: ${name}\n${error.stack}`)),
  );
}
process.exitCode = failed ? 1 : 0;
