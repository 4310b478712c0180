#!/usr/bin/env node
// Preview stays quick when a list makes a long reporting line. A spreadsheet makes one if Number and
// Manager are both filled down, so that each person is under the last.
import assert from "node:assert/strict";
import { fullHeader, range, withBrowser } from "./chromium.mjs";

// Each takes about a second. The limit leaves room for a slow computer that's running other tests.
async function quickly(name, step) {
  const start = performance.now();
  await step();
  const seconds = (performance.now() - start) / 1000;
  assert.ok(seconds < 15, `${name} took ${seconds.toFixed(0)} seconds.`);
}

await withBrowser(async (openTab) => {
  const tab = await openTab();
  await tab.send("Page.setDownloadBehavior", { behavior: "deny" });

  async function check(rows, totals) {
    await tab.click("Groups");
    await tab.stageList("Action,Number,Manager", rows);
    await quickly("Preview", () => tab.click("Preview"));
    assert.deepEqual(await tab.texts(".summary dd"), totals);
    assert.equal((await tab.texts(".impact")).length, 4);
    await quickly("The CSV", () => tab.click("Download all as CSV"));
    await tab.enterList("Action,Number,Office", ["transfer,17,Toronto"]);
    await quickly("Staging another change", () => tab.click("Stage"));
    assert.equal((await tab.texts(".staged li")).length, 2);
    await tab.click("Discard all");
  }

  await check(range(2, 600).map((n) => `transfer,${n},${n - 1}`), ["1,605", "0"]);

  // With each person under the next, a move has hundreds of causes.
  await check(range(206, 600).map((n) => `transfer,${n},${n < 600 ? n + 1 : 205}`), ["573", "68"]);
  await tab.stageList(fullHeader, range(601, 1000).map(
    (n) => `hire,${n},Person N${n},OPS-610,393,Operations,Senior,London,Employee`,
  ));
  await tab.click("Accept 1 change");
  await check(range(206, 1000).map((n) => `transfer,${n},${n - 1}`), ["1,773", "68"]);
});
