#!/usr/bin/env node
// Discard all is clicked in a tab that's busy with a large preview. What another tab has accepted
// meanwhile has to stay accepted.
import assert from "node:assert/strict";
import { fullHeader, range, withBrowser } from "./chromium.mjs";

await withBrowser(async (openTab) => {
  const busy = await openTab();
  await busy.stageList(fullHeader, range(0, 4999).map((i) => {
    const manager = i < 8 ? 16 : 999 + Math.floor(i / 8);
    return `hire,${1000 + i},Person N${i},OPS-610,${manager},Engineering,Senior,London,Employee`;
  }));
  await busy.click("Accept 1 change");
  await busy.stageList("Action,Number,Department,Manager,Office", range(0, 4999).map(
    (i) => `transfer,${1000 + i},ENG-410,${i < 8 ? 205 : 1000 + Math.floor(i / 2)},Berlin`,
  ));
  for (const number of [566, 567, 568]) await busy.stageList("Action,Number", [`leave,${number}`]);
  await busy.click("Preview");

  const other = await openTab();
  await busy.clickWhileBusy("Discard all", async () => {
    await other.click("Accept only this: entry 2");
    await other.click("Accept only this: entry 2");
  });

  for (const tab of [busy, other]) {
    await tab.settle();
    assert.match((await tab.texts("header p"))[0], /· 5,598 people/);
    await tab.load();
    assert.match((await tab.texts("header p"))[0], /· 5,598 people/);
  }
});
