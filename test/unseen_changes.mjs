#!/usr/bin/env node
// A click waits for a busy tab, while the plan changes in a way that the tab hasn't shown. Whatever
// the control, it has to leave that change alone and say to look again.
import assert from "node:assert/strict";
import { withBrowser } from "./chromium.mjs";

const saved = (tab) => tab.run(() => localStorage.getItem("ripple"));
const save = (tab, text) => tab.run((it) => localStorage.setItem("ripple", it), text);
const panel = ["Accept 2 changes", "Accept only this: entry 1", "Discard all", "Unstage"];

await withBrowser(async (openTab) => {
  const [busy, other] = [await openTab(), await openTab()];
  await busy.stageList("Action,Number", ["leave,566"]);
  await busy.stageList("Action,Number", ["leave,567"]);
  await busy.stageList("Action,Number", ["leave,568"]);
  const three = await saved(busy);

  // This leaves two entries, a step of Undo, and no message.
  async function begin() {
    await save(busy, three);
    await busy.load();
    await busy.click("Unstage");
    await busy.click("Try another idea");
  }

  async function check(label, event) {
    await begin();
    await busy.clickWhileBusy(label, () => save(other, three), event);
    assert.ok((await saved(other)) === three, `${label} saved over a change that wasn't shown.`);
    assert.match((await busy.texts("[data-kind=warning]")).join(), /Please look again/, label);
    assert.equal((await busy.texts(".staged li")).length, 3);
  }

  // The tab is busy before it hears of the change.
  for (const label of [...panel, "Loosen a rule", "Undo"]) await check(label);

  // It has heard, and is busy working the change out.
  for (const label of panel) await check(label, "storage");

  // Nor is its own change accepted by a click that was made before it showed.
  await begin();
  const stage = await busy.aimAt("Loosen a rule");
  await busy.clickWhileBusy("Accept 2 changes", async () => void stage(), "click");
  assert.deepEqual(JSON.parse(await saved(busy)).company.groups, JSON.parse(three).company.groups);

  // On a slow computer, a large save takes long enough for another tab to get in first.
  await begin();
  await busy.run(() => {
    const write = Storage.prototype.setItem;
    Storage.prototype.setItem = function (key, text) {
      if (key === "ripple") dispatchEvent(new Event("writing"));
      write.call(this, key, text);
    };
  });
  const accept = await other.aimAt("Accept only this: entry 1");
  const discard = await busy.aimAt("Discard all");
  const { stopped } = await busy.stop("writing");
  const discarded = discard();
  const goOn = await stopped;
  await other.settle();
  await accept();
  await other.settle();
  goOn();
  await discarded;
  assert.match((await other.texts("[data-kind]")).join(), /^The staged changes are different now/);
});
