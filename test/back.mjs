#!/usr/bin/env node
// A page that comes out of the back/forward cache shows the colony that was saved last.
import assert from "node:assert/strict";
import { inChromium, sleep, until } from "./support/chromium.mjs";

const [newColony, builtLoop] = ["Goal 1 of 7: 28 18 0 10", "Goal 2 of 7: 36 36 0 0"];

const progress = async (tab) => `${await tab.texts(".guide h2")}: ${(await tab.texts(".ledger b")).join(" ")}`;
const clock = async (tab) => (await tab.texts(".clock span"))[0];
const isRunning = (tab) => tab.run(`document.querySelector("[aria-label=Pause]").ariaPressed == "false"`);

async function buildLoop(tab) {
  await tab.click("Draw it for me");
  await tab.click("Triple speed");
  await until("the loop is built", async () => (await progress(tab)) == builtLoop);
}

async function leave(tab) {
  await tab.run("window.wasLeft = true");
  await tab.visit("/?from=mail");
}

async function comeBack(tab) {
  await tab.back();
  assert(await tab.run("window.wasLeft"), "the page didn't come out of the cache");
  await sleep(500);
}

for (const isOtherClosed of [true, false]) {
  await inChromium([], async (browser) => {
    const first = await browser.openTab();
    await first.click("Start your own colony");
    await sleep(1000);
    await leave(first);

    const second = await browser.openTab();
    await buildLoop(second);
    await sleep(3500);
    const lastTime = await clock(second);
    if (isOtherClosed) await second.close();
    await comeBack(first);
    assert.equal(await progress(first), builtLoop);
    if (isOtherClosed) assert((await clock(first)) >= lastTime);

    for (let look = 0; look < 20; look++) {
      if (!isOtherClosed) {
        assert.equal(await progress(second), builtLoop);
        assert(!((await isRunning(first)) && (await isRunning(second))), "both tabs run");
      }
      await sleep(200);
    }

    await first.reload();
    assert.equal(await progress(first), builtLoop);
    assert((await clock(first)) >= lastTime);
  });
}

// The newest colony is the one that was saved last, and not the one that has got furthest.
await inChromium([], async (browser) => {
  const first = await browser.openTab();
  await first.click("Start your own colony");
  await buildLoop(first);
  await leave(first);

  const second = await browser.openTab();
  await second.click("Start over");
  await second.click("Abandon it");
  await until("it has started over", async () => (await progress(second)) == newColony);
  await second.close();
  await comeBack(first);
  assert.equal(await progress(first), newColony);
  await first.reload();
  assert.equal(await progress(first), newColony);
});
