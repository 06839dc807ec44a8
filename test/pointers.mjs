#!/usr/bin/env node
// A pen draws with its first tap, and a mouse's right button doesn't draw. A page test has no pen,
// and can't aim a right click.
import assert from "node:assert/strict";
import { inChromium, sleep, until } from "./support/chromium.mjs";

const caption = async (tab) => (await tab.texts(".caption"))[0];

async function startPausedColony(tab) {
  await tab.click("Start your own colony");
  await sleep(4000);
  await tab.click("Pause");
}

// The first view fits 15 cells by 13, and is centered on the cell that's -1 across, at level 1.
async function pixelOf(tab, across, level) {
  const box = await tab.run(`document.querySelector("canvas").getBoundingClientRect().toJSON()`);
  const scale = Math.min(box.width / 15, box.height / 13);
  return { x: box.x + box.width / 2 + (across + 1) * scale, y: box.y + box.height / 2 - (level - 1) * scale };
}

async function clickAt(tab, pixel, pointerType, button) {
  for (const type of ["mousePressed", "mouseReleased"]) {
    await tab.send("Input.dispatchMouseEvent", { type, ...pixel, pointerType, button, clickCount: 1 });
  }
}

async function readAt(tab, across, level) {
  const before = await caption(tab);
  await tab.send("Input.dispatchMouseEvent", { type: "mouseMoved", ...(await pixelOf(tab, across, level)) });
  await until("the caption changes", async () => (await caption(tab)) != before);
  return caption(tab);
}

await inChromium([], async (browser) => {
  const tab = await browser.openTab();
  await tab.send("Emulation.setDeviceMetricsOverride", { width: 390, height: 800, deviceScaleFactor: 1, mobile: true });
  await tab.send("Emulation.setTouchEmulationEnabled", { enabled: true });
  await startPausedColony(tab);
  await clickAt(tab, await pixelOf(tab, 3, -2), "pen", "left");
  assert.equal(await caption(tab), "Planned tunnel · The workers will see to it.");
});

await inChromium([], async (browser) => {
  const tab = await browser.openTab();
  await startPausedColony(tab);
  await clickAt(tab, await pixelOf(tab, 3, -2), "mouse", "right");
  assert.match(await readAt(tab, 0, -2), /^Queen's cell/);
  assert.equal(await readAt(tab, 3, -2), "Soil · digging here yields 4 pellets");
  assert.deepEqual(JSON.parse(await tab.run("localStorage.colony")).plans, []);
});
