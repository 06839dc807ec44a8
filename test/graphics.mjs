#!/usr/bin/env node
// The whole picture comes back after the browser's graphics restart.
import assert from "node:assert/strict";
import { inChromium, sleep, until } from "./support/chromium.mjs";

const accelerated = [
  "--use-angle=swiftshader",
  "--enable-unsafe-swiftshader",
  "--ignore-gpu-blocklist",
  "--enable-gpu-rasterization",
];

// The page runs this. It pauses the game, and gives the mean color of each patch of the picture.
async function stillPicture() {
  document.querySelector("[aria-label=Pause][aria-pressed=false]")?.click();
  for (let frame = 0; frame < 2; frame++) await new Promise(requestAnimationFrame);

  // Reading the canvas itself would take it off the GPU.
  const [canvas, size, colors] = [document.querySelector("canvas"), 20, []];
  const pen = new OffscreenCanvas(canvas.width, canvas.height).getContext("2d", { willReadFrequently: true });
  pen.drawImage(canvas, 0, 0);
  for (let y = 0; y < canvas.height; y += size) {
    for (let x = 0; x < canvas.width; x += size) {
      const color = [0, 0, 0, 0];
      pen.getImageData(x, y, size, size).data.forEach((value, i) => (color[i % 4] += value / size ** 2));
      colors.push(...color);
    }
  }
  return colors;
}

const look = (tab) => tab.run(`(${stillPicture})()`);

// Edges may be smoothed a little differently, if the browser has given up on its GPU.
function assertAlike(picture, expected, what) {
  const gap = Math.max(...expected.map((value, i) => Math.abs(value - picture[i])));
  assert(gap < 8, `${what}, a patch of the picture is off by ${Math.round(gap)} of 255`);
}

// A change of size has everything painted again.
async function repainted(tab) {
  for (const width of ["50%", ""]) {
    await tab.run(`document.querySelector("canvas").style.width = "${width}"`);
    await look(tab);
  }
  return look(tab);
}

async function startColony(tab) {
  await tab.click("Start your own colony");
  await sleep(3000);
}

for (const isPaused of [false, true]) {
  await inChromium(accelerated, async (browser) => {
    const tab = await browser.openTab();
    await startColony(tab);
    const before = isPaused ? await look(tab) : null;
    await tab.run(`document.querySelector("canvas").addEventListener("contextrestored", () => {
      setTimeout(async () => (window.restored = await (${stillPicture})()), 900);
    })`);
    browser.send("Browser.crashGpuProcess");
    await until("the canvas is restored", () => tab.run("window.restored"));
    assertAlike(await tab.run("window.restored"), before ?? (await repainted(tab)), "after a restart");
  });
}

// The page runs this first, so that no canvas is missed, whether or not it's in the document.
function listPens() {
  window.pens = [];
  const { getContext } = HTMLCanvasElement.prototype;
  HTMLCanvasElement.prototype.getContext = function (...options) {
    const pen = getContext.apply(this, options);
    if (!pens.includes(pen)) pens.push(pen);
    return pen;
  };
}

// A browser restores each canvas in its own time, and may lose just one of them.
await inChromium([], async (browser) => {
  const tab = await browser.openTab();
  await tab.send("Page.enable");
  await tab.send("Page.addScriptToEvaluateOnNewDocument", { source: `(${listPens})()` });
  await tab.reload();
  await startColony(tab);
  const [before, count] = [await look(tab), await tab.run("pens.length")];
  assert(count > 0);
  for (let i = 0; i < count; i++) {
    await tab.run(`pens[${i}].reset(); pens[${i}].canvas.dispatchEvent(new Event("contextrestored"))`);
    assertAlike(await look(tab), before, `after canvas ${i} is restored blank`);
  }
});
