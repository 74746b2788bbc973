#!/usr/bin/env node
// Ends the GPU process of a Chromium that keeps its canvases there, as a driver's reset would.
import assert from "node:assert/strict";
import { becomesTrue, withPage } from "./support/chromium.mjs";

const gpuInSoftware = [
  "--enable-gpu", "--enable-gpu-rasterization", "--ignore-gpu-blocklist",
  "--use-gl=angle", "--use-angle=swiftshader", "--enable-unsafe-swiftshader",
];

async function pictures(page) {
  await page.read("#floor", "id");
  return page.evaluate(`[...document.querySelectorAll("canvas")].map((canvas) => canvas.toDataURL())`);
}

// Expects every canvas on the page to be lost, given back, and drawn just as it was.
async function restartGraphics(page) {
  const before = await pictures(page);
  await page.evaluate(`window.restored = new Set();
    addEventListener("contextrestored", (event) => restored.add(event.target), true)`);
  await page.sendToBrowser("Browser.crashGpuProcess");
  assert.ok(await becomesTrue(async () => await page.evaluate("restored.size") === before.length));
  const changed = async () => (await pictures(page)).filter((picture, i) => picture !== before[i]).length;
  await becomesTrue(async () => await changed() === 0);
  assert.equal(await changed(), 0, `${await changed()} of ${before.length} canvases weren't drawn again`);
}

await withPage(gpuInSoftware, async (page) => {
  await page.click(await page.middleOf("[aria-label^='Tile 0-0-1']"));
  await page.press("www");
  await page.click(await page.middleOf(".report button"));
  assert.equal((await pictures(page)).length, 1 + 7);
  await restartGraphics(page);
  assert.equal(await page.text("#tiles-left"), "2 tiles left");
  await page.click(await page.middleOf(".history button"));
  assert.equal(await page.text("#tiles-left"), "3 tiles left");
});

// The same goes for canvases that came after the page loaded, with dye or a held tile, and twice over.
await withPage(gpuInSoftware, async (page) => {
  await page.send("Emulation.setEmulatedMedia", { features: [{ name: "prefers-reduced-motion", value: "reduce" }] });
  await page.click(await page.middleOf("[role=tab]:nth-child(3)"));
  await page.press("f");
  assert.ok(await becomesTrue(async () => (await page.text(".report p")).startsWith("1 puddle")));
  await restartGraphics(page);
  await page.click(await page.middleOf("[role=tab]:nth-child(7)"));
  await page.press("nrw");
  const advice = await page.text(".report p");
  await restartGraphics(page);
  assert.equal(await page.text(".report p"), advice);
});
