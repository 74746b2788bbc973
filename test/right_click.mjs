#!/usr/bin/env node
// A right click in the middle of a drag, which needs two mouse buttons to be down at once.
import assert from "node:assert/strict";
import { withPage } from "./support/chromium.mjs";

const slot = "[aria-label^='Tile 0-0-1']";

// A point on the last three's front row, where the read-out gives this place.
async function findInFrontRow(page, place) {
  const box = await page.read("#floor", "getBoundingClientRect().toJSON()");
  const found = [];
  for (let x = box.width * 0.3; x < box.width * 0.7; x += 20) {
    const at = { x: box.x + x, y: box.y + box.height * 0.82 };
    await page.mouse("mouseMoved", at, "none", 0);
    if ((await page.text("#cursor")).startsWith(`Row 4, place ${place}:`)) found.push(at);
  }

  assert.ok(found.length > 0);
  return found[found.length >> 1];
}

// Gives whether the browser was left to open its own menu.
async function rightClick(page, at, otherButtons) {
  await page.evaluate(`window.menu = null; addEventListener("contextmenu", (event) => menu = event, true)`);
  await page.mouse("mousePressed", at, "right", otherButtons + 2);
  await page.mouse("mouseReleased", at, "right", otherButtons);
  return page.evaluate("!menu.defaultPrevented");
}

async function drag(page, from, to) {
  await page.mouse("mouseMoved", from, "none", 0);
  await page.mouse("mousePressed", from, "left", 1);
  await page.mouse("mouseMoved", to, "left", 1);
}

await withPage([], async (page) => {
  const gap = await findInFrontRow(page, 4);
  await drag(page, await page.middleOf(slot), gap);
  assert.equal(await page.text(".report p"), "It can't be laid this way round. Turn it.");
  const menus = [await rightClick(page, gap, 1), await rightClick(page, gap, 1)];
  assert.equal(await page.text(".report p"), "The slope is right, but it sits too low. Raise it by 1.");
  assert.deepEqual(menus, [false, false]);

  // It's still being dragged, so letting go lays it.
  await page.press("w");
  await page.mouse("mouseReleased", gap, "left", 0);
  assert.equal(await page.text("#tiles-left"), "2 tiles left");
});
