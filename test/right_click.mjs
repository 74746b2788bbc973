#!/usr/bin/env node
// A right click in the middle of a drag, which needs two mouse buttons to be down at once.
import assert from "node:assert/strict";
import { withPage } from "./support/chromium.mjs";

const slot = "[aria-label^='Tile 0-0-1']";

// A point on the last three's front row, where the read-out gives this place.
async function findInFrontRow(page, place) {
  const box = await page.read("#floor", "getBoundingClientRect().toJSON()");
  const found = [];
  for (let x = box.width * 0.3; x < box.width * 0.7; x += 20) {
    const at = { x: box.x + x, y: box.y + box.height * 0.82 };
    await page.mouse("mouseMoved", at, "none", 0);
    if ((await page.text("#cursor")).startsWith(`Row 4, place ${place}:`)) found.push(at);
  }

  assert.ok(found.length > 0);
  return found[found.length >> 1];
}

// Gives whether the browser was left to open its own menu.
async function rightClick(page, at, otherButtons) {
  await page.evaluate(`window.menu = null; addEventListener("contextmenu", (event) => menu = event, true)`);
  await page.mouse("mousePressed", at, "right", otherButtons + 2);
  await page.mouse("mouseReleased", at, "right", otherButtons);
  return page.evaluate("!menu.defaultPrevented");
}

async function drag(page, from, to) {
  await page.mouse("mouseMoved", from, "none", 0);
  await page.mouse("mousePressed", from, "left", 1);
  await page.mouse("mouseMoved", to, "left", 1);
}

await withPage([], async (page) => {
  const gap = await findInFrontRow(page, 4);
  await drag(page, await page.middleOf(slot), gap);
  assert.equal(await page.text(".report p"), "It can't be laid this way round. Turn it.");
  const menus = [await rightClick(page, gap, 1), await rightClick(page, gap, 1)];
  assert.equal(await page.text(".report p"), "The slope is right, but it sits too low. Raise it by 1.");
  assert.deepEqual(menus, [false, false]);

  // A phone asks for a menu when a finger rests on the crate, which isn't a right click.
  await page.read(slot, `dispatchEvent(new PointerEvent("contextmenu", { pointerType: "touch", bubbles: true }))`);
  assert.ok((await page.text(".report p")).endsWith("Raise it by 1."));

  // It's still being dragged, so letting go lays it.
  await page.press("w");
  await page.mouse("mouseReleased", gap, "left", 0);
  assert.equal(await page.text("#tiles-left"), "2 tiles left");
});

// Wherever a drag began and wherever it has got to, each right click is one turn and opens no menu.
await withPage([], async (page) => {
  const [source, target] = [await findInFrontRow(page, 2), await findInFrontRow(page, 4)];
  const places = { floor: target };
  for (const selector of [".slot", "h1", ".report", ".history"]) places[selector] = await page.middleOf(selector);

  const wrong = [];
  for (const start of ["the crate", "the floor"]) {
    for (const [name, place] of Object.entries(places)) {
      if (start === "the floor") {
        await page.click(await page.middleOf(slot));
        await page.press("www");
        await page.click(source);
        assert.equal(await page.text("#tiles-left"), "2 tiles left");
      }

      // Of the tile's three turns, only the last has the right slope for the target.
      await drag(page, start === "the floor" ? source : await page.middleOf(slot), place);
      const seen = [];
      for (let clicks = 0; clicks < 3; clicks++) {
        await page.mouse("mouseMoved", place, "left", 1);
        const hasMenu = await rightClick(page, place, 1);
        await page.mouse("mouseMoved", target, "left", 1);
        seen.push(hasMenu ? "menu" : (await page.text(".report p")).endsWith("Turn it.") ? "turn" : "right");
      }

      if (seen.join() !== "turn,right,turn") wrong.push(`from ${start} over ${name}: ${seen}`);
      await page.mouse("mouseReleased", target, "left", 0);
      await page.press(["Escape"]);
    }
  }

  assert.deepEqual(wrong, []);

  // Away from the floor, and with nothing being dragged, the browser keeps its menu.
  await page.click(await page.middleOf(slot));
  for (const name of [".slot", "h1"]) assert.ok(await rightClick(page, places[name], 0));
});
