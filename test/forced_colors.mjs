#!/usr/bin/env node
// Looks at the board's pixels in a light and a dark high-contrast theme.
import assert from "node:assert/strict";
import { test } from "node:test";
import { pixels, withPage } from "./support/browser.mjs";

function testInForcedColors(title, check) {
  for (const scheme of ["light", "dark"]) {
    const media = { "forced-colors": "active", "prefers-color-scheme": scheme };
    test(`${title}, on ${scheme}`, () => withPage(media, check));
  }
}

const boxes = (page, selector) =>
  page.run((it) => [...document.querySelectorAll(it)].map((found) =>
    found.getBoundingClientRect().toJSON()), selector);

// What each row of pixels has on the theme's background: nothing, a solid line or a broken one.
async function drawing(page, box) {
  const [[background]] = await pixels(page, { x: 0, y: 0, width: 1, height: 1 });
  const rows = await pixels(page, { ...box, height: Math.round(box.height) });
  return rows.map((row) => {
    const marked = row.filter((color) => color !== background).length;
    return marked === 0 ? " " : marked === row.length ? "=" : ".";
  }).join("");
}

// The middle of an hour of a track, which is counted from Monday 00:00.
async function drawingAt(page, track, hour) {
  const [{ x, y, width, height }] = await boxes(page, track);
  return drawing(page, { x: x + (width * (hour + 0.5)) / 120 - 2, y, width: 4, height });
}

function assertAllDiffer(looks) {
  assert.equal(new Set(Object.values(looks)).size, Object.keys(looks).length, JSON.stringify(looks));
}

testInForcedColors("#401's ribbon ticks, pauses and ticks again, and shows its work", async (page) => {
  const at = (hour) => drawingAt(page, "[data-ticket='401'] .clock", hour);
  const [nothing, ticking, paused, work] = [await at(62), await at(2), await at(14), await at(4)];
  assertAllDiffer({ nothing, ticking, paused, work });
  for (const hour of [7, 26]) assert.equal(await at(hour), ticking, `hour ${hour}`);
  for (const hour of [10.5, 22]) assert.equal(await at(hour), paused, `hour ${hour}`);
});

testInForcedColors("Asha's callback on Tuesday differs from the break beside it", async (page) => {
  const middle = async (selector, index) => {
    const { x, y, width, height } = (await boxes(page, `.lane.asha ${selector}`))[index];
    return drawing(page, { x: x + width / 2 - 1, y: y + height / 2 - 4, width: 2, height: 8 });
  };

  assertAllDiffer({ rest: await middle(".rest", 1), callback: await middle(".callback", 0) });
});

testInForcedColors("every entry of the legend has its mark", async (page) => {
  const marks = await boxes(page, ".legend i");
  assert.equal(marks.length, 9);
  for (const [index, box] of marks.entries()) {
    assert.notEqual((await drawing(page, box)).trim(), "", `entry ${index + 1}`);
  }
});
