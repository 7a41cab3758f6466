#!/usr/bin/env node
// Looks at the board's pixels in a light and a dark high-contrast theme.
import assert from "node:assert/strict";
import { test } from "node:test";
import { pixels, withPage } from "./support/browser.mjs";

function testInForcedColors(title, check) {
  for (const scheme of ["light", "dark"]) {
    const media = { "forced-colors": "active", "prefers-color-scheme": scheme };
    test(`${title}, on ${scheme}`, () => withPage(media, check));
  }
}

const boxes = (page, selector) =>
  page.run((it) => [...document.querySelectorAll(it)].map((found) =>
    found.getBoundingClientRect().toJSON()), selector);

// What each row of pixels has on the theme's background: nothing, a solid line or a broken one.
async function drawing(page, box) {
  const [[background]] = await pixels(page, { x: 0, y: 0, width: 1, height: 1 });
  const rows = await pixels(page, { ...box, height: Math.round(box.height) });
  return rows.map((row) => {
    const marked = row.filter((color) => color !== background).length;
    return marked === 0 ? " " : marked === row.length ? "=" : ".";
  }).join("");
}

// The middle of an hour of a track, which is counted from Monday 00:00.
async function drawingAt(page, track, hour) {
  const [{ x, y, width, height }] = await boxes(page, track);
  return drawing(page, { x: x + (width * (hour + 0.5)) / 120 - 2, y, width: 4, height });
}

function assertAllDiffer(looks) {
  assert.equal(new Set(Object.values(looks)).size, Object.keys(looks).length, JSON.stringify(looks));
}

testInForcedColors("#401's ribbon ticks, pauses and ticks again, and shows its work", async (page) => {
  const at = (hour) => drawingAt(page, "[data-ticket='401'] .clock", hour);
  const [nothing, ticking, paused, work] = [await at(62), await at(2), await at(14), await at(4)];
  assertAllDiffer({ nothing, ticking, paused, work });
  for (const hour of [7, 26]) assert.equal(await at(hour), ticking, `hour ${hour}`);
  for (const hour of [13, 22]) assert.equal(await at(hour), paused, `hour ${hour}`);
});

testInForcedColors("Asha's callback on Tuesday differs from the break beside it", async (page) => {
  const middle = async (selector, index) => {
    const { x, y, width, height } = (await boxes(page, `.lane.asha ${selector}`))[index];
    return drawing(page, { x: x + width / 2 - 1, y: y + height / 2 - 4, width: 2, height: 8 });
  };

  assertAllDiffer({ rest: await middle(".rest", 1), callback: await middle(".callback", 0) });
});

testInForcedColors("every entry of the legend has its mark", async (page) => {
  const marks = await boxes(page, ".legend i");
  assert.equal(marks.length, 9);
  for (const [index, box] of marks.entries()) {
    assert.notEqual((await drawing(page, box)).trim(), "", `entry ${index + 1}`);
  }
});

// Draws an empty copy of the first match below the board, so that any two can be compared.
async function specimen(page, selector) {
  await page.run((it) => {
    const original = document.querySelector(it);
    const copy = Object.assign(original.cloneNode(), { id: "specimen" });
    copy.style.cssText =
      "position: fixed; inset: 1170px auto auto 10px; width: 24px; height: 12px; border-radius: 0";
    original.after(copy);
  }, selector);

  const box = { x: 5, y: 1165, width: 34, height: 22 };
  const [rows, look] = [await drawing(page, box), JSON.stringify(await pixels(page, box))];
  await page.run(() => document.getElementById("specimen").remove());
  assert.notEqual(rows.trim(), "", `${selector} doesn't show`);
  return look;
}

// Adds a handover, a day off and an offer to the board.
async function fillBoard(page) {
  const buttons = [
    "[aria-label^='Marta is double-booked']",
    ".offer.tomas:has(select) button",
    "[aria-label='Leo off on Monday']",
    "[aria-label^='Nobody is on the phones, Fri']",
  ];
  for (const button of buttons) {
    await page.run(async (it) => {
      document.querySelector(it).click();
      await new Promise(requestAnimationFrame);
    }, button);
  }
}

testInForcedColors("every kind of bar on the board shows", async (page) => {
  await fillBoard(page);
  const kinds = await page.run(() =>
    [...new Set([...document.querySelectorAll(".track .bar")].map((it) => it.className))]);
  assert.ok(["handover", "leave", "offered"].every((it) => kinds.join(" ").includes(it)));
  for (const classes of kinds) await specimen(page, `[class="${classes}"]`);
});

testInForcedColors("each mark in the legend is the board's, and no two are alike", async (page) => {
  await fillBoard(page);
  const bars = { ticking: "held", paused: "thread" };
  const keys = await page.run(() =>
    [...document.querySelectorAll(".legend i")].map((it) => it.className.match(/key-(\w+)/)[1]));
  const seen = new Map();
  for (const key of keys) {
    const look = await specimen(page, `.key-${key}`);
    assert.ok(look === (await specimen(page, `.bar.${bars[key] ?? key}`)), `${key} differs`);
    assert.ok(!seen.has(look), `${key} looks like ${seen.get(look)}`);
    seen.set(look, key);
  }
});
