#!/usr/bin/env node
// With fonts from 16 to 24 and widths from 320 up, everything that's read or pressed is whole, can
// be scrolled to, and has its place to itself. Pass --all to try many more screens, for minutes.
import assert from "node:assert/strict";
import { test } from "node:test";
import { savedGame, withChromium } from "./support/chromium.mjs";

// Each width gets the next font and the next height, so that every pair of those comes up often.
function* screens() {
  const fonts = [16, 20, 24, 18, 22], heights = [320, 390, 500, 568, 700, 900, 1400];
  const step = process.argv.includes("--all") ? 0.4 : 6;
  for (const font of fonts) {
    for (const height of heights) yield [font, 320, height];
  }

  for (let i = 0, width = 320; width < 2000; i++, width += step * (width / 600)) {
    yield [fonts[i % fonts.length], Math.round(width), heights[i % heights.length]];
  }
}

// This runs in the page, and lists what's wrong with it.
function findFaults() {
  const dialog = document.querySelector("dialog"), root = dialog ?? document.documentElement;
  root.scrollTo({ top: 0, left: 0, behavior: "instant" });
  const left = dialog?.getBoundingClientRect().left ?? 0, right = left + root.clientLeft + root.clientWidth;
  const top = dialog?.getBoundingClientRect().top ?? 0, bottom = top + root.clientTop + root.scrollHeight;
  const wanted = "button, .choice, .hoop, .landing, .dice, h1, h2, h3, p, dt, dd, figure";

  // A part's box includes any words that spill out of it.
  const parts = [...root.querySelectorAll(wanted)].filter(it => it.checkVisibility({ opacityProperty: true })).map(element => {
    const range = document.createRange();
    range.selectNodeContents(element);
    const box = element.getBoundingClientRect(), words = element.matches(".hoop") ? box : range.getBoundingClientRect();
    return {
      element,
      name: `${element.getAttribute("class")?.split(" ")[0] || element.tagName} "${element.ariaLabel ?? element.textContent}"`,
      left: Math.min(box.left, words.left),
      right: Math.max(box.right, words.right),
      top: box.top,
      bottom: box.bottom,
    };
  });

  // Boxes that only touch can be a fraction of a pixel out.
  const faults = [], slack = 0.6;
  if (left < 0 || right > innerWidth || root.scrollWidth > root.clientWidth) faults.push("it's too wide");
  for (const [i, a] of parts.entries()) {
    if (Math.max(left - a.left, a.right - right, top - a.top, a.bottom - bottom) > slack) faults.push(`${a.name} is cut off`);
    for (const b of parts.slice(0, i)) {
      const hoop = a.element.closest(".hoop");
      if (b.element.contains(a.element) || hoop?.contains(b.element)) continue;
      const across = Math.min(a.right, b.right) - Math.max(a.left, b.left);
      const down = Math.min(a.bottom, b.bottom) - Math.max(a.top, b.top);
      if (Math.min(across, down) > slack) faults.push(`${a.name} overlaps ${b.name}`);
    }
  }

  return faults;
}

// The rival has the longest name, and by the last roll both scores have three digits.
const late = picks => ({ ...savedGame("wide", picks, [5, 5, 6, 6, 5, 4]), rival: "arachne" });
const positions = [
  ["the first roll, with dice at the bottom of the rims", savedGame("wide", 2)],
  ["dice at the top of the rims", savedGame("classic", 3, [1, 5, 1, 6, 5, 4])],
  ["the last roll", late(48)],
  ["the result", late(50)],
  ...["How to play", "Best stars", "New game"].map(dialog => [dialog, savedGame("wide", 50), dialog]),
];

await withChromium(open => Promise.all(positions.map(async ([name, game, dialog]) => {
  const tab = await open({ saved: { game } });
  if (dialog) {
    await tab.run(label => document.querySelector(`[aria-label="${label}"]`).click(), dialog);
    await tab.waitFor("dialog");
  }

  // Painting each screen would take most of the time.
  await tab.run(() => document.styleSheets[0].insertRule("*, ::backdrop { visibility: hidden !important }"));
  const failures = [];
  for (const [font, width, height] of screens()) {
    await tab.setScreen(font, width, height);
    const faults = await tab.run(findFaults);
    if (faults.length > 0) failures.push(`font ${font}, ${width} by ${height}: ${faults.join("; ")}`);
  }

  await test(`everything fits: ${name}`, () => {
    assert(failures.length === 0, `${failures.length} screens fail:\n${failures.slice(0, 20).join("\n")}`);
  });
})));
