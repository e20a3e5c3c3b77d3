#!/usr/bin/env node
// Clicks, taps and scores, at particular fonts and window sizes. layout_sweep.mjs checks that
// everything fits on many more, and site/src/layout.tests has the cases that a page test can try.
import assert from "node:assert/strict";
import { test } from "node:test";
import { savedGame, withChromium } from "./support/chromium.mjs";

const overlap = (a, b) => a.left < b.right && b.left < a.right && a.top < b.bottom && b.top < a.bottom;

await withChromium(async open => {
  for (const [font, width, height] of [[20, 800, 600], [20, 860, 700], [24, 960, 700], [16, 760, 700]]) {
    await test(`at ${width} by ${height} with a font of ${font}, all of the tray's 4 takes a 4`, async () => {
      const tab = await open({ saved: { game: savedGame("classic", 0) } });
      await tab.setScreen(font, width, height);
      const [tray] = await tab.boxes(".tray");
      for (const score of await tab.boxes(".banked")) {
        assert(score.left >= 0 && score.right <= width && !overlap(score, tray), "a score is hidden");
      }

      for (const across of [0.1, 0.5, 0.9]) {
        for (const down of [0.1, 0.5, 0.9]) {
          await tab.run(() => document.querySelector("#die-3").scrollIntoView({ block: "center" }));
          const [die] = await tab.boxes("#die-3");
          await tab.press(die.x + across * die.width, die.y + down * die.height);
          assert.deepEqual(await tab.texts(".moves p"), ["Sun took a 4."]);
          await tab.run(() => document.querySelector(".undo").click());
        }
      }
    });
  }

  await test("on a phone with a font of 24, the top bar's buttons are whole, and clear of the title", async () => {
    const tab = await open({ saved: { game: savedGame("classic", 0) }, isTouch: true });
    await tab.setScreen(24, 390, 844);
    const [title] = await tab.boxes("h1"), buttons = await tab.boxes(".page > header button");
    assert.equal(buttons.length, 5);
    for (const button of buttons) {
      assert(button.left >= 0 && button.right <= 390 && button.top >= 0, "a button is cut off");
      assert(!overlap(button, title), "a button is on the title");
    }

    assert(await tab.run(() => document.querySelector("h1").scrollWidth) <= Math.ceil(title.width));
  });

  await test("a tap just inside the top of −1 chooses the nudge, and takes no die from the rim", async () => {
    const tab = await open({ saved: { game: savedGame("wide", 2) }, isTouch: true });
    await tab.setScreen(16, 412, 915);
    const [button] = await tab.boxes(".nudge-buttons button");
    await tab.press(button.x + button.width / 5, button.y + 3);
    await tab.waitFor("[aria-pressed='true'], #die-4.taken");
    assert.deepEqual(await tab.texts(".picks"), ["24 picks left", "24 picks left"]);
    assert.deepEqual(await tab.texts("[aria-pressed='true']"), ["−1"]);
  });

  await test("at 700 by 900, Sun's score is well clear of Moon's name, and the star bonus shows", async () => {
    const tab = await open({ saved: { game: savedGame("classic", 0) } });
    await tab.setScreen(16, 700, 900);
    const [score] = await tab.boxes(".seat-first .banked"), [name] = await tab.boxes(".player.seat-second h2");
    assert(name.left - score.right >= 40, "Sun's score is against Moon's name");
    assert.equal((await tab.boxes(".rung")).filter(rung => rung.width > 0).length, 12);
  });
});
