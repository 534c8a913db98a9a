#!/usr/bin/env node
// On paper, with backgrounds on or off, text has a contrast of at least 4.5 to 1.
import { withTab } from "./helpers/chromium.mjs";
import { readContrasts } from "./helpers/contrast.mjs";
import { nextDraw, open, report, screens } from "./helpers/scenes.mjs";

const lagoon = "/?people=900&kept=pool.rim1.6#rim1.6=Blue%20Lagoon";

await withTab(async tab => {
  await open(tab, lagoon, screens.paper);
  await click(tab, ".kept-rooms .visit");
  await expectReadable(tab, ["Blue Lagoon", "The water curves", "Kept here.", "84", "It supports 800 of 900", "The wheel is balanced."]);

  await open(tab, "/?people=500", screens.paper);
  await expectReadable(tab, ["It supports all 500 people.", "Widen to 87 m", "Enough for everyone"]);
});

async function click(tab, selector) {
  await tab.run(selector => document.querySelector(selector).click(), selector);
  await nextDraw(tab);
}

async function expectReadable(tab, wanted) {
  await tab.run(() => Promise.allSettled(document.getAnimations().map(animation => animation.finished)));
  for (const backgrounds of [true, false]) {
    const texts = await tab.run(readContrasts, backgrounds);
    for (const words of wanted) {
      const least = Math.min(...texts.filter(({ text }) => text.includes(words)).map(({ contrast }) => contrast));
      report(4.5 <= least && least <= 21, `"${words}" has ${least.toFixed(1)} to 1, with backgrounds ${backgrounds ? "on" : "off"}`);
    }
  }
}
