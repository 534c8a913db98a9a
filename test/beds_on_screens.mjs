#!/usr/bin/env node
// Checks in screenshots that every bed can be seen, in each of the page's layouts.
import { withTab } from "./helpers/chromium.mjs";
import { outpost } from "./helpers/links.mjs";
import { expectABedEach, open, screens } from "./helpers/scenes.mjs";

await withTab(async tab => {
  for (const [name, screen] of Object.entries(screens)) {
    await open(tab, outpost, screen);
    await expectABedEach(tab, `the Outpost on ${name}`, 160);
  }

  // The smaller the picture, the nearer the buttons in its corner come to the wheel. It's smallest on
  // a phone, and where the dials first go beside it.
  for (const width of [320, 360, 740]) {
    await open(tab, "/?people=1200", { width, height: 740, density: 4 });
    await expectABedEach(tab, `a crowded station on a screen of ${width} px`, 1200);
  }
});
