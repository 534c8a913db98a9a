#!/usr/bin/env node
// The beds that can be seen, plus the unhoused, equal the population. A page test can't read an
// SVG's pixels, so this counts the beds in screenshots of the built site, for rings of every size.
import { withTab } from "./helpers/chromium.mjs";
import { expectABedEach, magnified, open, screens } from "./helpers/scenes.mjs";

await withTab(async tab => {
  await open(tab, "/");
  await expectABedEach(tab, "the first design", 420);
  await open(tab, "/?people=2000&radius=234&spin=20", magnified);
  await expectABedEach(tab, "the City", 2000);
  await open(tab, "/?people=1200");
  await expectABedEach(tab, "a crowded station", 1200);

  // The larger the ring, the smaller its beds are beside whatever is drawn over it.
  for (const [radius, spin] of [[50, 40], [100, 30], [150, 24], [200, 21], [250, 19]]) {
    await open(tab, `/?people=2000&radius=${radius}&spin=${spin}`, radius > 100 ? magnified : screens["a laptop"]);
    await expectABedEach(tab, `a full ring of ${radius} m`, 2000);
  }
});
