#!/usr/bin/env node
// A kept room's mark is drawn over it, and reaches the walls of those beside it. This checks in
// screenshots that it hides no bed.
import { withTab } from "./helpers/chromium.mjs";
import { roomsOf, withKept } from "./helpers/links.mjs";
import { expectABedEach, magnified, open, press, report } from "./helpers/scenes.mjs";

await withTab(async tab => {
  const bedrooms = await roomsOf(tab, "/", "bedrooms");
  for (const [population, marks] of [[420, 27], [400, 25]]) {
    await open(tab, withKept(`/?people=${population}&seed=2`, bedrooms));
    for (const view of ["Day", "Night"]) {
      await press(tab, view);
      await expectMarks(tab, marks);
      await expectABedEach(tab, `${population} people in kept bedrooms, by ${view}`, population);
    }
  }

  // A mark is largest beside its beds on the widest ring, and is bent the most in the hub.
  for (const [address, population, marks, screen] of [
    ["/?people=2000&radius=250&spin=19", 2000, 125, magnified],
    ["/?people=125&radius=75&spin=60", 125, 3],
  ]) {
    await open(tab, withKept(address, await roomsOf(tab, address, "bedrooms")), screen);
    await expectMarks(tab, marks);
    await expectABedEach(tab, `kept bedrooms at ${address}`, population);
  }
});

async function expectMarks(tab, expected) {
  const marks = await tab.run(() => [...document.querySelectorAll(".kept-mark")]
    .filter(mark => mark.checkVisibility({ opacityProperty: true, visibilityProperty: true })).length);
  report(marks === expected, `${marks} of ${expected} marks are showing`);
}
