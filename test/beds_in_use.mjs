#!/usr/bin/env node
// Checks in screenshots that every bed can be seen by night, under the pointer, as the wheel turns
// and from inside.
import { withTab } from "./helpers/chromium.mjs";
import { outpost } from "./helpers/links.mjs";
import { expectABedEach, nextDraw, open, press, report, seenBeds } from "./helpers/scenes.mjs";

await withTab(async tab => {
  const firstBedroom = "[data-deck='0'] > :nth-child(1 of [data-part=bedrooms])";

  await open(tab, outpost);
  await press(tab, "Night");
  await expectABedEach(tab, "the Outpost by night", 160);

  await press(tab, "Day");
  const box = await tab.run(room => document.querySelector(room).getBoundingClientRect().toJSON(), firstBedroom);
  await pointAt(tab, box.x + box.width / 2, box.y + box.height / 2);
  await expectABedEach(tab, "the Outpost with the pointer on a bedroom", 160);
  await pointAt(tab, 0, 0);

  await press(tab, "Watch it turn");
  await tab.run(() => {
    const [turning] = document.querySelector(".turning").getAnimations();
    turning.pause();
    turning.currentTime = 2000;
  });
  await expectABedEach(tab, "the Outpost as it turns", 160);

  await press(tab, "Bedrooms 10");
  const seen = await seenBeds(tab, `${firstBedroom} .bed`);
  report(seen === 16, `inside a bedroom: ${seen} of its 16 beds are seen`);
});

async function pointAt(tab, x, y) {
  await tab.send("Input.dispatchMouseEvent", { type: "mouseMoved", x, y });
  await nextDraw(tab);
}
