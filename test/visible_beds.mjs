#!/usr/bin/env node
// The beds that can be seen, plus the unhoused, equal the population. A page test can't read an
// SVG's pixels, so this counts the beds in screenshots of the built site.
import { withTab } from "./helpers/chromium.mjs";
import { expectABedEach, magnified, nextDraw, open, press, report, screens, seenBeds, useStyle } from "./helpers/scenes.mjs";

const outpost = "/?people=160&radius=57&spin=36&without=gym";

// Each of these has to lower the count, or the other checks would prove nothing.
const waysToHide = [
  ".bed { opacity: 0 }",
  ".bed { opacity: 0.2 }",
  ".bed { visibility: hidden }",
  ".bed { clip-path: circle(0) }",
  ".bed { filter: blur(4px) }",
  ".bed { scale: 0.1 }",
  ".bed:nth-child(7) { display: none }",
  ".bed { animation: vanish 1s 1000s forwards } @keyframes vanish { to { opacity: 0 } }",
  "#bed * { fill: #fbdcae; stroke: #fbdcae }",
  "#cutaway { scale: 0.1 }",
  "#cutaway { translate: 0 40% }",
  "#stage::after { content: ''; position: absolute; inset: 0; background: white; pointer-events: none }",
];

await withTab(async tab => {
  for (const [name, screen] of Object.entries(screens)) {
    await open(tab, outpost, screen);
    await expectABedEach(tab, `the Outpost on ${name}`, 160);
  }

  await open(tab, "/");
  await expectABedEach(tab, "the first design", 420);
  await open(tab, "/?people=2000&radius=234&spin=20", magnified);
  await expectABedEach(tab, "the City", 2000);
  await open(tab, "/?people=1200");
  await expectABedEach(tab, "a crowded station", 1200);

  await checkEverySize(tab);
  await checkNarrowScreens(tab);
  await checkWhileInUse(tab);
  await checkWaysToHide(tab);
});

// The larger the ring, the smaller its beds are beside whatever is drawn over it.
async function checkEverySize(tab) {
  for (const [radius, spin] of [[50, 40], [100, 30], [150, 24], [200, 21], [250, 19]]) {
    await open(tab, `/?people=2000&radius=${radius}&spin=${spin}`, radius > 100 ? magnified : screens["a laptop"]);
    await expectABedEach(tab, `a full ring of ${radius} m`, 2000);
  }
}

// The smaller the picture, the nearer the buttons in its corner come to the wheel. It's smallest on a
// phone, and where the dials first go beside it.
async function checkNarrowScreens(tab) {
  for (const width of [320, 360, 740]) {
    await open(tab, "/?people=1200", { width, height: 740, density: 4 });
    await expectABedEach(tab, `a crowded station on a screen of ${width} px`, 1200);
  }
}

async function checkWhileInUse(tab) {
  const firstBedroom = "[data-deck='0'] > :nth-child(1 of [data-part=bedrooms])";

  await open(tab, outpost);
  await press(tab, "Night");
  await expectABedEach(tab, "the Outpost by night", 160);

  await press(tab, "Day");
  const box = await tab.run(room => document.querySelector(room).getBoundingClientRect().toJSON(), firstBedroom);
  await pointAt(tab, box.x + box.width / 2, box.y + box.height / 2);
  await expectABedEach(tab, "the Outpost with the pointer on a bedroom", 160);
  await pointAt(tab, 0, 0);

  await press(tab, "Watch it turn");
  await tab.run(() => {
    const [turning] = document.querySelector(".turning").getAnimations();
    turning.pause();
    turning.currentTime = 2000;
  });
  await expectABedEach(tab, "the Outpost as it turns", 160);

  await press(tab, "Bedrooms 10");
  const seen = await seenBeds(tab, `${firstBedroom} .bed`);
  report(seen === 16, `inside a bedroom: ${seen} of its 16 beds are seen`);
}

async function checkWaysToHide(tab) {
  await open(tab, outpost);
  for (const style of waysToHide) {
    await useStyle(tab, style);
    const seen = await seenBeds(tab);
    report(seen < 160, `${seen} of 160 beds are seen with ${style}`);
  }

  await useStyle(tab, "");
  await expectABedEach(tab, "the Outpost with those styles gone", 160);
}

async function pointAt(tab, x, y) {
  await tab.send("Input.dispatchMouseEvent", { type: "mouseMoved", x, y });
  await nextDraw(tab);
}
