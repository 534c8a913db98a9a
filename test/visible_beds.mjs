#!/usr/bin/env node
// The beds that can be seen, plus the unhoused, equal the population. A page test can't read an
// SVG's pixels, so this counts the beds in screenshots of the built site.
import { withTab } from "./helpers/chromium.mjs";
import { countSeenBeds } from "./helpers/seen_beds.mjs";

const outpost = "/?people=160&radius=57&spin=36&without=gym";

// There's one for each of the page's layouts, since a style may hold in only one of them.
const screens = {
  "a laptop": { width: 1366, height: 768 },
  "a large, dark screen": { width: 1920, height: 1080, density: 1, scheme: "dark" },
  "a tablet with reduced motion": { width: 900, height: 1100, motion: "reduce" },
  "a phone": { width: 390, height: 800, density: 3 },
  "paper": { width: 800, height: 1100, media: "print" },
};

// A large ring's beds are about a pixel thick on a laptop, and blur into whatever is next to them.
const magnified = { ...screens["a laptop"], density: 4 };

// Each of these has to lower the count, or the other checks would prove nothing.
const waysToHide = [
  ".bed { opacity: 0 }",
  ".bed { opacity: 0.2 }",
  ".bed { visibility: hidden }",
  ".bed { clip-path: circle(0) }",
  ".bed { filter: blur(4px) }",
  ".bed { scale: 0.1 }",
  ".bed:nth-child(7) { display: none }",
  ".bed { animation: vanish 1s 1000s forwards } @keyframes vanish { to { opacity: 0 } }",
  "#bed * { fill: #fbdcae; stroke: #fbdcae }",
  "#cutaway { scale: 0.1 }",
  "#cutaway { translate: 0 40% }",
  "#stage::after { content: ''; position: absolute; inset: 0; background: white; pointer-events: none }",
];

await withTab(async tab => {
  for (const [name, screen] of Object.entries(screens)) {
    await open(tab, outpost, screen);
    await expectABedEach(tab, `the Outpost on ${name}`, 160);
  }

  await open(tab, "/");
  await expectABedEach(tab, "the first design", 420);
  await open(tab, "/?people=2000&radius=234&spin=20", magnified);
  await expectABedEach(tab, "the City", 2000);
  await open(tab, "/?people=1200");
  await expectABedEach(tab, "a crowded station", 1200);

  await checkEverySize(tab);
  await checkNarrowScreens(tab);
  await checkWhileInUse(tab);
  await checkWaysToHide(tab);
});

// The larger the ring, the smaller its beds are beside whatever is drawn over it.
async function checkEverySize(tab) {
  for (const [radius, spin] of [[50, 40], [100, 30], [150, 24], [200, 21], [250, 19]]) {
    await open(tab, `/?people=2000&radius=${radius}&spin=${spin}`, radius > 100 ? magnified : screens["a laptop"]);
    await expectABedEach(tab, `a full ring of ${radius} m`, 2000);
  }
}

// The smaller the picture, the nearer the buttons in its corner come to the wheel. It's smallest on a
// phone, and where the dials first go beside it.
async function checkNarrowScreens(tab) {
  for (const width of [320, 360, 740]) {
    await open(tab, "/?people=1200", { width, height: 740, density: 4 });
    await expectABedEach(tab, `a crowded station on a screen of ${width} px`, 1200);
  }
}

async function checkWhileInUse(tab) {
  const firstBedroom = "[data-deck='0'] > :nth-child(1 of [data-part=bedrooms])";

  await open(tab, outpost);
  await press(tab, "Night");
  await expectABedEach(tab, "the Outpost by night", 160);

  await press(tab, "Day");
  const box = await tab.run(room => document.querySelector(room).getBoundingClientRect().toJSON(), firstBedroom);
  await pointAt(tab, box.x + box.width / 2, box.y + box.height / 2);
  await expectABedEach(tab, "the Outpost with the pointer on a bedroom", 160);
  await pointAt(tab, 0, 0);

  await press(tab, "Watch it turn");
  await tab.run(() => {
    const [turning] = document.querySelector(".turning").getAnimations();
    turning.pause();
    turning.currentTime = 2000;
  });
  await expectABedEach(tab, "the Outpost as it turns", 160);

  await press(tab, "Bedrooms 10");
  const seen = await seenBeds(tab, `${firstBedroom} .bed`);
  report(seen === 16, `inside a bedroom: ${seen} of its 16 beds are seen`);
}

async function checkWaysToHide(tab) {
  await open(tab, outpost);
  for (const style of waysToHide) {
    await useStyle(tab, style);
    const seen = await seenBeds(tab);
    report(seen < 160, `${seen} of 160 beds are seen with ${style}`);
  }

  await useStyle(tab, "");
  await expectABedEach(tab, "the Outpost with those styles gone", 160);
}

async function expectABedEach(tab, scene, population) {
  const seen = await seenBeds(tab);
  const unhoused = await tab.run(() => Number(document.querySelectorAll(".sum b")[1].textContent.replace(",", "")));
  report(seen + unhoused === population, `${scene}: ${seen} beds seen + ${unhoused} unhoused, of ${population}`);
}

function report(isRight, finding) {
  console.log(`${isRight ? "ok" : "FAILED"}: ${finding}`);
  if (!isRight) process.exitCode = 1;
}

async function seenBeds(tab, selector = ".bed") {
  // An animation that's long, late or endless could hide the beds after the picture was taken.
  const settles = await tab.run(async () => {
    const running = document.getAnimations().filter(animation => animation.playState === "running");
    if (running.some(animation => animation.effect.getComputedTiming().endTime > 3000)) return false;
    await Promise.allSettled(running.map(animation => animation.finished));
    return true;
  });
  if (!settles) {
    console.log("The page is still animated after 3 s, so no bed counts as seen.");
    return 0;
  }

  const { data } = await tab.send("Page.captureScreenshot", { optimizeForSpeed: true });
  return tab.run(countSeenBeds, data, selector);
}

async function open(tab, address, screen = screens["a laptop"]) {
  const { width, height, density = 2, media = "screen", scheme = "light", motion = "no-preference" } = screen;
  const features = [{ name: "prefers-color-scheme", value: scheme }, { name: "prefers-reduced-motion", value: motion }];
  await tab.send("Emulation.setDeviceMetricsOverride", { width, height, deviceScaleFactor: density, mobile: false });
  await tab.send("Emulation.setEmulatedMedia", { media, features });
  await tab.visit(address);
  await tab.run(async () => {
    while (!document.getElementById("cutaway")) await new Promise(requestAnimationFrame);
  });
  await nextDraw(tab);
}

async function press(tab, label) {
  await tab.run(label => {
    [...document.querySelectorAll("button")].find(button => button.textContent.trim() === label).click();
  }, label);
  await nextDraw(tab);
}

async function pointAt(tab, x, y) {
  await tab.send("Input.dispatchMouseEvent", { type: "mouseMoved", x, y });
  await nextDraw(tab);
}

function useStyle(tab, style) {
  return tab.run(async style => {
    document.adoptedStyleSheets = [await new CSSStyleSheet().replace(style)];
  }, style);
}

function nextDraw(tab) {
  return tab.run(() => new Promise(resolve => requestAnimationFrame(() => requestAnimationFrame(resolve))));
}
