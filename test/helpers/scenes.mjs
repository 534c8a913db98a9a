// Opens the page on a screen, and checks the beds that can be seen there.
import { countSeenBeds } from "./seen_beds.mjs";

// There's one for each of the page's layouts, since a style may hold in only one of them.
export const screens = {
  "a laptop": { width: 1366, height: 768 },
  "a large, dark screen": { width: 1920, height: 1080, density: 1, scheme: "dark" },
  "a tablet with reduced motion": { width: 900, height: 1100, motion: "reduce" },
  "a phone": { width: 390, height: 800, density: 3 },
  "paper": { width: 800, height: 1100, media: "print" },
};

// A large ring's beds are about a pixel thick on a laptop, and blur into whatever is next to them.
export const magnified = { ...screens["a laptop"], density: 4 };

export async function expectABedEach(tab, scene, population) {
  const seen = await seenBeds(tab);
  const unhoused = await tab.run(() => Number(document.querySelectorAll(".sum b")[1].textContent.replace(",", "")));
  report(seen + unhoused === population, `${scene}: ${seen} beds seen + ${unhoused} unhoused, of ${population}`);
}

export function report(isRight, finding) {
  console.log(`${isRight ? "ok" : "FAILED"}: ${finding}`);
  if (!isRight) process.exitCode = 1;
}

export async function seenBeds(tab, selector = ".bed") {
  // An animation that's long, late or endless could hide the beds after the picture was taken.
  if (!await waitForAnimations(tab, 3000)) {
    console.log("The page is still animated after 3 s, so no bed counts as seen.");
    return 0;
  }

  const { data } = await tab.send("Page.captureScreenshot", { optimizeForSpeed: true });
  return tab.run(countSeenBeds, data, selector, ".plate");
}

export async function open(tab, address, screen = screens["a laptop"]) {
  const { width, height, density = 2, media = "screen", scheme = "light", motion = "no-preference" } = screen;
  const features = [{ name: "prefers-color-scheme", value: scheme }, { name: "prefers-reduced-motion", value: motion }];

  // A browser doesn't load the page again for an address that's the same up to its #, which is where
  // the names are. So this leaves for another of the site's files first.
  await tab.visit("/icon.svg");
  await tab.send("Emulation.setDeviceMetricsOverride", { width, height, deviceScaleFactor: density, mobile: false });
  await tab.send("Emulation.setEmulatedMedia", { media, features });
  await tab.visit(address);
  await tab.run(async () => {
    while (!document.getElementById("cutaway")) await new Promise(requestAnimationFrame);
  });
  await nextDraw(tab);
}

export async function press(tab, label) {
  await tab.run(label => {
    [...document.querySelectorAll("button")].find(button => button.textContent.trim() === label).click();
  }, label);
  await nextDraw(tab);
}

export function nextDraw(tab) {
  return tab.run(() => new Promise(resolve => requestAnimationFrame(() => requestAnimationFrame(resolve))));
}

// Gives false, and doesn't wait, if one that's running lasts longer than `mostMs`.
export function waitForAnimations(tab, mostMs = Number.MAX_VALUE) {
  return tab.run(async mostMs => {
    const running = document.getAnimations().filter(animation => animation.playState === "running");
    if (running.some(animation => animation.effect.getComputedTiming().endTime > mostMs)) return false;
    await Promise.allSettled(running.map(animation => animation.finished));
    return true;
  }, mostMs);
}

// Gives the text of the file, and downloads nothing.
export async function saveDrawing(tab) {
  await tab.send("Page.setDownloadBehavior", { behavior: "deny" });
  await tab.run(() => {
    const create = URL.createObjectURL;
    window.saved = new Promise(resolve => URL.createObjectURL = file => (resolve(file), create(file)));
  });
  await press(tab, "Save drawing");
  return tab.run(async () => (await window.saved).text());
}

export function useStyle(tab, style) {
  return tab.run(async style => {
    document.adoptedStyleSheets = [await new CSSStyleSheet().replace(style)];
  }, style);
}
