#!/usr/bin/env node
// Checks in screenshots that a sign can be read during a visit, and that it hides no bed.
import { withTab } from "./helpers/chromium.mjs";
import { roomsOf, widestName, withNamed } from "./helpers/links.mjs";
import { expectABedEach, magnified, nextDraw, open, press, report, saveDrawing, useStyle, waitForAnimations } from "./helpers/scenes.mjs";

const plainLaptop = { width: 1366, height: 768, density: 1 };
const longest = "Copernicus Lookout 2";

await withTab(async tab => {
  // These have the hub, the shortest ceiling of any other deck, and the smallest drawing.
  for (const [dials, room, name, view] of [
    ["", "pool.rim1.6", "Blue Lagoon", "Day"],
    ["", "observatory.hub.7", longest, "Night"],
    ["", "workshops.hub.5", widestName, "Day"],
    ["people=40&radius=75", "farms.inner1.9", "W".repeat(20), "Day"],
    ["people=40&radius=75", "farms.inner1.9", widestName, "Night"],
    ["people=40&radius=250&spin=19", "bedrooms.rim1.50", longest, "Night"],
  ]) {
    await open(tab, withNamed(`/?${dials}`, [room], name), plainLaptop);
    await press(tab, view);
    await tab.run(() => document.querySelector(".kept-rooms .visit").click());
    const read = await lettersRead(tab);
    report(read === name.replaceAll(" ", ""), `"${read}" is read on the sign of "${name}" at ${room}, by ${view}`);
  }

  // Each of these has to spoil the last sign, or those checks would prove nothing.
  for (const style of [".sign text { opacity: 0.3 }", ".sign text { font-size: 8px }", ".room-card { position: fixed; inset: 0; background: black }"]) {
    await useStyle(tab, style);
    report(await lettersRead(tab) === "", `no letter is read with ${style}`);
  }

  for (const [address, population, screen] of [
    ["/?people=545&radius=50&spin=40", 545],
    ["/?people=125&radius=75&spin=60", 125],
    ["/?people=2000&radius=250&spin=19", 2000, magnified],
  ]) {
    const rooms = await roomsOf(tab, address, "bedrooms");
    await open(tab, withNamed(address, rooms, "<b>Zoë's & 50% #</b>"), screen);
    await expectABedEach(tab, `named bedrooms at ${address}`, population);
    const saved = await signsSaved(tab);
    const areExact = saved.length === rooms.length && saved.every(sign => sign === "<b>Zoë's & 50% #</b>");
    report(areExact, `the saved drawing opens, with ${saved.length} of ${rooms.length} signs`);
  }
});

// A letter is read if it's large enough, and the screenshot has its bright ink on the dark board.
async function lettersRead(tab) {
  await nextDraw(tab);
  await waitForAnimations(tab);
  const { data } = await tab.send("Page.captureScreenshot");
  return tab.run(async screenshot => {
    const leastSize = 15, leastWidth = 7.5;

    const image = Object.assign(new Image(), { src: `data:image/png;base64,${screenshot}` });
    await image.decode();
    const pen = new OffscreenCanvas(image.width, image.height).getContext("2d", { willReadFrequently: true });
    pen.drawImage(image, 0, 0);

    const text = document.querySelector(".sign text"), toScreen = text.getScreenCTM();
    const size = parseFloat(getComputedStyle(text).fontSize) * Math.hypot(toScreen.a, toScreen.b);
    const letters = [...new Intl.Segmenter().segment(text.textContent)];
    return letters.filter(({ index }) => size >= leastSize && isRead(index)).map(letter => letter.segment).join("");

    function isRead(index) {
      const [from, to] = [text.getStartPositionOfChar(index), text.getEndPositionOfChar(index)]
        .map(point => point.matrixTransform(toScreen));
      const width = Math.hypot(to.x - from.x, to.y - from.y);
      if (to.x <= from.x || width < leastWidth) return false;

      const { data } = pen.getImageData((from.x + to.x - width) / 2, (from.y + to.y) / 2 - 12, width, 15);
      const greens = [...data].filter((_, at) => at % 4 === 1);
      return greens.filter(green => green > 170).length >= 8 && greens.some(green => green < 60);
    }
  }, data);
}

// Opens the saved file as strictly as a viewer would, and lists its signs.
async function signsSaved(tab) {
  return tab.run(file => {
    const drawing = new DOMParser().parseFromString(file, "image/svg+xml");
    return drawing.querySelector("parsererror") ? [] : [...drawing.querySelectorAll(".sign")].map(sign => sign.textContent);
  }, await saveDrawing(tab));
}
