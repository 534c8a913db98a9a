#!/usr/bin/env node
// A saved drawing has to tell a friend all that the picture from outside does. This opens each file
// with no style sheet, and measures it.
import { withTab } from "./helpers/chromium.mjs";
import { roomsOf, widestName, withNamed } from "./helpers/links.mjs";
import { nextDraw, open, press, report, saveDrawing } from "./helpers/scenes.mjs";
import { countSeenBeds } from "./helpers/seen_beds.mjs";

await withTab(async tab => {
  // Each of these is saved from outside by Day, or during a visit by Night.
  for (const [people, radius, spin, visited] of [
    [1200, 80, 33],
    [1200, 80, 33, "0-5"],
    [420, 80, 33, "4-6"],
    [545, 50, 40, "1-3"],
    [125, 75, 60, "4-1"],
    [2000, 250, 18, "2-70"],
  ]) {
    const scene = `${people} people at ${radius} m, saved ${visited ? `at ${visited}` : "from outside"}`;
    const address = `/?people=${people}&radius=${radius}&spin=${spin}`;

    // With a sign at every room, whatever crosses a deck crosses a sign.
    await open(tab, withNamed(address, await roomsOf(tab, address), widestName));
    if (visited) await visitByNight(tab, ...visited.split("-"));
    const decks = await tab.run(() => [...document.querySelectorAll(".deck-table tbody tr")].map(row => row.innerText));
    await show(tab, await saveDrawing(tab), radius > 100 ? 4 : 2);

    const notes = await tab.run(readNotes, radius);
    const labels = decks.map(row => row.match(/^\s*(\D+\d?)\s+(\d+) m\s+(\S+ g)/).slice(1));
    const areTrue = notes.labels.length === labels.length && labels.every(([name, floor, gravity], at) =>
      notes.labels[at].text === `${name} ${gravity}` && Math.abs(floor - 4 - notes.labels[at].pinnedAt) < 3);
    report(areTrue, `${scene}: ${notes.labels.length} of ${labels.length} decks are labeled, and truly`);
    report(Math.abs(notes.scale - 20) < 0.1, `${scene}: the scale of 20 m is ${notes.scale.toFixed(1)} m long`);
    report(notes.areUpright, `${scene}: the notes are upright and whole`);

    const covered = await tab.run(pixelsOfSignsCovered);
    report(covered === 0, `${scene}: ${covered} pixels of the signs are covered`);

    const cut = await tab.run(signsCutShort, widestName);
    report(cut === 0, `${scene}: ${cut} signs have a letter that's missing, or off their board or room`);

    // A bed should look as it does with nothing drawn over the wheel.
    const { data } = await tab.send("Page.captureScreenshot", { optimizeForSpeed: true });
    await tab.run(() => document.querySelectorAll(".notes, .sign, .kept-mark").forEach(part => part.remove()));
    const seen = await tab.run(countSeenBeds, data, ".bed", "body");
    report(seen + notes.waiting === people, `${scene}: ${seen} beds seen + ${notes.waiting} waiting`);
  }
});

async function visitByNight(tab, deck, slot) {
  await press(tab, "Night");
  await tab.run(segment => {
    document.querySelector(segment).dispatchEvent(new MouseEvent("click", { bubbles: true }));
  }, `[data-deck='${deck}'] [data-slot='${slot}']`);
  await nextDraw(tab);
}

// Puts the file on a blank page, which it fills.
async function show(tab, file, deviceScaleFactor) {
  await tab.send("Page.navigate", { url: "about:blank" });
  await tab.send("Emulation.setDeviceMetricsOverride", { width: 1000, height: 1000, deviceScaleFactor, mobile: false });
  await tab.run(file => {
    document.body.style = "position: fixed; inset: 0; margin: 0; display: grid";
    document.body.append(new DOMParser().parseFromString(file, "image/svg+xml").documentElement);
  }, file);
  await nextDraw(tab);
}

// This runs in the page. Lengths are in meters, going by the rim's `radius`.
function readNotes(radius) {
  const box = element => element.getBoundingClientRect();
  const rim = document.querySelector("[data-deck='0'] .segment > path");
  const fromAxle = ({ x, y }) => Math.hypot(x - 500, y - 500);
  const meter = fromAxle(rim.getPointAtLength(0).matrixTransform(rim.getScreenCTM())) / radius;

  const texts = [...document.querySelectorAll("text")].filter(text => !text.closest(".sign"));
  const bar = texts.some(text => text.textContent === "20 m") && document.querySelector(".scale-bar");
  const waiting = texts.map(text => text.textContent.match(/^([\d,]+) \w+ waiting for a bed$/)).find(Boolean);
  return {
    labels: [...document.querySelectorAll(".callout")].map(callout => ({
      text: [...callout.querySelectorAll("text")].map(text => text.textContent).join(" "),
      pinnedAt: fromAxle(new DOMPoint().matrixTransform(callout.querySelector(".pin").getScreenCTM())) / meter,
    })),
    scale: bar ? box(bar).width / meter : 0,
    waiting: Number(waiting?.[1].replace(",", "") ?? 0),
    areUpright: texts.every(text => {
      const { a, b, d } = text.getScreenCTM(), { x, y, right, bottom } = box(text);
      text.style.pointerEvents = "all";
      const isWhole = [x + 2, right - 2].every(end => document.elementFromPoint(end, (y + bottom) / 2) === text);
      return a > 0 && d > 0 && Math.abs(b) < 1e-4 && isWhole;
    }),
  };
}

// This runs in the page.
function signsCutShort(name) {
  return [...document.querySelectorAll(".sign")].filter(sign => {
    const [deck, slot] = sign.dataset.sign.split("-");
    const walls = document.querySelector(`[data-deck='${deck}'] [data-slot='${slot}'] > path`).getBBox();
    const text = sign.querySelector("text"), board = sign.querySelector(".board");

    // The sign and the walls are both drawn as if their room were at the bottom of the wheel.
    return text.textContent !== name || [...new Intl.Segmenter().segment(name)].some(({ index }) => {
      const ends = [text.getStartPositionOfChar(index), text.getEndPositionOfChar(index)];
      return ends[0].x === ends[1].x || ends.some(end => !board.isPointInStroke(end) || Math.abs(end.x) > walls.width / 2);
    });
  }).length;
}

// This runs in the page. Wherever the signs alone are opaque, the whole file should look the same.
async function pixelsOfSignsCovered() {
  const file = document.querySelector("svg").cloneNode(true);
  const whole = await draw(file);
  file.setAttribute("visibility", "hidden");
  for (const sign of file.querySelectorAll(".sign")) sign.setAttribute("visibility", "visible");
  const alone = await draw(file);

  let covered = 0;
  for (let at = 0; at < alone.length; at += 4) {
    if (alone[at + 3] === 255 && [0, 1, 2].some(color => Math.abs(whole[at + color] - alone[at + color]) > 40)) covered++;
  }

  return covered;

  async function draw(drawing) {
    const markup = new XMLSerializer().serializeToString(drawing);
    const image = Object.assign(new Image(), { src: `data:image/svg+xml,${encodeURIComponent(markup)}` });
    await image.decode();
    const pen = new OffscreenCanvas(2000, 2000).getContext("2d", { willReadFrequently: true });
    pen.drawImage(image, 0, 0, 2000, 2000);
    return pen.getImageData(0, 0, 2000, 2000).data;
  }
}
