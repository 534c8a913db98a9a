#!/usr/bin/env node
// In any window of at least 320x560, a visit shows the whole room and its sign, close and with
// nothing over them, and each of the card's controls can be used without losing sight of them.
import { withTab } from "./helpers/chromium.mjs";
import { widestName, withNamed } from "./helpers/links.mjs";
import { nextDraw, open, report, useStyle, waitForAnimations } from "./helpers/scenes.mjs";

// These are the smallest, those on each side of a change of layout, and a spread of others.
const windows = [
  ...[320, 353, 736, 737, 1120, 1121, 2560].map(width => [width, 560]),
  [320, 1400], [1121, 1400], [2560, 1440],
  ...Array.from({ length: 8 }, (_, at) => [320 + at * 617 % 1300, 561 + at * 233 % 540]),
];

// The widest sign is under the hub, over the shortest ceiling and on the rim. The last room waits,
// which gives its card the most to say.
const rooms = ["workshops.hub.5", "farms.inner1.9", "bedrooms.rim1.14", "docks.rim2.3"];
const address = withNamed("/?people=40&radius=75&spin=34", rooms, widestName);
const controls = ".room-card :enabled:not([role=menuitem])";

await withTab(async tab => {
  for (const [width, height] of windows) {
    await open(tab, address, { width, height, density: 1, motion: "reduce" });
    const faults = new Set();
    const look = async (moment, wanted) => {
      for (const fault of await faultsSeen(tab, wanted)) faults.add(`${fault} ${moment}`);
    };

    for (const at of rooms.keys()) {
      await tab.run(at => {
        const button = document.querySelectorAll(".kept-rooms .visit")[at];
        button.focus();
        button.click();
      }, at);
      await look("on arriving");
      await refuseAName(tab);
      await look("after a refusal", ".naming input, #name-refusal");
    }

    await useStyle(tab, `.kept-note::after { content: "${"And there is more. ".repeat(100)}" }`);
    const count = await tab.run(controls => document.querySelectorAll(controls).length, controls);
    for (let at = 0; at < count; at++) {
      await tab.run((controls, at) => document.querySelectorAll(controls)[at].focus(), controls, at);
      await look("with a card that says far more", ":focus");
    }

    await useStyle(tab, "");
    await clickTheWheelFromBelow(tab);
    await look("after a click on the foot of the picture");
    report(faults.size === 0, `visits at ${width}x${height}${[...faults].map(fault => `, ${fault}`).join("")}`);
  }

  // Each of these has to be noticed, or those checks would prove nothing.
  for (const style of [
    "#stage::after { content: ''; position: fixed; inset: 0 }",
    "#cutaway { scale: 0.5 }",
    ".window { translate: 0 -60vh }",
  ]) {
    await useStyle(tab, style);
    report((await faultsSeen(tab)).length > 0, `a fault is seen with ${style}`);
  }
});

async function refuseAName(tab) {
  await tab.run(() => document.querySelector(".naming input").focus());
  await tab.send("Input.insertText", { text: "a".repeat(21) });
  await tab.run(() => document.querySelector(".naming").requestSubmit());
}

async function clickTheWheelFromBelow(tab) {
  await tab.run(() => document.querySelector(".toolbar > button").click());
  await nextDraw(tab);
  await tab.run(() => {
    scrollBy({ top: document.querySelector(".window").getBoundingClientRect().bottom - 100, behavior: "instant" });
    document.querySelector("[data-deck='0'] [data-slot='0']").dispatchEvent(new MouseEvent("click", { bubbles: true }));
  });
}

// `wanted` selects the parts of the card that have to be in sight as well.
async function faultsSeen(tab, wanted = ":not(*)") {
  await nextDraw(tab);
  await waitForAnimations(tab);
  return tab.run(wanted => {
    // A point shows the picture if nothing else would take a click there.
    const showsPicture = (x, y) => {
      const top = document.elementFromPoint(x, y);
      return top?.closest(".window") && !top.closest("button");
    };
    const shows = element => (x, y) => element.contains(document.elementFromPoint(x, y));
    const isWhole = (element, showsAt, inset = 0) => {
      const { x, y, width, height } = element.getBoundingClientRect(), steps = [0, 0.25, 0.5, 0.75, 1];
      return steps.every(across => steps.every(down =>
        showsAt(x + inset + across * (width - 2 * inset), y + inset + down * (height - 2 * inset))));
    };

    const room = document.querySelector(".visited"), sign = [...document.querySelectorAll(".sign")].at(-1);
    const hasSign = document.querySelector(".room-card h2 .room-name") !== null;
    const frame = document.querySelector(".window").getBoundingClientRect();
    const leastWidth = Math.max(90, Math.min(frame.width, frame.height) / 4);
    return Object.entries({
      "the room is hidden": !isWhole(room, showsPicture),
      "the room is far off": room.getBoundingClientRect().width < leastWidth,
      "the sign is hidden": hasSign && ![...sign.querySelectorAll(".board, circle, text")].every(part => isWhole(part, showsPicture)),
      "part of the card is hidden": ![...document.querySelectorAll(wanted)].every(part => isWhole(part, shows(part), 5)),
    }).filter(([, isSo]) => isSo).map(([fault]) => fault);
  }, wanted);
}
