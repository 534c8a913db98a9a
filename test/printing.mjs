#!/usr/bin/env node
// On paper, with backgrounds on or off, all text outside the picture has a contrast of at least 4.5
// to 1, except on disabled controls.
import { withTab } from "./helpers/chromium.mjs";
import { readContrasts } from "./helpers/contrast.mjs";
import { nextDraw, open, press, report, screens, useStyle, waitForAnimations } from "./helpers/scenes.mjs";

const lagoon = "/?people=900&kept=pool.rim1.6#rim1.6=Blue%20Lagoon";
const troubled = "/?people=20&without=farms&counts=pool.2&kept=docks.rim1.1-gym.rim4.1-pool.rim1.2.3#rim1.1=Gate";

await withTab(async tab => {
  // A wide sheet has the layout with three columns.
  for (const paper of [screens.paper, { ...screens.paper, width: 1400, scheme: "dark" }]) {
    await open(tab, lagoon, paper);
    await click(tab, ".kept-rooms .visit");
    await expectReadable(tab, ["Blue Lagoon", "The water curves", "Kept here.", "84", "It supports 800 of 900", "The wheel is balanced."]);

    await open(tab, "/?people=500", paper);
    await expectReadable(tab, ["It supports all 500 people.", "Widen to 87 m", "Enough for everyone"]);
    await pointAtAll(tab, "button, input, tr");
    await expectReadable(tab, []);

    await open(tab, troubled, paper);
    await press(tab, "Weight");
    await click(tab, ".kept-rooms .visit");
    await type(tab, ".count input", "x");
    await type(tab, ".naming input", "a".repeat(21));
    await press(tab, "Set name");
    await type(tab, ".dial input:not([type=range])", "99999");
    await expectReadable(tab, ["800", "Waiting to come back", "Not named.", "You haven’t chosen", "99999"]);

    await press(tab, "Village");
    await press(tab, "Choose a part to keep");
    await expectReadable(tab, ["Nothing!"]);
  }

  // Each of these has to be noticed, or those checks would prove nothing.
  for (const [style, backgrounds] of [
    ["h1 { color: #888 }", true],
    ["header { opacity: 0.4 }", true],
    ["header { background: #222 }", true],
    ["h1 { color: white; background: black }", false],
  ]) {
    await useStyle(tab, style);
    report(faintOf(await tab.run(readContrasts, backgrounds)).some(text => text.includes("Ring Station")), `the title is faint with ${style}`);
  }
});

async function click(tab, selector) {
  await tab.run(selector => document.querySelector(selector).click(), selector);
  await nextDraw(tab);
}

async function type(tab, selector, text) {
  await tab.run(selector => {
    document.querySelector(selector).focus();
    document.querySelector(selector).select();
  }, selector);
  await tab.send("Input.insertText", { text });
  await nextDraw(tab);
}

// Whatever the pointer was left on is printed that way.
async function pointAtAll(tab, selector) {
  const { root } = await tab.send("DOM.getDocument");
  await tab.send("CSS.enable");
  const { nodeIds } = await tab.send("DOM.querySelectorAll", { nodeId: root.nodeId, selector });
  for (const nodeId of nodeIds) await tab.send("CSS.forcePseudoState", { nodeId, forcedPseudoClasses: ["hover"] });
  await nextDraw(tab);
}

function faintOf(texts) {
  const faint = texts.filter(({ contrast }) => contrast < 4.5);
  return [...new Set(faint.map(({ text, contrast }) => `"${text.slice(0, 30)}" has ${contrast.toFixed(1)}`))];
}

// All the text is measured, and the `wanted` words show that the page is in the state that was meant.
async function expectReadable(tab, wanted) {
  await waitForAnimations(tab);
  for (const backgrounds of [true, false]) {
    const texts = await tab.run(readContrasts, backgrounds);
    const missing = wanted.filter(words => !texts.some(({ text }) => text.includes(words)));
    const faults = [...faintOf(texts), ...missing.map(words => `"${words}" is missing`)];
    report(faults.length === 0, [`${texts.length} texts with backgrounds ${backgrounds ? "on" : "off"}`, ...faults].join(", "));
  }
}
