#!/usr/bin/env node
// Checks the counting of beds in screenshots, by planting styles that hide some.
import { withTab } from "./helpers/chromium.mjs";
import { outpost } from "./helpers/links.mjs";
import { expectABedEach, open, report, seenBeds, useStyle } from "./helpers/scenes.mjs";

// Each of these has to lower the count, or the other scripts' counts would prove nothing.
const waysToHide = [
  ".bed { opacity: 0 }",
  ".bed { opacity: 0.2 }",
  ".bed { visibility: hidden }",
  ".bed { clip-path: circle(0) }",
  ".bed { filter: blur(4px) }",
  ".bed { scale: 0.1 }",
  ".bed:nth-child(7) { display: none }",
  ".bed { animation: vanish 1s 1000s forwards } @keyframes vanish { to { opacity: 0 } }",
  "#bed * { fill: #fbdcae; stroke: #fbdcae }",
  "#cutaway { scale: 0.1 }",
  "#cutaway { translate: 0 40% }",
  "#stage::after { content: ''; position: absolute; inset: 0; background: white; pointer-events: none }",
];

await withTab(async tab => {
  await open(tab, outpost);
  for (const style of waysToHide) {
    await useStyle(tab, style);
    const seen = await seenBeds(tab);
    report(seen < 160, `${seen} of 160 beds are seen with ${style}`);
  }

  await useStyle(tab, "");
  await expectABedEach(tab, "the Outpost with those styles gone", 160);
});
