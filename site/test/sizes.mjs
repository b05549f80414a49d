#!/usr/bin/env node
// The green is large enough to play on, whatever the screen's size and the browser's default font.
import { inChromium, saved, startingSwings, the43 } from "./support/chromium.mjs";
import { coveredControls } from "./support/presses.mjs";

const widths = [1280, 1400, 1536, 1700, 1920, 2560, 5120];
const heights = [650, 800, 950, 1300, 2750];
const fonts = [12, 16, 20, 22, 24];

function measure() {
  const box = (selector) => document.querySelector(selector).getBoundingClientRect();
  return {
    green: box(".playing-green").width,
    miniature: box(".miniature .picture").width,
    playsEnd: box(".plays").bottom,
    overflows: document.documentElement.scrollWidth > document.documentElement.clientWidth,
  };
}

await inChromium(async (tab, report) => {
  await tab.open(saved(startingSwings, the43, true));
  for (const font of fonts) {
    for (const width of widths) {
      for (const height of heights) {
        const screen = { width, height, font };
        await tab.resize(screen);
        const { green, miniature, playsEnd, overflows } = await tab.run(measure);
        const least = Math.max(width >= 1920 && height >= 950 ? 670 : 350, 3 * miniature);
        if (green < least) report(screen, [`the green is ${green} wide, and needs ${least}`]);
        if (overflows) report(screen, ["the page is wider than the window"]);
        if (height === 800 && playsEnd > height) report(screen, ["the play buttons are off the screen"]);
        report(screen, await tab.run(coveredControls));
      }
    }
  }
});
