#!/usr/bin/env node
// A press goes to what the player sees under it, and to nothing else, on a screen of any size.
import { inChromium, saved, startingSwings, the43 } from "./support/chromium.mjs";
import { coveredControls, strayPresses } from "./support/presses.mjs";

const screens = [
  { width: 340, height: 640, touch: true },
  { width: 390, height: 844, touch: true },
  { width: 844, height: 390, touch: true },
  { width: 820, height: 1180, touch: true },
  { width: 1280, height: 650 },
  { width: 1280, height: 800 },
  { width: 1920, height: 950 },
  { width: 3840, height: 2020 },
  { width: 1280, height: 650, font: 12 },
  { width: 1280, height: 650, font: 24 },
  { width: 800, height: 1100, font: 24 },
];

const rounds = {
  "nothing played": saved(startingSwings, ""),
  "a finished round": saved(startingSwings, the43, true),
  "the ball at the green's edge": saved([[30, 30], [0, 8], [270, 29]], "3"),
};

await inChromium(async (tab, report) => {
  for (const [round, save] of Object.entries(rounds)) {
    await tab.open(save);
    for (const screen of screens) {
      await tab.resize(screen);
      report({ round, ...screen }, await tab.run(coveredControls));
      report({ round, ...screen }, await tab.run(strayPresses));
    }
  }
});
