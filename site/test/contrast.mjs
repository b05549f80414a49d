#!/usr/bin/env node
// In a high-contrast theme, the sliders show without the focus, and the buttons have edges.
import { inChromium, saved, startingSwings, the43 } from "./support/chromium.mjs";

// This runs in the page, and looks for each control in a picture of the window.
async function unseenControls(png) {
  const picture = await createImageBitmap(new Blob([Uint8Array.from(atob(png), (c) => c.charCodeAt(0))]));
  const canvas = new OffscreenCanvas(picture.width, picture.height).getContext("2d");
  canvas.drawImage(picture, 0, 0);
  const color = (x, y) => canvas.getImageData(Math.floor(x), Math.floor(y), 1, 1).data;
  const paper = document.querySelector("dialog")?.getBoundingClientRect();
  const page = paper ? color(paper.left + 6, paper.top + paper.height / 2) : color(0, 0);
  const shows = (x, y) => color(x, y).some((part, index) => Math.abs(part - page[index]) > 60);

  const controls = (document.querySelector("dialog") ?? document).querySelectorAll("button, [type=range]");
  return [...controls].flatMap((control) => {
    const { left, right, top, bottom, width } = control.getBoundingClientRect();
    const [across, down] = [(left + right) / 2, (top + bottom) / 2];
    if (control.type === "range") {
      const share = (control.value - control.min) / (control.max - control.min);
      const parts = { track: shows(right - 9, down), thumb: shows(left + 9 + share * (width - 18), down - 6) };
      return Object.keys(parts).filter((part) => !parts[part]).map((part) => `${control.id} has no ${part}`);
    }

    const hasEdge = (y, inward) => [0, 1, 2].some((depth) => shows(across, y + depth * inward));
    return hasEdge(top, 1) && hasEdge(bottom, -1) ? [] : [`"${control.ariaLabel || control.textContent}" has no edges`];
  });
}

async function openDialog(button) {
  document.querySelector(button).click();
  while (!document.querySelector("dialog[open]")) await new Promise(requestAnimationFrame);
  await Promise.all(document.getAnimations().map((animation) => animation.finished));
}

// Each has a round to open, and may have a button to press.
const scenes = {
  "nothing played": [],
  "a finished round": [saved(startingSwings, the43)],
  "starting over": [saved(startingSwings, the43), "[aria-label='Start this course over']"],
  "borrowing": [saved(startingSwings, the43), ".wall > .link"],
  "the help": [undefined, "[aria-label='How to play']"],
};

await inChromium(async (tab, report) => {
  await tab.resize({ width: 1280, height: 800 });
  for (const scheme of ["light", "dark"]) {
    await tab.setMedia({ "forced-colors": "active", "prefers-color-scheme": scheme });
    for (const [scene, [round, button]] of Object.entries(scenes)) {
      await tab.open(round);
      if (button) await tab.run(openDialog, button);
      const { data } = await tab.send("Page.captureScreenshot");
      report({ scheme, scene }, await tab.run(unseenControls, data));
    }
  }
});
