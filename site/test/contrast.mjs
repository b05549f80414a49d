#!/usr/bin/env node
// In a high-contrast theme, the sliders show without the focus, and the buttons have edges.
import { inChromium } from "./support/chromium.mjs";

// This runs in the page, and looks for each control in a picture of the window.
async function unseenControls(png, selector) {
  const picture = await createImageBitmap(new Blob([Uint8Array.from(atob(png), (c) => c.charCodeAt(0))]));
  const canvas = new OffscreenCanvas(picture.width, picture.height).getContext("2d");
  canvas.drawImage(picture, 0, 0);
  const color = (x, y) => canvas.getImageData(Math.floor(x), Math.floor(y), 1, 1).data;
  const page = color(0, 0);
  const shows = (x, y) => color(x, y).some((part, index) => Math.abs(part - page[index]) > 60);

  return [...document.querySelectorAll(selector)].flatMap((control) => {
    const { left, right, top, bottom, width } = control.getBoundingClientRect();
    const [across, down] = [(left + right) / 2, (top + bottom) / 2];
    if (control.type === "range") {
      const share = (control.value - control.min) / (control.max - control.min);
      const parts = { track: shows(right - 9, down), thumb: shows(left + 9 + share * (width - 18), down - 6) };
      return Object.keys(parts).filter((part) => !parts[part]).map((part) => `${control.id} has no ${part}`);
    }

    const hasEdges = [top, bottom].every((edge) => [-1, 0, 1].some((off) => shows(across, edge + off)));
    return hasEdges ? [] : [`"${control.ariaLabel || control.textContent}" has no edges`];
  });
}

await inChromium(async (tab, report) => {
  await tab.resize({ width: 1280, height: 800 });
  for (const scheme of ["light", "dark"]) {
    await tab.setMedia({ "forced-colors": "active", "prefers-color-scheme": scheme });
    await tab.open();
    const { data } = await tab.send("Page.captureScreenshot");
    report({ scheme }, await tab.run(unseenControls, data, "input, .play"));
  }
});
