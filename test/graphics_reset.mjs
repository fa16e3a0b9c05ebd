#!/usr/bin/env node
// After Chromium's GPU process crashes, the map has to come back as it was, with no press.
import { until, withChromium } from "./chromium.mjs";

// The canvases are accelerated, by a GPU that's drawn in software.
const flags = [
  "--use-gl=angle", "--use-angle=swiftshader", "--enable-unsafe-swiftshader",
  "--ignore-gpu-blocklist", "--enable-gpu-rasterization",
];

// A GPU doesn't always smooth the same curve in the same way, so a color can be off by a few parts
// in 255. Anything that's missing from the map makes a far larger difference.
const tolerance = 24;

// This runs in the page, and takes two PNGs in base64.
async function largestDifference(...pictures) {
  const [one, other] = await Promise.all(pictures.map(async picture => {
    const image = await createImageBitmap(new Blob([Uint8Array.from(atob(picture), it => it.charCodeAt(0))]));
    const pen = new OffscreenCanvas(image.width, image.height).getContext("2d", { willReadFrequently: true });
    pen.drawImage(image, 0, 0);
    return pen.getImageData(0, 0, image.width, image.height).data;
  }));
  return one.reduce((most, part, at) => Math.max(most, Math.abs(part - other[at])), 0);
}

await withChromium(flags, async ({ send, evaluate, shows, load, press, picture, settledPicture }) => {
  const looksLike = async earlier =>
    (await evaluate(`(${largestDifference})("${earlier}", "${await picture()}")`)) <= tolerance;

  await load();
  const before = await settledPicture();
  await evaluate(`restored = 0; addEventListener("contextrestored", () => restored++, true)`);
  for (const reset of [1, 2]) {
    await send("Browser.crashGpuProcess");
    await until("the browser restores every canvas", () => evaluate(`restored >= ${reset} * document.querySelectorAll("canvas").length`));
    await until(`the map is as it was after reset ${reset}`, () => looksLike(before));
  }

  await press("Open the bids");
  await press("Let it rain");
  await until("year 2's rent has faded", async () => (await shows("Year 2")) && !(await shows("+$")));
  const inYearTwo = await settledPicture();
  await load();
  await until("year 2's map was that of a fresh page", () => looksLike(inYearTwo));
});
