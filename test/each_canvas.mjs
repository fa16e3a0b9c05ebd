#!/usr/bin/env node
// A browser restores its canvases one at a time, so each has to come back by itself. This finds
// them in the page, to cover any that's added later.
import { until, withChromium } from "./chromium.mjs";

await withChromium([], async ({ evaluate, shows, load, picture, settledPicture }) => {
  async function expectEachCanvasBack(scene) {
    const before = await settledPicture();
    const count = await evaluate(`document.querySelectorAll("canvas").length`);
    for (let number = 0; number < count; number++) {
      const canvas = `document.querySelectorAll("canvas")[${number}]`;
      await evaluate(`${canvas}.getContext("2d").reset()`);
      await until(`canvas ${number} is wiped, ${scene}`, async () => (await picture()) !== before);
      await evaluate(`${canvas}.dispatchEvent(new Event("contextrestored"))`);
      await until(`canvas ${number} comes back, ${scene}`, async () => (await picture()) === before);
    }
  }

  await load();
  await evaluate(`{
    document.querySelector(".lots button").click();
    const slider = document.querySelector("[type=range]");
    slider.value = 3;
    slider.dispatchEvent(new Event("input", { bubbles: true }));
  }`);
  await until("the forecast shows", () => shows("A guess at the end of year"));
  await expectEachCanvasBack("with a chosen plot and a forecast");

  const moves = Array(16).fill(["open_bids", "rain"]).flat();
  await evaluate(`localStorage.lakefront = '${JSON.stringify({ crater: 1, moves, has_bank: true })}'`);
  await load();
  await until("the game is over", () => shows("The lake is full"));
  await expectEachCanvasBack("once the lake is full");
});
