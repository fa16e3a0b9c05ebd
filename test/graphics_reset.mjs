#!/usr/bin/env node
// After the browser resets its graphics, the map has to look just as it did. A page test can't wipe
// a canvas or stop the GPU's process, so this drives Chromium itself, on the built site.
import { spawn } from "node:child_process";
import { once } from "node:events";
import { mkdtempSync, readFileSync, rmSync } from "node:fs";
import { createServer } from "node:http";
import { tmpdir } from "node:os";
import { extname, join } from "node:path";
import { setTimeout as sleep } from "node:timers/promises";

const types = { ".html": "text/html", ".js": "text/javascript", ".css": "text/css", ".svg": "image/svg+xml" };
const server = createServer((request, response) => {
  const { pathname } = new URL(request.url, "http://127.0.0.1");
  const file = join(process.env.SITE, pathname === "/" ? "index.html" : pathname);
  try {
    const body = readFileSync(file);
    response.writeHead(200, { "content-type": types[extname(file)] ?? "text/plain" }).end(body);
  } catch {
    response.writeHead(404).end();
  }
}).listen(0, "127.0.0.1");
await once(server, "listening");

// The canvases are accelerated, by a GPU that's drawn in software.
const profile = mkdtempSync(join(tmpdir(), "lakefront-"));
const chromium = spawn(process.env.CHROME_PATH ?? "chromium", [
  "--headless", "--remote-debugging-pipe", `--user-data-dir=${profile}`, "--window-size=1280,900",
  "--use-gl=angle", "--use-angle=swiftshader", "--enable-unsafe-swiftshader",
  "--ignore-gpu-blocklist", "--enable-gpu-rasterization",
  ...(process.env.STET_NO_BROWSER_SANDBOX ? ["--no-sandbox"] : []),
], { stdio: ["ignore", "ignore", "ignore", "pipe", "pipe"], timeout: 540_000 });
const closed = once(chromium, "close");

// DevTools' messages are JSON, with a zero byte after each.
const waiting = [];
let unread = "";
chromium.stdio[4].setEncoding("utf8").on("data", data => {
  const messages = (unread + data).split("\0");
  unread = messages.pop();
  for (const message of messages.map(text => JSON.parse(text))) waiting[message.id]?.(message);
});

async function send(method, params = {}, sessionId) {
  const reply = new Promise(resolve => waiting.push(resolve));
  chromium.stdio[3].write(JSON.stringify({ id: waiting.length - 1, method, params, sessionId }) + "\0");
  const { result, error } = await Promise.race([reply, closed.then(() => ({ error: "Chromium has gone" }))]);
  if (error) throw new Error(`${method}: ${JSON.stringify(error)}`);
  return result;
}

const { targetId } = await send("Target.createTarget", { url: "about:blank" });
const { sessionId } = await send("Target.attachToTarget", { targetId, flatten: true });

async function evaluate(expression) {
  const { result, exceptionDetails } = await send("Runtime.evaluate", { expression, returnByValue: true }, sessionId);
  if (exceptionDetails) throw new Error(`${expression}: ${result.description}`);
  return result.value;
}

async function until(what, isTrue) {
  const deadline = Date.now() + 60_000;
  while (!(await isTrue())) {
    if (Date.now() > deadline) throw new Error(`Expected that ${what}.`);
    await sleep(250);
  }
}

const shows = text => evaluate(`document.body?.innerText.includes("${text}")`);

async function load() {
  await evaluate(`document.body?.replaceChildren()`);
  await send("Page.navigate", { url: `http://127.0.0.1:${server.address().port}/` }, sessionId);
  await until("the page loads", () => shows("Lakefront"));
}

async function press(label) {
  await until(`"${label}" is there`, () => shows(label));
  await evaluate(`[...document.querySelectorAll("button")].find(it => it.innerText.trim() === "${label}").click()`);
}

// Reading a canvas's own pixels could make Chromium stop accelerating it, so this takes a picture.
async function picture() {
  const clip = await evaluate(`({ ...document.querySelector(".map").getBoundingClientRect().toJSON(), scale: 1 })`);
  return (await send("Page.captureScreenshot", { clip }, sessionId)).data;
}

async function settledPicture() {
  let last;
  await until("the map settles", async () => {
    const earlier = await picture();
    await sleep(1000);
    return earlier === (last = await picture());
  });
  return last;
}

async function testRealResets() {
  await load();
  const before = await settledPicture();
  await evaluate(`restored = 0; addEventListener("contextrestored", () => restored++, true)`);
  for (const reset of [1, 2]) {
    await send("Browser.crashGpuProcess");
    await until("the browser restores every canvas", () => evaluate(`restored >= ${reset} * document.querySelectorAll("canvas").length`));
    await until(`the map is as it was after reset ${reset}`, async () => (await picture()) === before);
  }

  await press("Open the bids");
  await press("Let it rain");
  await until("year 2's rent has faded", async () => (await shows("Year 2")) && !(await shows("+$")));
  const inYearTwo = await settledPicture();
  await load();
  await until("year 2's map was that of a fresh page", async () => (await picture()) === inYearTwo);
}

// The browser restores its canvases one at a time, so each has to come back by itself. This finds
// them in the page, to cover any that's added later.
async function expectEachCanvasBack(scene) {
  const before = await settledPicture();
  const count = await evaluate(`document.querySelectorAll("canvas").length`);
  for (let number = 0; number < count; number++) {
    const canvas = `document.querySelectorAll("canvas")[${number}]`;
    await evaluate(`${canvas}.getContext("2d").reset()`);
    await until(`canvas ${number} is wiped, ${scene}`, async () => (await picture()) !== before);
    await evaluate(`${canvas}.dispatchEvent(new Event("contextrestored"))`);
    await until(`canvas ${number} comes back, ${scene}`, async () => (await picture()) === before);
  }
}

async function testEachCanvas() {
  await load();
  await evaluate(`{
    document.querySelector(".lots button").click();
    const slider = document.querySelector("[type=range]");
    slider.value = 3;
    slider.dispatchEvent(new Event("input", { bubbles: true }));
  }`);
  await until("the forecast shows", () => shows("A guess at the end of year"));
  await expectEachCanvasBack("with a chosen plot and a forecast");

  const moves = Array(16).fill(["open_bids", "rain"]).flat();
  await evaluate(`localStorage.lakefront = '${JSON.stringify({ crater: 1, moves, has_bank: true })}'`);
  await load();
  await until("the game is over", () => shows("The lake is full"));
  await expectEachCanvasBack("once the lake is full");
  await evaluate(`localStorage.clear()`);
}

try {
  await testEachCanvas();
  await testRealResets();
} finally {
  chromium.kill();
  await closed;
  server.close();
  rmSync(profile, { recursive: true, force: true, maxRetries: 5 });
}
