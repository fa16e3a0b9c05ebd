// Drives Chromium on the built site, for the scripts that do what a page test can't.
import { spawn } from "node:child_process";
import { once } from "node:events";
import { mkdtempSync, readFileSync, rmSync } from "node:fs";
import { createServer } from "node:http";
import { tmpdir } from "node:os";
import { extname, join } from "node:path";
import { setTimeout as sleep } from "node:timers/promises";

const types = { ".html": "text/html", ".js": "text/javascript", ".css": "text/css", ".svg": "image/svg+xml" };

export async function until(what, isTrue) {
  const deadline = Date.now() + 120_000;
  while (!(await isTrue())) {
    if (Date.now() > deadline) throw new Error(`Expected that ${what}.`);
    await sleep(250);
  }
}

export async function withChromium(flags, test) {
  const server = createServer((request, response) => {
    const { pathname } = new URL(request.url, "http://127.0.0.1");
    const file = join(process.env.SITE, pathname === "/" ? "index.html" : pathname);
    try {
      const body = readFileSync(file);
      response.writeHead(200, { "content-type": types[extname(file)] ?? "text/plain" }).end(body);
    } catch {
      response.writeHead(404).end();
    }
  }).listen(0, "127.0.0.1");
  await once(server, "listening");

  const profile = mkdtempSync(join(tmpdir(), "lakefront-"));
  const chromium = spawn("chromium", [
    "--headless", "--remote-debugging-pipe", `--user-data-dir=${profile}`, "--window-size=1280,900",
    ...(process.env.STET_NO_BROWSER_SANDBOX ? ["--no-sandbox"] : []), ...flags,
  ], { stdio: ["ignore", "ignore", "ignore", "pipe", "pipe"], timeout: 540_000 });
  const closed = once(chromium, "close");

  // DevTools' messages are JSON, with a zero byte after each.
  const waiting = [];
  let unread = "";
  chromium.stdio[4].setEncoding("utf8").on("data", data => {
    const messages = (unread + data).split("\0");
    unread = messages.pop();
    for (const message of messages.map(text => JSON.parse(text))) waiting[message.id]?.(message);
  });

  async function send(method, params = {}, sessionId) {
    const reply = new Promise(resolve => waiting.push(resolve));
    chromium.stdio[3].write(JSON.stringify({ id: waiting.length - 1, method, params, sessionId }) + "\0");
    const { result, error } = await Promise.race([reply, closed.then(() => ({ error: "Chromium has gone" }))]);
    if (error) throw new Error(`${method}: ${JSON.stringify(error)}`);
    return result;
  }

  const { targetId } = await send("Target.createTarget", { url: "about:blank" });
  const { sessionId } = await send("Target.attachToTarget", { targetId, flatten: true });

  async function evaluate(expression) {
    const { result, exceptionDetails } = await send("Runtime.evaluate", { expression, returnByValue: true, awaitPromise: true }, sessionId);
    if (exceptionDetails) throw new Error(`${expression}: ${result.description}`);
    return result.value;
  }

  const shows = text => evaluate(`document.body?.innerText.includes("${text}")`);

  async function load() {
    await evaluate(`document.body?.replaceChildren()`);
    await send("Page.navigate", { url: `http://127.0.0.1:${server.address().port}/` }, sessionId);
    await until("the page loads", () => shows("Lakefront"));
  }

  async function press(label) {
    await until(`"${label}" is there`, () => shows(label));
    await evaluate(`[...document.querySelectorAll("button")].find(it => it.innerText.trim() === "${label}").click()`);
  }

  // Reading a canvas's own pixels could make Chromium stop accelerating it, so this takes a picture.
  async function picture() {
    const clip = await evaluate(`({ ...document.querySelector(".map").getBoundingClientRect().toJSON(), scale: 1 })`);
    return (await send("Page.captureScreenshot", { clip }, sessionId)).data;
  }

  async function settledPicture() {
    let last;
    await until("the map settles", async () => {
      const earlier = await picture();
      await sleep(1000);
      return earlier === (last = await picture());
    });
    return last;
  }

  try {
    await test({ send, evaluate, shows, load, press, picture, settledPicture });
  } finally {
    chromium.kill();
    await closed;
    server.close();
    rmSync(profile, { recursive: true, force: true, maxRetries: 5 });
  }
}
