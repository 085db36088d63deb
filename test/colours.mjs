#!/usr/bin/env node
// Checks the colours of the built page. A page test can't see what the style sheets paint, so this
// opens the site in Chromium and asks it.
import assert from "node:assert/strict";
import { spawn } from "node:child_process";
import { once } from "node:events";
import { mkdtemp, readFile, rm } from "node:fs/promises";
import { createServer } from "node:http";
import { tmpdir } from "node:os";
import { extname, join } from "node:path";

const coves = ["strand", "pool", "bay", "skerry", "point"];
const rust = "rgb(150, 57, 27)";
const green = "rgb(92, 97, 32)";
const violet = "rgb(107, 63, 134)";

// These five functions run in the page.

// How each match is painted. It follows a fill to its pattern, since two names could share a look.
function shadings(selector) {
  return [...document.querySelectorAll(selector)].map(mark => {
    const { fill, fillOpacity, opacity } = getComputedStyle(mark);
    const pattern = document.getElementById(fill.match(/#([\w-]+)/)?.[1]);
    return {
      colours: [...(pattern?.children ?? [])].map(part => getComputedStyle(part).fill),
      slant: pattern?.getAttribute("patternTransform"),
      fillOpacity,
      opacity,
    };
  });
}

// The verdict's words, and the colours that they're printed in.
function verdict() {
  const line = document.querySelector(".verdict [role=status]");
  const colours = [line, ...line.querySelectorAll("*")].map(part => getComputedStyle(part).color);
  return line.textContent + " " + [...new Set(colours)];
}

function promise(tonnes) {
  const blank = document.querySelector(".verdict input");
  blank.focus();
  blank.select();
  document.execCommand("insertText", false, tonnes);
}

function press(label) {
  const buttons = [...document.querySelectorAll("button")];
  buttons.find(it => (it.ariaLabel ?? it.textContent) === label).click();
}

function strokes(selector) {
  return [...document.querySelectorAll(selector)].map(mark => getComputedStyle(mark).stroke).join();
}

async function checkShadings(run) {
  const washes = new Set();
  for (const cove of coves) {
    const [swatch] = await run(shadings, `.cove-${cove} .swatch rect`);
    assert.equal(swatch.colours.length, 2, `${cove} isn't hatched`);
    assert.ok(!washes.has(swatch.colours[0]), `${cove} is shaded like another cove`);
    washes.add(swatch.colours[0]);

    for (const chart of ["standing", "landed"]) {
      const marks = await run(shadings, `.chart-${chart} .shade-${cove}`);
      assert.ok(marks.length > 0, `${cove} isn't in the ${chart} chart`);
      for (const mark of marks) {
        assert.deepEqual(mark, swatch, `${cove} isn't shaded like its swatch in the ${chart} chart`);
      }
    }
  }
}

// Waits for the page to load or redraw.
async function expectSoon(look, wanted) {
  for (let tries = 0; tries < 300; tries++) {
    if ((await look().catch(() => "")) === wanted) return;
    await new Promise(resume => setTimeout(resume, 50));
  }

  assert.equal(await look(), wanted);
}

function expectVerdict(run, wanted) {
  return expectSoon(() => run(verdict), wanted);
}

async function checkColours({ send, run }) {
  for (const [width, height] of [[1366, 900], [390, 800]]) {
    await send("Emulation.setDeviceMetricsOverride", {
      width, height, deviceScaleFactor: 1, mobile: false,
    });

    await expectVerdict(run, `Broken in 2032, 2034 and 2036. ${rust}`);
    await checkShadings(run);
    await run(promise, "21");
    await expectVerdict(run, `Kept in all ten years. ${green}`);
    await run(promise, "99");
    await expectVerdict(run, `Broken in 2027–2036. ${rust}`);
    await run(promise, "30");
  }

  for (const label of ["Storm in 2029", "Pin this plan", "Storm in 2029"]) await run(press, label);
  await expectSoon(() => run(strokes, ".pinned-tide"), violet);
}

// Opens a tab by the DevTools protocol, whose messages are JSON with a zero byte after each.
async function openTab(chromium, url) {
  const waiting = new Map();
  let lastId = 0, unread = "", sessionId;
  chromium.stdio[4].setEncoding("utf8").on("data", text => {
    const messages = (unread + text).split("\0");
    unread = messages.pop();
    for (const reply of messages.map(it => JSON.parse(it))) waiting.get(reply.id)?.(reply);
  });

  async function send(method, params) {
    const id = ++lastId;
    chromium.stdio[3].write(JSON.stringify({ id, sessionId, method, params }) + "\0");
    const { result, error } = await new Promise(resume => waiting.set(id, resume));
    assert.ifError(error ?? result.exceptionDetails?.exception.description);
    return result;
  }

  async function run(inPage, argument) {
    const expression = `(${inPage})(${JSON.stringify(argument)})`;
    return (await send("Runtime.evaluate", { expression, returnByValue: true })).result.value;
  }

  const { targetId } = await send("Target.createTarget", { url });
  ({ sessionId } = await send("Target.attachToTarget", { targetId, flatten: true }));
  return { send, run };
}

const server = createServer(async (request, response) => {
  const file = join(process.env.SITE, request.url === "/" ? "index.html" : request.url);
  const body = await readFile(file).catch(() => null);
  const type = { ".html": "text/html", ".js": "text/javascript", ".css": "text/css" }[extname(file)];
  response.writeHead(body ? 200 : 404, type ? { "content-type": type } : {}).end(body);
});
await once(server.listen(0, "127.0.0.1").unref(), "listening");

// Chromium's own sandbox won't start in most containers, and it loads nothing but this site.
const profile = await mkdtemp(join(tmpdir(), "resting-shore-"));
const chromium = spawn(
  process.env.CHROME ?? process.env.CHROME_PATH ?? "chromium",
  ["--headless", "--no-sandbox", "--remote-debugging-pipe", `--user-data-dir=${profile}`],
  { stdio: ["ignore", "ignore", "ignore", "pipe", "pipe"], timeout: 120_000 },
);
const closed = once(chromium, "close");

try {
  await checkColours(await openTab(chromium, `http://127.0.0.1:${server.address().port}/`));
  console.log("Each cove has its own shading, and the verdict and the pinned tides their colours.");
} finally {
  chromium.kill();
  await closed;
  await rm(profile, { recursive: true, force: true, maxRetries: 10 });
}
