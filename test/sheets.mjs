#!/usr/bin/env node
// Prints the built site's door notices to PDF in Chromium, and counts the sheets.
// To look at the PDFs, name a folder for them in PDF_FOLDER.
import assert from "node:assert/strict";
import { spawn } from "node:child_process";
import { once } from "node:events";
import { mkdtempSync, readFile, writeFileSync } from "node:fs";
import { rm } from "node:fs/promises";
import { createServer } from "node:http";
import { tmpdir } from "node:os";
import { extname, join } from "node:path";

const { SITE, CHROME_PATH, PDF_FOLDER, STET_NO_BROWSER_SANDBOX } = process.env;
const types = { ".html": "text/html", ".js": "text/javascript", ".css": "text/css" };

const server = createServer((request, response) => {
  const file = join(SITE, request.url === "/" ? "index.html" : request.url);
  readFile(file, (error, body) => {
    response.writeHead(error ? 404 : 200, { "content-type": types[extname(file)] ?? "text/plain" });
    response.end(body);
  });
}).listen(0, "127.0.0.1");
await once(server, "listening");
const address = `http://127.0.0.1:${server.address().port}/`;

// It goes without its sandbox only where the page tests have been told to.
const sandbox = STET_NO_BROWSER_SANDBOX === "1" ? ["--no-sandbox"] : [];
const profile = mkdtempSync(join(tmpdir(), "sheets-"));
const chromium = spawn(
  CHROME_PATH ?? "chromium",
  ["--headless", ...sandbox, "--remote-debugging-pipe", `--user-data-dir=${profile}`],
  { stdio: ["ignore", "ignore", "ignore", "pipe", "pipe"], timeout: 120_000 },
);

const stopped = once(chromium, "exit");
const waiting = [];
let unread = "", sessionId;
chromium.on("exit", () => waiting.forEach((call) => call.reject(new Error("Chromium stopped"))));
chromium.stdio[4].setEncoding("utf8").on("data", (chunk) => {
  const messages = (unread + chunk).split("\0");
  unread = messages.pop();
  for (const { id, result, error } of messages.map((message) => JSON.parse(message))) {
    if (error) waiting[id].reject(new Error(error.message));
    else waiting[id]?.resolve(result);
  }
});

function send(method, params = {}) {
  return new Promise((resolve, reject) => {
    const id = waiting.push({ resolve, reject }) - 1;
    chromium.stdio[3].write(JSON.stringify({ id, sessionId, method, params }) + "\0");
  });
}

async function evaluate(expression) {
  return (await send("Runtime.evaluate", { expression, returnByValue: true })).result.value;
}

// There may be no page to ask while one is loading.
async function until(expression) {
  for (let tries = 0; tries < 600; tries++) {
    if (await evaluate(expression).catch(() => false)) return;
    await new Promise((resolve) => setTimeout(resolve, 50));
  }
  assert.fail(`never true: ${expression}`);
}

async function click(label) {
  const button = `[...document.querySelectorAll("button:enabled")].find(b => b.textContent == "${label}")`;
  await until(`Boolean(${button})`);
  await evaluate(`${button}.click()`);
}

// Each sheet's size, in millimeters. The printer's own paper is US Letter.
async function printedSheets(name) {
  const pdf = Buffer.from((await send("Page.printToPDF", { preferCSSPageSize: true })).data, "base64");
  if (PDF_FOLDER) writeFileSync(join(PDF_FOLDER, `${name}.pdf`), pdf);
  return [...pdf.toString("latin1").matchAll(/\/MediaBox \[0 0 ([\d.]+) ([\d.]+)\]/g)].map((box) =>
    box.slice(1).map((points) => Math.round((points * 25.4) / 72)).join(" × "),
  );
}

async function expectNotices(name, count) {
  await click("Door notices");
  await until(`document.querySelectorAll(".notice").length == ${count}`);
  assert.deepEqual(await printedSheets(name), Array(count).fill("210 × 297"), name);
}

async function open(title, spaces, doors) {
  const floor = { spaces, doors: doors.map((door, letter) => ({ letter, width: 900, ...door })) };
  const survey = JSON.stringify({ title, code: {}, floor, question: "finished" });
  await evaluate(`localStorage.setItem("survey", ${JSON.stringify(survey)}); document.body.remove()`);
  await send("Page.reload");
  await until(`document.querySelector(".map h2")?.textContent == "${title}"`);
}

const room = (name, length, width) => ({ name, use: "standing", length, width });
const times = (count, make) => Array.from({ length: count }, (_, index) => make(index));

try {
  const { targetId } = await send("Target.createTarget", { url: address });
  ({ sessionId } = await send("Target.attachToTarget", { targetId, flatten: true }));
  await send("Emulation.setEmulatedMedia", { features: [{ name: "prefers-color-scheme", value: "dark" }] });
  await until(`Boolean(document.querySelector(".verdict"))`);

  const report = await printedSheets("report");
  await expectNotices("village hall", 3);
  const colors = (selector, property) =>
    evaluate(`[...new Set([...document.querySelectorAll("${selector}")].map(e => getComputedStyle(e).${property}))]`);
  assert.deepEqual(await colors(".notice, .notice *", "color"), ["rgb(0, 0, 0)"]);
  assert.deepEqual(await colors(".notice", "backgroundColor"), ["rgb(255, 255, 255)"]);
  await click("Back to the report");
  await until(`!document.querySelector(".notice")`);
  assert.deepEqual(await printedSheets("report again"), report);

  await open("Exits", [room("Hall", 30, 30)], times(26, () => ({ from: 0, to: "outside" })));
  await expectNotices("26 exits", 1);

  // The first room has 25 ways out, into the second, and the other ten have none.
  await open(
    "W".repeat(60),
    times(12, (index) => room("W".repeat(38) + index, 5, 4)),
    [{ from: 1, to: "outside" }, ...times(25, () => ({ from: 0, to: { space: 1 } }))],
  );
  await expectNotices("largest", 12);

  // The first room has 5 ways out, into the second, whose 21 exits are further on.
  await open(
    "M".repeat(60),
    times(2, (index) => room("W".repeat(39) + index, 5, 4)),
    times(26, (index) => (index < 5 ? { from: 0, to: { space: 1 } } : { from: 1, to: "outside" })),
  );
  await expectNotices("21 further on", 2);
} finally {
  server.close();
  server.closeAllConnections();
  // Closing the pipe lets it stop its helpers first, which would otherwise go on writing.
  chromium.stdio[3].end();
  await stopped;
  await rm(profile, { recursive: true, force: true, maxRetries: 10 });
}
