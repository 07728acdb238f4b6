#!/usr/bin/env node
// Edits the issue, kills the browser, and expects the edits to be there when it starts again. A page
// test can't kill its browser, so this drives Chromium over its debugging pipe.
import assert from "node:assert/strict";
import { spawn } from "node:child_process";
import { once } from "node:events";
import fs from "node:fs";
import http from "node:http";
import os from "node:os";
import path from "node:path";
import { setTimeout as sleep } from "node:timers/promises";

const { SITE, CHROME_PATH = "chromium" } = process.env;
const contentTypes = { ".html": "text/html", ".js": "text/javascript", ".css": "text/css" };
const profile = fs.mkdtempSync(path.join(os.tmpdir(), "killed-browser-"));
let browser;

const server = http.createServer((request, response) => {
  const file = path.join(SITE, request.url === "/" ? "index.html" : path.normalize(request.url));
  if (!fs.existsSync(file)) return response.writeHead(404).end();
  response.setHeader("content-type", contentTypes[path.extname(file)] ?? "text/plain");
  response.end(fs.readFileSync(file));
});
await once(server.listen(0, "127.0.0.1"), "listening");
const url = `http://127.0.0.1:${server.address().port}/`;

// It has a process group of its own, so that the helpers that write its storage die with it.
function killBrowser() {
  if (browser?.pid) process.kill(-browser.pid, "SIGKILL");
  browser = undefined;
}

process.on("exit", () => {
  killBrowser();
  fs.rmSync(profile, { recursive: true, force: true, maxRetries: 10 });
});

setTimeout(() => assert.fail("the browser stopped answering"), 180_000);

// Starts the browser, and returns a function that evaluates an expression in the page.
async function openPage() {
  const flags = ["--headless", "--remote-debugging-pipe", `--user-data-dir=${profile}`];
  if (process.getuid() === 0) flags.push("--no-sandbox"); // Chromium has no sandbox for root.
  const stdio = ["ignore", "ignore", "ignore", "pipe", "pipe"];
  browser = spawn(CHROME_PATH, flags, { detached: true, stdio });

  const [commands, replies] = browser.stdio.slice(3);
  const waiting = [];
  let unread = "";
  replies.setEncoding("utf8").on("data", text => {
    const messages = (unread + text).split("\0");
    unread = messages.pop();
    for (const { id, result } of messages.map(it => JSON.parse(it))) waiting[id]?.(result);
  });

  const send = (method, params, sessionId) => new Promise(resolve => {
    const id = waiting.push(resolve) - 1;
    commands.write(JSON.stringify({ id, method, params, sessionId }) + "\0");
  });

  const { targetId } = await send("Target.createTarget", { url });
  const { sessionId } = await send("Target.attachToTarget", { targetId, flatten: true });
  return async expression =>
    (await send("Runtime.evaluate", { expression }, sessionId))?.result.value;
}

async function expectGiantMazes(evaluate, count) {
  const read = () => evaluate(`document.querySelector("[aria-label='Giant maze count']")?.value`);
  for (let tries = 0; tries < 300 && await read() !== count; tries++) await sleep(100);
  assert.equal(await read(), count);
}

// Chromium writes local storage to disk after five seconds, and then only about once a minute. So
// it's the second edit that's at risk.
const evaluate = await openPage();
await expectGiantMazes(evaluate, "2");
for (const count of ["3", "4"]) {
  await evaluate(`document.querySelector("[aria-label='Add Giant maze']").click()`);
  await expectGiantMazes(evaluate, count);
  await sleep(7000);
}

const ended = once(browser, "exit");
killBrowser();
await ended;
await expectGiantMazes(await openPage(), "4");
process.exit(0);
