#!/usr/bin/env node
// Opens the built site in Chromium with a notebook that's slow to work out, and types meanwhile.
// A page test can't show this, since its worker's jobs run on the page's own thread.
import assert from "node:assert/strict";
import { spawn } from "node:child_process";
import { once } from "node:events";
import fs from "node:fs";
import http from "node:http";
import os from "node:os";
import path from "node:path";
import { setTimeout as sleep } from "node:timers/promises";

// Six plants with nothing noted. Each was crossed with the next, and gave no hidden look.
const notebook = {
  records: {
    genes: { all: ["short", "early", "smooth", "golden"] },
    plants: [1, 2, 3, 4, 5, 6].map(id => ({ id, name: `P${id}` })),
    families: [1, 2, 3, 4, 5].map(mother => ({
      id: 10 + mother,
      parents: { mother, father: mother + 1 },
      counts: ["tall", "late", "bristled", "gray"].map(look => [look, 30]),
    })),
  },
  goal: { target: { all: ["short", "early", "bristled", "golden"] }, confidence: 95, room: 300 },
  next_id: 16,
};

async function until(what, find) {
  const deadline = Date.now() + 120_000;
  while (Date.now() < deadline) {
    const found = await find();
    if (found) return found;
    await sleep(20);
  }

  assert.fail(`gave up waiting for ${what}`);
}

const server = http.createServer((request, response) => {
  const file = path.join(process.env.SITE, request.url === "/" ? "index.html" : request.url);
  if (!fs.existsSync(file)) return response.writeHead(404).end();
  const type = file.endsWith(".js") ? "text/javascript" : "text/html";
  response.writeHead(200, { "content-type": type }).end(fs.readFileSync(file));
});

await once(server.listen(0, "127.0.0.1"), "listening");
const profile = fs.mkdtempSync(path.join(os.tmpdir(), "takes-input-"));

// Chromium's sandbox doesn't run as root.
const chromium = spawn(
  process.env.CHROME_PATH ?? process.env.CHROME ?? "chromium",
  ["--headless", "--remote-debugging-pipe", `--user-data-dir=${profile}`]
    .concat(process.getuid?.() === 0 ? ["--no-sandbox"] : []),
  { stdio: ["ignore", "ignore", "ignore", "pipe", "pipe"] },
);

// Each message on the pipe is JSON, and ends with a zero byte.
const awaited = [];
let unparsed = "";
chromium.stdio[4].setEncoding("utf8").on("data", text => {
  const messages = (unparsed + text).split("\0");
  unparsed = messages.pop();
  for (const message of messages.map(each => JSON.parse(each))) awaited[message.id]?.(message.result);
});

let sessionId;
const send = (method, params) => new Promise(resolve => {
  const id = awaited.push(resolve) - 1;
  chromium.stdio[3].write(`${JSON.stringify({ id, sessionId, method, params })}\0`);
});

const evaluate = async expression => (await send("Runtime.evaluate", { expression }))?.result.value;
const textOf = selector => evaluate(`document.querySelector("${selector}")?.textContent`);

try {
  const { targetId } = await send("Target.createTarget", { url: "about:blank" });
  ({ sessionId } = await send("Target.attachToTarget", { targetId, flatten: true }));
  await send("Page.enable");
  await send("Page.addScriptToEvaluateOnNewDocument", {
    source: `localStorage.notebook = ${JSON.stringify(JSON.stringify(notebook))}`,
  });

  await send("Page.navigate", { url: `http://127.0.0.1:${server.address().port}/` });
  const first = await until("the page", () => textOf(".working, .verdict h2"));
  assert.match(first, /^Working out/, "the page was held up until it had the answer");

  await evaluate(`document.querySelector("#add-plant").click()`);
  await until("the form", () => evaluate(`document.activeElement.matches("dialog input")`));
  await send("Input.insertText", { text: "Meanwhile" });
  assert.equal(await evaluate("document.activeElement.value"), "Meanwhile");
  assert.ok(await textOf(".working"), "the typing was held up until the page had the answer");

  assert.equal(await until("the advice", () => textOf(".verdict h2")), "Cross P1 × P6");
  assert.equal(await textOf(".promise b"), "44.2%");
  assert.equal(await textOf(".working"), undefined);
} finally {
  chromium.kill();
  await once(chromium, "exit");
  server.close();
  fs.rmSync(profile, { recursive: true, force: true, maxRetries: 10 });
}
