#!/bin/sh
# Runs the map's script against a stand-in for the browser, whose replies come late or fail.
set -e
if ! command -v node >/dev/null; then
  echo "it needs node" >"$SKIP_FILE"
  exit 0
fi

node --input-type=module - "$(dirname "$0")/../src/map.js" <<'END'
import assert from "node:assert";
import fs from "node:fs";
import { test } from "node:test";
import vm from "node:vm";

const script = fs.readFileSync(process.argv[2], "utf8");
const [CONNECTING, OPEN, CLOSED] = [0, 1, 2];
const settle = () => new Promise(setImmediate);

// An open map, with its own clock in seconds. The server's markup is just its number of pits.
class Page {
  now = 0;
  pits = 0;
  reloads = 0;
  status = {};
  main = { innerHTML: "0" };
  streams = [];
  requests = [];
  timers = new Set();

  constructor(search = "") {
    const streams = this.streams;
    vm.runInNewContext(script, {
      EventSource: class extends EventTarget {
        static OPEN = OPEN;
        static CLOSED = CLOSED;
        readyState = OPEN;
        constructor() { super(); streams.push(this); }
      },
      document: { getElementById: () => this.status, querySelector: () => this.main },
      fetch: (path, options) => this.fetch(path, options?.signal),
      location: { search, reload: () => this.reloads++ },
      setTimeout: (action, ms) => this.after(ms / 1000, action),
      clearTimeout: (timer) => this.timers.delete(timer),
      AbortSignal: { timeout: (ms) => this.abortAfter(ms / 1000) },
    });
  }

  get shown() { return Number(this.main.innerHTML); }
  get isLive() { return this.status.textContent === "Live." && this.status.className === ""; }
  get warns() { return this.status.className === "stale"; }

  after(seconds, action) {
    const timer = { due: this.now + seconds, action };
    this.timers.add(timer);
    return timer;
  }

  abortAfter(seconds) {
    const controller = new AbortController();
    this.after(seconds, () => controller.abort());
    return controller.signal;
  }

  async wait(seconds) {
    for (const end = this.now + seconds; this.now < end; ) {
      this.now++;
      for (const timer of this.timers) {
        if (timer.due > this.now) continue;
        this.timers.delete(timer);
        timer.action();
        await settle();
      }
    }
  }

  // A request is answered with the pits that there were when it was sent.
  fetch(path, signal) {
    return new Promise((resolve, reject) => {
      const request = { path, resolve, pits: this.pits, sentAt: this.now };
      this.requests.push(request);
      signal?.addEventListener("abort", () => {
        this.requests = this.requests.filter((other) => other !== request);
        reject(signal.reason);
      });
    });
  }

  async reply(status = 200, request = this.requests.at(-1)) {
    this.requests = this.requests.filter((other) => other !== request);
    request.resolve({ status, ok: status === 200, text: async () => `${request.pits}` });
    await settle();
  }

  send(name, readyState = OPEN) {
    this.streams.at(-1).readyState = readyState;
    this.streams.at(-1).dispatchEvent(new Event(name));
  }

  addPit() {
    this.pits++;
    this.send("changed");
  }
}

test("a late reply doesn't replace a newer one", async () => {
  const page = new Page();
  page.addPit();
  page.addPit();
  while (page.requests.length > 0) await page.reply();
  assert(page.shown === 2 && page.isLive);
});

test("each refresh asks for the pits under the page's own filter", async () => {
  for (const search of ["", "?since=2027-01-01T00:00:00%2B01:00&aspect=N"]) {
    const page = new Page(search);
    page.addPit();
    assert.equal(page.requests[0].path, `/map/pits${search}`);
  }
});

test("a refresh that fails is shown, and tried again", async () => {
  const page = new Page();
  page.addPit();
  await page.reply(503);
  assert(page.shown === 0 && page.warns);
  await page.wait(5);
  await page.reply();
  assert(page.shown === 1 && page.isLive);
});

test("a stream that's refused is opened again, and the map isn't called live meanwhile", async () => {
  const page = new Page();
  page.send("error", CLOSED);
  await page.reply();
  assert(page.warns);
  await page.wait(5);
  assert.equal(page.streams.length, 2);
});

test("an ended session goes back to the login form", async () => {
  const page = new Page();
  page.send("changed");
  await page.reply(401);
  assert.equal(page.reloads, 1);
});

test("a refresh that's never answered is shown, and tried again", async () => {
  const page = new Page();
  page.send("changed");
  await page.reply();
  page.addPit();
  await page.wait(30);
  assert(page.warns);
  await page.wait(5);
  await page.reply();
  assert(page.shown === 1 && page.isLive);
});

test("a pit is shown even if the stream has died without an error", async () => {
  const page = new Page();
  page.send("changed");
  await page.reply();
  page.pits++;
  await page.wait(30);
  while (page.requests.length > 0) await page.reply();
  assert.equal(page.shown, 1);
});

test("pits are shown while they arrive faster than the replies", async () => {
  const page = new Page();
  for (let second = 0; second < 60; second++) {
    page.addPit();
    await page.wait(1);
    const answered = page.requests.filter((request) => page.now - request.sentAt >= 2);
    for (const request of answered) await page.reply(200, request);
  }

  assert(page.shown >= 55);
});

test("a quiet map asks twice a minute, and isn't redrawn", async () => {
  const page = new Page();
  for (let pit = 0; pit < 3; pit++) {
    page.addPit();
    await page.reply();
  }

  page.main.innerHTML = "untouched";
  let asked = 0;
  for (let second = 0; second < 600; second++) {
    await page.wait(1);
    for (; page.requests.length > 0; asked++) await page.reply();
  }

  assert(asked === 20 && page.main.innerHTML === "untouched" && page.isLive);
});

// Returns a function that draws a number below its limit, and repeats with the seed.
function drawFrom(seed) {
  return (limit) => {
    seed = (Math.imul(seed, 1664525) + 1013904223) >>> 0;
    return Math.floor((seed / 2 ** 32) * limit);
  };
}

// Ten minutes of a bad network, and then two of a good one.
async function runBadNetwork(seed) {
  const page = new Page(), draw = drawFrom(seed), pitsAt = [];
  const [pitOdds, slowest, faultOdds] = [[1, 10, 100], [1, 5, 40], [2, 20]].map((it) => it[draw(it.length)]);
  let deadStream, shown = 0;
  for (let second = 0; second < 720; second++) {
    const isBad = second < 600, stream = page.streams.at(-1);
    const isHeard = stream.readyState === OPEN && stream !== deadStream;
    if (isBad && draw(pitOdds) === 0) {
      page.pits++;
      if (isHeard) page.send("changed");
    }

    if (stream.readyState === CONNECTING || !stream.hasBegun) {
      stream.hasBegun = true;
      page.send("changed");
    } else if (isBad && isHeard && draw(20 * faultOdds) === 0) {
      const fault = [CONNECTING, CLOSED, "silence"][draw(3)];
      if (fault === "silence") deadStream = stream;
      else page.send("error", fault);
    }

    for (const request of page.requests) {
      request.fate ??= isBad && draw(faultOdds) === 0 ? [503, "lost"][draw(2)] : 200;
      request.due ??= second + (isBad ? draw(slowest + 1) : 0);
      if (request.fate !== "lost" && request.due <= second) await page.reply(request.fate, request);
    }

    pitsAt.push(page.pits);
    const when = `seed ${seed}, at ${second} s`;
    assert(page.shown >= shown, `${when}: the map went back`);
    assert(!page.isLive || page.shown >= (pitsAt[second - 90] ?? 0), `${when}: live, but lacks a pit`);
    shown = page.shown;
    await page.wait(1);
  }

  assert(page.shown === page.pits && page.isLive, `seed ${seed}: the map didn't catch up`);
}

test("whatever the network does, a live map has each pit within 90 s, and never goes back", async () => {
  for (let seed = 1; seed <= 300; seed++) await runBadNetwork(Math.imul(seed, 2654435761));
});
END
