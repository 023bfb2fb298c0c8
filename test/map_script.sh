#!/bin/sh
# Runs the map's script against a stand-in for the browser, whose replies come late or fail.
set -e
if ! command -v node >/dev/null; then
  echo "it needs node" >"$SKIP_FILE"
  exit 0
fi

node --input-type=module - "$(dirname "$0")/../src/map.js" <<'END'
import assert from "node:assert";
import fs from "node:fs";
import vm from "node:vm";

const status = {}, main = {}, streams = [], requests = [], timers = [];
let reloads = 0;

class EventSource extends EventTarget {
  static OPEN = 1;
  static CLOSED = 2;
  readyState = EventSource.OPEN;
  constructor() { super(); streams.push(this); }
}

vm.runInNewContext(fs.readFileSync(process.argv[2], "utf8"), {
  EventSource,
  document: { getElementById: () => status, querySelector: () => main },
  fetch: () => new Promise((resolve) => requests.push(resolve)),
  location: { reload: () => reloads++ },
  setTimeout: (action) => timers.push(action),
});

const send = (name) => streams.at(-1).dispatchEvent(new Event(name));
async function reply(request, code, body) {
  request(new Response(body, { status: code }));
  await new Promise((resolve) => setTimeout(resolve, 100));
}

// A late reply doesn't replace a newer one.
send("changed");
send("changed");
await reply(requests.pop(), 200, "two pits");
await reply(requests.pop(), 200, "one pit");
assert.deepEqual([main.innerHTML, status.className], ["two pits", ""]);

// A refresh that fails is shown, and tried again.
send("changed");
await reply(requests.pop(), 503, "busy");
assert.deepEqual([main.innerHTML, status.className], ["two pits", "stale"]);
timers.pop()();
await reply(requests.pop(), 200, "three pits");
assert.deepEqual([main.innerHTML, status.className], ["three pits", ""]);

// A stream that's refused is opened again, and the map isn't called live meanwhile.
streams[0].readyState = EventSource.CLOSED;
send("error");
await reply(requests.pop(), 200, "three pits");
assert.equal(status.className, "stale");
timers.pop()();
assert.equal(streams.length, 2);

// An ended session goes back to the login form.
send("changed");
await reply(requests.pop(), 401, "");
assert.equal(reloads, 1);
END
