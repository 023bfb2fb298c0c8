// Keeps the map up to date, and says so whenever it can't.
const statusLine = document.getElementById("status");
const retryMs = 5000;
let events;
let latestRequest = 0;

function showStatus(isLive) {
  statusLine.textContent = isLive ? "Live." : "Not connected, so new pits may be missing. Trying again…";
  statusLine.className = isLive ? "" : "stale";
}

async function refresh() {
  const request = ++latestRequest;
  try {
    const response = await fetch("/map/pits");
    if (response.status === 401) return location.reload();
    if (!response.ok) throw new Error(`status ${response.status}`);
    const markup = await response.text();

    // Replies can arrive out of order, and an older one mustn't replace a newer.
    if (request !== latestRequest) return;
    document.querySelector("main").innerHTML = markup;
    showStatus(events.readyState === EventSource.OPEN);
  } catch {
    if (request !== latestRequest) return;
    showStatus(false);
    setTimeout(refresh, retryMs);
  }
}

function listen() {
  events = new EventSource("/updates");
  events.addEventListener("changed", refresh);
  events.addEventListener("error", () => {
    showStatus(false);

    // A browser reconnects by itself, unless it was refused. The refresh notices an ended session.
    if (events.readyState !== EventSource.CLOSED) return;
    refresh();
    setTimeout(listen, retryMs);
  });
}

listen();
