// Keeps the map up to date, and says so whenever it can't.
const statusLine = document.getElementById("status");
const retryMs = 5000;
const timeoutMs = 30000;

// A stream that has died on the way looks the same as a quiet one, so the map also asks by itself.
const recheckMs = 30000;

let events;
let shownMarkup;
let nextRefresh;
let isRefreshing = false;
let needsAnother = false;

function showStatus(isLive) {
  statusLine.textContent = isLive ? "Live." : "Not connected, so new pits may be missing. Trying again…";
  statusLine.className = isLive ? "" : "stale";
}

async function loadPits() {
  const response = await fetch(`/map/pits${location.search}`, { signal: AbortSignal.timeout(timeoutMs) });
  if (response.status === 401) location.reload();
  if (!response.ok) throw new Error(`status ${response.status}`);
  const markup = await response.text();

  // Replacing it would lose the forecaster's focus and selection.
  if (markup === shownMarkup) return;
  document.querySelector("main").innerHTML = shownMarkup = markup;
}

// Only one request is under way at a time, so an older reply can't replace a newer.
async function refresh() {
  needsAnother = isRefreshing;
  if (isRefreshing) return;

  clearTimeout(nextRefresh);
  isRefreshing = true;
  const isLoaded = await loadPits().then(() => true, () => false);
  isRefreshing = false;

  showStatus(isLoaded && events.readyState === EventSource.OPEN);
  if (needsAnother) return refresh();
  nextRefresh = setTimeout(refresh, isLoaded ? recheckMs : retryMs);
}

function listen() {
  events = new EventSource("/updates");
  events.addEventListener("changed", refresh);
  events.addEventListener("error", () => {
    showStatus(false);

    // A browser reconnects by itself, unless it was refused. The refresh notices an ended session.
    if (events.readyState !== EventSource.CLOSED) return;
    refresh();
    setTimeout(listen, retryMs);
  });
}

listen();
