// Keeps the element #live up to date, by fetching this page again whenever the server says that
// something has changed. The server also says so as each connection opens, so nothing is missed.
"use strict";

const live = document.getElementById("live");
const offline = document.getElementById("offline");
const retryMs = 3000;
const patienceMs = 30_000;
let events = null;
let isFetching = false;
let isBehind = false;

// Only one fetch runs at a time, so that an old page can't arrive after a newer one.
async function refresh() {
  isBehind = true;
  if (isFetching) return;
  isFetching = true;
  try {
    while (isBehind) {
      isBehind = false;
      const signal = AbortSignal.timeout(patienceMs);
      const response = await fetch(location.href, { cache: "no-store", signal });
      if (!response.ok) throw new Error(`the page got ${response.status}`);
      const page = new DOMParser().parseFromString(await response.text(), "text/html");
      const fresh = page.getElementById("live");
      if (fresh.innerHTML !== live.innerHTML) live.replaceChildren(...fresh.childNodes);
    }
    offline.hidden = events !== null;
  } catch {
    reconnectSoon();
  } finally {
    isFetching = false;
  }
}

function disconnect() {
  if (events !== null) events.close();
  events = null;
}

// A hidden tab lets its connection go, since a browser allows a site only a few.
function connect() {
  if (document.hidden) return disconnect();
  if (events !== null) return;
  events = new EventSource("/changes");
  events.addEventListener("changed", refresh);
  events.addEventListener("error", reconnectSoon);
}

// An EventSource gives up after an error status, so this doesn't leave the retries to it.
function reconnectSoon() {
  offline.hidden = false;
  disconnect();
  setTimeout(connect, retryMs);
}

// A connection can die without a word, and an EventSource doesn't pass on the server's pings.
setInterval(() => { if (events !== null) refresh(); }, patienceMs);

document.addEventListener("visibilitychange", connect);
connect();
