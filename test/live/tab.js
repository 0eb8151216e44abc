// Just enough of a browser to run a page's script against a real server. Its elements come from the
// page's HTML, and its EventSource reads the server's stream, so a name that differs is noticed.
"use strict";
const vm = require("node:vm");

// An element ends at the first closing tag of its kind, which is true of those that have an id.
function parse(html) {
  const elements = new Map();
  for (const [, , id, rest, innerHTML] of html.matchAll(/<(\w+) id="(\w+)"([^>]*)>(.*?)<\/\1>/gs)) {
    elements.set(id, {
      innerHTML,
      hidden: / hidden\b/.test(rest),
      get childNodes() { return [{ outerHTML: this.innerHTML }]; },
      replaceChildren(...nodes) { this.innerHTML = nodes.map(node => node.outerHTML).join(""); },
    });
  }

  return Object.assign(new EventTarget(), { getElementById: id => elements.get(id) ?? null });
}

// It never reconnects by itself, as a real one doesn't after an error status.
function eventSourceClass(get, streams, isSilent) {
  return class extends EventTarget {
    #closing = new AbortController();

    constructor(path) {
      super();
      streams.add(this);
      this.#read(path).catch(() => {}).then(() => {
        if (streams.delete(this)) this.dispatchEvent(new Event("error"));
      });
    }

    close() {
      streams.delete(this);
      this.#closing.abort();
    }

    async #read(path) {
      const response = await get(path, { signal: this.#closing.signal });
      if (!response.ok || !response.headers.get("content-type").startsWith("text/event-stream")) return;

      let unread = "";
      for await (const text of response.body.pipeThrough(new TextDecoderStream())) {
        const events = (unread + text).split("\n\n");
        unread = events.pop();
        if (isSilent()) continue;
        for (const event of events.filter(it => /^data\b/m.test(it))) {
          this.dispatchEvent(new Event(event.match(/^event: ?(.*)$/m)?.[1] ?? "message"));
        }
      }
    }
  };
}

// `get` fetches an address as the person who is signed in.
async function openTab(get, path) {
  const html = await (await get(path)).text();
  const document = Object.assign(parse(html), { hidden: false });
  const longTimers = new Set();
  const tab = {
    streams: new Set(),
    onPageFetched: async () => {},  // A scene can delay or lose the reply here.
    isStreamSilent: false,  // As when the network drops a connection, and tells neither end.
    shown: () => document.getElementById("live").innerHTML,
    warns: () => !document.getElementById("offline").hidden,
    // A timer that's set for a long time goes off only here, so that it can't cover for the stream.
    skipAhead: () => [...longTimers].forEach(timer => timer()),
    setHidden(hidden) {
      document.hidden = hidden;
      document.dispatchEvent(new Event("visibilitychange"));
    },
  };

  const script = await (await get(html.match(/<script src="(.*?)">/)[1])).text();
  vm.runInNewContext(script, {
    document,
    location: { href: path },
    EventSource: eventSourceClass(get, tab.streams, () => tab.isStreamSilent),
    DOMParser: class { parseFromString = parse; },
    setTimeout: (callback, ms) => setTimeout(callback, ms / 10),
    setInterval: callback => longTimers.add(callback),
    AbortSignal: {
      timeout() {
        const limit = new AbortController();
        longTimers.add(() => limit.abort());
        return limit.signal;
      },
    },
    async fetch(address, { signal }) {
      const givenUp = new Promise((_, reject) => signal?.addEventListener("abort", reject));
      givenUp.catch(() => {});  // It may come after the reply.
      const response = await get(address);
      const body = await response.text();
      await Promise.race([tab.onPageFetched(body), givenUp]);
      return new Response(body, { status: response.status });
    },
  });

  return tab;
}

module.exports = { openTab };
