// Keeps a grid and the queue open, running the script that the server sends with them.
"use strict";
const assert = require("node:assert");
const { spawn } = require("node:child_process");
const { once } = require("node:events");
const { setTimeout: sleep } = require("node:timers/promises");
const { openTab } = require("./tab.js");

const lead = { name: "lee", password: "a long password" };
let server = null;
let cookie = "";

async function start() {
  const env = { ...process.env, LEAD_NAME: lead.name, LEAD_PASSWORD: lead.password };
  server = spawn(process.env.PROGRAM, { env, stdio: ["ignore", "pipe", "ignore"] });
  await once(server.stdout, "data", { signal: AbortSignal.timeout(30_000) });
}

function send(path, options = {}) {
  return fetch(new URL(path, process.env.URL), { ...options, headers: { cookie }, redirect: "manual" });
}

async function post(path, form = {}) {
  const response = await send(path, { method: "POST", body: new URLSearchParams(form) });
  assert.equal(response.status, 303, path);
  return response.headers;
}

const create = async (path, form) => (await post(path, form)).get("location");

async function eventually(what, isTrue) {
  for (const deadline = Date.now() + 20_000; !isTrue(); await sleep(10)) {
    assert(Date.now() < deadline, `it never happened that ${what}`);
  }
}

async function main() {
  await start();
  cookie = (await post("/login", lead)).get("set-cookie").split(";")[0];
  const closet = await create("/closets", { name: "North" });
  const panel = await create(`${closet}/panels`, { name: "Desks", rows: 1, columns: 6 });
  const join = (from, to_port) => create(`${panel}/ports/${from}`, {
    action: "join", to_panel: panel.split("/").pop(), to_port, ticket: "T-7", reason: "a move",
  });

  const [grid, queue] = [await openTab(send, panel), await openTab(send, "/queue")];
  const shades = () => [...grid.shown().matchAll(/<a class='(\w+)'/g)].map(it => it[1]).join(" ");
  const gridShows = expected => eventually(`the grid is "${expected}"`, () => shades() === expected);

  console.log("A request shows as it's filed, and as it's approved.");
  const first = await join(1, 2);
  await gridShows("claimed claimed free free free free");
  await eventually("the queue lists it", () => queue.shown().includes("request 1"));
  await post(`${first}/approve`);
  await gridShows("cabled cabled free free free free");
  await eventually("the queue empties", () => queue.shown().includes("No requests are waiting"));
  assert(!grid.warns() && !queue.warns());

  console.log("A change that's made while a slow refresh is on its way isn't lost or overwritten.");
  let release = null;
  grid.onPageFetched = async body => {
    if (release === null && body.includes("request 2")) await new Promise(it => release = it);
  };
  const second = await join(3, 4);
  await eventually("a refresh is held", () => release !== null);
  let isTold = false;
  for (const stream of grid.streams) stream.addEventListener("changed", () => isTold = true);
  await post(`${second}/approve`);
  await eventually("the page is told of the approval", () => isTold);
  await sleep(200);  // A second refresh, if one were started, would overtake the first.
  release();
  await sleep(200);
  await gridShows("cabled cabled cabled cabled free free");

  console.log("A hidden tab lets its connection go, and catches up when it's shown.");
  grid.setHidden(true);
  assert.equal(grid.streams.size, 0);
  const third = await join(5, 6);
  grid.setHidden(false);
  await gridShows("cabled cabled cabled cabled claimed claimed");

  console.log("A refresh that fails brings a warning, and is tried again.");
  grid.onPageFetched = async () => { throw new TypeError("the network failed"); };
  await post(`${third}/reject`);
  await eventually("the grid warns", grid.warns);
  grid.onPageFetched = async () => {};
  await gridShows("cabled cabled cabled cabled free free");
  await eventually("the warning goes", () => !grid.warns());

  console.log("A page warns while the server is down, and catches up when it's back.");
  server.kill("SIGKILL");
  await once(server, "exit");
  await eventually("both pages warn", () => grid.warns() && queue.warns());
  await start();
  const fourth = await join(2, 6);
  await gridShows("cabled claimed cabled cabled free claimed");
  await eventually("the warnings go", () => !grid.warns() && !queue.warns());
  assert.equal(grid.streams.size, 1);

  console.log("A refresh that's never answered brings a warning, and is tried again.");
  let isStalled = false;
  grid.onPageFetched = () => new Promise(() => isStalled = true);
  await post(`${fourth}/reject`);
  await eventually("a refresh stalls", () => isStalled);
  grid.skipAhead();
  grid.onPageFetched = async () => {};
  await eventually("the grid warns", grid.warns);
  await gridShows("cabled cabled cabled cabled free free");
  await eventually("the warning goes", () => !grid.warns());

  console.log("A request that's withdrawn leaves the grid and the queue.");
  const fifth = await join(5, 6);
  await gridShows("cabled cabled cabled cabled claimed claimed");
  await eventually("the queue lists it", () => queue.shown().includes(`'${fifth}'`));
  await post(`${fifth}/withdraw`);
  await gridShows("cabled cabled cabled cabled free free");
  await eventually("the queue empties", () => queue.shown().includes("No requests are waiting"));

  console.log("A grid redraws as its size is corrected, and leaves the lead's form alone.");
  await post(`${panel}/size`, { rows: 2, columns: 2 });
  await gridShows("cabled cabled cabled cabled");
  await post(`${panel}/size`, { rows: 1, columns: 6 });
  await gridShows("cabled cabled cabled cabled free free");
  assert(!grid.shown().includes("<form"));

  const replies = {
    arrives: async () => {},
    fails: async () => { throw new TypeError("the network failed"); },
    stalls: () => new Promise(() => {}),
  };
  for (const isStreamSilent of [true, false]) {
    for (const [reply, respond] of Object.entries(replies)) {
      console.log(`A page catches up or warns if its stream ${isStreamSilent ? "is silent" : "works"}, and a reply ${reply}.`);
      const tab = await openTab(send, "/queue");
      let fetches = 0;
      tab.onPageFetched = () => ++fetches === 1 ? replies.arrives() : respond();
      await eventually("its first refresh is answered", () => fetches === 1);

      tab.isStreamSilent = isStreamSilent;
      const request = await join(5, 6);
      const isUpToDate = () => tab.shown().includes(`'${request}'`) && !tab.warns();
      if (isStreamSilent) tab.skipAhead();
      await eventually("it asks for the page again", () => fetches > 1);
      if (reply === "stalls") tab.skipAhead();
      await eventually("it catches up or warns", reply === "arrives" ? isUpToDate : tab.warns);

      Object.assign(tab, { isStreamSilent: false, onPageFetched: replies.arrives });
      await eventually("it recovers with the network", isUpToDate);
      tab.setHidden(true);
      await post(`${request}/reject`);
    }
  }
}

process.on("exit", () => server?.kill("SIGKILL"));
main().then(() => process.exit(0), failure => {
  console.error(failure);
  process.exit(1);
});
