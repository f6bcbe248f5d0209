#!/usr/bin/env node
// Runs a large hotel's season through the built server, with its real random draws and disk, and then
// checks the figures that the manager sees, and that each screen's data still comes quickly. It then
// removes a worker, starts the next season, killing the server as it does, and pastes a roster back.
import assert from "node:assert/strict";
import { cpSync, rmSync } from "node:fs";
import { setTimeout as sleep } from "node:timers/promises";
import { invite, killServer, manager, signInManager, startServer, teachAndCheck, timed } from "./support/server.mjs";

const crewCount = 10;
const crewSize = 200; // The most that can be pasted at once.
const topicCount = 12;

await startServer();
await signInManager();
const leader = await invite("Layla", "leader");
const [{ id: leader_id }] = await manager("people/leaders");
const topics = [];
for (let t = 0; t < topicCount; t++) {
  const details = { title: `Topic ${t}`, sample_size: 3, failure_limit: 1 };
  topics.push(await manager("topics/add", { details }));
}

const rosterOf = (c) => Array.from({ length: crewSize }, (_, w) => `${c}-${w}, Worker ${w}`).join("\n");
const draws = new Set();
for (let c = 0; c < crewCount; c++) {
  const crew_id = await manager("crews/add", { details: { name: `Crew ${c}`, leader_id } });
  await manager("workers/add", { crew_id, list: rosterOf(c) });
  for (const [t, topic_id] of topics.entries()) {
    draws.add(await teachAndCheck({ manager, leader }, crew_id, topic_id, t === 0 ? 1 : 0));
  }
}

// Two of a crew's draws would match by chance in about one run in 12,000, so one match is let by.
assert.ok(draws.size >= crewCount * topicCount - 1, "the same names keep being drawn");

const workers = await timed("workers/list");
assert.equal(workers.filter((it) => it.readiness === "fully_cleared").length, crewCount * (crewSize - 1));
assert.equal(workers.filter((it) => it.readiness === "has_failure").length, crewCount);
const [worst] = await timed("failures/report");
assert.deepEqual([worst.title, worst.failed, worst.tested], ["Topic 0", crewCount, crewCount * 3]);
await timed("home/show");
const [first] = await timed("progress/of_crews");
await timed("progress/of_crew", { id: first.listed.id });

// A late hire is ticked for every topic, and then removed. The lessons that they leave empty stay open.
await manager("workers/add", { crew_id: first.listed.id, list: "late-1, Late Hire" });
const hire = (await manager("workers/list")).find((it) => it.name === "Late Hire");
for (const topic_id of topics) {
  const lesson_id = await leader("teaching/start", { crew_id: first.listed.id, topic_id });
  await leader("teaching/tick", { lesson_id, worker_ids: [hire.id], is_present: true });
}
await timed("workers/remove", { seen: await manager("workers/one", { id: hire.id }) });
const failed = await manager("workers/one", { id: workers.find((it) => it.readiness === "has_failure").id });
await assert.rejects(manager("workers/remove", { seen: failed }), /can't be removed/);
assert.deepEqual(await manager("workers/list"), workers);

const plan = { opened_in: 0, name: "Hajj 1448", kept_topics: [], workers_leave: true };
const everyone = crewCount * crewSize;
const seen = { lapsed: everyone * topicCount - crewCount, failures: crewCount, discarded: topicCount, leaving: everyone };
assert.deepEqual(await timed("seasons/preview", { plan }), seen);

// Whether the season has started, which it has to have done whole or not at all.
async function hasStarted() {
  const [{ number }] = await manager("seasons/list");
  const toDo = await manager("seasons/preview", { plan: { ...plan, opened_in: number, name: "Next" } });
  assert.deepEqual(toDo, number === 0 ? seen : { ...seen, lapsed: 0, discarded: 0, leaving: 0 });
  return number === 1;
}

await killServer();
cpSync("data", "first-season", { recursive: true });
await startServer();
const began = performance.now();
await timed("seasons/start", { plan, seen }, 10_000);
const took = performance.now() - began;
await killServer();
await startServer();
assert.ok(await hasStarted(), "a start that was answered has been lost");

assert.deepEqual(await timed("workers/add", { crew_id: first.listed.id, list: rosterOf(0) }), { added: 0, came_back: crewSize });
const statuses = (await timed("progress/of_crew", { id: first.listed.id })).members.flatMap((it) => it.statuses);
assert.equal(statuses.filter((it) => it === "failed").length, 1);
assert.equal(statuses.filter((it) => it === "due_again").length, crewSize * topicCount - 1);

// Each of these goes back to the first season, and is killed that far into the start.
for (const share of [0.3, 0.8, 0.9, 1]) {
  await killServer();
  rmSync("data", { recursive: true });
  cpSync("first-season", "data", { recursive: true });
  await startServer();
  const starting = manager("seasons/start", { plan, seen }).catch(() => null);
  await sleep(took * share);
  await killServer();
  await starting;
  await startServer();
  console.log(`killed at ${share}: ${(await hasStarted()) ? "started" : "not started"}`);
}

process.exit(0);
