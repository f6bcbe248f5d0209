#!/usr/bin/env node
// Runs a large hotel's season through the built server, with its real random draws and disk, and then
// checks the figures that the manager sees, and that each screen's data still comes quickly. It then
// removes a worker, starts the next season, killing the server as it does, and pastes a roster back.
import assert from "node:assert/strict";
import { spawn } from "node:child_process";
import { randomUUID } from "node:crypto";
import { once } from "node:events";
import { cpSync, rmSync } from "node:fs";
import { setTimeout as sleep } from "node:timers/promises";

const crewCount = 10;
const crewSize = 200; // The most that can be pasted at once.
const topicCount = 12;
const password = "a-long-password";

const settings = { ADMIN_EMAIL: "manager@example.com", ADMIN_PASSWORD: password, SMTP: "log" };
let server;
let log = "";
process.on("exit", () => server.kill());

async function startServer() {
  server = spawn(process.env.PROGRAM, { env: { ...process.env, ...settings, DATA: "data" } });
  for (const stream of [server.stdout, server.stderr]) stream.on("data", (text) => (log += text));
  await eventually(async () => (await fetch(`${process.env.URL}/healthz`).catch(() => null))?.ok);
}

async function killServer() {
  server.kill("SIGKILL");
  await once(server, "exit");
}

async function eventually(find) {
  for (let tries = 0; tries < 300; tries++) {
    const found = await find();
    if (found) return found;
    await sleep(100);
  }
  assert.fail(`Gave up waiting. The log ends with: ${log.slice(-1000)}`);
}

// Returns a function that calls an export, and keeps its session's cookie.
function newClient() {
  let cookie = "";
  return async (name, args = {}) => {
    const reply = await fetch(`${process.env.URL}/_calls/${name}`, {
      method: "POST",
      headers: { "content-type": "application/json", "idempotency-key": randomUUID(), origin: process.env.URL, cookie },
      body: JSON.stringify(args),
    });
    cookie = reply.headers.get("set-cookie")?.split(";")[0] ?? cookie;
    const text = await reply.text();
    assert.ok(reply.ok, `${name} got ${reply.status}: ${text}`);
    return text ? JSON.parse(text) : null;
  };
}

const [manager, leader] = [newClient(), newClient()];

async function signInBoth() {
  await manager("account/sign_in", { email: settings.ADMIN_EMAIL, password });
  await manager("people/invite", { name: "Layla", email: "layla@example.com", role: "leader" });
  const code = await eventually(() => log.match(/reset#([\w-]+)/)?.[1]);
  await leader("reset/set_password", { code, password });
  await leader("account/sign_in", { email: "layla@example.com", password });
}

// Everyone attends. The first `failures` of those who are called fail, and the rest pass.
async function teachAndCheck(crew_id, topic_id, failures) {
  const id = await leader("teaching/start", { crew_id, topic_id });
  const show = () => manager("lesson_page/show", { id });
  const worker_ids = (await show()).roll.map((entry) => entry.person.id);
  await leader("teaching/tick", { lesson_id: id, worker_ids, is_present: true });
  const seen = { lesson_id: id, attendees: worker_ids };
  await leader("teaching/declare_ready", { seen });
  await manager("checking/draw", { seen });
  const { called } = (await show()).check;
  for (const [i, { slot }] of called.entries()) {
    const finding = { outcome: i < failures ? "failed" : "passed", missed: [], note: "" };
    await manager("checking/record", { seen: slot, finding });
  }
  await manager("checking/sign_off", { seen: (await show()).check.tally });
  return called.map((summons) => summons.person.id).join();
}

async function timed(name, args, limit = 5000) {
  const start = performance.now();
  const result = await manager(name, args);
  const ms = Math.round(performance.now() - start);
  console.log(`${name}: ${ms} ms`);
  assert.ok(ms < limit, `${name} took ${ms} ms`);
  return result;
}

await startServer();
await signInBoth();
const [{ id: leader_id }] = await manager("people/leaders");
const topics = [];
for (let t = 0; t < topicCount; t++) {
  const details = { title: `Topic ${t}`, sample_size: 3, failure_limit: 1 };
  topics.push(await manager("topics/add", { details }));
}

const rosterOf = (c) => Array.from({ length: crewSize }, (_, w) => `${c}-${w}, Worker ${w}`).join("\n");
const draws = new Set();
for (let c = 0; c < crewCount; c++) {
  const crew_id = await manager("crews/add", { details: { name: `Crew ${c}`, leader_id } });
  await manager("workers/add", { crew_id, list: rosterOf(c) });
  for (const [t, topic_id] of topics.entries()) {
    draws.add(await teachAndCheck(crew_id, topic_id, t === 0 ? 1 : 0));
  }
}

// Two of a crew's draws would match by chance in about one run in 12,000, so one match is let by.
assert.ok(draws.size >= crewCount * topicCount - 1, "the same names keep being drawn");

const workers = await timed("workers/list");
assert.equal(workers.filter((it) => it.readiness === "fully_cleared").length, crewCount * (crewSize - 1));
assert.equal(workers.filter((it) => it.readiness === "has_failure").length, crewCount);
const [worst] = await timed("failures/report");
assert.deepEqual([worst.title, worst.failed, worst.tested], ["Topic 0", crewCount, crewCount * 3]);
await timed("home/show");
const [first] = await timed("progress/of_crews");
await timed("progress/of_crew", { id: first.listed.id });

// A late hire is ticked for every topic, and then removed. The lessons that they leave empty stay open.
await manager("workers/add", { crew_id: first.listed.id, list: "late-1, Late Hire" });
const hire = (await manager("workers/list")).find((it) => it.name === "Late Hire");
for (const topic_id of topics) {
  const lesson_id = await leader("teaching/start", { crew_id: first.listed.id, topic_id });
  await leader("teaching/tick", { lesson_id, worker_ids: [hire.id], is_present: true });
}
await timed("workers/remove", { seen: await manager("workers/one", { id: hire.id }) });
const failed = await manager("workers/one", { id: workers.find((it) => it.readiness === "has_failure").id });
await assert.rejects(manager("workers/remove", { seen: failed }), /can't be removed/);
assert.deepEqual(await manager("workers/list"), workers);

const plan = { opened_in: 0, name: "Hajj 1448", kept_topics: [], workers_leave: true };
const everyone = crewCount * crewSize;
const seen = { lapsed: everyone * topicCount - crewCount, failures: crewCount, discarded: topicCount, leaving: everyone };
assert.deepEqual(await timed("seasons/preview", { plan }), seen);

// Whether the season has started, which it has to have done whole or not at all.
async function hasStarted() {
  const [{ number }] = await manager("seasons/list");
  const toDo = await manager("seasons/preview", { plan: { ...plan, opened_in: number, name: "Next" } });
  assert.deepEqual(toDo, number === 0 ? seen : { ...seen, lapsed: 0, discarded: 0, leaving: 0 });
  return number === 1;
}

await killServer();
cpSync("data", "first-season", { recursive: true });
await startServer();
const began = performance.now();
await timed("seasons/start", { plan, seen }, 10_000);
const took = performance.now() - began;
await killServer();
await startServer();
assert.ok(await hasStarted(), "a start that was answered has been lost");

assert.deepEqual(await timed("workers/add", { crew_id: first.listed.id, list: rosterOf(0) }), { added: 0, came_back: crewSize });
const statuses = (await timed("progress/of_crew", { id: first.listed.id })).members.flatMap((it) => it.statuses);
assert.equal(statuses.filter((it) => it === "failed").length, 1);
assert.equal(statuses.filter((it) => it === "due_again").length, crewSize * topicCount - 1);

// Each of these goes back to the first season, and is killed that far into the start.
for (const share of [0.3, 0.8, 0.9, 1]) {
  await killServer();
  rmSync("data", { recursive: true });
  cpSync("first-season", "data", { recursive: true });
  await startServer();
  const starting = manager("seasons/start", { plan, seen }).catch(() => null);
  await sleep(took * share);
  await killServer();
  await starting;
  await startServer();
  console.log(`killed at ${share}: ${(await hasStarted()) ? "started" : "not started"}`);
}

process.exit(0);
