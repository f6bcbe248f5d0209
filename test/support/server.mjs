// What the scripts share: running the built server that PROGRAM names, and calling it.
import assert from "node:assert/strict";
import { spawn } from "node:child_process";
import { randomUUID } from "node:crypto";
import { once } from "node:events";
import { setTimeout as sleep } from "node:timers/promises";

const password = "a-long-password";

const settings = { ADMIN_EMAIL: "manager@example.com", ADMIN_PASSWORD: password, SMTP: "log" };
let server;
let log = "";
process.on("exit", () => server?.kill());

export async function startServer() {
  server = spawn(process.env.PROGRAM, { env: { ...process.env, ...settings, DATA: "data" } });
  for (const stream of [server.stdout, server.stderr]) stream.on("data", (text) => (log = (log + text).slice(-10_000)));
  await eventually(async () => (await fetch(`${process.env.URL}/healthz`).catch(() => null))?.ok);
}

export async function killServer() {
  server.kill("SIGKILL");
  await once(server, "exit");
}

async function eventually(find) {
  for (let tries = 0; tries < 1200; tries++) {
    const found = await find();
    if (found) return found;
    await sleep(100);
  }
  assert.fail(`Gave up waiting. The log ends with: ${log.slice(-1000)}`);
}

// Returns a function that calls an export, and keeps its session's cookie.
function newClient() {
  let cookie = "";
  return async (name, args = {}) => {
    const reply = await fetch(`${process.env.URL}/_calls/${name}`, {
      method: "POST",
      headers: { "content-type": "application/json", "idempotency-key": randomUUID(), origin: process.env.URL, cookie },
      body: JSON.stringify(args),
    });
    cookie = reply.headers.get("set-cookie")?.split(";")[0] ?? cookie;
    const text = await reply.text();
    assert.ok(reply.ok, `${name} got ${reply.status}: ${text}`);
    return text ? JSON.parse(text) : null;
  };
}

export const manager = newClient();

export async function signInManager() {
  await manager("account/sign_in", { email: settings.ADMIN_EMAIL, password });
}

// Returns their client, signed in.
export async function invite(name, role) {
  const [client, email] = [newClient(), `${name.toLowerCase()}@example.com`];
  log = "";
  await manager("people/invite", { name, email, role });
  const code = await eventually(() => log.match(/reset#([\w-]+)/)?.[1]);
  await client("reset/set_password", { code, password });
  await client("account/sign_in", { email, password });
  return client;
}

// Everyone attends who isn't cleared. The first `failures` of those who are called fail, and the rest pass.
export async function teachAndCheck({ manager, leader }, crew_id, topic_id, failures) {
  const id = await leader("teaching/start", { crew_id, topic_id });
  const show = () => manager("lesson_page/show", { id });
  const worker_ids = (await show()).roll.filter((entry) => !entry.obstacle).map((entry) => entry.person.id);
  await leader("teaching/tick", { lesson_id: id, worker_ids, is_present: true });
  const seen = { lesson_id: id, attendees: worker_ids };
  await leader("teaching/declare_ready", { seen });
  await manager("checking/draw", { seen });
  const { called } = (await show()).check;
  for (const [i, { slot }] of called.entries()) {
    const finding = { outcome: i < failures ? "failed" : "passed", missed: [], note: "" };
    await manager("checking/record", { seen: slot, finding });
  }
  await manager("checking/sign_off", { seen: (await show()).check.tally });
  return called.map((summons) => summons.person.id).join();
}

export async function timed(name, args, limit = 5000) {
  const start = performance.now();
  const result = await manager(name, args);
  const ms = Math.round(performance.now() - start);
  console.log(`${name}: ${ms} ms`);
  assert.ok(ms < limit, `${name} took ${ms} ms`);
  return result;
}
