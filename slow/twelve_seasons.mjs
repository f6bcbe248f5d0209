#!/usr/bin/env node
// Plays twelve seasons of three large hotels through the built server, on its default settings. After
// each, the reports have to open and the next season has to start. It takes minutes, so run it by hand:
//
//     stet build && slow/twelve_seasons.mjs [HOTEL...]
import assert from "node:assert/strict";
import { mkdtempSync, rmSync } from "node:fs";
import { tmpdir } from "node:os";
import { join, resolve } from "node:path";
import { invite, killServer, manager, signInManager, startServer, teachAndCheck, timed } from "../test/support/server.mjs";

const seasonCount = 12;
const topicCount = 20;
const checklistOf = (words) => Array.from({ length: 8 }, (_, point) => `${point} ${words}`).join("\n");

// If `hasFailures`, one worker fails in half of the first lessons, and passes a recheck in a second.
const hotels = {
  "many-lessons": { crewCount: 150, crewSize: 20, checklist: checklistOf("x".repeat(54)), hasFailures: true },
  "long-checklists": { crewCount: 150, crewSize: 20, checklist: checklistOf("س".repeat(247)), hasFailures: true },
  "many-workers": { crewCount: 60, crewSize: 100, checklist: checklistOf("x".repeat(54)), hasFailures: false },
};

// The server lets one account make 100,000 changes in a day, and these seasons all fall on one. So
// the crews are shared among several pairs of a manager and a leader, who work at the same time.
async function setUp({ crewCount, checklist }) {
  const pairs = [];
  for (let p = 0; p < 6; p++) {
    const pair = { manager: await invite(`Manager${p}`, "manager"), leader: await invite(`Leader${p}`, "leader") };
    const { id } = (await manager("people/leaders")).find((it) => it.name === `Leader${p}`);
    pairs.push({ ...pair, leader_id: id, crews: [] });
  }

  for (let c = 0; c < crewCount; c++) {
    const { leader_id, crews } = pairs[c % pairs.length];
    crews.push(await manager("crews/add", { details: { name: `Crew ${c}`, leader_id } }));
  }

  const topics = [];
  for (let t = 0; t < topicCount; t++) {
    const details = { title: `Topic ${t}`, checklist, sample_size: 3, failure_limit: 1 };
    topics.push(await manager("topics/add", { details }));
  }

  return { pairs, topics };
}

let hired = 0;

async function train(pair, topics, { crewSize, hasFailures }) {
  for (const crew_id of pair.crews) {
    const rows = Array.from({ length: crewSize }, () => `${++hired}, Worker ${hired}`);
    await pair.manager("workers/add", { crew_id, list: rows.join("\n") });
    for (const [t, topic_id] of topics.entries()) {
      const failures = hasFailures && t % 2 === 0 ? 1 : 0;
      await teachAndCheck(pair, crew_id, topic_id, failures);
      if (failures > 0) await teachAndCheck(pair, crew_id, topic_id, 0);
    }
  }
}

async function checkReport(season, { crewCount, hasFailures }) {
  const report = await timed("failures/report", { season });
  assert.deepEqual(
    report.map((it) => [it.checks.length, it.sent_back, it.tested, it.failed]),
    report.map((_, place) => [crewCount, 0, crewCount * 3, hasFailures && place < topicCount / 2 ? crewCount : 0]),
  );
  assert.equal(report.length, topicCount);
}

async function play(hotel) {
  await startServer();
  await signInManager();
  const { pairs, topics } = await setUp(hotel);
  const everyone = hotel.crewCount * hotel.crewSize;
  for (let season = 0; season < seasonCount; season++) {
    console.log(`Season ${season + 1}`);
    await Promise.all(pairs.map((pair) => train(pair, topics, hotel)));
    await timed("home/show");
    await checkReport(season, hotel);
    await checkReport(0, hotel);

    const plan = { opened_in: season, name: `Season ${season + 2}`, kept_topics: [], workers_leave: true };
    const seen = { lapsed: everyone * topicCount, failures: 0, discarded: 0, leaving: everyone };
    assert.deepEqual(await timed("seasons/preview", { plan }), seen);
    await timed("seasons/start", { plan, seen }, 10_000);
  }

  console.log("After a restart");
  await killServer();
  await startServer();
  for (let season = 0; season < seasonCount; season++) await checkReport(season, hotel);
  const [crew_id] = pairs[0].crews;
  await timed("progress/of_crew", { id: crew_id });
  await timed("workers/add", { crew_id, list: "late-1, Late Hire" });
  const workers = await timed("workers/list");
  assert.equal(workers.length, everyone * seasonCount + 1);
  await timed("workers/remove", { seen: await manager("workers/one", { id: workers.at(-1).id }) });
  await killServer();
}

process.env.PROGRAM = resolve(process.env.PROGRAM ?? "tmp/main");
process.env.PORT ??= "8095";
process.env.URL = `http://127.0.0.1:${process.env.PORT}`;
const folder = mkdtempSync(join(tmpdir(), "seasons-"));
process.on("exit", () => rmSync(folder, { recursive: true, force: true, maxRetries: 5 }));
process.chdir(folder);

for (const name of process.argv.length > 2 ? process.argv.slice(2) : Object.keys(hotels)) {
  console.log(`## ${name}`);
  await play(hotels[name] ?? assert.fail(`The hotels are ${Object.keys(hotels).join(", ")}.`));
  rmSync("data", { recursive: true });
}

process.exit(0);
