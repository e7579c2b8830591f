#!/usr/bin/env node
// Fills one class of the built server with claims, and checks that each query of them stays quick.
// Each is timed against the review of one claim, which reads the whole book once, so a slow
// machine doesn't matter. A list that reads the book again for each row takes far longer.
import assert from "node:assert/strict";
import { spawn } from "node:child_process";
import { randomUUID } from "node:crypto";
import { createServer } from "node:net";
import { setTimeout as sleep } from "node:timers/promises";

const mostTimesSlower = 15;

// The book gets four times this many approved claims, and this many of each other status.
// slow/large_book.sh asks for more.
const size = Number(process.env.BOOK_SIZE ?? 120);

const { PROGRAM, PORT, URL: origin } = process.env;
const secretary = { email: "admin@example.com", password: "a-long-password" };
let cookie = "";

async function call(name, args = {}) {
  const reply = await fetch(`${origin}/_calls/${name}`, {
    method: "POST",
    headers: { "content-type": "application/json", "idempotency-key": randomUUID(), origin, cookie },
    body: JSON.stringify(args),
  });
  const text = await reply.text();
  assert.ok(reply.ok, `${name}: ${reply.status} ${text}`);
  cookie = reply.headers.getSetCookie().map((it) => it.split(";")[0]).join("; ") || cookie;
  return text;
}

async function waitUntilReady() {
  for (let tries = 0; tries < 300; tries++) {
    if (await fetch(`${origin}/healthz`).then((reply) => reply.ok, () => false)) return;
    await sleep(100);
  }
  assert.fail("the server didn't start");
}

// Every card is as heavy as every other, and is in three groups, so the earliest `day` holds all
// nine records.
async function sendCard(day) {
  const good = (kilos) => ({ kilos, outcome: "good" });
  const attempts = { first: good(80), second: good(82), third: good(84) };
  const date = new Date(Date.UTC(2020, 0, day)).toISOString().slice(0, 10);
  const card = {
    lifter: `Lifter ${day}`, club: "Forge", category: "women", meet: "County Open", date,
    bodyweight: 68.45, snatch: attempts, clean_and_jerk: attempts,
    birth_year: Number(date.slice(0, 4)) - 16,
  };
  return JSON.parse(await call("claims/send", { card }));
}

async function decide(verb, id, rest = {}) {
  await call(`desk/${verb}`, { seen: JSON.parse(await call("desk/review", { id })).case, ...rest });
  return id;
}

// The best of several, since other tests may be running.
async function milliseconds(name, args) {
  let best = Infinity;
  for (let run = 0; run < 7; run++) {
    const start = performance.now();
    await call(name, args);
    best = Math.min(best, performance.now() - start);
  }
  return best;
}

// A mail relay that accepts everything, for the link in an invitation.
const relayPort = Number(PORT) + 1;
let mail = "";
const relay = createServer((socket) => {
  let isInMessage = false;
  socket.unref().on("error", () => {}).write("220 Ready\r\n");
  socket.on("data", (bytes) => {
    if (isInMessage) mail += bytes;
    if (isInMessage && !mail.endsWith("\r\n.\r\n")) return;
    isInMessage = String(bytes).startsWith("DATA");
    socket.write(isInMessage ? "354 Go on\r\n" : "250 Done\r\n");
  });
}).listen(relayPort, "127.0.0.1");

// A second secretary signs in and disables the first, who sent every claim. Returns the first's id.
async function handOver() {
  const [first] = JSON.parse(await call("people/list"));
  const second = { email: "moira@example.com", password: "another-password" };
  await call("people/invite", { name: "Moira", email: second.email, role: "secretary" });
  for (let tries = 0; tries < 300 && !mail.endsWith("\r\n.\r\n"); tries++) await sleep(100);
  const [, code] = mail.replaceAll("=\r\n", "").match(/#(\S+)/);
  await call("reset/set_password", { code, password: second.password });
  await call("account/sign_in", second);
  await call("people/set_disabled", { id: first.id, is_disabled: true });
  return first.id;
}

const server = spawn(PROGRAM, {
  env: {
    ...process.env, ADMIN_EMAIL: secretary.email, ADMIN_PASSWORD: secretary.password,
    SMTP: `127.0.0.1:${relayPort}`, MAIL_FROM: "book@example.com", SITE_URL: "https://book.example",
  },
  stdio: "ignore",
});

try {
  await waitUntilReady();
  await call("account/sign_in", secretary);
  let id;
  for (let day = 1; day <= 2 * size; day++) {
    await decide("approve", await sendCard(-day)); // This cancels the records of the one before.
    id = await decide("approve", await sendCard(day)); // This sets none.
  }
  for (let day = 2 * size + 1; day <= 3 * size; day++) {
    await decide("withdraw", await decide("approve", await sendCard(-day)), { reason: "No." });
    await decide("decline", await sendCard(-day), { reason: "No." });
    await sendCard(-day);
  }

  const review = await milliseconds("desk/review", { id });
  const slow = [];
  for (const [name, args] of [
    ...["waiting", "approved", "declined", "withdrawn"].map((status) => ["trays/tray", { status }]),
    ["trays/workload"],
    ["recalls/list"],
    ["claims/mine"],
    ["claims/details", { id }],
    ["records/overview"],
    ["records/overview", { group: "junior" }],
    ["records/histories", { class: "women_69" }],
    ["records/histories", { class: "women_69", group: "youth" }],
  ]) {
    const times = Math.round((await milliseconds(name, args)) / review);
    const label = [name, ...Object.values(args ?? {})].join(" ");
    console.log(`${label} took ${times} times as long as a review's ${review.toFixed(1)} ms`);
    if (times > mostTimesSlower) slow.push(label);
  }
  assert.deepEqual(slow, []);

  const disabled = await handOver();
  assert.ok((await milliseconds("people/list")) <= mostTimesSlower * review, "people/list is slow");
  await call("people/clear_claims", { id: disabled, count: 2 * size });
  assert.deepEqual(JSON.parse(await call("trays/tray", { status: "waiting" })).counts, [0, 4 * size, 0, size]);
} finally {
  server.kill();
  relay.close();
}
