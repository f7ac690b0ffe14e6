#!/usr/bin/env node
// Fills a book on the built server, prints it to a PDF in Chromium, and reads each sheet back. A
// scene can't, since its browser never splits a page into sheets. It's skipped without Chromium.
import assert from "node:assert/strict";
import { spawn, spawnSync } from "node:child_process";
import { once } from "node:events";
import { writeFileSync } from "node:fs";
import { setTimeout as sleep } from "node:timers/promises";
import { inflateSync } from "node:zlib";

const { PROGRAM, URL: site, SKIP_FILE, CHROME_PATH: chromium = "chromium" } = process.env;
const password = "a-long-password";
const puzzleCount = 25;  // enough for the answers to take several sheets

if (spawnSync(chromium, ["--version"]).error) {
  writeFileSync(SKIP_FILE, "Chromium wasn't found.");
  process.exit(0);
}

function start(program, args, options) {
  const child = spawn(program, args, options);
  process.on("exit", () => child.kill());
  return child;
}

async function eventually(what, ask) {
  for (let tries = 0; tries < 600; tries++) {
    const found = await ask();
    if (found) return found;
    await sleep(100);
  }
  assert.fail(`gave up waiting for ${what}`);
}

// ## The club

let log = "";
const server = start(PROGRAM, [], { env: { ...process.env,
  ADMIN_EMAIL: "tess@example.com", ADMIN_PASSWORD: password, DATA: "data",
  SMTP: "log", MAIL_FROM: "app@example.com", SITE_URL: site } });
for (const stream of [server.stdout, server.stderr]) stream.on("data", text => log += text);
await eventually("the server", () => fetch(`${site}/healthz`).then(it => it.ok, () => false));

async function call(cookie, name, args) {
  const reply = await fetch(`${site}/_calls/${name}`, {
    method: "POST",
    headers: { cookie, "content-type": "application/json", "idempotency-key": crypto.randomUUID() },
    body: JSON.stringify(args),
  });
  assert(reply.ok, `${name}: ${await reply.clone().text()}`);
  return reply;
}

async function signedIn(email) {
  const reply = await call("", "account/sign_in", { email, password });
  return reply.headers.getSetCookie().map(it => it.split(";")[0]).join("; ");
}

async function invited(teacher, name) {
  const email = `${name.toLowerCase()}@example.com`;
  log = "";
  await call(teacher, "people/invite", { name, email, role: "pupil" });
  const [, code] = await eventually("an invitation", () => log.match(/reset#(\w+)"/));
  await call("", "reset/set_password", { code, password });
  return signedIn(email);
}

const tess = await signedIn("tess@example.com");
const [ann, bo] = [await invited(tess, "Ann"), await invited(tess, "Bo")];
const neighbors = ["ben", "cleo", "dev", "elsa", "femi", "gus", "hana"];
const pets = ["bird", "cat", "dog", "rabbit", "rat", "snail", "turtle"];
for (let n = 0; n < puzzleCount; n++) {
  const answer = [{ neighbor: "ada", pet: "fish" }];
  for (let i = 0; i < 4; i++) {
    answer.push({ neighbor: neighbors[(n + i) % 7], pet: pets[(Math.floor(n / 7) + i) % 7] });
  }

  // Titles of different lengths give the entries different heights.
  const wording = { title: "Pet Parade ".repeat(1 + n % 5).trim(), story: "",
    clues: [{ subject: { neighbor: "ada" }, kind: "owns", object: { pet: "fish" } }] };
  const id = await (await call(ann, "writing/publish", { wording, answer })).json();
  await call(bo, "testing/attempt", { id, revision: 1, street: answer });
  await call(tess, "vetting/accept", { id, seen: wording });
}

// ## The browser

const browser = start(chromium,
  ["--headless", "--no-sandbox", "--remote-debugging-pipe", "--user-data-dir=profile"],
  { stdio: ["ignore", "ignore", "ignore", "pipe", "pipe"] });
const replies = new Map();
let unread = "", lastId = 0;
browser.stdio[4].setEncoding("utf8").on("data", text => {
  const messages = (unread + text).split("\0");
  unread = messages.pop();
  for (const message of messages.map(it => JSON.parse(it))) replies.set(message.id, message);
});

async function send(method, params, sessionId) {
  const id = ++lastId;
  browser.stdio[3].write(JSON.stringify({ id, method, params, sessionId }) + "\0");
  const { result, error } = await eventually(method, () => replies.get(id));
  assert.ifError(error);
  return result;
}

const { targetId } = await send("Target.createTarget", { url: "about:blank" });
const { sessionId: tab } = await send("Target.attachToTarget", { targetId, flatten: true });
for (const [name, value] of tess.split("; ").map(it => it.split("="))) {
  await send("Network.setCookie", { name, value, url: site }, tab);
}
await send("Page.navigate", { url: `${site}/book` }, tab);
await eventually("the book", async () => {
  const expression = "document.querySelector('.book-answer') !== null";
  return (await send("Runtime.evaluate", { expression }, tab)).result.value;
});

// ## The paper

// Gives each sheet's text, without spaces. This reads just the kind of PDF that Chromium writes.
function sheetsOf(pdf) {
  const objects = new Map(
    [...pdf.matchAll(/^(\d+) 0 obj\n(.*?)\nendobj$/gms)].map(([, id, body]) => [id, body]));
  const named = (body, name) => objects.get(body.match(`/${name} (\\d+) 0 R`)[1]);
  const unpacked = body => String(inflateSync(Buffer.from(body.match(/stream\n(.*)/s)[1], "latin1")));
  const hex = digits => parseInt(digits, 16);

  function letter(font, glyph) {
    const table = unpacked(named(font, "ToUnicode")).split("endcodespacerange")[1];
    for (const [, from, to = from, code] of table.matchAll(/^<(\w+)>(?: <(\w+)>)? <(\w+)>$/gm)) {
      if (hex(from) <= glyph && glyph <= hex(to)) {
        return String.fromCharCode(...code.match(/..../g).map(it => hex(it) + glyph - hex(from)));
      }
    }
    return "?";
  }

  return [...objects.values()].filter(it => /\/Type \/Page\b/.test(it)).map(sheet => {
    let font, text = "";
    const steps = unpacked(named(sheet, "Contents")).matchAll(/\/(F\d+) \S+ Tf|<(\w+)> Tj/g);
    for (const [, fontName, glyphs] of steps) {
      if (fontName) font = named(sheet, fontName);
      else text += glyphs.match(/..../g).map(it => letter(font, hex(it))).join("");
    }
    return text.replace(/\s/g, "");
  });
}

const count = (text, word) => text.split(word).length - 1;
const papers = { a4: [8.27, 11.69], letter: [8.5, 11], landscape: [11.69, 8.27], a5: [5.83, 8.27] };
for (const [paper, [paperWidth, paperHeight]] of Object.entries(papers)) {
  const { data } = await send("Page.printToPDF", { paperWidth, paperHeight }, tab);
  writeFileSync(`${paper}.pdf`, data, "base64");
  const sheets = sheetsOf(atob(data));
  const heading = "Puzzle Club Puzzle book Written and tested by the club, to play or print.";
  assert.equal(sheets[0].split("1.Pet")[0], heading.replaceAll(" ", ""), paper);

  const first = sheets.findIndex(it => it.startsWith("Answers1."));
  assert(first > 0, `${paper}: no sheet starts with the answers`);
  assert.equal(count(sheets.slice(0, first).join(""), "Neighbors:"), puzzleCount, paper);

  const back = sheets.slice(first), numbers = [];
  assert(back.length > 1, `${paper}: the answers are too short to be split`);
  for (const sheet of back) {
    const here = [...sheet.matchAll(/(\d+)\.Pet/g)].map(it => Number(it[1]));
    numbers.push(...here);
    assert(here.length > 0 && !sheet.includes("Neighbors:"), `${paper}: ${sheet}`);

    // Each entry has these once, from its top to its bottom.
    for (const word of ["ByAnn", "purple", "Ada", "fish"]) {
      assert.equal(count(sheet, word), here.length, `${paper}: an entry is split in ${sheet}`);
    }
  }
  assert.deepEqual(numbers, Array.from({ length: puzzleCount }, (_, i) => i + 1), paper);
}

browser.stdio[3].end();  // Chromium quits when its pipe closes.
server.kill();
await Promise.all([browser, server].map(it => once(it, "exit")));
