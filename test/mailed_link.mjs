#!/usr/bin/env node
// Only the built server draws a screen before its script comes. It isn't sent a mailed link's code,
// so a language link that it drew for that screen would drop the code.
import assert from "node:assert/strict";
import { spawn } from "node:child_process";
import { setTimeout as sleep } from "node:timers/promises";

const server = spawn(process.env.PROGRAM, { stdio: "inherit", timeout: 60_000 });
const get = (path, language = "en") =>
  fetch(process.env.URL + path, { headers: { accept: "text/html", "accept-language": language } });
const languageLink = /<a [^>]*href="[^"]*lang=/;

async function eventually(what, condition) {
  for (let tries = 0; tries < 150; tries++) {
    if (await condition().catch(() => false)) return;
    await sleep(200);
  }
  assert.fail(what);
}

try {
  await eventually("another screen comes with its language link drawn", async () =>
    languageLink.test(await (await get("/forgot-password")).text()));

  for (const [path, asked, language] of [
    ["/reset", "en", "en"],
    ["/reset", "pt-BR", "pt-BR"],
    ["/reset?lang=pt-BR", "en", "pt-BR"],
    ["/reset?lang=en", "pt-BR", "en"],
  ]) {
    const reply = await get(path, asked);
    const document = await reply.text();
    assert.equal(reply.status, 200);
    assert.equal(document.match(/<html[^>]* lang="([^"]*)"/)?.[1], language);
    assert.ok(!languageLink.test(document), `${path} has a language link without the code`);
  }
} finally {
  server.kill();
}
