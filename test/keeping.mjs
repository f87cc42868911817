#!/usr/bin/env node
// The page tests fake the port in site/src/keeping.stet. This checks the code behind it, against
// each thing that `navigator.storage` may do.
import assert from "node:assert/strict";
import { withTab } from "./support/chromium.mjs";
import { portageLog } from "./support/log.mjs";

const kept = "This browser has agreed to keep the log";
const atRisk = "Only a backup protects it";

function fakeStorage(reply) {
  window.asks = 0;
  if (reply === "is missing") return delete Navigator.prototype.storage;
  StorageManager.prototype.persisted = async () => sessionStorage.agreed === "yes";
  StorageManager.prototype.persist = async () => {
    window.asks++;
    if (reply === "fails") throw new TypeError("No.");
    if (reply === "keeps quiet") await new Promise(() => {});
    if (reply === "agrees") sessionStorage.agreed = "yes";
    return reply === "agrees";
  };
}

for (const reply of ["agrees", "refuses", "keeps quiet", "fails", "is missing"]) {
  await withTab(async tab => {
    const words = reply === "agrees" ? kept : atRisk;
    await tab.send("Page.addScriptToEvaluateOnNewDocument", { source: `(${fakeStorage})("${reply}")` });
    await tab.restore(portageLog);
    await tab.waitFor(words);
    assert.equal(await tab.run(() => window.asks), reply === "is missing" ? 0 : 1, reply);
    assert.equal(await tab.run(() => document.querySelector("#notices")?.innerText ?? ""), "", reply);

    await tab.visit("/setup");
    await tab.waitFor("Gate → Maw");
    await tab.waitFor(words);
    assert.equal(await tab.run(() => window.asks), 0, reply);
  });
}
