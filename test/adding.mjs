#!/usr/bin/env node
// Adds from a backup at full size: 10,000 trips, 22 rapids and 30 guides, on a phone's screen.
import assert from "node:assert/strict";
import { withTab } from "./support/chromium.mjs";
import { portageLog } from "./support/log.mjs";

const listOf = (size, make) => Array.from({ length: size }, (_, at) => make(at));
const rapids = listOf(22, at => ({ id: `rapid-${at}`, name: `Rapid ${at}`, grade: "three" }));

// Each guide has one trip a day, going back from the day before yesterday. Every other boat
// has a trainee aboard.
const tripAt = at => ({
  id: `trip-${at}`,
  stretch_id: "gorge",
  guide_id: `guide-${at % 30}`,
  date: new Date(Date.now() - (2 + Math.floor(at / 30)) * 24 * 3600 * 1000).toISOString().slice(0, 10),
  level: 2 + at % 7,
  role: "guide",
  trainee_id: at % 2 ? `guide-${(at + 1) % 30}` : undefined,
  passages: Object.fromEntries(rapids.map(rapid => [rapid.id, { outcome: "clean" }])),
});

const office = {
  stretches: [{ ...portageLog.stretches[0], rapids }],
  guides: listOf(30, at => ({ id: `guide-${at}`, name: `Guide ${at}` })),
  trips: listOf(10_000, tripAt),
};

const phone = { ...office, trips: listOf(10_020, tripAt) };
phone.trips[5].passages["rapid-3"] = { outcome: "swim", note: "Caught an edge on the way in." };
phone.guides = [...office.guides, { id: "zia", name: "Zia" }];
phone.trips[10_019].trainee_id = "zia";
const retyped = { ...office, trips: office.trips.map(trip => ({ ...trip, id: `other-${trip.id}` })) };

// A log that was started apart, whose names were typed another way. Each rider has logged her ride.
const apart = record => ({ ...record, id: `apart-${record.id}`, name: record.name.replace(" ", "\u00a0 ") });
const riders = {
  stretches: [{ ...apart(office.stretches[0]), rapids: rapids.map(apart) }],
  guides: office.guides.map(apart),
  trips: office.trips.filter(trip => trip.trainee_id).map(trip => ({
    ...trip,
    id: `apart-${trip.id}`,
    stretch_id: "apart-gorge",
    guide_id: `apart-${trip.trainee_id}`,
    role: "trainee",
    trainee_id: undefined,
    passages: Object.fromEntries(rapids.map(rapid => [`apart-${rapid.id}`, { outcome: "clean" }])),
  })),
};

async function timed(what, steps) {
  const start = performance.now();
  await steps();
  const taken = Math.round(performance.now() - start);
  console.log(`${what}: ${taken} ms`);
  return taken;
}

await withTab(async tab => {
  const texts = selector =>
    tab.run(it => [...document.querySelectorAll(it)].map(e => e.innerText.replace(/\s+/g, " ")), selector);
  const preview = async (file, words) => {
    await tab.choose("Add from a backup", file);
    await tab.waitFor(words);
  };

  const window = { width: 390, height: 800, deviceScaleFactor: 1, mobile: false };
  await tab.send("Emulation.setDeviceMetricsOverride", window);
  const restoring = await timed("restore", () => tab.restore(office));
  const previewing = await timed("preview", () => preview(phone, "Use the file's"));
  assert.ok(previewing < 2 * restoring);
  assert.deepEqual(await texts(".groups b"), ["New: 20 trips", "Changed: 1 trip", "Already here: 9,999 trips"]);
  assert.deepEqual(await texts("tr.differs"), ["Rapid 3 Differs Clean Swim Caught an edge on the way in."]);
  assert.ok(await tab.run(() => document.querySelectorAll("dialog *").length) < 500);
  assert.ok(await tab.run(() =>
    [...document.querySelectorAll("html, dialog, dialog table")].every(e => e.scrollWidth <= e.clientWidth)));

  await timed("answer and add", async () => {
    await tab.run(() => document.querySelector("input[value=bring_in]").click());
    await tab.click("Add");
    await tab.waitFor("Added 20 trips and replaced 1.");
  });

  // Zia came in for her one ride.
  await timed("Guides", async () => {
    await tab.click("Guides");
    await tab.waitFor("Guide 0");
  });
  await timed("Trips, and a search", async () => {
    await tab.click("Trips");
    await tab.waitFor("aboard");
    await tab.run(() => document.querySelector("input[type=search]").focus());
    await tab.send("Input.insertText", { text: "Zia" });
    await tab.waitFor("with Zia aboard");
  });
  assert.equal((await texts("tbody tr")).length, 1);

  await tab.visit("/setup");
  await preview(phone, "Already here: 10,020 trips");
  await tab.click("Close");

  // The first rider had a boat of her own that day too, so her entry is beside both.
  await timed("preview of 5,000 rides, matched by name", () => preview(riders, "Same run"));
  assert.deepEqual(await texts(".groups b"), ["Possible repeat: 5,000 trips"]);
  assert.equal(await tab.run(() => document.querySelector(".question").querySelectorAll("table").length), 2);
  await tab.click("Cancel");

  // Only the questions that are near the screen are drawn.
  await timed("preview of 10,000 possible repeats", () => preview(retyped, "Same run"));
  assert.ok((await texts(".question")).length < 50);
  await timed("one answer", async () => {
    await tab.run(() => document.querySelector("input[value=leave_out]").click());
    await tab.click("Add");
    await tab.waitFor("9,999 possible repeats need an answer.");
  });
});
