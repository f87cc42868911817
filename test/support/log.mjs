// Like `portage_log` in site/src/testing/logs.tests, this has trips only at 2 ft and at 5 ft.
const trips = [
  ["bea", 5, "portaged"],
  ["bea", 5, "portaged"],
  ["bea", 5, "portaged"],
  ["ana", 5, "flip"],
  ["ana", 5, "clean"],
  ["cy", 5, "clean"],
  ["dot", 2, "clean"],
];

const yesterday = new Date(Date.now() - 24 * 3600 * 1000).toISOString().slice(0, 10);

export const portageLog = {
  stretches: [{
    id: "gorge",
    name: "Gorge",
    unit: "feet",
    band_height: 1,
    policy: { below: 0.5, above: 1, recent_days: 30, trips_needed: 2 },
    rapids: [{ id: "gate", name: "Gate", grade: "three" }, { id: "maw", name: "Maw", grade: "four" }],
  }],
  guides: ["Ana", "Bea", "Cy", "Dot"].map(name => ({ id: name.toLowerCase(), name })),
  trips: trips.map(([guide_id, level, maw], at) => ({
    id: `${at}`,
    stretch_id: "gorge",
    guide_id,
    date: yesterday,
    level,
    role: "guide",
    passages: { gate: { outcome: "clean" }, maw: { outcome: maw } },
  })),
};
