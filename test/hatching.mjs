#!/usr/bin/env node
// Unknown water is never drawn as calm. A page test sees only which class a row has, so this reads
// the pixels that Chromium draws.
import assert from "node:assert/strict";
import { withTab } from "./support/chromium.mjs";
import { portageLog } from "./support/log.mjs";

const lineLength = 60;

// The colors along a line in each of a row's squares. It's to the left of the square's words.
async function linesIn(tab, level) {
  const { data } = await tab.send("Page.captureScreenshot");
  return tab.run(async (png, level, length) => {
    const bytes = Uint8Array.from(atob(png), letter => letter.charCodeAt(0));
    const picture = await createImageBitmap(new Blob([bytes]));
    const pen = new OffscreenCanvas(picture.width, picture.height).getContext("2d");
    pen.drawImage(picture, 0, 0);
    const row = [...document.querySelectorAll(".bands tr")].find(it => it.innerText.startsWith(level));
    return [...row.querySelectorAll("td")].map(square => {
      const { x, y, height } = square.getBoundingClientRect();
      const colorAt = at => [...pen.getImageData(x + 10 + at, y + height / 2, 1, 1).data.slice(0, 3)];
      return Array.from({ length }, (_, at) => colorAt(at));
    });
  }, data, level, lineLength);
}

// Colors that are within 8 of each other in red, green and blue are hard to tell apart.
const differ = (first, second) => first.some((part, at) => Math.abs(part - second[at]) > 8);

function countStripes(line) {
  const isOff = line.map(color => differ(color, line[0]));
  return isOff.filter((it, at) => it && !isOff[at - 1]).length;
}

await withTab(async tab => {
  await tab.restore(portageLog);
  await tab.click("Today");
  await tab.waitFor("3–5 ft");

  const calmColors = [];
  for (const scheme of ["light", "dark"]) {
    const features = [{ name: "prefers-color-scheme", value: scheme }];
    await tab.send("Emulation.setEmulatedMedia", { features });

    const squares = await linesIn(tab, "2–3 ft");
    assert.deepEqual(squares.map(countStripes), [0, 0], `In ${scheme}, calm water isn't plain.`);
    const calm = squares[0][0];
    calmColors.push(calm);
    for (const level of ["Under 2 ft", "3–5 ft", "6 ft and up"]) {
      const [line] = await linesIn(tab, level);
      assert(countStripes(line) >= 4, `In ${scheme}, ${level} isn't hatched.`);
      const unlike = line.filter(color => differ(color, calm)).length;
      assert(unlike > lineLength * 0.75, `In ${scheme}, ${level} has the color of calm water.`);
    }
  }

  assert(differ(...calmColors), "The page didn't change from light to dark.");
});
