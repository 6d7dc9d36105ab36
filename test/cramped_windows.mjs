#!/usr/bin/env node
// Windows in which buttons have been lost, for want of room.
import { inChromium } from "./chromium.mjs";
import { layoutFaults } from "./layout_faults.mjs";

const hints = count => "h ".repeat(count);

const cases = [
  { textSize: 24, round: 14, width: 900, height: 700 },
  { textSize: 20, round: 12, width: 360, height: 640 },
  { textSize: 16, round: 9999, width: 280, height: 653 },
  { textSize: 16, round: 9, width: 420, height: 340, keys: "p" },
  { textSize: 16, round: 9, width: 480, height: 320, keys: hints(7), words: ["Find another", "On to round 10"] },
  {
    textSize: 24, round: 14, width: 1024, height: 650, keys: hints(9), isUndone: true,
    words: ["67 − 18 = 49 is correct!", "The same pieces can make 3 more true statements."],
  },
];

await inChromium(async (open, report) => {
  for (const { textSize, round, width, height, keys, words = [], isUndone } of cases) {
    const tab = await open(`/?round=${round}`, { textSize });
    await tab.resize(width, height);
    if (keys) await tab.press(keys);
    const faults = await tab.run(layoutFaults);
    const shown = await tab.run(() => document.body.innerText);
    faults.push(...words.filter(it => !shown.includes(it)).map(it => `"${it}" isn't shown`));
    if (isUndone) {
      await tab.click("#command-undo");
      if (await tab.run(() => document.querySelectorAll(".placed").length) !== 8) faults.push("Undo did nothing");
    }

    report(`round ${round} at ${width} by ${height}, with text of ${textSize}`, faults);
    await tab.close();
  }
});
