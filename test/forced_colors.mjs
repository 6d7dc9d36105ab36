#!/usr/bin/env node
// With forced colors, on a light theme and on a dark one, the buttons can be seen.
import { inChromium } from "./chromium.mjs";

function lookOf(label) {
  const button = document.querySelector(`[aria-label='${label}']`);
  const { color, backgroundColor, border } = getComputedStyle(button);
  const ink = getComputedStyle(button.querySelector("svg")).stroke;
  return { colors: [color, ink, backgroundColor, border].join(" / "), icon: button.innerHTML };
}

await inChromium(async (open, report) => {
  for (const theme of ["light", "dark"]) {
    const tab = await open("/", { media: { "forced-colors": "active", "prefers-color-scheme": theme } });
    const neighbor = await tab.run(lookOf, "How to play");
    const on = await tab.run(lookOf, "Sound");
    await tab.click("[aria-label=Sound]");
    await tab.click(".logo");
    const off = await tab.run(lookOf, "Sound");
    for (const [state, { colors }] of Object.entries({ on, off })) {
      if (colors !== neighbor.colors) report(theme, [`Sound is ${colors} while ${state}, and not ${neighbor.colors}`]);
    }

    if (on.icon === off.icon) report(theme, ["Sound looks the same on and off"]);
    await tab.close();
  }
});
