#!/usr/bin/env node
// With forced colors, on a light theme and on a dark one, the buttons can be seen.
import { inChromium } from "./chromium.mjs";

function lookOf(label) {
  const button = document.querySelector(`[aria-label='${label}']`);
  const { color, backgroundColor, border } = getComputedStyle(button);
  const ink = getComputedStyle(button.querySelector("svg")).stroke;
  return { colors: [color, ink, backgroundColor, border].join(" / "), icon: button.innerHTML };
}

// The buttons whose words or edge are faint against what's behind them, by WCAG's measure.
function faintButtons() {
  const pen = new OffscreenCanvas(1, 1).getContext("2d", { willReadFrequently: true });
  function lightness(layers) {
    for (const color of layers) {
      pen.fillStyle = color;
      pen.fillRect(0, 0, 1, 1);
    }

    const [r, g, b] = [...pen.getImageData(0, 0, 1, 1).data].map(it => (it / 255) ** 2.2);
    return 0.2126 * r + 0.7152 * g + 0.0722 * b + 0.05;
  }

  const layersOf = element =>
    element ? [...layersOf(element.parentElement), getComputedStyle(element).backgroundColor] : [];
  function contrast(color, element) {
    const ratio = lightness([...layersOf(element), color]) / lightness(layersOf(element));
    return Math.max(ratio, 1 / ratio);
  }

  return [...document.querySelectorAll("button:enabled, a")].filter(button => {
    const { color, borderTopColor, backgroundColor } = getComputedStyle(button);
    const edge = Math.max(...[borderTopColor, backgroundColor].map(it => contrast(it, button.parentElement)));
    return contrast(color, button) < 4.5 || edge < 3;
  }).map(button => `${button.ariaLabel ?? button.textContent} is faint`);
}

const screens = [
  ["a fresh round", tab => tab.settle()],
  ["the pad", tab => tab.press("h p 8 8")],
  ["the pad under the mouse", tab => tab.click("#position-1")],
  ["a win", async tab => { await tab.press("Escape h h h h h"); await tab.click(".applause p"); }],
  ["the help", tab => tab.click("[aria-label='How to play']")],
  ["the rounds", async tab => { await tab.press("Escape"); await tab.click(".round-button"); }],
  ["starting over", tab => tab.click(".start-over button")],
];

await inChromium(async (open, report) => {
  for (const theme of ["light", "dark"]) {
    const tab = await open("/", { media: { "forced-colors": "active", "prefers-color-scheme": theme } });
    const neighbor = await tab.run(lookOf, "How to play");
    const on = await tab.run(lookOf, "Sound");
    await tab.click("[aria-label=Sound]");
    await tab.click(".logo");
    const off = await tab.run(lookOf, "Sound");
    for (const [state, { colors }] of Object.entries({ on, off })) {
      if (colors !== neighbor.colors) report(theme, [`Sound is ${colors} while ${state}, and not ${neighbor.colors}`]);
    }

    if (on.icon === off.icon) report(theme, ["Sound looks the same on and off"]);
    await tab.click("[aria-label=Sound]");
    for (const [name, show] of screens) {
      await show(tab);
      report(`${theme}, ${name}`, await tab.run(faintButtons));
    }

    await tab.close();
  }
});
