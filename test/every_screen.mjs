// Looks at each screen of some rounds, at each window size and text size that README.md promises.
import { inChromium } from "./chromium.mjs";
import { layoutFaults } from "./layout_faults.mjs";

// With text of 16 pixels, these need no scrolling. They're those of site/src/views/layout.tests.
const roomySizes = [
  [320, 454], [320, 568], [360, 560], [360, 640], [390, 664], [412, 780], [568, 320], [667, 331],
  [740, 360], [844, 340], [500, 500], [540, 521], [640, 400], [730, 540], [768, 1024], [1110, 700],
  [1366, 650],
];

const windowSizes = [...roomySizes, [280, 653], [420, 340], [480, 320], [900, 700], [1024, 650]];
const textSizes = [16, 20, 24];

// Each goes on from the one before.
const screens = {
  "a fresh round": tab => tab.settle(),
  "the pad": tab => tab.press("p 8 8 8 8 8 8 h"),
  "a win": tab => tab.press("Escape" + " h".repeat(15)),
  "a second win": tab => tab.press("c" + " h".repeat(9)),
  "the help": tab => tab.click("[aria-label='How to play']"),
  "the rounds": async tab => { await tab.press("Escape"); await tab.click(".round-button"); },
  "starting over": tab => tab.click(".start-over button"),
};

// The size of all the words that show, by what they say.
function wordSizes() {
  const sizes = {};
  for (const element of document.querySelectorAll("main :not(svg, svg *, .sr-only)")) {
    const words = [...element.childNodes].filter(node => node instanceof Text).map(node => node.data).join("");
    if (words.trim() && element.checkVisibility({ visibilityProperty: true })) {
      sizes[`"${words}" in ${element.closest("[class]").classList[0]}`] = parseFloat(getComputedStyle(element).fontSize);
    }
  }

  return sizes;
}

const pageScrolls = () => document.documentElement.scrollHeight > innerHeight;
const hasAnswersButton = () => document.querySelector(".answers button") !== null;
const displayBox = () => JSON.stringify(document.querySelector(".frame").getBoundingClientRect());

export function checkEveryScreen(rounds, sizes = windowSizes) {
  return inChromium(async (open, report) => {
    for (const round of rounds) {
      const tabs = await Promise.all(textSizes.map(textSize => open(`/?round=${round}`, { textSize })));
      const displays = new Map();
      for (const [name, show] of Object.entries(screens)) {
        await Promise.all(tabs.map(show));
        for (const size of sizes) {
          await Promise.all(tabs.map(tab => tab.resize(...size)));
          const usual = await tabs[0].run(wordSizes);
          await Promise.all(textSizes.map(async (textSize, index) => {
            const tab = tabs[index], setting = `${size.join(" by ")}, with text of ${textSize}`;
            const faults = await tab.run(layoutFaults);
            if (textSize === 16 && roomySizes.includes(size) && await tab.run(pageScrolls)) faults.push("the page scrolls");

            // A heading needn't grow in full proportion.
            for (const [words, pixels] of Object.entries(await tab.run(wordSizes))) {
              if (pixels < usual[words] * (1 + 0.7 * (textSize / 16 - 1))) faults.push(`${words} has hardly grown`);
            }

            if (name === "a second win" && await tab.run(hasAnswersButton)) {
              await tab.click(".answers button");
              faults.push(...await tab.run(layoutFaults));
              await tab.press("Escape");
              await tab.run(() => scrollTo(0, 0));
            }

            const display = await tab.run(displayBox);
            if (!displays.has(setting)) displays.set(setting, display);
            if (displays.get(setting) !== display) faults.push("the display has moved");
            report(`round ${round}, ${name}, at ${setting}`, faults);
          }));
        }
      }

      await Promise.all(tabs.map(tab => tab.close()));
    }
  });
}
