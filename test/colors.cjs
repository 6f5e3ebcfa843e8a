#!/usr/bin/env node
// Checks the colors by the pixels that Chromium paints, so it doesn't matter which style sets them.
const { Tab, expect, withTab } = require("./chromium.cjs");
const { contrast, dot, linear, photograph, shadesIn } = require("./pixels.cjs");

const names = ["Ada", "Bea", "Cora", "Dot", "Edie", "Flo", "Gwen"];

// In Oklab, the distance between two colors is how different they look.
function oklab(color) {
  const cones = [
    [0.4122214708, 0.5363325363, 0.0514459929],
    [0.2119034982, 0.6806995451, 0.1073969566],
    [0.0883024619, 0.2817188376, 0.6299787005],
  ].map(row => Math.cbrt(dot(row, linear(color))));
  return [
    [0.2104542553, 0.793617785, -0.0040720468],
    [1.9779984951, -2.428592205, 0.4505937099],
    [0.0259040371, 0.7827717662, -0.808675766],
  ].map(row => dot(row, cones));
}

const difference = (a, b) => Math.hypot(...oklab(a).map((it, at) => it - oklab(b)[at]));

function hueName(color) {
  const [, a, b] = oklab(color);
  const hue = Math.atan2(b, a) * 180 / Math.PI;
  if (Math.hypot(a, b) >= 0.1 && hue >= 15 && hue <= 40) return "red";
  if (Math.hypot(a, b) >= 0.1 && hue >= 135 && hue <= 170) return "green";
  return `rgb(${color})`;
}

class ColorTab extends Tab {
  async openDay(day) {
    await this.click("main > header button");
    await this.click(`.days li:nth-child(${day}) button`);
    await this.waitFor(".shopfront:not(:has(dialog))");
  }

  // The colors around an element's text, or else in its box. The commonest is first, and the blends
  // at the edges are left out.
  async colorsIn(selector) {
    await this.waitFor(selector);
    const clip = await this.run(it => {
      const element = document.querySelector(it), text = new Range();
      text.selectNodeContents(element);
      const { x, y, width, height } = (element.textContent ? text : element).getBoundingClientRect();
      return { x: x + scrollX, y: y + scrollY, width: Math.max(width, 2), height: Math.max(height, 2), scale: 4 };
    }, selector);
    const colors = (await photograph(this, clip))();
    return shadesIn(colors).filter(shade => shade.length > 0.03 * colors.length).map(shade => shade[0]);
  }
}

// In a box of text, the paper is the commonest color, and the ink is the next.
async function checkTag(tab, selector, what) {
  const [paper, ink = paper] = await tab.colorsIn(selector);
  const ratio = contrast(paper, ink);
  expect(ratio >= 4.5, `${what} has a contrast of ${ratio.toFixed(2)}`);
  return paper;
}

async function checkTags(tab, when) {
  const coats = [];
  for (const [who, name] of names.entries()) {
    const coat = await checkTag(tab, `.stop.who-${who} text`, `${when}, ${name}'s tag on the board`);
    const listed = await checkTag(tab, `.roster .who-${who} .due`, `${when}, ${name}'s tag in the list`);
    expect(difference(coat, listed) < 0.02, `${when}, ${name}'s two tags differ`);
    expect(hueName(coat) !== "red", `${when}, ${name} wears panic's red`);
    for (const [other, worn] of coats.entries()) {
      expect(difference(coat, worn) >= 0.1, `${when}, ${name} looks too like ${names[other]}`);
    }
    coats.push(coat);
  }
}

async function checkHue(tab, selector, hue, what) {
  const seen = hueName((await tab.colorsIn(selector))[0]);
  expect(seen === hue, `${what} is ${seen}, and should be ${hue}`);
}

// The lines that this reads are all level or upright, so each fills its own box.
async function checkLooks(tab) {
  await tab.openDay(4);
  await tab.click(".roster .who-0");
  await checkHue(tab, ".glance line", "red", "Ada's view of too few bags");
  await tab.click("#aisle-6-1");
  await checkHue(tab, ".glance line", "green", "the view from a tile");
  await tab.click("[aria-label='Stand 2, screen']");
  await tab.click("[aria-label='Stand 1, empty']");
  await tab.waitFor(".foresight line");
  await checkHue(tab, ".foresight line", "green", "the forecast of a calm look");
  await tab.click(".roster .who-0");
  await checkHue(tab, ".glance line", "green", "Ada's view of enough bags");

  await tab.openDay(1);
  for (let turn = 1; turn <= 2; turn++) await tab.click(".counter .primary");
  await checkHue(tab, ".foresight line", "red", "the forecast of a panic");
  await tab.click(".counter .primary");
  await tab.click("[aria-level='2'] .entry");
  await checkHue(tab, ".glance line", "red", "the line to Ada's basket");
  await checkHue(tab, ".who-1 .burst", "red", "Bea's fright");
  await tab.click("[aria-level='1'] .entry");
  await checkHue(tab, ".glance line", "red", "the line to the bare shelf");
  await checkTag(tab, ".stop.who-1 text", "paused at Ada's panic, Bea's tag");
}

withTab(process.env.SITE, async (address, send) => {
  const tab = new ColorTab(send);
  await send("Emulation.setDeviceMetricsOverride", { width: 1280, height: 900, deviceScaleFactor: 1, mobile: false });
  await send("Page.navigate", { url: address });
  for (const scheme of ["light", "dark"]) {
    const features = [{ name: "prefers-color-scheme", value: scheme }, { name: "prefers-reduced-motion", value: "reduce" }];
    await send("Emulation.setEmulatedMedia", { features });

    // All seven come on day 12.
    await tab.openDay(12);
    await checkTags(tab, `in ${scheme} mode`);
    await tab.click(".roster .who-6");
    await checkTags(tab, `in ${scheme} mode with Gwen's view on show`);
    await checkLooks(tab);

    // The next round starts with nothing saved.
    await tab.run(() => localStorage.clear());
  }
});
