#!/usr/bin/env node
// Checks the colors by the pixels that Chromium paints, so it doesn't matter which style sets them.
const { withTab } = require("./chromium.cjs");

const names = ["Ada", "Bea", "Cora", "Dot", "Edie", "Flo", "Gwen"];

function expect(isMet, complaint) {
  if (isMet) return;
  console.error(complaint);
  process.exitCode = 1;
}

// A color is [red, green, blue], each from 0 to 255.
const linear = color => color.map(it => it / 255).map(it => it <= 0.04045 ? it / 12.92 : ((it + 0.055) / 1.055) ** 2.4);
const dot = (a, b) => a.reduce((sum, it, at) => sum + it * b[at], 0);

// This is WCAG 2's ratio.
function contrast(a, b) {
  const lights = [a, b].map(color => dot(linear(color), [0.2126, 0.7152, 0.0722]) + 0.05);
  return Math.max(...lights) / Math.min(...lights);
}

class Tab {
  constructor(send) { this.send = send; }

  // Runs a function in the page.
  async run(code, ...values) {
    const expression = `(${code})(...${JSON.stringify(values)})`;
    const reply = await this.send("Runtime.evaluate", { expression, awaitPromise: true, returnByValue: true });
    if (reply.exceptionDetails) throw new Error(reply.exceptionDetails.exception.description);
    return reply.result.value;
  }

  async waitFor(selector) {
    for (let tries = 0; tries < 600; tries++) {
      if (await this.run(it => document.querySelector(it) !== null, selector)) return;
      await new Promise(resolve => setTimeout(resolve, 50));
    }
    throw new Error(`the page never showed ${selector}`);
  }

  async click(selector) {
    await this.waitFor(selector);
    await this.run(it => { document.querySelector(it).dispatchEvent(new MouseEvent("click", { bubbles: true })); }, selector);
  }

  async openDay(day) {
    await this.click("main > header button");
    await this.click(`.days li:nth-child(${day}) button`);
    await this.waitFor(".shopfront:not(:has(dialog))");
  }

  // The colors in an element's box, commonest first.
  async colorsIn(selector) {
    await this.waitFor(selector);
    const clip = await this.run(it => {
      const { x, y, width, height } = document.querySelector(it).getBoundingClientRect();
      return { x: x + scrollX, y: y + scrollY, width: Math.max(width, 2), height: Math.max(height, 2), scale: 4 };
    }, selector);
    const { data } = await this.send("Page.captureScreenshot", { clip });
    return this.run(async png => {
      const picture = await createImageBitmap(new Blob([Uint8Array.from(atob(png), it => it.charCodeAt(0))]));
      const pen = new OffscreenCanvas(picture.width, picture.height).getContext("2d");
      pen.drawImage(picture, 0, 0);
      const bytes = pen.getImageData(0, 0, picture.width, picture.height).data;
      const counts = new Map();
      for (let at = 0; at < bytes.length; at += 4) {
        const color = bytes.slice(at, at + 3).join();
        counts.set(color, (counts.get(color) ?? 0) + 1);
      }
      return [...counts].sort((a, b) => b[1] - a[1]).map(([color]) => color.split(",").map(Number));
    }, data);
  }
}

// In a box of text, the paper is the commonest color, and the ink is the next.
async function checkTag(tab, selector, what) {
  const [paper, ink = paper] = await tab.colorsIn(selector);
  const ratio = contrast(paper, ink);
  expect(ratio >= 4.5, `${what} has a contrast of ${ratio.toFixed(2)}`);
  return paper;
}

withTab(process.env.SITE, async (address, send) => {
  const tab = new Tab(send);
  await send("Emulation.setDeviceMetricsOverride", { width: 1280, height: 900, deviceScaleFactor: 1, mobile: false });
  await send("Emulation.setEmulatedMedia", { features: [{ name: "prefers-reduced-motion", value: "reduce" }] });
  await send("Page.navigate", { url: address });
  await tab.openDay(12);
  for (const [who, name] of names.entries()) await checkTag(tab, `.stop.who-${who} text`, `${name}'s tag`);
});
