#!/usr/bin/env node
// Reads the page with forced colors, as a contrast theme gives. A page test can't turn those on.
const { Tab, expect, withTab } = require("./chromium.cjs");
const { contrast, photograph, shadesIn } = require("./pixels.cjs");

// Shelves of 6 are at (3, 1) and (7, 1), with a rack between. Ada arrives on turn 0 and needs 12,
// and Bea arrives on turn 2 and needs 1.
const twelve = "gmwtPrZGVHdlbHZlgu4A3KGiA7kbg0wEjQAMqQKLrfiyAAEBAQIBAwEEAQUBBgEHAQgBAgGpAout-LIAAQEBAgEDAQQBBQEGAQcBCAF4NhguGC4YNhguGCMYLhg2GC4YLhguGC4YLhguGC4YLhguGC4YLhguGC4YLhguGC4YLhguGC4YLhguGC4YLhguGC4YLhguGC4YLhguGC4YLhguGC4YLhguGC4YLhguGC4YLhguGC4YLhguGC4YLilvv9U";

// Whatever isn't in the topmost dialog is dimmed, so it's left out.
function prepare() {
  window.onShow = selector => [...([...document.querySelectorAll(":modal")].at(-1) ?? document.body).querySelectorAll(selector)]
    .filter(it => it.checkVisibility() && !it.closest("#board, #canvas, .sr-only"));
  window.boxOf = (it, margin = 0) => {
    const { x, y, width, height } = it.getBoundingClientRect();
    return { x: x - margin, y: y - margin, width: width + 2 * margin, height: height + 2 * margin };
  };
}

// Each piece of text, with a box for each of its lines. A field's is the inside of the field.
function findTexts() {
  return onShow("*").filter(it => !it.closest(":disabled, option")).flatMap(element => {
    if (element.matches("select, textarea, input:not([type])")) return [{ words: element.value, box: boxOf(element, -5) }];
    return [...element.childNodes].filter(it => it instanceof Text && it.data.trim()).flatMap(text => {
      const range = new Range();
      range.selectNode(text);
      return [...range.getClientRects()].filter(it => it.width > 1).map(box => ({ words: text.data, box: box.toJSON() }));
    });
  });
}

// The paper is the commonest color, and the ink is the one that stands out most from it.
async function checkTexts(tab, when, colorsIn) {
  const texts = await tab.run(findTexts);
  expect(texts.length > 0, `${when}, there's no text`);
  for (const { words, box } of texts) {
    const shades = shadesIn(colorsIn(box));
    const ratio = Math.max(...shades.map(shade => contrast(shade[0], shades[0][0])));
    expect(ratio >= 4.5, `${when}, "${words}" has a contrast of ${ratio.toFixed(2)}`);
  }
}

// A list's number is whole if it's painted just as it is when the list has plenty of room.
async function checkNumbers(tab, when, colorsIn) {
  const findNumbers = () => onShow("select").map(list => {
    const style = getComputedStyle(list), pen = new OffscreenCanvas(1, 1).getContext("2d"), box = boxOf(list, -5);
    const [number] = list.selectedOptions[0].text.match(/\d+/);
    pen.font = style.font;
    return { number, box: { ...box, width: parseFloat(style.paddingLeft) + pen.measureText(number).width } };
  });
  for (const [at, { number, box }] of (await tab.run(findNumbers)).entries()) {
    await tab.run(it => {
      const list = onShow("select")[it], { x, y } = boxOf(list);
      Object.assign(list.style, { position: "fixed", zIndex: 1, left: `${x}px`, top: `${y}px`, width: "300px" });
    }, at);
    const whole = (await photograph(tab))(box);
    await tab.run(it => onShow("select")[it].removeAttribute("style"), at);
    expect(colorsIn(box).every((color, place) => contrast(color, whole[place]) < 2), `${when}, the ${number} in a list is cut off`);
  }
}

// What's chosen has to look unlike itself when it isn't, by at least a ring's worth of clear pixels.
async function checkChosen(tab, when, colorsIn, count) {
  const boxes = await tab.run(() => {
    window.marks = onShow("[aria-pressed=true], [aria-current=true], input:checked")
      .map(it => [it, it.ariaPressed ? "ariaPressed" : it.ariaCurrent ? "ariaCurrent" : "checked"]);
    for (const [element, mark] of marks) element[mark] = false;
    return marks.map(([element]) => boxOf(element.closest("[role=treeitem]") ?? element, 3));
  });
  const after = await photograph(tab);
  await tab.run(() => { for (const [element, mark] of marks) element[mark] = true; });
  expect(boxes.length === count, `${when}, ${boxes.length} things are chosen, and not ${count}`);
  for (const box of boxes) {
    const unmarked = after(box);
    const changed = colorsIn(box).filter((color, at) => contrast(color, unmarked[at]) >= 3);
    expect(changed.length >= 2 * (box.width + box.height), `${when}, something that's chosen isn't marked`);
  }
  return boxes;
}

// `chosen` is how many things should be marked. The pointer then rests on the last of those.
async function check(tab, when, chosen = 0) {
  await tab.run(() => document.activeElement.blur());
  const colorsIn = await photograph(tab);
  await checkTexts(tab, when, colorsIn);
  await checkNumbers(tab, when, colorsIn);
  const box = (await checkChosen(tab, when, colorsIn, chosen)).at(-1);
  if (!box) return;
  await tab.send("Input.dispatchMouseEvent", { type: "mouseMoved", x: box.x + box.width / 2, y: box.y + box.height / 2 });
  await checkTexts(tab, `${when} and under the pointer`, await photograph(tab));
  await tab.send("Input.dispatchMouseEvent", { type: "mouseMoved", x: 0, y: 0 });
}

async function checkEditor(tab, when) {
  await tab.click(".brief .actions button:last-child");
  await tab.waitFor(".actions .primary:enabled");
  const numbers = await tab.run(() => onShow("select").map(it => it.value).join());
  expect(numbers === "0,12,2,1", `${when}, the lists hold ${numbers}`);
  await check(tab, `${when}, in the editor`, 1);
  await tab.click("[aria-label='Nervous: Bea']");
  await tab.click(".visits > button");
  await check(tab, `${when}, with a route chosen`, 2);
  await tab.click("[aria-label='Remove Cora']");
  await tab.waitFor(".actions .primary:enabled");
  await tab.click(".actions .primary");
}

async function checkPlay(tab, when) {
  await tab.click(".roster .who-0");
  await check(tab, `${when}, with Ada chosen`, 1);
  for (let turn = 1; turn <= 2; turn++) await tab.click(".counter .primary");
  await tab.click("[aria-level='2'] .entry");
  await check(tab, `${when}, with a panic chosen`, 1);
  await tab.click(".roster .who-1");
  await check(tab, `${when}, with a worried and nervous Bea chosen`, 2);
}

async function checkDialogs(tab, when) {
  for (const [button, name] of [[".brief .actions button", "Share"], ["main > header button:last-child", "Rules"]]) {
    await tab.click(button);
    await tab.waitFor(":modal");
    await check(tab, `${when}, in ${name}`);
    await tab.click("[aria-label=Close]");
  }
  await tab.click("main > header button");
  await tab.waitFor(":modal");
  await check(tab, `${when}, in Days`, 1);
  await tab.click("[aria-label='Delete Twelve']");
  await tab.waitFor(".confirm");
  await check(tab, `${when}, in a question`);
  await tab.click(".confirm .danger");
  await tab.click(".days button");
}

async function checkEndings(tab, when) {
  await tab.run(() => { location.hash = "sugar"; });
  await tab.waitFor(".notice button");
  await tab.run(async () => {
    while (!document.querySelector(".counter h2")) {
      document.querySelector(".counter .primary").click();
      await new Promise(resolve => setTimeout(resolve, 20));
    }
  });
  await check(tab, `${when}, after a bad link and a lost day`);
}

withTab(process.env.SITE, async (address, send) => {
  const tab = new Tab(send);
  for (const scheme of ["light", "dark"]) {
    // Each window is tall enough to need no scrolling, and the narrow one has a touch screen.
    for (const [width, height] of [[1280, 1100], [320, 1900]]) {
      const media = { "forced-colors": "active", "prefers-color-scheme": scheme, "prefers-reduced-motion": "reduce" };
      await send("Emulation.setEmulatedMedia", { features: Object.entries(media).map(([name, value]) => ({ name, value })) });
      await send("Emulation.setDeviceMetricsOverride", { width, height, deviceScaleFactor: 1, mobile: false });
      await send("Emulation.setTouchEmulationEnabled", { enabled: width === 320 });
      await send("Page.navigate", { url: `${address}?${scheme}${width}#shop=${twelve}` });
      await tab.waitFor(".brief .actions");
      await tab.run(prepare);
      for (const part of [checkEditor, checkPlay, checkDialogs, checkEndings]) await part(tab, `${width} wide in the ${scheme} theme`);
      await tab.run(() => localStorage.clear());
    }
  }
});
