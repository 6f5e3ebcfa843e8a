#!/usr/bin/env node
// Runs the longest searches in the built page, on a real clock and a real worker. A page test has
// neither, so it can't tell whether the page goes on answering.
const { Tab, expect, withTab } = require("./chromium.cjs");

// These are the codes of knottier_shop and tangled_shop, in rules/samples.tests.
const knottier = "gmwtPrZIS25vdHRpZXKC7gDcoaQDuRuDTASNBAemAout-LIBAAAAAAEBAQIBAgAEA6cCi634sgABAAIBAgEDAQQABAADAQSoAout-LIIAgcCBwMGAwUDBQIFAQUAAgSsAout-LIIAgcCBwEGAQUBBAEDAQIBAgABAAEBAAF4NhguGC4YLhhvGC4YLhgjGDIYLhguGC4YLhguGC4YLhguGC4YIxguGC4YMxguGCMYLhgjGC4YLhguGC4YIxhTGC4YLhguGC4YMhguGC4YLhguGC4YMhguGC4YLhgjGCMYLhguGG8YUxgjGDIYLiU6Kls";
const tangled = "gmwtPrZGVGFuZ2xlgu4A3KGlA7kbg0wEjQMFogKLrfiyCAEIAgUHqQKLrfiyBwUGBQYEBgUHBQYFBgQHBAgEBQWlAout-LIAAwACAAMAAgADBQevAout-LIIAQcBBgEHAQcCBwMHBAcDBwIIAggBCAAHAAcBCAEDBq8Ci634sgYABQAGAAUABgAGAQYABgEGAAYBBgAHAAgACAEIAng2GC4YMxguGC4YLhguGC4YLhguGDEYLhhTGC4YIxguGC4YLhguGC4YIxguGC4YbxguGC4YLhguGC4YLhgjGC4YMRguGCMYLhgyGC4YIxguGC4YIxguGC4YLhguGC4YLhg1GFMYLhhvGC4YLhgjDl_T6w";

async function waitForWords(tab, selector, words) {
  const deadline = Date.now() + 120_000;
  const isShown = (it, text) => [...document.querySelectorAll(it)].some(part => part.textContent.includes(text));
  while (!await tab.run(isShown, selector, words)) {
    if (Date.now() > deadline) throw new Error(`the page never said "${words}"`);
    await new Promise(resolve => setTimeout(resolve, 20));
  }
}

// Does something, and waits for the words that it should lead to. A search on the page's own thread
// would stop its timers for nearly all of that time.
async function checkSearch(tab, what, begin, selector, words) {
  await tab.run(() => {
    clearInterval(window.ticker);
    window.ticks = [performance.now()];
    window.ticker = setInterval(() => ticks.push(performance.now()), 5);
  });
  await begin();
  await waitForWords(tab, selector, words);
  const times = await tab.run(() => [...ticks, performance.now()]);
  const total = Math.round(times.at(-1) - times[0]);
  const pause = Math.round(Math.max(...times.slice(1).map((time, at) => time - times[at])));
  console.log(`${what} took ${total} ms, and the longest pause was ${pause} ms`);
  expect(pause < Math.max(total / 2, 250), `${what} froze the page`);
}

// The player types a title, some way down the page, before and after a link's check ends.
async function checkTypingGoesOn(tab, follow) {
  // The worker's script comes late, so that the check is slow on any machine.
  const delay = latency => tab.send("Network.emulateNetworkConditions", { offline: false, latency, downloadThroughput: -1, uploadThroughput: -1 });
  await delay(4000);
  await follow(knottier);
  await waitForWords(tab, ".notice", "Checking");
  await tab.click("main > header button");
  await tab.click(".your-shops .primary");
  await tab.waitFor(".brief input");
  await tab.run(() => { document.querySelector(".brief input").select(); scrollTo(0, 60); });
  await tab.send("Input.insertText", { text: "Corner S" });
  await delay(0);
  await waitForWords(tab, ".notice", "“Knottier”, from that link, is under Days.");
  await tab.send("Input.insertText", { text: "hop" });
  const [title, scrolled] = await tab.run(() => [document.activeElement.value, scrollY]);
  expect(title === "Corner Shop" && scrolled > 0, `a link's check left the title "${title}", scrolled to ${scrolled}`);
}

withTab(process.env.SITE, async (address, send) => {
  const tab = new Tab(send);
  const follow = code => tab.run(it => { location.hash = `shop=${it}`; }, code);
  const load = async () => {
    await send("Page.navigate", { url: address });
    await tab.waitFor("#board");
  };

  await send("Network.enable");
  await load();
  await checkTypingGoesOn(tab, follow);

  await tab.run(() => localStorage.clear());
  await load();
  await checkSearch(tab, "a link to a hard shop", () => follow(knottier), ".score", "3 moves, 1 panic");
  const askForHint = () => tab.click(".counter .ghost:nth-of-type(3)");
  await checkSearch(tab, "its first hint", askForHint, ".prompt", "The best thing to do now is wait.");

  await tab.run(it => localStorage.setItem("plenty-of-sugar/shop/0", it), tangled);
  await load();
  await tab.click("main > header button");
  const edit = () => tab.click("[aria-label='Edit Tangle']");
  await checkSearch(tab, "a search to the limit", edit, ".score", "This shop is too tangled to check.");

  // The worker's script is fetched at the first search, which may be after the network has gone.
  await tab.run(() => localStorage.clear());
  await send("Network.clearBrowserCache");
  await load();
  await send("Network.emulateNetworkConditions", { offline: true, latency: 0, downloadThroughput: -1, uploadThroughput: -1 });
  await askForHint();
  await waitForWords(tab, ".prompt", "The best thing to do now is wait.");
});
