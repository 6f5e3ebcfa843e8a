// Shows the built page in Chromium, for what a page test can't read. It talks to the browser by the
// DevTools protocol, so it needs nothing installed.
const { spawn } = require("node:child_process");
const { once } = require("node:events");
const fs = require("node:fs");
const http = require("node:http");
const os = require("node:os");
const path = require("node:path");

const types = { ".html": "text/html", ".js": "text/javascript", ".css": "text/css" };

async function serve(site) {
  const server = http.createServer((request, response) => {
    const { pathname } = new URL(request.url, "http://localhost");
    const file = path.join(site, pathname === "/" ? "index.html" : pathname);
    if (!fs.existsSync(file)) return response.writeHead(404).end();
    response.writeHead(200, { "content-type": types[path.extname(file)] ?? "text/plain" });
    response.end(fs.readFileSync(file));
  });
  await once(server.listen(0, "127.0.0.1"), "listening");
  return server;
}

function findChromium() {
  const names = ["chromium", "chromium-browser", "google-chrome", "chrome-headless-shell"];
  const onPath = process.env.PATH.split(path.delimiter).flatMap(it => names.map(name => path.join(it, name)));
  const found = process.env.CHROME_PATH ?? onPath.find(fs.existsSync);
  if (!found) throw new Error("this needs Chromium, on PATH or at CHROME_PATH");
  return found;
}

// Gives a function that sends one command and waits for its result.
function connect(browser) {
  const waiting = new Map();
  let lastId = 0, unread = "";
  browser.stdio[4].setEncoding("utf8").on("data", text => {
    const messages = (unread + text).split("\0");
    unread = messages.pop();
    for (const message of messages.map(it => JSON.parse(it))) waiting.get(message.id)?.(message);
  });
  return (method, params = {}, sessionId) => new Promise((resolve, reject) => {
    waiting.set(++lastId, ({ result, error }) => error ? reject(new Error(error.message)) : resolve(result));
    browser.stdio[3].write(JSON.stringify({ id: lastId, method, params, sessionId }) + "\0");
  });
}

// Calls `use` with the page's address, and a function that sends a command to a new tab.
exports.withTab = async (site, use) => {
  const program = findChromium();
  const server = await serve(site);
  const profile = fs.mkdtempSync(path.join(os.tmpdir(), "plenty-of-sugar-"));
  const flags = ["--headless", "--remote-debugging-pipe", "--force-color-profile=srgb", `--user-data-dir=${profile}`];
  if (process.env.STET_NO_BROWSER_SANDBOX === "1") flags.push("--no-sandbox");
  const browser = spawn(program, flags, { stdio: ["ignore", "ignore", "ignore", "pipe", "pipe"] });
  const closed = once(browser, "close");
  const send = connect(browser);
  const run = async () => {
    const { targetId } = await send("Target.createTarget", { url: "about:blank" });
    const { sessionId } = await send("Target.attachToTarget", { targetId, flatten: true });
    await use(`http://127.0.0.1:${server.address().port}/`, (method, params) => send(method, params, sessionId));
  };
  try {
    await Promise.race([run(), closed.then(() => Promise.reject(new Error("Chromium stopped")))]);
  } finally {
    if (browser.exitCode === null) send("Browser.close");
    await closed;
    server.close();
    fs.rmSync(profile, { recursive: true, force: true, maxRetries: 5 });
  }
};

exports.Tab = class {
  constructor(send) { this.send = send; }

  // Runs a function in the page.
  async run(code, ...values) {
    const expression = `(${code})(...${JSON.stringify(values)})`;
    const reply = await this.send("Runtime.evaluate", { expression, awaitPromise: true, returnByValue: true });
    if (reply.exceptionDetails) throw new Error(reply.exceptionDetails.exception.description);
    return reply.result.value;
  }

  async waitFor(selector) {
    for (let tries = 0; tries < 600; tries++) {
      if (await this.run(it => document.querySelector(it) !== null, selector)) return;
      await new Promise(resolve => setTimeout(resolve, 50));
    }
    throw new Error(`the page never showed ${selector}`);
  }

  async click(selector) {
    await this.waitFor(selector);
    await this.run(it => { document.querySelector(it).dispatchEvent(new MouseEvent("click", { bubbles: true })); }, selector);
  }
};

exports.expect = (isMet, complaint) => {
  if (isMet) return;
  console.error(complaint);
  process.exitCode = 1;
};
