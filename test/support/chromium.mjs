// Serves the built site on the loopback address, and drives it in Chromium over a pipe.
import assert from "node:assert/strict";
import { spawn } from "node:child_process";
import { once } from "node:events";
import { mkdtempSync, readFileSync, rmSync } from "node:fs";
import { createServer } from "node:http";
import { tmpdir } from "node:os";
import { extname, join } from "node:path";
import { setTimeout as sleep } from "node:timers/promises";

const types = { ".html": "text/html", ".js": "text/javascript", ".svg": "image/svg+xml" };

async function serve(folder) {
  const server = createServer((request, response) => {
    const path = new URL(request.url, "http://localhost").pathname.replace(/\/$/, "/index.html");
    try {
      const body = readFileSync(join(folder, path));
      response.writeHead(200, { "content-type": types[extname(path)] ?? "text/plain" }).end(body);
    } catch {
      response.writeHead(404).end();
    }
  });
  await once(server.listen(0, "127.0.0.1"), "listening");
  return server;
}

// Gives a function that sends one DevTools command, and waits for its answer.
function connect(chromium) {
  const waiting = new Map();
  let unread = "";
  chromium.stdio[4].on("data", chunk => {
    const messages = (unread + chunk).split("\0");
    unread = messages.pop();
    for (const message of messages.map(text => JSON.parse(text))) waiting.get(message.id)?.(message);
  });

  return (method, params = {}, sessionId) => new Promise((resolve, reject) => {
    const id = waiting.size + 1;
    waiting.set(id, ({ result, error }) => error ? reject(new Error(error.message)) : resolve(result));
    chromium.stdio[3].write(JSON.stringify({ id, method, params, sessionId }) + "\0");
  });
}

// Waits for up to half a minute of real time.
export async function until(isDone, complaint) {
  for (let tries = 0; !await isDone(); tries++) {
    assert(tries < 600, complaint);
    await sleep(50);
  }
}

class Tab {
  // Whether the browser takes a call of `run` for a press, and so allows sound after it.
  runsAsPress = true;

  constructor(send, address) {
    Object.assign(this, { send, address });
  }

  // Calls a function in the page. It's sent as text, so it can use only its arguments.
  async run(code, ...args) {
    const expression = `(${code})(...${JSON.stringify(args)})`;
    const reply = await this.send("Runtime.evaluate", { expression, awaitPromise: true, returnByValue: true, userGesture: this.runsAsPress });
    assert(!reply.exceptionDetails, reply.result.description);
    return reply.result.value;
  }

  // The same, but before the code of each page that's visited from now on.
  async prepare(code, ...args) {
    await this.send("Page.enable");
    await this.send("Page.addScriptToEvaluateOnNewDocument", { source: `(${code})(...${JSON.stringify(args)})` });
  }

  // The mark shows when the old page has gone, so that no later step lands on it.
  async load(method, params) {
    await this.run(() => { window.isOldPage = true; });
    await this.send(method, params);
    const hasLoaded = () => !window.isOldPage && document.readyState == "complete";
    await until(() => this.run(hasLoaded).catch(() => false), "The page doesn't load.");
  }

  // Opens the page as a new tab would, without any set that this one has kept.
  async visit(query = "") {
    await this.run(() => { if (location.protocol == "http:") sessionStorage.clear(); });
    await this.goTo(query);
  }

  goTo(query = "") {
    return this.load("Page.navigate", { url: this.address + query });
  }

  reload() {
    return this.load("Page.reload");
  }

  async click(label) {
    const press = label => {
      const button = [...document.querySelectorAll("button:enabled")].find(b => (b.ariaLabel ?? b.textContent) == label);
      button?.click();
      return !!button;
    };
    await until(() => this.run(press, label), `There's no button "${label}".`);
  }

  texts(selector) {
    return this.run(selector => [...document.querySelectorAll(selector)].map(each => each.textContent), selector);
  }
}

// Calls `steps` with a new tab, and gives what that returns.
export async function withTab(steps) {
  const server = await serve(process.env.SITE);
  const profile = mkdtempSync(join(tmpdir(), "listen-"));
  const chromium = spawn(
    process.env.CHROME_PATH ?? "chromium",
    ["--headless", "--no-sandbox", "--mute-audio", "--remote-debugging-pipe", `--user-data-dir=${profile}`],
    { stdio: ["ignore", "ignore", "ignore", "pipe", "pipe"], timeout: 480_000 },
  );
  const ended = once(chromium, "exit");
  const send = connect(chromium);
  try {
    const { targetId } = await send("Target.createTarget", { url: "about:blank" });
    const { sessionId } = await send("Target.attachToTarget", { targetId, flatten: true });
    return await Promise.race([
      steps(new Tab((method, params) => send(method, params, sessionId), `http://127.0.0.1:${server.address().port}/`)),
      ended.then(() => Promise.reject(new Error("Chromium stopped early."))),
    ]);
  } finally {
    server.close();
    send("Browser.close");
    await ended;
    rmSync(profile, { recursive: true, force: true, maxRetries: 5 });
  }
}
