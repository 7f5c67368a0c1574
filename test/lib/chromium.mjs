// Serves the built site on the loopback address, and drives it in Chromium.
import { spawn } from "node:child_process";
import { once } from "node:events";
import { mkdtemp, readFile, rm } from "node:fs/promises";
import { createServer } from "node:http";
import { tmpdir } from "node:os";
import { extname, join } from "node:path";
import { setTimeout as sleep } from "node:timers/promises";

const types = { ".html": "text/html", ".js": "text/javascript", ".svg": "image/svg+xml" };

async function serve(site) {
  const server = createServer(async (request, response) => {
    const { pathname } = new URL(request.url, "http://site");
    const path = join(site, pathname === "/" ? "index.html" : pathname);
    const body = await readFile(path).catch(() => null);
    response.writeHead(body ? 200 : 404, { "content-type": types[extname(path)] ?? "text/plain" });
    response.end(body);
  });
  await once(server.listen(0, "127.0.0.1"), "listening");
  return server;
}

// Gives a function that sends one command of the DevTools protocol, and waits for its answer.
function connect(chromium) {
  const waiting = new Map();
  let sent = 0;
  let unread = "";
  chromium.stdio[4].setEncoding("utf8").on("data", text => {
    const messages = (unread + text).split("\0");
    unread = messages.pop();
    for (const message of messages.map(it => JSON.parse(it))) waiting.get(message.id)?.(message);
  });
  return async (method, params, sessionId) => {
    const id = ++sent;
    chromium.stdio[3].write(JSON.stringify({ id, method, params, sessionId }) + "\0");
    const { result, error } = await new Promise(resolve => waiting.set(id, resolve));
    if (error) throw new Error(`${method}: ${error.message}`);
    return result;
  };
}

class Tab {
  constructor(send) {
    this.send = send;
  }

  // Calls a function in the page, as if from a click.
  async run(code, ...args) {
    const { result, exceptionDetails } = await this.send("Runtime.evaluate", {
      expression: `(${code})(...${JSON.stringify(args)})`,
      awaitPromise: true,
      returnByValue: true,
      userGesture: true,
    });
    if (exceptionDetails) throw new Error(result.description);
    return result.value;
  }

  // Calls it until it gives something.
  async until(code, ...args) {
    for (let tries = 0; tries < 400; tries++) {
      const found = await this.run(code, ...args);
      if (found) return found;
      await sleep(50);
    }
    throw new Error(`gave up waiting for ${code} of ${args}`);
  }

  async click(label) {
    await this.send("Page.bringToFront");
    await this.until(label => {
      const button = [...document.querySelectorAll("button:enabled")]
        .find(it => (it.ariaLabel ?? it.textContent).startsWith(label));
      button?.click();
      return Boolean(button);
    }, label);
  }

  async say(size) {
    const reading = () => Number(document.querySelector("#tape")?.ariaValueNow);
    await this.click("A little less");
    while (await this.until(reading) < size) await this.click("A little more");
    await this.click("Say it");
  }
}

// Calls `steps` with a function that opens a tab. The tabs share a new, empty profile.
export async function withBrowser(steps) {
  const server = await serve(process.env.SITE);
  const profile = await mkdtemp(join(tmpdir(), "chromium-"));
  const flags = ["--headless", "--remote-debugging-pipe", `--user-data-dir=${profile}`];
  // Chromium can't have its sandbox as root.
  if (process.getuid() === 0) flags.push("--no-sandbox");
  const chromium = spawn(process.env.CHROME_PATH ?? "chromium", flags, {
    stdio: ["ignore", "ignore", "ignore", "pipe", "pipe"],
  });
  const exited = once(chromium, "exit");
  const send = connect(chromium);

  async function openTab({ width = 1366, height = 800, scheme = "light" } = {}) {
    const { targetId } = await send("Target.createTarget", { url: "about:blank" });
    const { sessionId } = await send("Target.attachToTarget", { targetId, flatten: true });
    const tab = new Tab((method, params) => send(method, params, sessionId));
    await tab.send("Emulation.setDeviceMetricsOverride", {
      width, height, deviceScaleFactor: 2, mobile: false,
    });
    await tab.send("Emulation.setEmulatedMedia", {
      features: [
        { name: "prefers-color-scheme", value: scheme },
        { name: "prefers-reduced-motion", value: "reduce" },
      ],
    });
    await tab.send("Page.navigate", { url: `http://127.0.0.1:${server.address().port}/` });
    await tab.until(() => Boolean(document.querySelector(".lectern")));
    return tab;
  }

  try {
    await steps(openTab);
  } finally {
    chromium.kill();
    await exited;
    server.close();
    await rm(profile, { recursive: true, force: true, maxRetries: 10 });
  }
}
