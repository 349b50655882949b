// Serves the built site on the loopback address, and records it in Chromium.
import { spawn } from "node:child_process";
import { once } from "node:events";
import { mkdtemp, readFile, rm } from "node:fs/promises";
import { createServer } from "node:http";
import { tmpdir } from "node:os";
import { extname, join } from "node:path";

// Web Audio works on 128 samples at a time, which at this rate is exactly 2 ms.
export const sampleRate = 64_000;

const contentTypes = { ".html": "text/html", ".js": "text/javascript", ".css": "text/css" };

async function serve(folder) {
  const server = createServer(async (request, response) => {
    const path = new URL(request.url, "http://127.0.0.1").pathname.replace(/\/$/, "/index.html");
    const body = await readFile(join(folder, path)).catch(() => null);
    const type = contentTypes[extname(path)] ?? "text/plain";
    response.writeHead(body ? 200 : 404, { "content-type": type }).end(body);
  });
  await once(server.listen(0, "127.0.0.1"), "listening");
  return server;
}

// Starts Chromium, and speaks its DevTools protocol over a pair of pipes.
function launch(profile) {
  const { CHROME, CHROME_PATH, STET_NO_BROWSER_SANDBOX } = process.env;
  const flags = ["--headless", "--remote-debugging-pipe", "--disable-background-networking"];
  if (STET_NO_BROWSER_SANDBOX === "1") flags.push("--no-sandbox");
  flags.push(`--user-data-dir=${profile}`);
  const child = spawn(CHROME ?? CHROME_PATH ?? "chromium", flags, {
    stdio: ["ignore", "ignore", "ignore", "pipe", "pipe"],
  });

  // A reply is known by its id, and an event by its name.
  const awaited = new Map();
  const next = (key) => new Promise((resolve) => awaited.set(key, resolve));
  let unfinished = "";
  child.stdio[4].setEncoding("utf8").on("data", (chunk) => {
    const texts = chunk.split("\0");
    texts[0] = unfinished + texts[0];
    unfinished = texts.pop();
    for (const message of texts.map((text) => JSON.parse(text))) {
      awaited.get(message.id ?? message.method)?.(message);
    }
  });

  let lastId = 0;
  async function send(method, params, sessionId) {
    const id = ++lastId;
    child.stdio[3].write(`${JSON.stringify({ id, method, params, sessionId })}\0`);
    const { result, error } = await next(id);
    const problem = error?.message ?? result.exceptionDetails?.exception.description;
    if (problem) throw new Error(`${method}: ${problem}`);
    return result;
  }

  return { send, next, exited: once(child, "exit") };
}

function samplesOf(base64) {
  return new Float32Array(Uint8Array.from(Buffer.from(base64, "base64")).buffer);
}

export async function openStudio(site) {
  const server = await serve(site);
  const profile = await mkdtemp(join(tmpdir(), "studio-"));
  const chromium = launch(profile);
  const { targetId } = await chromium.send("Target.createTarget", { url: "about:blank" });
  const { sessionId } = await chromium.send("Target.attachToTarget", { targetId, flatten: true });
  const tell = (method, params) => chromium.send(method, params, sessionId);
  const source = await readFile(new URL("recorder.js", import.meta.url), "utf8");
  await tell("Page.enable");
  await tell("Page.addScriptToEvaluateOnNewDocument", { source });

  return {
    // Loads the page afresh, and gives what each loudspeaker played. recorder.js describes a plan.
    async record(address, plan) {
      const loaded = chromium.next("Page.loadEventFired");
      await tell("Page.navigate", { url: `http://127.0.0.1:${server.address().port}${address}` });
      await loaded;
      const { result } = await tell("Runtime.evaluate", {
        expression: `record(${JSON.stringify({ ...plan, sampleRate })})`,
        awaitPromise: true,
        returnByValue: true,
      });
      const [left, right] = result.value.map(samplesOf);
      return { left, right, both: left.map((sample, i) => (sample + right[i]) / 2) };
    },

    async close() {
      chromium.send("Browser.close");
      await chromium.exited;
      server.close();
      await rm(profile, { recursive: true, maxRetries: 10 });
    },
  };
}
