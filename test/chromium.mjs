// Opens the built site in Chromium, with its canvases on a GPU that's drawn in software.
import { spawn } from "node:child_process";
import { once } from "node:events";
import fs from "node:fs";
import http from "node:http";
import os from "node:os";
import path from "node:path";

const flags = [
  "--headless", "--remote-debugging-pipe", "--enable-gpu", "--use-gl=angle", "--use-angle=swiftshader",
  "--enable-unsafe-swiftshader", "--ignore-gpu-blocklist", "--enable-gpu-rasterization",

  // Otherwise Chromium gives up on its GPU after three resets, and shades each pixel a little differently.
  "--disable-gpu-process-crash-limit",
  ...(process.env.STET_NO_BROWSER_SANDBOX ? ["--no-sandbox"] : []),
];

const types = { ".html": "text/html", ".css": "text/css", ".js": "text/javascript", ".wasm": "application/wasm" };

function serve(request, reply) {
  const file = path.join(process.env.SITE, request.url === "/" ? "index.html" : request.url);
  if (!fs.existsSync(file)) return reply.writeHead(404).end();
  reply.writeHead(200, { "content-type": types[path.extname(file)] ?? "text/plain" }).end(fs.readFileSync(file));
}

// Returns a function that sends a DevTools command, and waits for its answer.
function connect(browser) {
  const waiting = [];
  let unread = "";
  browser.stdio[4].setEncoding("utf8").on("data", text => {
    const messages = (unread + text).split("\0");
    unread = messages.pop();
    for (const { id, error, result } of messages.map(message => JSON.parse(message))) {
      if (error) waiting[id]?.reject(new Error(error.message));
      else waiting[id]?.resolve(result);
    }
  });

  return (method, params = {}, sessionId) => new Promise((resolve, reject) => {
    const id = waiting.push({ resolve, reject }) - 1;
    browser.stdio[3].write(JSON.stringify({ id, method, params, sessionId }) + "\0");
  });
}

// The tab asks for less motion, so each move ends at once and the picture then holds still.
async function open_tab(send, address, found) {
  const { targetId } = await send("Target.createTarget", { url: "about:blank" });
  const { sessionId } = await send("Target.attachToTarget", { targetId, flatten: true });
  const command = (method, params) => send(method, params, sessionId);
  await command("Page.enable");
  await command("Emulation.setDeviceMetricsOverride", { width: 760, height: 320, deviceScaleFactor: 1, mobile: false });
  await command("Emulation.setEmulatedMedia", { features: [{ name: "prefers-reduced-motion", value: "reduce" }] });
  await command("Page.addScriptToEvaluateOnNewDocument", { source: `localStorage.log = '${JSON.stringify({ found })}'` });
  await command("Page.navigate", { url: address });

  // Calls a function in the page.
  async function run(code, ...values) {
    const expression = `(${code})(...${JSON.stringify(values)})`;
    const reply = await command("Runtime.evaluate", { expression, awaitPromise: true, returnByValue: true });
    if (reply.exceptionDetails) throw new Error(reply.exceptionDetails.exception.description);
    return reply.result.value;
  }

  while (!await run(() => document.querySelector("#sea") !== null));
  return {
    run,
    reset_graphics: () => send("Browser.crashGpuProcess"),
    screenshot: async () => (await command("Page.captureScreenshot")).data,
  };
}

// `found` is the ids of the finds that are in her log.
export async function with_tab(found, steps) {
  const server = http.createServer(serve).listen(0, "127.0.0.1");
  const profile = fs.mkdtempSync(path.join(os.tmpdir(), "islands-"));
  const program = process.env.CHROME_PATH ?? process.env.CHROME ?? "chromium";
  const browser = spawn(program, [...flags, `--user-data-dir=${profile}`], {
    stdio: ["ignore", "ignore", "ignore", "pipe", "pipe"],
    timeout: 300_000,
  });

  const closed = once(browser, "close");
  try {
    await once(server, "listening");
    const address = `http://127.0.0.1:${server.address().port}/`;
    await Promise.race([
      open_tab(connect(browser), address, found).then(steps),
      closed.then(() => { throw new Error("Chromium quit, or ran out of time"); }),
    ]);
  } finally {
    browser.kill();
    server.close();
    await closed;

    // Chromium's helpers may still be writing here. Unlike `rmSync`, this looks again at each retry.
    await fs.promises.rm(profile, { recursive: true, force: true, maxRetries: 5 });
  }
}
