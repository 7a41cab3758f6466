// Opens the built site in Chromium, for what a page test can't set up or see.
import { spawn } from "node:child_process";
import { once } from "node:events";
import { mkdtempSync, readFileSync, rmSync } from "node:fs";
import { createServer } from "node:http";
import { tmpdir } from "node:os";
import { extname, join } from "node:path";

const types = { ".html": "text/html", ".js": "text/javascript", ".css": "text/css" };

function serve(request, response) {
  const { pathname } = new URL(request.url, "http://site");
  const file = join(process.env.SITE, pathname === "/" ? "index.html" : pathname);
  try {
    const body = readFileSync(file);
    response.writeHead(200, { "content-type": types[extname(file)] ?? "text/plain" }).end(body);
  } catch {
    response.writeHead(404).end();
  }
}

// Speaks the DevTools protocol over Chromium's pipe, on which each message ends with a zero byte.
function connect(chromium) {
  const waiting = new Map();
  let unread = "";
  let lastId = 0;
  chromium.stdio[4].setEncoding("utf8").on("data", (text) => {
    const messages = (unread + text).split("\0");
    unread = messages.pop();
    for (const { id, result, error } of messages.map((it) => JSON.parse(it))) {
      if (error) waiting.get(id)?.reject(new Error(error.message));
      else waiting.get(id)?.resolve(result);
    }
  });

  return (method, params, sessionId) =>
    new Promise((resolve, reject) => {
      waiting.set(++lastId, { resolve, reject });
      chromium.stdio[3].write(JSON.stringify({ id: lastId, method, params, sessionId }) + "\0");
    });
}

// Calls `use` with a page that has the sample week, under these media features.
export async function withPage(media, use) {
  const server = createServer(serve).listen(0, "127.0.0.1");
  await once(server, "listening");
  const profile = mkdtempSync(join(tmpdir(), "planner-"));
  const chromium = spawn(
    process.env.CHROME_PATH ?? "chromium",
    ["--headless", "--no-sandbox", "--remote-debugging-pipe", `--user-data-dir=${profile}`],
    { stdio: ["ignore", "ignore", "ignore", "pipe", "pipe"], timeout: 240_000 },
  );
  const exited = once(chromium, "exit").finally(() => server.close());
  const browser = connect(chromium);

  try {
    const { targetId } = await browser("Target.createTarget", { url: "about:blank" });
    const { sessionId } = await browser("Target.attachToTarget", { targetId, flatten: true });
    const send = (method, params) => browser(method, params, sessionId);

    // Runs a function in the page. It can only use its arguments, which are sent as JSON.
    const run = async (code, ...values) => {
      const { result, exceptionDetails } = await send("Runtime.evaluate", {
        expression: `(${code})(...${JSON.stringify(values)})`,
        awaitPromise: true,
        returnByValue: true,
      });
      if (exceptionDetails) throw new Error(exceptionDetails.exception.description);
      return result.value;
    };

    const features = Object.entries(media).map(([name, value]) => ({ name, value }));
    await send("Emulation.setEmulatedMedia", { features });
    const size = { width: 1920, height: 1200, deviceScaleFactor: 1, mobile: false };
    await send("Emulation.setDeviceMetricsOverride", size);
    await send("Page.navigate", { url: `http://127.0.0.1:${server.address().port}/` });
    await run(async () => {
      while (!document.querySelector(".legend")) await new Promise(requestAnimationFrame);
    });

    await use({ send, run });
  } finally {
    browser("Browser.close");
    await exited;
    rmSync(profile, { recursive: true, force: true, maxRetries: 5 });
  }
}

// The pixels in a box on the screen, as rows of numbers such as 0xffffff.
export async function pixels(page, { x, y, width, height }) {
  const clip = { x: Math.round(x), y: Math.round(y), width, height, scale: 1 };
  const { data } = await page.send("Page.captureScreenshot", { clip });
  return page.run(async (png) => {
    const bytes = Uint8Array.from(atob(png), (it) => it.charCodeAt(0));
    const picture = await createImageBitmap(new Blob([bytes]));
    const canvas = new OffscreenCanvas(picture.width, picture.height).getContext("2d");
    canvas.drawImage(picture, 0, 0);
    const rgba = new DataView(canvas.getImageData(0, 0, picture.width, picture.height).data.buffer);
    const color = (x, y) => rgba.getUint32(4 * (y * picture.width + x)) >>> 8;
    return Array.from({ length: picture.height }, (_, y) =>
      Array.from({ length: picture.width }, (_, x) => color(x, y)));
  }, data);
}
