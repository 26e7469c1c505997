// Serves the built site on the loopback address, and drives it in Chromium by the DevTools protocol.
import assert from "node:assert/strict";
import { spawn, spawnSync } from "node:child_process";
import { once } from "node:events";
import { mkdtempSync, readFile, rmSync } from "node:fs";
import { createServer } from "node:http";
import { tmpdir } from "node:os";
import { extname, join } from "node:path";
import { setTimeout as sleep } from "node:timers/promises";
import { isDeepStrictEqual } from "node:util";

const mostMillisecondsInAll = 300_000;
const mostMillisecondsToWait = 30_000;
const contentTypes = { ".html": "text/html", ".js": "text/javascript", ".css": "text/css" };

async function serve(folder) {
  const server = createServer((request, reply) => {
    const { pathname } = new URL(request.url, "http://127.0.0.1");
    const file = join(folder, pathname === "/" ? "index.html" : pathname);
    readFile(file, (error, bytes) => {
      reply.writeHead(error ? 404 : 200, { "content-type": contentTypes[extname(file)] ?? "" });
      reply.end(bytes);
    });
  });
  await once(server.listen(0, "127.0.0.1").unref(), "listening");
  return `http://127.0.0.1:${server.address().port}`;
}

function launch() {
  const { CHROME, CHROME_PATH, STET_NO_BROWSER_SANDBOX } = process.env;
  const program = [CHROME, CHROME_PATH, "chromium", "chromium-browser", "google-chrome"].find(
    (name) => name && spawnSync(name, ["--version"]).status === 0,
  );
  assert.ok(program, "Chromium wasn't found. Put it on the PATH, or set CHROME_PATH.");

  const profile = mkdtempSync(join(tmpdir(), "knots-"));
  const flags = ["--headless", "--remote-debugging-pipe", "--disable-background-networking"];
  flags.push("--window-size=1280,900", `--user-data-dir=${profile}`);
  // This goes by the same setting as Stet's own page tests.
  if (STET_NO_BROWSER_SANDBOX === "1") flags.push("--no-sandbox");
  const browser = spawn(program, flags, { stdio: ["ignore", "ignore", "ignore", "pipe", "pipe"] });
  process.on("exit", () => {
    browser.kill("SIGKILL");
    rmSync(profile, { recursive: true, force: true, maxRetries: 10 });
  });
  return browser;
}

// Returns a function that sends a command and gives its result. Each message ends with a zero byte.
function connect(browser) {
  const waiting = [];
  let unread = "";
  browser.stdio[4].setEncoding("utf8").on("data", (text) => {
    const messages = (unread + text).split("\0");
    unread = messages.pop();
    for (const reply of messages.map((message) => JSON.parse(message))) waiting[reply.id]?.(reply);
  });

  return async (method, params, sessionId) => {
    const id = waiting.length;
    browser.stdio[3].write(JSON.stringify({ id, method, params, sessionId }) + "\0");
    const { result, error } = await new Promise((resolve) => waiting.push(resolve));
    assert.equal(error ?? result.exceptionDetails, undefined);
    return result;
  };
}

export async function openSite() {
  setTimeout(() => assert.fail("the script took too long"), mostMillisecondsInAll).unref();
  const url = await serve(process.env.SITE);
  const browser = launch();
  const command = connect(browser);
  await command("Browser.grantPermissions", {
    origin: url,
    permissions: ["clipboardReadWrite", "clipboardSanitizedWrite"],
  });
  const { targetId } = await command("Target.createTarget", { url: "about:blank" });
  const { sessionId } = await command("Target.attachToTarget", { targetId, flatten: true });
  const send = (method, params) => command(method, params, sessionId);
  await send("Emulation.setFocusEmulationEnabled", { enabled: true });
  const mouse = (type, place) =>
    send("Input.dispatchMouseEvent", { type, ...place, button: "left", clickCount: 1 });

  return {
    load: () => send("Page.navigate", { url }),

    // Calls a function inside the page.
    async run(code, argument) {
      const expression = `(${code})(${JSON.stringify(argument)})`;
      const options = { expression, awaitPromise: true, returnByValue: true };
      return (await send("Runtime.evaluate", options)).result.value;
    },

    // Waits for a function inside the page to give this value.
    async until(code, wanted) {
      const deadline = Date.now() + mostMillisecondsToWait;
      while (Date.now() < deadline) {
        if (isDeepStrictEqual(await this.run(code), wanted)) return;
        await sleep(50);
      }
      assert.deepEqual(await this.run(code), wanted);
    },

    middleOf(selector) {
      return this.run((selector) => {
        const box = document.querySelector(selector).getBoundingClientRect();
        return { x: box.x + box.width / 2, y: box.y + box.height / 2 };
      }, selector);
    },

    async click(selector) {
      const middle = await this.middleOf(selector);
      for (const type of ["mousePressed", "mouseReleased"]) await mouse(type, middle);
    },

    async dragRight(selector, pixels) {
      const { x, y } = await this.middleOf(selector);
      await mouse("mousePressed", { x, y });
      for (const type of ["mouseMoved", "mouseReleased"]) await mouse(type, { x: x + pixels, y });
    },

    async countWorkers() {
      const { targetInfos } = await command("Target.getTargets");
      return targetInfos.filter((target) => target.type === "worker").length;
    },

    async pressPaste() {
      const ctrlV = { key: "v", code: "KeyV", modifiers: 2 };
      await send("Input.dispatchKeyEvent", { type: "rawKeyDown", ...ctrlV, commands: ["paste"] });
      await send("Input.dispatchKeyEvent", { type: "keyUp", ...ctrlV });
    },

    async close() {
      command("Browser.close");
      await once(browser, "exit");
    },
  };
}
