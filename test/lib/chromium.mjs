// Serves the built site and drives a real Chromium, for what a page test can't do or see.
import { spawn } from "node:child_process";
import { once } from "node:events";
import { mkdtempSync, readFileSync, rmSync } from "node:fs";
import { createServer } from "node:http";
import { tmpdir } from "node:os";
import { extname, join } from "node:path";
import { setTimeout as sleep } from "node:timers/promises";

const contentTypes = { ".html": "text/html", ".js": "text/javascript", ".css": "text/css" };

// Returns the site's address. It also has /blank, which shares the site's storage and runs nothing.
export async function serve(folder = process.env.SITE) {
  const server = createServer((request, response) => {
    const { pathname } = new URL(request.url, "http://site");
    const file = pathname === "/" ? "/index.html" : pathname;
    try {
      const body = file === "/blank" ? "" : readFileSync(join(folder, file));
      response.writeHead(200, { "content-type": contentTypes[extname(file)] ?? "text/html" }).end(body);
    } catch {
      response.writeHead(404).end();
    }
  });
  await once(server.listen(0, "127.0.0.1").unref(), "listening");
  return `http://127.0.0.1:${server.address().port}`;
}

// Gives `steps` a browser with a new profile, and removes both afterwards. Tests run side by side.
export async function test(title, steps) {
  const browser = new Browser();
  try {
    await browser.start();
    await steps(browser);
    console.log(`ok: ${title}`);
  } catch (error) {
    console.error(`FAILED: ${title}\n${error.stack}`);
    process.exitCode = 1;
  } finally {
    await browser.kill();
    rmSync(browser.profile, { recursive: true, force: true, maxRetries: 10 });
  }
}

// One tab. Chromium ends by itself if this script does, since that closes its pipe.
class Browser {
  profile = mkdtempSync(join(tmpdir(), "grounds-"));
  #child;
  #session;
  #waiting = new Map();
  #lastId = 0;

  async start() {
    const flags = ["--headless", "--remote-debugging-pipe", "--window-size=1280,900"];
    if (process.getuid() === 0) flags.push("--no-sandbox");
    this.#child = spawn(
      process.env.CHROME_PATH ?? "chromium",
      [...flags, `--user-data-dir=${this.profile}`, "about:blank"],
      { detached: true, stdio: ["ignore", "ignore", "ignore", "pipe", "pipe"] },
    );
    let unread = "";
    this.#child.stdio[4].setEncoding("utf8").on("error", () => {}).on("data", (chunk) => {
      const messages = (unread + chunk).split("\0");
      unread = messages.pop();
      for (const message of messages.map(JSON.parse)) this.#waiting.get(message.id)?.(message);
    });
    this.#child.stdio[3].on("error", () => {});
    this.#session = undefined;
    const { targetId } = await this.send("Target.createTarget", { url: "about:blank" });
    this.#session = (await this.send("Target.attachToTarget", { targetId, flatten: true })).sessionId;
  }

  // Kills all of the browser's processes at once, so that none can finish a write.
  async kill() {
    const exited = once(this.#child, "exit");
    process.kill(-this.#child.pid, "SIGKILL");
    await exited;
  }

  async send(method, params = {}) {
    const id = ++this.#lastId;
    const reply = new Promise((resolve) => this.#waiting.set(id, resolve));
    this.#child.stdio[3].write(JSON.stringify({ id, method, params, sessionId: this.#session }) + "\0");
    const { result, error } = await reply;
    if (error) throw new Error(`${method}: ${error.message}`);
    return result;
  }

  // Calls a function in the page, and returns its result.
  async run(fn, ...args) {
    const expression = `(${fn})(...${JSON.stringify(args)})`;
    const reply = await this.send("Runtime.evaluate", { expression, awaitPromise: true, returnByValue: true });
    if (reply.exceptionDetails) throw new Error(reply.exceptionDetails.exception.description);
    return reply.result.value;
  }

  // Calls it until it has an answer, for up to 30 seconds.
  async until(fn, ...args) {
    for (let tries = 0; tries < 600; tries++) {
      const answer = await this.run(fn, ...args);
      if (answer) return answer;
      await sleep(50);
    }
    throw new Error(`The page never met ${fn} for ${JSON.stringify(args)}`);
  }

  async visit(url) {
    await this.send("Page.navigate", { url });
    await this.until(() => document.querySelector("h1") !== null || location.pathname === "/blank");
  }

  // Clicks the control that has this label, once it shows. The pause keeps it from being taken for
  // the second half of a double click.
  async click(label) {
    await sleep(400);
    const point = await this.until((label) => {
      const control = [...document.querySelectorAll("button, input, a > span, label, [role=menuitem]")]
        .find((it) => it.checkVisibility() && (it.ariaLabel ?? it.textContent.trim()) === label);
      if (!control) return null;
      control.scrollIntoView({ block: "center", behavior: "instant" });
      const { x, y, width, height } = control.getBoundingClientRect();
      return { x: x + width / 2, y: y + height / 2 };
    }, label);
    for (const type of ["mousePressed", "mouseReleased"]) {
      await this.send("Input.dispatchMouseEvent", { type, ...point, button: "left", clickCount: 1 });
    }
  }

  // Replaces what's in the field that has this label.
  async type(label, text) {
    await this.until((label) => {
      const field = [...document.querySelectorAll("label")]
        .find((it) => it.firstChild.textContent.trim() === label)?.control;
      field?.focus();
      field?.select();
      return field !== undefined;
    }, label);
    await this.send("Input.insertText", { text });
  }

  async go(step) {
    await this.click(step);
    await this.until((step) => document.querySelector(".steps [aria-current]").textContent.endsWith(step), step);
  }

  texts(selector) {
    return this.run((selector) => [...document.querySelectorAll(selector)].map((it) => it.textContent), selector);
  }

  // Sorts some phrases by where they're drawn, from left to right, in the first match that has them
  // all. They have to be on one line.
  leftToRight(selector, phrases) {
    return this.run((selector, phrases) => {
      const element = [...document.querySelectorAll(selector)]
        .find((it) => phrases.every((phrase) => it.textContent.includes(phrase)));
      const place = (offset) => {
        const nodes = document.createTreeWalker(element, NodeFilter.SHOW_TEXT);
        while (offset >= nodes.nextNode().length) offset -= nodes.currentNode.length;
        const letter = new Range();
        letter.setStart(nodes.currentNode, offset);
        letter.setEnd(nodes.currentNode, offset + 1);
        return letter.getBoundingClientRect();
      };
      const places = new Map(phrases.map((it) => [it, place(element.textContent.indexOf(it))]));
      const boxes = [...places.values()];
      if (boxes.some((box) => Math.abs(box.bottom - boxes[0].bottom) > box.height / 2)) {
        throw new Error(`${phrases} aren't on one line`);
      }
      return phrases.toSorted((a, b) => places.get(a).x - places.get(b).x);
    }, selector, phrases);
  }

  // All the text that a page of the site could read from the browser's storage.
  stored() {
    return this.run(async () => {
      const answer = (request) => new Promise((resolve, reject) => {
        request.onsuccess = () => resolve(request.result);
        request.onerror = () => reject(request.error);
      });
      const text = async (value) => {
        if (value instanceof Blob) return value.text();
        if (value instanceof ArrayBuffer || ArrayBuffer.isView(value)) return new TextDecoder().decode(value);
        if (value === null || typeof value !== "object") return String(value);
        const parts = value instanceof Map ? [...value] : Object.entries(value);
        return (await Promise.all(parts.flat().map(text))).join(" ");
      };
      const found = [{ ...localStorage }, { ...sessionStorage }, document.cookie];
      for (const { name } of await indexedDB.databases()) {
        const database = await answer(indexedDB.open(name));
        for (const store of database.objectStoreNames) {
          found.push(await answer(database.transaction(store).objectStore(store).getAll()));
        }
        database.close();
      }
      return text(found);
    });
  }
}
