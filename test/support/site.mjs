// The built server and a Chromium, for the scripts that look at where letters are drawn. A scene
// can measure only whole elements, and can't read pixels.
import { spawn, spawnSync } from "node:child_process";
import { randomUUID } from "node:crypto";
import { once } from "node:events";
import { mkdtempSync, rmSync, writeFileSync } from "node:fs";
import { tmpdir } from "node:os";
import { join } from "node:path";
import { setTimeout as sleep } from "node:timers/promises";
import { readPng } from "./png.mjs";

const origin = `http://127.0.0.1:${process.env.PORT}`;
const password = "a-password";

// These are tall enough to hold a whole page.
export const desktop = { width: 1280, height: 2000 };
export const phone = { width: 390, height: 3000 };

async function until(what, isMet) {
  for (const end = Date.now() + 60_000; Date.now() < end; await sleep(25)) {
    const result = await isMet();
    if (result) return result;
  }
  throw new Error(`gave up waiting for ${what}`);
}

// Finds the code that was mailed to `email` in the server's log. A mail is printed a line at a time,
// so what other cores log can come between its address and its code.
export function mailedCode(log, email) {
  return log.match(`mail: not sent, to "${email}".*\n(?:(?!.*mail: ).*\n)*.*mail: +(\\S+)\n`)?.[1];
}

// Someone who calls the server's exports, as the page does.
class Member {
  cookie = "";

  async call(name, args = {}) {
    const reply = await fetch(`${origin}/_calls/${name}`, {
      method: "POST",
      headers: { "content-type": "application/json", "idempotency-key": randomUUID(), cookie: this.cookie },
      body: JSON.stringify(args),
    });
    if (!reply.ok) throw new Error(`${name}: ${reply.status} ${await reply.text()}`);
    this.cookie = reply.headers.getSetCookie()[0]?.split(";")[0] ?? this.cookie;
    return reply.json();
  }

  open(title, introduction = "") {
    return this.call("discussions/open", { topic: { title, introduction } });
  }

  async sit(id) {
    const { offer, standing } = await this.call("stage/current", { id });
    if (standing === "audience") await this.call("chairs/join_line", { id });
    await this.call("chairs/take_chair", { id, seen: offer });
  }

  // Returns the post's number.
  async post(id, text, reply_to) {
    await this.call("posts/add", { id, text, reply_to });
    return (await this.call("transcript/page", { id })).entries.at(-1).number;
  }
}

// Chromium's one tab, driven by the DevTools protocol.
class Tab {
  #chromium;
  #session;
  #device;
  #waiting = new Map();
  #sent = 0;

  constructor(chromium) {
    this.#chromium = chromium;
    let unread = "";
    chromium.stdio[4].setEncoding("utf8").on("data", text => {
      const messages = (unread + text).split("\0");
      unread = messages.pop();
      for (const message of messages.map(it => JSON.parse(it))) this.#waiting.get(message.id)?.(message);
    });
  }

  async send(method, params = {}) {
    const id = ++this.#sent;
    this.#chromium.stdio[3].write(JSON.stringify({ id, method, params, sessionId: this.#session }) + "\0");
    const { result, error } = await Promise.race([
      new Promise(resolve => this.#waiting.set(id, resolve)),
      sleep(60_000, { error: { message: "no answer" } }, { ref: false }),
    ]);
    if (error) throw new Error(`${method}: ${error.message}`);
    return result;
  }

  // Runs a function in the page, where it can use only its arguments.
  async run(code, ...args) {
    const expression = `(${code})(...${JSON.stringify(args)})`;
    const reply = await this.send("Runtime.evaluate", { expression, awaitPromise: true, returnByValue: true });
    if (reply.exceptionDetails) throw new Error(reply.exceptionDetails.exception.description);
    return reply.result.value;
  }

  // Opens a page on a device that has nothing stored.
  async visit(member, path, size = desktop) {
    this.#session = undefined;
    if (this.#device) await this.send("Target.disposeBrowserContext", this.#device);
    this.#device = await this.send("Target.createBrowserContext");
    const { targetId } = await this.send("Target.createTarget", { url: "about:blank", ...this.#device });
    this.#session = (await this.send("Target.attachToTarget", { targetId, flatten: true })).sessionId;
    const [name, value] = member.cookie.split("=");
    await this.send("Network.setCookie", { url: origin, name, value });
    await this.send("Emulation.setDeviceMetricsOverride", { ...size, deviceScaleFactor: 1, mobile: false });
    await this.send("Page.navigate", { url: origin + path });
    await this.waitFor("main");
    await until("the page's script", () => this.run(() => document.readyState === "complete"));
  }

  has(selector, text = "") {
    const isThere = (selector, text) =>
      [...document.querySelectorAll(selector)].some(it => it.textContent.includes(text));
    return this.run(isThere, selector, text);
  }

  waitFor(selector, text = "") {
    return until(`${selector} ${text}`, () => this.has(selector, text));
  }

  waitUntilGone(selector, text) {
    return until(`no ${selector} ${text}`, async () => !(await this.has(selector, text)));
  }

  // Presses a button until it has led to `result`, since the page's script may still be starting.
  press(selector, result) {
    const tryOnce = (selector, result) =>
      document.querySelector(result) !== null || void document.querySelector(selector).click();
    return until(result, () => this.run(tryOnce, selector, result));
  }

  // Gives the window's pixels. Nothing in it is left to move, to tell the time or to show behind a
  // dialog.
  async picture() {
    await this.run(() => {
      const still = new CSSStyleSheet();
      still.replaceSync(`time { display: none }
        ::backdrop { background: gray !important }
        *, ::backdrop { animation: none !important; transition: none !important; caret-color: transparent }`);
      document.adoptedStyleSheets.push(still);
    });
    const { data } = await this.send("Page.captureScreenshot");
    return readPng(Buffer.from(data, "base64"));
  }

  async type(selector, text) {
    await this.run(selector => document.querySelector(selector).focus(), selector);
    await this.send("Input.insertText", { text });
  }
}

// Starts both, and passes `check` the tab, the admin and a function that adds a member by name.
export async function withSite(check) {
  const path = process.env.CHROME_PATH ?? "chromium";
  if (spawnSync(path, ["--version"]).status !== 0) {
    return writeFileSync(process.env.SKIP_FILE, "It needs Chromium, on PATH or in CHROME_PATH.");
  }

  const folder = mkdtempSync(join(tmpdir(), "four-chairs-"));
  const settings = { DATA: join(folder, "data"), SMTP: "log", ADMIN_EMAIL: "admin@example.com", ADMIN_PASSWORD: password };
  const server = spawn(process.env.PROGRAM, { env: { ...process.env, ...settings }, timeout: 600_000 });
  let log = "";
  server.stderr.setEncoding("utf8").on("data", text => (log += text));

  // It loads only this server's pages, and its sandbox can't start in a container.
  const flags = ["--headless", "--no-sandbox", "--disable-dev-shm-usage", "--disable-lcd-text", "--disable-partial-raster", "--hide-scrollbars", "--remote-debugging-pipe"];
  const chromium = spawn(path, [...flags, `--user-data-dir=${join(folder, "browser")}`], {
    stdio: ["ignore", "ignore", "ignore", "pipe", "pipe"],
    timeout: 600_000,
  });
  const exits = [server, chromium].map(it => once(it, "exit"));

  let count = 0;
  async function joined(name) {
    const [member, email] = [new Member(), `member${++count}@example.com`];
    await member.call("account/join", { name, email, password });
    const code = await until(`a code for ${email}`, () => mailedCode(log, email));
    await member.call("account/join", { name, email, password, code });
    return member;
  }

  try {
    await until("the server", () => log.includes("listening on"));
    const admin = new Member();
    await admin.call("account/sign_in", { email: settings.ADMIN_EMAIL, password });
    await check({ tab: new Tab(chromium), admin, joined });
  } catch (error) {
    console.error(`The server's log ends:\n${log.split("\n").slice(-40).join("\n")}`);
    throw error;
  } finally {
    server.kill();
    chromium.kill();
    await Promise.all(exits);
    rmSync(folder, { recursive: true, force: true, maxRetries: 10 });
  }
}

// Reports a failure and goes on, so that one run lists them all.
export function expect(isMet, what) {
  if (isMet) return;
  console.error(`failed: ${what}`);
  process.exitCode = 1;
}
