// Drives one tab of Chromium, for what a scene can't do: splitting a page into sheets.
import { spawn } from "node:child_process";
import { once } from "node:events";

// Calls `work` with a function that sends the tab a DevTools command, and gives its result.
export async function withTab(work) {
  const flags = ["--headless", "--remote-debugging-pipe", "--user-data-dir=chromium-profile"];
  // Chromium won't start its own sandbox as root.
  if (process.getuid() === 0) flags.push("--no-sandbox");
  const browser = spawn(process.env.CHROME ?? process.env.CHROME_PATH ?? "chromium", flags, {
    stdio: ["ignore", "ignore", "ignore", "pipe", "pipe"],
    timeout: 300_000,
  });
  const exited = once(browser, "exit");
  const waiting = new Map();
  let unread = "";
  browser.stdio[4].setEncoding("utf8").on("data", chunk => {
    const messages = (unread + chunk).split("\0");
    unread = messages.pop();
    for (const reply of messages.map(JSON.parse)) waiting.get(reply.id)?.(reply);
  });

  async function send(method, params = {}, sessionId) {
    const id = waiting.size + 1;
    const answered = new Promise(resolve => waiting.set(id, resolve));
    browser.stdio[3].write(`${JSON.stringify({ id, method, params, sessionId })}\0`);
    const { result, error } = await Promise.race([answered, exited]);
    if (!result) throw new Error(`${method}: ${error?.message ?? "Chromium has exited"}`);
    return result;
  }

  try {
    const { targetId } = await send("Target.createTarget", { url: "about:blank" });
    const { sessionId } = await send("Target.attachToTarget", { targetId, flatten: true });
    await work((method, params) => send(method, params, sessionId));
  } finally {
    browser.kill();
    await exited;
  }
}
