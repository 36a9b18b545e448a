// Runs the built server for a script, and calls it as the technician.
import assert from "node:assert/strict";
import { spawn } from "node:child_process";
import { once } from "node:events";
import { setTimeout as sleep } from "node:timers/promises";

export const site = process.env.URL;
export let cookie = "";
const login = { email: "tech@example.com", password: "a-long-winter" };

export async function call(name, args = {}) {
  const reply = await fetch(new URL(`/_calls/${name}`, site), {
    method: "POST",
    headers: { "content-type": "application/json", origin: new URL(site).origin, cookie },
    body: JSON.stringify(args),
  });
  cookie = reply.headers.get("set-cookie")?.split(";")[0] ?? cookie;
  const body = await reply.text();
  assert(reply.ok, `${name}: ${body}`);
  return body && JSON.parse(body);
}

async function waitForServer() {
  for (let tries = 0; tries < 300; tries++) {
    if (await fetch(new URL("/healthz", site)).then(reply => reply.ok, () => false)) return;
    await sleep(100);
  }
  assert.fail("the server didn't start");
}

export async function withServer(work) {
  const server = spawn(process.env.PROGRAM, {
    env: { ...process.env, ADMIN_EMAIL: login.email, ADMIN_PASSWORD: login.password },
    stdio: "ignore",
    timeout: 300_000,
  });
  const exited = once(server, "exit");
  try {
    await waitForServer();
    await call("account/sign_in", login);
    await work();
  } finally {
    server.kill();
    await exited;
  }
}
