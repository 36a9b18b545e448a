#!/usr/bin/env node
// Picks through the built server at the largest station that it allows. There are 300 loads of 10 W,
// and each needs all the earlier ones. It then ticks off the list, and renames and moves every load.
// Last, it picks every load in turn, which makes 300 steps, and enters a shortfall that needs 299.
// Then it offers the picks, the earliest first, so that each is held back by those that need it.
import assert from "node:assert/strict";
import { call, withServer } from "./helpers/server.mjs";

// Ticking every due load and offering every pick takes minutes, so slow/every_load.sh does that.
const stride = process.env.EVERY_LOAD ? 1 : 10;
const sample = items => items.filter((_, i) => i % stride === 0);

async function listLoads() {
  const ids = [];
  const add = () =>
    call("loads/add", { load: { name: `Load ${ids.length}`, watts: 10, place: "Hut", needs: ids } });
  while (ids.length < 300) ids.push(await add());
  await assert.rejects(add, /up to 300 loads/);
  return ids;
}

async function pickAll(ids) {
  await call("generator/set_capacity", { change: { was: null, now: 2000 } });
  const crew = (await call("people/list")).map(person => person.id);
  await call("picking/start", { seen: await call("picking/proposal"), crew, draws_lots: true });

  console.time("board");
  assert.equal((await call("board/latest")).fitting.length, 200);
  console.timeEnd("board");

  console.time("pick");
  await call("picking/pick", { plan_number: 1, turn: 0, load_id: ids[199] });
  console.timeEnd("pick");
  assert.equal((await call("switch_off/in_force")).going_off.length, 100);
}

async function timed(name, args) {
  console.time(name);
  const reply = await call(name, args);
  console.timeEnd(name);
  return reply;
}

async function tickAndMoveAll() {
  const list = await timed("switch_off/in_force");
  for (const { id } of list.going_off) {
    await call("ticks/set", { load_id: id, plan_number: 1, is_off: true });
  }
  assert.equal((await timed("ticks/list")).length, 100);

  console.time("300 moves");
  for (const { id, load } of await call("loads/list")) {
    const now = { ...load, name: load.name.padEnd(60, "é"), place: "é".repeat(40) };
    await call("loads/update", { id, change: { was: load, now } });
  }
  console.timeEnd("300 moves");
  assert.equal((await timed("switch_off/in_force")).changes.length, 600);
  assert.equal(await timed("switch_off/is_unsafe"), false);
  assert.deepEqual(await call("ticks/list"), []);
}

async function offerAll(ids) {
  await timed("step_offers/offer", { plan_number: 2, load_id: ids[0] });
  assert.equal((await timed("switch_off/in_force")).steps.length, 299);

  console.time("offers");
  for (const load_id of sample(ids.slice(0, 299))) {
    await call("step_offers/offer", { plan_number: 2, load_id });
  }
  console.timeEnd("offers");
  const held = Math.ceil(299 / stride);
  const list = await timed("switch_off/in_force");
  assert.deepEqual([list.steps.length, list.held_offers.length], [300 - held, held]);
  await timed("step_offers/take_back", { plan_number: 2, load_id: ids[0] });
}

async function giveUpAllButOne(ids) {
  await call("generator/set_capacity", { change: { was: 2000, now: 3000 } });
  const crew = (await call("people/list")).map(person => person.id);
  await call("picking/start", { seen: await call("picking/proposal"), crew, draws_lots: false });
  for (const [turn, load_id] of ids.entries()) {
    await call("picking/pick", { plan_number: 2, turn, load_id });
  }
  assert.equal((await timed("switch_off/in_force")).steps.length, 300);

  await timed("shortfall/enter", { change: { was: null, now: 19 } });
  const list = await timed("switch_off/in_force");
  assert.deepEqual([list.due_count, list.going_off.length], [299, 299]);
  assert.equal(await timed("switch_off/is_unsafe"), false);

  console.time("ticks");
  for (const id of sample(ids.slice(1).reverse())) {
    await call("ticks/set", { load_id: id, plan_number: 2, is_off: true });
  }
  console.timeEnd("ticks");
  await timed("shortfall/enter", { change: { was: 19, now: 2000 } });
  assert.equal((await call("ticks/list")).length, 100 / stride);
  await offerAll(ids);
  await timed("shortfall/end", { seen: await timed("shortfall/current") });
  assert.deepEqual(await call("ticks/list"), []);
}

await withServer(async () => {
  const ids = await listLoads();
  await pickAll(ids);
  await tickAndMoveAll();
  await giveUpAllButOne(ids);
});
