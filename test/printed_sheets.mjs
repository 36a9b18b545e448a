#!/usr/bin/env node
// Prints the list in Chromium, and reads each sheet by itself, as the crew do when they split up.
import assert from "node:assert/strict";
import { setTimeout as sleep } from "node:timers/promises";
import { withTab } from "./helpers/chromium.mjs";
import { sheetsOf } from "./helpers/pdf.mjs";
import { call, cookie, site, withServer } from "./helpers/server.mjs";

const a4 = { paperWidth: 8.27, paperHeight: 11.69 };
const letter = { paperWidth: 8.5, paperHeight: 11 };
const usualPapers = [a4, letter].flatMap(size => [size, { ...size, displayHeaderFooter: true }]);

// Between them, these end a sheet at every kind of place, in columns of two widths.
const otherPapers = Array.from({ length: 24 }, (_, i) => ({
  paperWidth: i % 2 ? 5.83 : 11,
  paperHeight: 6 + i / 4,
}));

// A PDF has no space where a line wraps, or between a load's name and its place.
const unspaced = text => text.replace(/\s/g, "");

async function agreeExample() {
  await call("example/load_station");
  const crew = (await call("people/list")).map(person => person.id);
  await call("picking/start", { seen: await call("picking/proposal"), crew, draws_lots: false });
  const loads = await call("loads/list");
  for (const [turn, name] of ["Greenhouse", "Laundry", "Video calls home", "Gym"].entries()) {
    const load_id = loads.find(({ load }) => load.name === name).id;
    await call("picking/pick", { plan_number: 1, turn, load_id });
  }
}

async function addLoads(count, kind) {
  for (let number = 1; number <= count; number++) {
    const load = { name: `New ${kind} ${number}`, watts: 10, place: "Hut", kind };
    await call("loads/add", { load });
  }
}

async function openList(tab) {
  const [name, value] = cookie.split("=");
  await tab("Network.setCookie", { url: site, name, value });
  await tab("Page.navigate", { url: new URL("/switch-off", site).href });
  const expression = `document.readyState === "complete" && !!document.querySelector(".staying-on")`;
  while (!(await tab("Runtime.evaluate", { expression })).result.value) await sleep(50);
}

// A step's line has the load's watts after its place and breaker, and a load that stays on doesn't.
function hasLine(sheet, name, { place, breaker }, isInStep) {
  const watts = "[\\d.]+k?W";
  return RegExp(unspaced(name + place + breaker) + (isInStep ? watts : `(?!${watts})`)).test(sheet);
}

async function checkSheets(tab, papers) {
  await openList(tab);
  const list = await call("switch_off/in_force");
  const parts = {
    "Leave these on": list.staying_on.map(({ load }) => [load.name, load, false]),
    "If the backup gives less": list.steps
      .flatMap(step => step.lines)
      .map(line => [line.name, line.spot, true]),
  };

  for (const paper of papers) {
    const { data } = await tab("Page.printToPDF", paper);
    const sheets = sheetsOf(Buffer.from(data, "base64")).map(unspaced);
    for (const [heading, lines] of Object.entries(parts)) {
      for (const line of lines) {
        const at = sheets.findIndex(sheet => hasLine(sheet, ...line));
        const where = `On ${JSON.stringify(paper)}, ${line[0]}`;
        assert(at >= 0, `${where} isn't whole on any sheet`);
        const isHeaded = sheets[at].includes(unspaced(heading));
        assert(isHeaded, `${where} is on sheet ${at + 1} without "${heading}"`);
      }
    }
  }
}

await withServer(() =>
  withTab(async tab => {
    await agreeExample();
    await checkSheets(tab, [...usualPapers, ...otherPapers]);
    await call("shortfall/enter", { change: { was: null, now: 31_000 } });
    await checkSheets(tab, usualPapers);
    await addLoads(150, "essential");
    await checkSheets(tab, usualPapers);

    // That fills the station, and makes one step that's several sheets long.
    await addLoads(128, "comfort");
    await call("shortfall/end", { seen: await call("shortfall/current") });
    await checkSheets(tab, [...usualPapers, ...otherPapers]);
  }),
);
