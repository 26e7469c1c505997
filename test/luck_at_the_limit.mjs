#!/usr/bin/env node
// A page test runs a worker's job on the page's own thread and clock. This tests against luck in a
// real worker, on the built site, and on as many rows as can be pasted.
import assert from "node:assert/strict";
import { setTimeout as sleep } from "node:timers/promises";
import { openSite } from "./support/chromium.mjs";
import { pasteAndAddKnot } from "./support/steps.mjs";

const tab = await openSite();
const button = "[aria-label='Luck at A'] button";

function readCard() {
  const luck = document.querySelector("[aria-label='Luck at A']");
  return {
    button: luck.querySelector("button").textContent,
    hasProgress: luck.querySelector("progress")?.value > 0,
    hasCount: luck.querySelector(".count") !== null,
  };
}

const running = { button: "Stop", hasProgress: true, hasCount: false };
const stopped = { button: "Test against luck", hasProgress: false, hasCount: false };
const knotX = () => Number(document.querySelector(".knot").getAttribute("aria-valuenow"));
const mapIsDrawn = () => document.querySelector("#survey .profile") !== null;

async function start() {
  await tab.click(button);
  await tab.until(readCard, running);
  assert.equal(await tab.countWorkers(), 1);
}

// With its worker gone, no count can come later.
async function expectNoCountEver() {
  for (let tries = 0; tries < 100 && (await tab.countWorkers()) > 0; tries++) await sleep(100);
  assert.equal(await tab.countWorkers(), 0);
  assert.deepEqual(await tab.run(readCard), stopped);
}

try {
  console.log("the first example's test runs to its end");
  await tab.load();
  await tab.until(mapIsDrawn, true);
  await tab.click(button);
  await tab.until(readCard, { ...stopped, hasCount: true });

  console.log("on 25,000 rows, a test shows its progress and the knot can be dragged");
  const lines = Array.from({ length: 25_000 }, (_, x) => {
    return `${x}\t${Math.abs(x - 12_000) / 1000 + ((x * x) % 101)}`;
  });
  await pasteAndAddKnot(tab, lines);
  await tab.until(mapIsDrawn, true);
  await start();
  const before = await tab.run(knotX);
  await tab.dragRight(".knot .bead", 60);
  assert.ok((await tab.run(knotX)) > before);
  assert.deepEqual(await tab.run(readCard), running);

  console.log("Stop ends a running test within a second");
  const pressed = Date.now();
  await tab.click(button);
  await tab.until(readCard, stopped);
  assert.ok(Date.now() - pressed < 1000, `it took ${Date.now() - pressed} ms`);
  await expectNoCountEver();

  console.log("choosing Cubic ends a running test");
  await start();
  await tab.click("[aria-label='Shape of the pieces'] :last-child");
  assert.deepEqual(await tab.run(readCard), stopped);
  await expectNoCountEver();
} finally {
  await tab.close();
}
