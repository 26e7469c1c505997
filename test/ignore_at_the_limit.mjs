#!/usr/bin/env node
// Ignores the last of as many rows as can be pasted, on the built site. The table is then too long
// to be drawn whole, which it never is in the page tests.
import assert from "node:assert/strict";
import { openSite } from "./support/chromium.mjs";
import { pasteAndAddKnot } from "./support/steps.mjs";

const tab = await openSite();
const box = "[aria-label='Ignore row 25000']";

function readPage() {
  return {
    heading: document.querySelector(".column > :last-child h2").textContent,
    verdict: document.querySelector(".verdict")?.textContent,
    dots: document.querySelector("#trend .dots").getAttribute("d").split("M").length - 1,
    hollowDots: document.querySelectorAll(".hollow-dot").length,
  };
}

const heading = "The 25,000 rows";
const withStray = { heading, verdict: "Not earned", dots: 25_000, hollowDots: 0 };
const withoutStray = {
  heading: `${heading}, 1 ignored`,
  verdict: "Useful",
  dots: 24_999,
  hollowDots: 1,
};

async function load() {
  await tab.load();
  await tab.until(() => document.querySelector(".knot") && !document.querySelector(".rows"), true);
}

async function scrollToLastRow() {
  await tab.run(() => document.querySelector(".column > :last-child [aria-expanded]").click());
  await tab.until(() => {
    const table = document.querySelector(".rows");
    table.scrollIntoView();
    table.scrollTop = table.scrollHeight;
    return table.querySelector("[aria-label='Ignore row 25000']") !== null;
  }, true);
}

try {
  console.log("on 25,000 rows, one stray hides a bend");
  await load();
  const lines = Array.from({ length: 24_999 }, (_, x) => {
    return `${x}\t${Math.abs(x - 12_000) / 100 + ((x * x) % 101)}`;
  });
  await pasteAndAddKnot(tab, [...lines, "12000\t1e9"]);
  await tab.until(readPage, withStray);

  console.log("ignoring the stray shows the bend, even after a reload");
  await scrollToLastRow();
  await tab.click(box);
  await tab.until(readPage, withoutStray);
  await load();
  assert.deepEqual(await tab.run(readPage), withoutStray);

  console.log("unticking the stray hides the bend again");
  await scrollToLastRow();
  await tab.click(box);
  await tab.until(readPage, withStray);
} finally {
  await tab.close();
}
