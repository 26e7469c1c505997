#!/usr/bin/env node
// A spreadsheet copies its cells both as text and as a picture, and the page has to take the text
// alone. A page test can't paste a picture, so this does it in Chromium, on the built site, by a
// real Ctrl+V.
import assert from "node:assert/strict";
import { openSite } from "./support/chromium.mjs";

const cells = "Year\tSales\n2001\t5\n2002\t7\n2003\t12\n";
const summary = "3 rows: Year from 2001 to 2003, Sales from 5 to 12.";
const cellsAreRead = { draft: cells, findings: [summary] };

const tab = await openSite();

async function paste(text) {
  await tab.run(async (text) => {
    const canvas = new OffscreenCanvas(8, 8);
    canvas.getContext("2d").fillRect(0, 0, 4, 4);
    const forms = { "image/png": await canvas.convertToBlob() };
    if (text) forms["text/plain"] = new Blob([text], { type: "text/plain" });
    await navigator.clipboard.write([new ClipboardItem(forms)]);
    window.pastedFiles = new Promise((resolve) =>
      addEventListener("paste", (event) => resolve(event.clipboardData.files.length), true),
    );
  }, text);
  await tab.pressPaste();
  assert.equal(await tab.run(() => window.pastedFiles), 1, "the paste should carry the picture");
}

function readDialog() {
  const dialog = document.querySelector("dialog.data-dialog");
  return dialog && {
    draft: dialog.querySelector("textarea").value,
    findings: [...dialog.querySelectorAll(".findings p")].map((line) => line.textContent),
  };
}

// The picture would be read after the text, so the dialog has to stay that way too.
async function expectDialog(wanted) {
  await tab.until(readDialog, wanted);
  await tab.run(() => new Promise((resolve) => setTimeout(resolve, 500)));
  assert.deepEqual(await tab.run(readDialog), wanted);
}

async function openDialog() {
  await tab.click(".masthead .primary");
  await tab.until(() => document.activeElement.localName, "textarea");
}

async function test(title, steps) {
  console.log(title);
  await tab.load();
  await tab.until(() => document.querySelector("#survey .profile") !== null, true);
  await steps().catch(async (failure) => {
    await tab.close();
    throw failure;
  });

  // The draft would outlast the next test's reload.
  await tab.run(() => sessionStorage.clear());
}

await test("a picture alone does reach the drop zone, which can't use it", async () => {
  await tab.click(".folds button");
  await paste("");
  await expectDialog({
    draft: "",
    findings: ["That file isn't UTF-8 text. Paste its cells instead."],
  });
});

await test("cells are read with nothing in focus", async () => {
  await paste(cells);
  await expectDialog(cellsAreRead);
});

for (const target of ["h1", ".folds button", ".knot .bead"]) {
  await test(`cells are read after a click on ${target}`, async () => {
    await tab.click(target);
    await paste(cells);
    await expectDialog(cellsAreRead);
  });
}

for (const target of ["dialog h2", "dialog [type=checkbox]"]) {
  await test(`cells are read after a click on ${target}`, async () => {
    await openDialog();
    await tab.click(target);
    await paste(cells);
    await expectDialog(cellsAreRead);
  });
}

await test("in the dialog's field, cells are added to what's there", async () => {
  await openDialog();
  await paste("Year\tSales\n2001\t5\n");
  await paste("2002\t7\n2003\t12\n");
  await expectDialog(cellsAreRead);
});

await test("in a knot's field, a cell is pasted and no dialog opens", async () => {
  await tab.click("[aria-label='Position of A']");
  await tab.run(() => document.activeElement.select());
  await paste("44");
  await tab.until(() => document.activeElement.value, "44");
  await expectDialog(null);
});

await test("too many cells are turned away for that, and not for their picture", async () => {
  await openDialog();
  await paste("1\t2\n".repeat(25_001));
  await expectDialog({
    draft: "",
    findings: ["That's over 25,000 lines or 3 MB, too much to refit as you drag."],
  });
});

await tab.close();
