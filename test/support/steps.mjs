// Steps on the page that several scripts take.

// Pastes these lines as new data, and adds one knot in the middle of the chart.
export async function pasteAndAddKnot(tab, lines) {
  await tab.run((text) => navigator.clipboard.writeText(text), lines.join("\n"));
  await tab.pressPaste();
  await tab.until(() => document.querySelector("dialog .primary")?.disabled, false);
  await tab.click("dialog .primary");
  await tab.until(() => document.querySelector("dialog, .knot"), null);
  await tab.click("#trend .blank");
}
